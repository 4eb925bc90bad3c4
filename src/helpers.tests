import ./names { Name }
import ./rows { Row }

// Builds rows without Python, from lines such as "ann lee|mailbox1 mailbox2|phone".
pub fn rows_from(lines: [Text]) -> List<Row> {
  var built = List<Row>()
  for index, line in lines {
    [name, mailboxes, phones] = line.split('|').list() else panic("a line has three parts")
    built.push(Row {
      source: "x.csv:{index + 2}",
      written_name: name,
      name: Name.parse(name),
      mailboxes: mailboxes.words().map(word => "{word}"),
      phones: phones.words().map(word => "{word}"),
      values: [],
    })
  }

  built
}
