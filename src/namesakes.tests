import server/scenarios
import ./command { merge_exports, printed, saved_table, with_tool }
import ./evidence { Census }
import ./helpers { rows_from, rows_in }
import ./matches

test "many identical rows give one match each" {
  found = matches.find(rows_from(List.filled(1000, "walk in|m|p")), 4)
  expect found.size == 999 and found.all(each => not each.evidence.is_firm())
}

test "a father's row doesn't keep his son's rows from being paired" {
  (father, son) = ("john smith sr|m|", "john smith jr|m|")
  found = matches.find(rows_from([father, son, son, son, "|m|", "|m|", "|m|"]), 2)
  expect found.map(each => each.pair) == [Pair.of(1, 2), Pair.of(1, 3)]
}

test "a colleague's conflicting Contact Name doesn't keep a firm's other rows from being paired" {
  lines = [
    "Bob Ray",
    each("Ann Lee", ""),
    "ANN LEE",
    "Ann Lee",
    "Bob Ray",
    "Bob Ray",
    "Bob Ray",
  ].map(contact => "{contact},Acme,Ltd,info@acme.example")
  export = "Contact Name,First,Last,Email\n{lines.join("\n")}"
  pairs = matches.find(rows_in(export), 2).map(each => each.pair)
  for row in 0..lines.size {
    expect pairs.any(pair => pair.first == row or pair.second == row)
  }
}

test "a firm's rows are paired by their Contact Names, or with the row that has none"
    with scenarios {
  (ann, bob) = ("Ann Lee", "Bob Ray")
  lines = [bob, ann, ann, "Cy Fox", "", bob, ann, bob, ann, bob].map(
    contact_name => "{contact_name},Acme,Ltd,info@acme.example\n"
  )
  with_tool(() => {
    expect merge_exports([
      ("books.csv", "Contact Name,First Name,Last Name,Email\n{lines.join("")}"),
    ]) == printed("10 rows, 10 contacts, 9 pairs")
    expect saved_table("merged/review.csv")[1..]
        .map(line => "{line[2]} {line[3]}".replace("books.csv:", ""))
      == ["2 6", "2 7", "2 9", "2 11", "3 4", "3 6", "3 8", "3 10", "5 6"]
  })
}

table Namesake | text: Str {
  plain        | "john smith"
  husband      | "mr john smith"
  wife         | "mrs john smith"
  son          | "john smith jr"
  father       | "mr john smith sr"
  initial      | "j smith"
}

test "a row that has any notable match is in at least one pair" (drawn: List<Namesake>) {
  // The rows without names make the mailbox widespread.
  rows = rows_from(drawn.map(name => "{name.text}|m|") + List.filled_by(7, _ => copy "|m|"))
  census = Census.of(rows, 2)
  paired = Set.of(matches.find(rows, 2).flat_map(each => [each.pair.first, each.pair.second]))
  for second in 0..rows.size {
    for first in 0..second {
      if census.compare(rows[first], rows[second]).is_notable() {
        expect paired.has(first) and paired.has(second)
      }
    }
  }
}
