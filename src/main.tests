// Tests the command's options, refusals and saving. Each other subject has its own file.
import csv
import server/scenarios {
  CommandResult, check_all_or_nothing, check_concurrent, read_file, run_command, write_file,
}
import ./command { crm, printed, refused, rows_by_contact, saved_lines, saved_table, with_tool }
import ./headers { Headers }
import ./helpers { Sample }

test "two exports are merged" with scenarios {
  with_tool(() => {
    expect run_command("crm.csv in/shop.csv --out a --country-code 44")
      == CommandResult { stdout: "5 rows, 3 contacts, 1 pair to review, 1 unreadable value\n" }
    expect saved_lines("a/contacts.csv")[..2] == [
      "contact|rows|name|name_source|email|email_source|email_2|email_2_source|phone|phone_source|"
        + "phone_2|phone_2_source|first_name|first_name_source|last_name|last_name_source|"
        + "city|city_source",
      "1|crm.csv:2; shop.csv:2|José García|crm.csv:2|jose@x.com|crm.csv:2|jose@|shop.csv:2|"
        + "020 7946 0001|crm.csv:2|||JOSE|shop.csv:2|GARCIA|shop.csv:2|Leeds|shop.csv:2",
    ]
    expect rows_by_contact("a") == ["crm.csv:2; shop.csv:2", "crm.csv:3; shop.csv:3", "crm.csv:4"]
    expect saved_lines("a/review.csv")[1..] == [
      "||crm.csv:3|crm.csv:4|Ann Lee|Bob Lee|2|3|45|the names conflict|"
        + "different names; mailbox lees@x.com (on 3 rows)|k60aed062622d|ke697a1950484",
    ]
  })
}

test "a lower --rare-limit discounts a mailbox sooner" with scenarios {
  with_tool(() => {
    expect run_command("crm.csv in/shop.csv -o a --rare-limit 2").exit_code == 0
    expect rows_by_contact("a").size == 5
  })
}

test "by default, a value is rare on two more rows than there are exports" with scenarios {
  (copies, contacts) = each((4, 2), (5, 6))
  with_tool(() => {
    write_file("ann.csv", "Name,Email\n{"Ann Lee,ann@x.com\n".repeat(copies)}")
    write_file("bob.csv", "Name\nBob Ray")
    expect run_command("ann.csv bob.csv -o a").exit_code == 0
    expect rows_by_contact("a").size == contacts
  })
}

test "--rare-limit and --country-code apply together, and an extension still counts"
    with scenarios {
  bobs = """
    Bob Ray,,020 7946 0001 x12
    Bob Ray,,+44 20 7946 0001 ext. 12
    Bob Ray,,020 7946 0001 x13
    """
  with_tool(() => {
    write_file("crm.csv", "Name,Email,Phone\n{"Ann Lee,ann@lee.example,\n".repeat(4)}{bobs}")
    expect run_command("crm.csv --country-code 44 --rare-limit 4 --out merged")
      == printed("7 rows, 3 contacts, 1 pair")

    again = run_command("crm.csv --out merged")
    expect again.exit_code == 3 and again.stdout == "" and again.stderr.contains("merged")
  })
}

test "exports that have one name are known by their paths" with scenarios {
  with_tool(() => {
    write_file("shop.csv", "name,email\nAnn Lee,lees@x.com")
    expect run_command("shop.csv in/shop.csv -o a").exit_code == 0
    expect rows_by_contact("a") == ["shop.csv:2; in/shop.csv:3", "in/shop.csv:2"]
  })
}

test "bad input is refused, and nothing is written" with scenarios {
  with_tool(() => {
    write_file("bad.csv", "name\nLee, Ann")
    expect run_command("x -o a") == refused("x: no such file or folder")
    expect run_command("bad.csv -o a") == refused("bad.csv: row 2 has more cells than the header")
    expect run_command("crm.csv ./crm.csv -o a")
      == refused("./crm.csv: this export is listed twice")
    expect run_command("crm.csv -o a --marks in/shop.csv")
      == refused("in/shop.csv: it has no `different` column and no `same` column")
    for arguments in ["-o a", "crm.csv", "crm.csv -o a --country-code 0"] {
      expect run_command(arguments).exit_code == 2
    }

    expect read_file("a/contacts.csv") is none
  })
}

test "nothing is written if Python doesn't answer" with scenarios {
  Headers.parse.answer_next(:timed_out)
  with_tool(() => {
    expect run_command("crm.csv -o a")
      == CommandResult { exit_code: 1, stderr: "merge-contacts: Python didn't answer\n" }
    expect read_file("a/contacts.csv") is none
  })
}

test "nothing that exists is overwritten" with scenarios {
  with_tool(() => {
    write_file("a/review.csv", "an hour's work")
    expect run_command("crm.csv -o {each("a", "crm.csv")}").exit_code == 3
    expect read_file("a/review.csv") == "an hour's work" and read_file("crm.csv") == crm
  })
}

test "whatever fails, the folder is whole or missing" with scenarios {
  with_tool(() => check_all_or_nothing("crm.csv -o a"))
}

test "of two runs into one folder, only one writes it" with scenarios {
  with_tool(() => check_concurrent("crm.csv -o a", "in/shop.csv -o a", busy: ["can't create a"]))
}

table Note  | text: Str {
  blank     | ""
  plain     | "Leeds"
  formula   | "=1+1"
  escaped   | "'=1+1"
  two_lines | "a,\"b\";\nc"
}

// `export` picks one of two exports that have the same file name.
data Line { export: Bool, person: Sample, note: Note, follows_blank_line: Bool }
type Lines = List<Line> where it.size <= 12

fn Line.cells(self) -> List<Text> {
  [
    @person.name.text,
    @person.mailbox.text.words().map(word => "m{word}@x.com").join("; "),
    @person.phone.text.words().map(word => "555-013{word}").join("; "),
    @note.text,
  ]
}

const headings: List<Text> = ["name", "email", "phone", "note"]

// Returns each value as its row's source, its heading and its text.
fn write_export(path: Str, lines: [Line], separator: csv.Separator) -> List<List<Text>> {
  var text = "", number = 1, values = List<List<Text>>()
  csv.add_exact_row(edit text, headings, separator)
  for line in lines {
    if line.follows_blank_line { text.add("\n") }
    number += if line.follows_blank_line { 2 } else { 1 }
    csv.add_exact_row(edit text, line.cells(), separator)
    for index, cell in line.cells() {
      for value in cell.split_text("; ") {
        values.push(["{path}:{number}", headings[index], value])
      }
    }
  }

  write_file(path, text)
  values
}

// This covers what the proofs leave out: the separator, the rows' numbers and labels, and saving.
test "the saved files have each row and value once, with its true source" (lines: Lines)
    with scenarios {
  with_tool(() => {
    written = write_export("a/x.csv", lines.filter(line => line.export), '\t')
      + write_export("b/x.csv", lines.filter(line => not line.export), '|')
    expect run_command("a/x.csv b/x.csv -o merged").exit_code == 0

    (list, values) = (saved_table("merged/contacts.csv"), saved_table("merged/values.csv")[1..])
    listed_rows = list[1..].flat_map(line => line[1].split_text("; ").map(row => "{row}"))
    expect listed_rows.size == lines.size
    expect Set.of(listed_rows) == Set.of(written.map(value => value[0]))
    expect values.map(value => copy value[1..4]).sorted()
      == written.filter(value => not value[2].is_empty()).sorted()

    for line in list[1..] {
      own_values = values.filter(value => value[0] == line[0])
      expect own_values.all(value => line[1].split_text("; ").has(value[1]))
      for column in 2..line.size by 2 {
        (heading, text, source) = (list[0][column], line[column], line[column + 1])
        offered = own_values.filter(value => value[2] == heading.trim_suffix("_2"))
        is_filled = Set.of(offered.map(value => value[3])).size > Int(heading.ends_with("_2"))
        expect offered.any(value => value[1] == source and value[3] == text) == is_filled
        expect is_filled or (text == "" and source == "")
      }
    }
  })
}
