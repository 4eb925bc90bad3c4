import server/scenarios { read_file, run_command, write_file }
import ./command { printed, refused, rows_by_contact, saved_lines, with_tool }
import ./helpers { different, rows_from, same }

fn marks_in(text: Str) -> List<Mark> { parse(text, rows_from(["ann||", "bob||", "=cy||"])) }

fn refusal(text: Str) -> Text {
  _ = marks_in(text) catch e { return e.message }
  "accepted"
}

const header = "row_a,row_b,different,name_a,name_b,check_a,check_b\n"

test "only the pairs that say yes are marks" {
  text = """
    Row_A,row_b,different
    x.csv:3,x.csv:2,Yes
    x.csv:2,x.csv:4,no
    x.csv:3,x.csv:4,
    """
  expect marks_in(text) == [different(0, 1)]
}

test "a yes under same is a mark too, with or without a different column" {
  expect marks_in("Same,row_a,row_b\nYES,x.csv:3,x.csv:2\nno,x.csv:2,x.csv:4\n,x.csv:3,x.csv:4")
    == [same(0, 1)]
  expect marks_in("same,{header}yes,x.csv:2,x.csv:3,no\nno,x.csv:2,x.csv:4,yes")
    == [same(0, 1), different(0, 2)]
}

test "neither yes is lost from a line that has both" {
  expect marks_in("same,{header}yes,x.csv:2,x.csv:3,yes") == [different(0, 1), same(0, 1)]
}

test "a same mark is checked as a different one is" {
  (line, problem) = each(
    ("maybe,x.csv:2,x.csv:3,yes", "`same` has to be yes, no or blank"),
    ("yes,x.csv:2,x.csv:9", "the exports have no row x.csv:9"),
    ("yes,x.csv:2,x.csv:2", "a row can't be marked as the same as itself"),
    ("yes,x.csv:2,x.csv:3,,ann,dee", `x.csv:3 is now "bob", and not "dee"`),
  )
  expect refusal("same,{header}{line}") == "row 2: {problem}"
  expect refusal("same,SAME,{header}") == "it has more than one `same` column"
}

test "a name that was escaped for a spreadsheet still matches" {
  expect marks_in("{header}x.csv:2,x.csv:4,yes,ann,'=cy") == [different(0, 2)]
}

test "a pair that's added by hand needs no names" {
  expect marks_in("{header}x.csv:2,x.csv:3,yes") == [different(0, 1)]
}

test "a mark that can't be applied is refused" {
  expect refusal("row_a,row_b\nx.csv:2,x.csv:3")
    == "it has no `different` column and no `same` column"
  expect refusal("{header}x.csv:2,x.csv:3,maybe") == "row 2: `different` has to be yes, no or blank"
  expect refusal("{header}x.csv:2,x.csv:9,yes,ann") == "row 2: the exports have no row x.csv:9"
  expect refusal("{header}x.csv:2,x.csv:2,yes,ann,ann")
    == "row 2: a row can't be different from itself"
}

test "a repeated column is refused, since a yes in the second would be missed" {
  expect refusal("row_a,row_b,different,Different\nx.csv:2,x.csv:3,,yes")
    == "it has more than one `different` column"
  heading = each("row_a", "row_b", "name_a", "name_b", "check_a", "check_b")
  expect refusal("{heading},{header}") == "it has more than one `{heading}` column"
}

test "a mark is refused if its row now holds someone else" {
  expect refusal("{header}x.csv:2,x.csv:3,yes,ann,dee")
    == `row 2: x.csv:3 is now "bob", and not "dee"`
}

test "a check may be blank, and matters only beside a yes" {
  expect marks_in("{header}x.csv:3,x.csv:2,yes,,,{each("k3", "")},{each("k2", "")}")
    == [different(0, 1)]
  expect marks_in("{header}x.csv:2,x.csv:3,{each("no", "")},,,k8,k9").is_empty()
}

test "a check that doesn't fit is refused, whatever the name beside it" {
  (checks, row) = each(("k9,k3", "x.csv:2"), ("k2,k9", "x.csv:3"), (",k2", "x.csv:3"))
  expect refusal("{header}x.csv:2,x.csv:3,yes,ann,{each("bob", "dee", "")},{checks}")
    == "row 2: {row} no longer fits its check, so correct its number, "
      + "or blank the check if it's still the same person"
}

test "a mark keeps two rows apart, in this run and the next" with scenarios {
  with_tool(() => {
    write_file("marks.csv", "row_a,row_b,different\nshop.csv:3,crm.csv:3,yes\n")
    expect run_command("crm.csv in/shop.csv -o a --marks marks.csv").exit_code == 0
    expect run_command("in/shop.csv crm.csv -o b --marks a/review.csv").exit_code == 0
    expect rows_by_contact(each("a", "b")).has("crm.csv:3")
  })
}

test "the marks of several files all count, and are handed on in one" with scenarios {
  with_tool(() => {
    write_file("ann.csv", "row_a,row_b,different\ncrm.csv:3,shop.csv:3,yes")
    write_file("jose.csv", "row_a,row_b,different\ncrm.csv:2,shop.csv:2,yes")
    merge = "crm.csv in/shop.csv --country-code 44"
    expect run_command("{merge} -o a --marks ann.csv --marks jose.csv").exit_code == 0
    expect run_command("{merge} -o b --marks a/review.csv").exit_code == 0
    expect rows_by_contact(each("a", "b")).size == 5
  })
}

test "a mark stays on its rows, though an export's name begins with a space" with scenarios {
  ann = "Name,Email\nAnn Lee,ann@lee.example"
  with_tool(() => {
    exports = each(["x.csv", " x.csv"], ["x.csv", "in/\u{a0}x.csv"], ["in/x.csv", " in/x.csv"])
    for export in exports { write_file(export, ann) }
    arguments = exports.map(export => "'{export}'").join(" ")
    expect run_command("{arguments} -o a").exit_code == 0

    sources = rows_by_contact("a")[0].replace("; ", ",")
    write_file("marks.csv", "different,row_a,row_b\nyes,{sources}")
    expect run_command("{arguments} -o b --marks marks.csv").exit_code == 0
    expect run_command("{arguments} -o c --marks b/review.csv").exit_code == 0
    expect rows_by_contact(each("b", "c")).size == 2
  })
}

test "a mark is refused once a namesake has taken its row's number" with scenarios {
  marked = "Ann Lee,info@acme.example,Leeds\nAnn Lee,info@acme.example,York\n"
  (headings, third) = ("Name,Email,City\n", "Ann Lee,ann@lee.example,Hull\n")
  with_tool(() => {
    write_file("crm.csv", "{headings}{marked}")
    write_file("above/crm.csv", "{headings}{third}{marked}")
    write_file("below/crm.csv", "{headings}{marked}{third}".replace(",", ";"))
    write_file("marks.csv", "different,row_a,row_b\nyes,crm.csv:2,crm.csv:3\n")
    expect run_command("crm.csv --marks marks.csv -o a") == printed("2 rows, 2 contacts, 0 pairs")

    expect run_command("above/crm.csv --marks a/review.csv -o b") == refused(
      "a/review.csv: row 2: crm.csv:2 no longer fits its check, so correct its number, "
        + "or blank the check if it's still the same person"
    )
    expect read_file("b/contacts.csv") is none

    expect run_command("below/crm.csv --country-code 44 --marks a/review.csv -o b")
      == printed("3 rows, 3 contacts, 2 pairs")
  })
}

test "a same mark joins two rows whatever their names, in this run and the next" with scenarios {
  with_tool(() => {
    write_file("marks.csv", "same,row_a,row_b\nyes,crm.csv:4,crm.csv:2\n")
    expect run_command("crm.csv --marks marks.csv -o a") == printed("3 rows, 2 contacts, 1 pair")
    expect run_command("crm.csv --marks a/review.csv -o b") == printed("3 rows, 2 contacts, 1 pair")
    expect rows_by_contact("b") == ["crm.csv:2; crm.csv:4", "crm.csv:3"]
    expect saved_lines("b/review.csv")[0].starts_with("different|same|row_a|")
    expect saved_lines("b/review.csv")[2]
      .starts_with("|yes|crm.csv:2|crm.csv:4|José García|Bob Lee|1|1||marked as the same person||k")
  })
}

test "a same mark lets in neither a conflicting name nor a row marked as different" with scenarios {
  people = """
    Name,Email,Phone
    John Smith,john@acme.example,
    Jane Smith,smiths@home.example,020 7946 0002
    J. Smith,smiths@home.example,020 7946 0002
    Ann Lee,info@lee.example,
    Ann Lee,info@lee.example,
    Annie Lee,annie@home.example,
    """
  answers = """
    different,same,row_a,row_b
    ,yes,crm.csv:2,crm.csv:4
    no,yes,crm.csv:5,crm.csv:7
    yes,no,crm.csv:6,crm.csv:7
    """
  with_tool(() => {
    write_file("crm.csv", people)
    write_file("marks.csv", answers)
    expect run_command("crm.csv --marks marks.csv -o a") == printed("6 rows, 4 contacts, 1 pair")
    expect rows_by_contact("a")
      == ["crm.csv:2; crm.csv:4", "crm.csv:3", "crm.csv:5; crm.csv:7", "crm.csv:6"]
  })
}

test "marks that contradict each other are refused, even from two files" with scenarios {
  with_tool(() => {
    write_file("same.csv", "same,row_a,row_b\nyes,crm.csv:2,crm.csv:3\nyes,crm.csv:3,crm.csv:4\n")
    write_file("different.csv", "different,row_a,row_b\nyes,crm.csv:2,crm.csv:4\n")
    expect run_command("crm.csv --marks same.csv --marks different.csv -o a") == refused(
      "crm.csv:2 and crm.csv:4 are marked as different, but `same` marks link them: "
        + "crm.csv:2 = crm.csv:3 = crm.csv:4"
    )
    expect read_file("a/contacts.csv") is none
  })
}

test "a same mark is refused if its check doesn't fit" with scenarios {
  with_tool(() => {
    headings = "different,same,row_a,row_b,check_a,check_b"
    write_file("marks.csv", "{headings}\n,yes,crm.csv:2,crm.csv:3,,k000000000000\n")
    expect run_command("crm.csv --marks marks.csv -o a") == refused(
      "marks.csv: row 2: crm.csv:3 no longer fits its check, so correct its number, "
        + "or blank the check if it's still the same person"
    )
  })
}

test "once Robert is marked as Bob, their other rows join, but R. goes to review" with scenarios {
  lees = """
    Name,Email,Phone
    Robert Lee,lee@acme.example,020 7946 0001
    Mr Robert Lee,lee@acme.example,020 7946 0001
    R. Lee,lee@acme.example,020 7946 0001
    """
  bob = "Bob Lee,lee@acme.example\n"
  answers = "same,row_a,row_b\nyes,crm.csv:2,orders.csv:4\nyes,orders.csv:8,orders.csv:4\n"
  with_tool(() => {
    write_file("crm.csv", lees)
    write_file("orders.csv", "Name,Email\n{bob.repeat(6)},bob@home.example\n")
    write_file("marks.csv", answers)
    for options in ["--marks marks.csv -o first", "--marks first/review.csv -o merged"] {
      expect run_command("crm.csv orders.csv --repeats orders.csv {options}")
        == printed("10 rows, 2 contacts, 1 pair")
    }

    expect rows_by_contact("merged")[1] == "crm.csv:4"
    expect saved_lines("merged/review.csv")[1].contains("mailbox lee@acme.example (on 4 rows)")
  })
}

test "a Bob who matches only Robert's row goes to review, though Robert is a Bob" with scenarios {
  lees = """
    Name,Email,Phone
    Robert Lee,lee@acme.example,020 7946 0001
    Bob Lee,bob@home.example,
    Bob Lee,lee@acme.example,020 7946 0001
    """
  with_tool(() => {
    write_file("crm.csv", lees)
    write_file("marks.csv", "same,row_a,row_b\nyes,crm.csv:2,crm.csv:3\n")
    expect run_command("crm.csv --marks marks.csv --out merged")
      == printed("3 rows, 2 contacts, 1 pair")
  })
}
