import ./helpers { different, rows_from, rows_in, same }

fn marks_in(text: Str) -> List<Mark> { parse(text, rows_from(["ann||", "bob||", "=cy||"])) }

fn refusal(text: Str) -> Text {
  _ = marks_in(text) catch e { return e.message }
  "accepted"
}

const header = "row_a,row_b,different,name_a,name_b,check_a,check_b\n"

test "only the pairs that say yes are marks" {
  text = """
    Row_A,row_b,different
    x.csv:3,x.csv:2,Yes
    x.csv:2,x.csv:4,no
    x.csv:3,x.csv:4,
    """
  expect marks_in(text) == [different(0, 1)]
}

test "a yes under same is a mark too, with or without a different column" {
  expect marks_in("Same,row_a,row_b\nYES,x.csv:3,x.csv:2\nno,x.csv:2,x.csv:4\n,x.csv:3,x.csv:4")
    == [same(0, 1)]
  expect marks_in("same,{header}yes,x.csv:2,x.csv:3,no\nno,x.csv:2,x.csv:4,yes")
    == [same(0, 1), different(0, 2)]
}

test "neither yes is lost from a line that has both" {
  expect marks_in("same,{header}yes,x.csv:2,x.csv:3,yes") == [different(0, 1), same(0, 1)]
}

test "a same mark is checked as a different one is" {
  (line, problem) = each(
    ("maybe,x.csv:2,x.csv:3,yes", "`same` has to be yes, no or blank"),
    ("yes,x.csv:2,x.csv:9", "the exports have no row x.csv:9"),
    ("yes,x.csv:2,x.csv:2", "a row can't be marked as the same as itself"),
    ("yes,x.csv:2,x.csv:3,,ann,dee", `x.csv:3 is now "bob", and not "dee"`),
  )
  expect refusal("same,{header}{line}") == "row 2: {problem}"
  expect refusal("same,SAME,{header}") == "it has more than one `same` column"
}

test "a name that was escaped for a spreadsheet still matches" {
  expect marks_in("{header}x.csv:2,x.csv:4,yes,ann,'=cy") == [different(0, 2)]
}

test "a pair that's added by hand needs no names" {
  expect marks_in("{header}x.csv:2,x.csv:3,yes") == [different(0, 1)]
}

test "a mark that can't be applied is refused" {
  expect refusal("row_a,row_b\nx.csv:2,x.csv:3")
    == "it has no `different` column and no `same` column"
  expect refusal("{header}x.csv:2,x.csv:3,maybe") == "row 2: `different` has to be yes, no or blank"
  expect refusal("{header}x.csv:2,x.csv:9,yes,ann") == "row 2: the exports have no row x.csv:9"
  expect refusal("{header}x.csv:2,x.csv:2,yes,ann,ann")
    == "row 2: a row can't be different from itself"
}

test "a repeated column is refused, since a yes in the second would be missed" {
  expect refusal("row_a,row_b,different,Different\nx.csv:2,x.csv:3,,yes")
    == "it has more than one `different` column"
  heading = each("row_a", "row_b", "name_a", "name_b", "check_a", "check_b")
  expect refusal("{heading},{header}") == "it has more than one `{heading}` column"
}

test "a mark is refused if its row now holds someone else" {
  expect refusal("{header}x.csv:2,x.csv:3,yes,ann,dee")
    == `row 2: x.csv:3 is now "bob", and not "dee"`
}

test "a check may be blank, and matters only beside a yes" {
  expect marks_in("{header}x.csv:3,x.csv:2,yes,,,{each("k3", "")},{each("k2", "")}")
    == [different(0, 1)]
  expect marks_in("{header}x.csv:2,x.csv:3,{each("no", "")},,,k8,k9").is_empty()
}

test "a check that doesn't fit is refused, whatever the name beside it" {
  (checks, row) = each(("k9,k3", "x.csv:2"), ("k2,k9", "x.csv:3"), (",k2", "x.csv:3"))
  expect refusal("{header}x.csv:2,x.csv:3,yes,ann,{each("bob", "dee", "")},{checks}")
    == "row 2: {row} no longer fits its check, so correct its number, "
      + "or blank the check if it's still the same person"
}

test "a mark from an earlier release still applies, under the name that it gave the row" {
  (export, former_name) = each(
    ("Name,First,Last\nAcme Ltd,Ann,Lee", "Acme Ltd"),
    ("Name,Contact Name\nAcme Ltd,Ann Lee", "Acme Ltd"),
    ("Contact Name,Name,First,Last\nAccounts,Acme Ltd,Ann,Lee", "Accounts"),
    ("Contact Person,Client Name,Name\nAnn Lee,Acme,Acme Ltd", "Acme Ltd"),
    ("Title,First name,Name\nMrs,Ann,Lee", "Mrs Lee"),
    ("Billing First Name,First,Last\nAnn,Bob,Lee", "Bob Lee"),
    ("Contact,Email\nAnn Lee,Acme <info@acme.example>", "Acme"),
    ("Name,Email\nUnknown,Ann Lee <info@acme.example>", "Unknown"),
    ("Name,Contact First Name,Contact Last Name,Middle\nAcme Ltd,Ann,Lee,NULL", "Ann NULL Lee"),
    ("Contact Name,Name,Email\nNULL,n/a,Ann Lee <info@acme.example>", "n/a"),
    ("Name,First,Last\nMr J. Smith Jr,John,Smith", "John Smith"),
    ("Name,Middle Name,Surname\nJohn,Adam,Smith", "John Smith"),
    ("Title,Name,Email\nMr,,Pat Lee <lees@home.example>", "Pat Lee"),
    ("Title,Name,Suffix\nMs,M.S. Patel,Jr", "M.S. Patel Jr"),
    ("Contact Name,Name\nMrs,Sue Ray", "Mrs"),
    ("Billing First,Billing Last,Contact First,Contact Last\nPat,Fox,Ann,Lee", "Pat Fox"),
    ("Name,Billing First,Last,Contact First\nMr P. Fox,Pat,Fox,Ann", "Mr Pat Fox"),
    ("Name,Email\nn/a,Sue Ray <a@x.com>; SUE RAY <b@x.com>", "n/a"),
    ("Name,Email\nMrs,Eve Fox <foxes@home.example>", "Mrs"),
  )
  prepared = rows_in("{export}\n,")
  expect parse("{header}x:2,x:3,yes,{each(former_name, prepared[0].written_name)}", prepared)
    == [different(0, 1)]
  expect parse("{header}x:2,x:3,yes,Dee Fox", prepared) fails InvalidFile { .. }
}
