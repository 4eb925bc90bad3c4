import server/scenarios { read_file, run_command, write_file }
import ./command { printed, refused, with_tool }
import ./helpers { different, rows_in }
import ./marks
import ./sheets { InvalidFile }

const header = "row_a,row_b,different,name_a\n"

test "a mark from an earlier release still applies, under the name that it gave the row" {
  (export, former_name) = each(
    ("Name,First,Last\nAcme Ltd,Ann,Lee", "Acme Ltd"),
    ("Name,Contact Name\nAcme Ltd,Ann Lee", "Acme Ltd"),
    ("Contact Name,Name,First,Last\nAccounts,Acme Ltd,Ann,Lee", "Accounts"),
    ("Contact Person,Client Name,Name\nAnn Lee,Acme,Acme Ltd", "Acme Ltd"),
    ("Title,First name,Name\nMrs,Ann,Lee", "Mrs Lee"),
    ("Billing First Name,First,Last\nAnn,Bob,Lee", "Bob Lee"),
    ("Contact,Email\nAnn Lee,Acme <info@acme.example>", "Acme"),
    ("Name,Email\nUnknown,Ann Lee <info@acme.example>", "Unknown"),
    ("Name,Contact First Name,Contact Last Name,Middle\nAcme Ltd,Ann,Lee,NULL", "Ann NULL Lee"),
    ("Contact Name,Name,Email\nNULL,n/a,Ann Lee <info@acme.example>", "n/a"),
    ("Name,First,Last\nMr J. Smith Jr,John,Smith", "John Smith"),
    ("Name,Middle Name,Surname\nJohn,Adam,Smith", "John Smith"),
    ("Title,Name,Email\nMr,,Pat Lee <lees@home.example>", "Pat Lee"),
    ("Title,Name,Suffix\nMs,M.S. Patel,Jr", "M.S. Patel Jr"),
    ("Contact Name,Name\nMrs,Sue Ray", "Mrs"),
    ("Billing First,Billing Last,Contact First,Contact Last\nPat,Fox,Ann,Lee", "Pat Fox"),
    ("Name,Billing First,Last,Contact First\nMr P. Fox,Pat,Fox,Ann", "Mr Pat Fox"),
    ("Name,Email\nn/a,Sue Ray <a@x.com>; SUE RAY <b@x.com>", "n/a"),
    ("Name,Email\nMrs,Eve Fox <foxes@home.example>", "Mrs"),
  )
  prepared = rows_in("{export}\n,")
  expect marks.parse("{header}x:2,x:3,yes,{each(former_name, prepared[0].written_name)}", prepared)
    == [different(0, 1)]
  expect marks.parse("{header}x:2,x:3,yes,Dee Fox", prepared) fails InvalidFile { .. }
}

// Builds of the four releases showed these names, in this order. Review files keep them, so if this
// fails, mend the code and leave the names.
test "a row is still known by the name that each earlier release showed for it" {
  (export, shown) = each(
    (
      "Title,Name,Contact Name,First,Middle,Last\nDr,Acme Ltd,Mr J. Smith Jr,John,NULL,Smith",
      ["Dr Acme Ltd", "Dr John NULL Smith", "Dr John Smith", "Dr Mr John Smith Jr"],
    ),
    (
      "Name,Billing First,Middle,Last,Contact First\nPat Fox,Pat,Jo,Fox,Ann",
      ["Pat Fox", "Pat Fox", "Pat Fox", "Pat Jo Fox"],
    ),
    (
      "Title,Name,Billing First,Last,Contact First\nMs,Fox,Pat,,Ann",
      ["Ms Fox", "Ms Pat Fox", "Ms Pat Fox", "Ms Pat Fox"],
    ),
    (
      "Title,Name,Billing Last,Contact Last\nMs,Ann,Fox,Lee",
      ["Ms Ann", "Ms Ann Fox", "Ms Ann Fox", "Ms Ann Fox"],
    ),
    (
      "Contact Name,Name,Email\nNULL,n/a,Ann Lee <info@acme.example>",
      ["NULL", "n/a", "Ann Lee", "Ann Lee"],
    ),
    (
      "Title,First,Email\nMr,n/a,Al Ray <a@x.com>; AL RAY <b@x.com>",
      ["Mr n/a", "Mr n/a", "Mr n/a", "Mr n/a"],
    ),
  )
  row = rows_in(export)[0]
  expect Set.of(row.former_names + [row.written_name])
    == Set.of(shown.map(name => "{name}") + [row.written_name])
}

test "an old review file applies under several releases' names, but not under a wrong one"
    with scenarios {
  exports = [
    ("a.csv", "Name,First Name,Last Name,Email\nAcme Ltd,Ann,Lee,info@acme.example"),
    (
      "b.csv",
      "Billing First Name,Billing Last Name,Contact First Name,Contact Last Name,Email\n"
        + "Pat,Fox,Ann,Lee,info@acme.example",
    ),
    ("c.csv", "Name,First Name,Last Name,Email\nMr J. Smith Jr,John,Smith,john@smith.example"),
    (
      "d.csv",
      "Name,Contact First Name,Middle Name,Contact Last Name,Email\n"
        + "Smith Ltd,John,NULL,Smith,js@work.example",
    ),
  ]
  answers = """
    different,same,row_a,row_b,name_a,name_b
    yes,,a.csv:2,b.csv:2,Acme Ltd,Pat Fox
    ,yes,c.csv:2,d.csv:2,John Smith,John NULL Smith
    """
  with_tool(() => {
    for (name, text) in exports { write_file(name, text) }
    write_file("old.csv", answers)
    write_file("wrong.csv", answers.replace("Pat Fox", "Dee Fox"))
    expect run_command("a.csv b.csv c.csv d.csv --marks old.csv --out first")
      == printed("4 rows, 3 contacts, 0 pairs")
    expect run_command("a.csv b.csv c.csv d.csv --marks wrong.csv --out second")
      == refused(`wrong.csv: row 2: b.csv:2 is now "Ann Lee", and not "Dee Fox"`)
    expect read_file("second/contacts.csv") is none
  })
}
