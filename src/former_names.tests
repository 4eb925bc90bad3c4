import ./helpers { different, rows_in }
import ./marks
import ./sheets { InvalidFile }

const header = "row_a,row_b,different,name_a\n"

test "a mark from an earlier release still applies, under the name that it gave the row" {
  (export, former_name) = each(
    ("Name,First,Last\nAcme Ltd,Ann,Lee", "Acme Ltd"),
    ("Name,Contact Name\nAcme Ltd,Ann Lee", "Acme Ltd"),
    ("Contact Name,Name,First,Last\nAccounts,Acme Ltd,Ann,Lee", "Accounts"),
    ("Contact Person,Client Name,Name\nAnn Lee,Acme,Acme Ltd", "Acme Ltd"),
    ("Title,First name,Name\nMrs,Ann,Lee", "Mrs Lee"),
    ("Billing First Name,First,Last\nAnn,Bob,Lee", "Bob Lee"),
    ("Contact,Email\nAnn Lee,Acme <info@acme.example>", "Acme"),
    ("Name,Email\nUnknown,Ann Lee <info@acme.example>", "Unknown"),
    ("Name,Contact First Name,Contact Last Name,Middle\nAcme Ltd,Ann,Lee,NULL", "Ann NULL Lee"),
    ("Contact Name,Name,Email\nNULL,n/a,Ann Lee <info@acme.example>", "n/a"),
    ("Name,First,Last\nMr J. Smith Jr,John,Smith", "John Smith"),
    ("Name,Middle Name,Surname\nJohn,Adam,Smith", "John Smith"),
    ("Title,Name,Email\nMr,,Pat Lee <lees@home.example>", "Pat Lee"),
    ("Title,Name,Suffix\nMs,M.S. Patel,Jr", "M.S. Patel Jr"),
    ("Contact Name,Name\nMrs,Sue Ray", "Mrs"),
    ("Billing First,Billing Last,Contact First,Contact Last\nPat,Fox,Ann,Lee", "Pat Fox"),
    ("Name,Billing First,Last,Contact First\nMr P. Fox,Pat,Fox,Ann", "Mr Pat Fox"),
    ("Name,Email\nn/a,Sue Ray <a@x.com>; SUE RAY <b@x.com>", "n/a"),
    ("Name,Email\nMrs,Eve Fox <foxes@home.example>", "Mrs"),
  )
  prepared = rows_in("{export}\n,")
  expect marks.parse("{header}x:2,x:3,yes,{each(former_name, prepared[0].written_name)}", prepared)
    == [different(0, 1)]
  expect marks.parse("{header}x:2,x:3,yes,Dee Fox", prepared) fails InvalidFile { .. }
}
