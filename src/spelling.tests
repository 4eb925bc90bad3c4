import ./helpers { name_in }

test "a name is put together from its parts" {
  expect name_in("Last Name,First Name,Suffix,Prefix\nSmith,John,Jr,Mr") == "Mr John Smith Jr"
  expect name_in(each("Name,Surname\nAnn,Lee", "Name,Surname\nAnn Lee,Lee")) == "Ann Lee"
  expect name_in("Name,First,Last\nDr Ann Lee,Ann,Lee") == "Dr Ann Lee"
  expect name_in("Title,First,Last\nMrs.,J,Smith") == "Mrs. J Smith"
  expect name_in("Title,First,Last\nProfessor,J,Smith") == "Professor J Smith"
  expect name_in("Title,First,Last\nBuyer,J,Smith") == "J Smith"
  expect name_in("Title,Name\nMrs,J Smith") == "Mrs J Smith"
  expect name_in("Name,Suffix\nJohn Smith,Jr") == "John Smith Jr"
  expect name_in("Title,Name,Suffix\nMr,Mr John Smith Jr,Jr") == "Mr John Smith Jr"
  expect name_in("Name,Surname\nMrs,Smith") == "Mrs Smith"
  expect name_in("Prefix,First,Last\nMr,,") == ""
}

test "a whole name is kept if it runs from the given name to the family name" {
  whole = each("Smith, José, Jr", "Smith Jr, Jose", "Mr JOSE Q. SMITH", "Jose Smith, Ph.D.")
  expect name_in("Name,First,Last\n\"{whole}\",José,Smith") == whole
  expect name_in("Name,First,Last\nAnn B. Lee Jr,Ann,Lee Jr") == "Ann B. Lee Jr"
  expect name_in("Name,First,Last\nAnn B. Lee,Ann,\"Lee, M.D.\"") == "Ann B. Lee"
  expect name_in("Name,First,Last\nANN II,Ann,Ii") == "ANN II"
  expect name_in("Title,Name,First,Last,Suffix\nMs,Ann Lee,Ann,Lee,II") == "Ms Ann Lee II"
}

test "a whole name gives way to parts that it doesn't begin and end with" {
  whole = each("Mrs Acme Ltd", "Ann Lee Ltd", "Joann Lee", "Ann Ashlee", "Lee Ann", "Ann", "n/a")
  expect name_in("Title,Name,First,Middle,Last\nMrs,{whole},Ann,B,Lee") == "Mrs Ann B Lee"
  expect name_in("Contact Name,First,Last\nAccounts,Ann,Lee") == "Ann Lee"
  expect name_in("Name,First,Last\nJ Smith,Mrs J,Smith") == "Mrs J Smith"
}

test "a given name goes in front of a whole name that lacks it" {
  expect name_in(each("First name,Name\nAnn,Lee", "Name,First,Last\nLee,Ann,")) == "Ann Lee"
  expect name_in("Title,First name,Name,Suffix\nMr,John,Johnson,Jr") == "Mr John Johnson Jr"
  expect name_in("First name,Name\nJosé,\"GARCIA, JOSE\"") == "GARCIA, JOSE"
  expect name_in("First name,Name\n{each("Ann", "Mary Ann", "n/a")},Mary Ann Lee") == "Mary Ann Lee"
}

test "a family name isn't added again because it's spelled without its accent" {
  expect name_in("Name,Surname\nJosé García,GARCIA") == "José García"
  expect name_in("Name,Surname\nAnn,Null") == "Ann Null"
}

test "a row that has only placeholders shows the first, with its title" {
  expect name_in("Title,First,Middle,Last\nMr,Unknown,B,n/a") == "Mr Unknown"
}
