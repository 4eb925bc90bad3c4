import server/scenarios { CommandResult, run_command, write_file }
import ./command { merge_exports, names_by_contact, printed, rows_by_contact, with_tool }
import ./groups { Mark, People }
import ./helpers { different, rows_from, same }
import ./merging

// The owner of the mailbox m, once the rows in `together` are one group.
fn owner_among(lines: [Text], together: [Size] = [0]) -> Size? {
  rows = rows_from(lines)
  var partition = Partition.new(rows)
  partition.unite(Set.of(together))
  find_owners(partition, Set.of(["m"])).get("m")
}

test "a mailbox belongs to the only contact with a name that has it" {
  expect owner_among(["|m|", "{each("ann lee", "lee")}|n m|", "mr unknown|m|p", "bob ray|n|"]) == 1
  expect owner_among(["ann lee|m|", "a lee|m|"], [0, 1]) == 0
}

test "a contact owns a mailbox through any of its rows, even a nameless one" {
  expect owner_among(["ann lee||", "|m|p", "|m|"], [0, 1]) == 1
  expect owner_among(["ann lee||", "|m|p", "bob ray|m|"], [0, 1]) is none
}

test "a mailbox belongs to nobody if two contacts with names have it, or none does" {
  expect owner_among(["lee|m|", "lee|m|", "lee|m|"], [0, each(0, 1, 2)]) is none
  expect owner_among(["|m|p", "|m|", "ann lee|n|"]) is none
}

fn merged(lines: [Text], marks: [Mark] = []) -> List<List<Size>> {
  merging.merge(People { rows: rows_from(lines), marks: Set.of(marks) }, 4).contacts.members
}

test "a sign-up joins its mailbox's owner, but a row with a number or one word doesn't" {
  expect merged(["|m|", "ann lee|m|", "|m|p", "ms unknown|m|"]) == [[0, 1, 3], [2]]
  expect merged(["ann lee|m|", "ann|m|"]) == [[0], [1]]
}

test "a row that may have a name isn't placed, and neither owns nor disputes a mailbox" {
  expect merged(["bob ray|m|", "?|m|", "|m|"]) == [[0, 2], [1]]
  expect merged(["?|m|", "|m|"]) == [[0], [1]]
}

test "a row that may have a name still merges on a mailbox and a number" {
  expect merged(["bob ray|m|p", "?|m|p"]) == [[0, 1]]
}

test "a sign-up with two customers' mailboxes joins the first, and never both" {
  (a, b) = each(("ann lee", "bob ray"), ("ann lee", "a lee"), ("lee", "lee"), ("al lee", "al lee"))
  expect merged(["{a}|m|", "{b}|n|", "|n m|"]) == [[0], [1, 2]]
}

test "two sign-ups that are marked as one person don't join their customers" {
  (a, b) = each(("ann lee", "bob ray"), ("ann lee", "a lee"), ("lee", "lee"), ("al lee", "al lee"))
  expect merged(["{a}|m|", "{b}|n|", "|n|", "|m|"], [same(2, 3)]) == [[0], [1, 2, 3]]
}

test "a sign-up brings along its contact, unless that has a name" {
  expect merged(["ann lee|m|", "|m|", "|n|p", "|n|p"], [same(1, 2)]) == [[0, 1, 2, 3]]
  expect merged(["ann lee|m|", "|m|", "a lee||", "|m|"], [same(1, 2)]) == [[0], [1, 2], [3]]
}

test "a different mark keeps a sign-up out, even through another row" {
  lines: List<Text> = ["ann lee||p", "ann lee|m|p", "|m|", "|m|"]
  expect merged(lines, [different(each(0, 1), 2)]) == [[0, 1, 3], [2]]
  expect merged(lines, [different(2, 3)]) == [[0, 1, 2], [3]]
}

test "a new conflict keeps a sign-up out, and one that's held doesn't" {
  expect merged(["mrs ann lee|m|", "mr unknown|m|"]) == [[0], [1]]
  expect merged(["al lee sr|m|", "unknown, jr|m|"]) == [[0], [1]]
  expect merged(["acme ltd/ann lee|m|", "/bob ray|m|"]) == [[0], [1]]
  expect merged(["al lee|m|", "mrs|m|", "mr|m|"]) == [[0, 1], [2]]
  expect merged(["mrs al lee|m|", "mr al lee||", "mr|m|"], [same(0, 1)]) == [[0, 1, 2]]
}

test "a sign-up that one owner can't take goes to the next" {
  expect merged(["ann lee|m|", "bob ray|n|", "|m n|"], [different(0, 2)]) == [[0], [1, 2]]
  expect merged(["mrs ann lee|m|", "bob ray|n|", "mr|m n|"]) == [[0], [1, 2]]
}

test "placing a sign-up neither gives a mailbox an owner nor takes one away" {
  expect merged(["ann lee|m|", "|n m|", "|n|"]) == [[0, 1], [2]]
  expect merged(["ann lee|m|", "bob ray|n|", "|m n|", "|n|"]) == [[0, 2], [1, 3]]
}

test "a sign-up joins the only named customer who has its mailbox" with scenarios {
  customers = "Name,Email\nAnn Lee,ann@lee.example\nRay,ray@home.example\n"
  news = """
    Email,Name
    ANN@Lee.example,
    ray@home.example,Unknown
    zoe@fox.example,
    zoe@fox.example,
    """
  with_tool(() => {
    expect merge_exports([("crm.csv", customers), ("news.csv", news)])
      == printed("6 rows, 4 contacts, 1 pair")
    expect rows_by_contact("merged")[..2] == ["crm.csv:2; news.csv:2", "crm.csv:3; news.csv:3"]
    expect names_by_contact("merged") == ["Ann Lee", "Ray", "", ""]
  })
}

test "a sign-up whose mailbox two customers have goes to review" with scenarios {
  customers = "Name,Email\nAnn Lee,info@acme.example; ann@lee.example\nBob Ray,info@acme.example\n"
  news = "Email,Name\ninfo@acme.example,\nann@lee.example,\n"
  with_tool(() => {
    expect merge_exports([("crm.csv", customers), ("news.csv", news)])
      == printed("4 rows, 3 contacts, 3 pairs")
    expect rows_by_contact("merged") == ["crm.csv:2; news.csv:3", "crm.csv:3", "news.csv:2"]
  })
}

test "owners are judged after the joins, however many rows have the mailbox" with scenarios {
  (name, counts) =
    each(("A. Lee", "19 rows, 18 contacts, 1 pair"), (`"Lee, Ann"`, "19 rows, 1 contact, 0 pairs"))
  (header, sign_up, home) =
    ("Name,Email,Phone", "ann@home.example\n", "ann@home.example,07700 900001")
  with_tool(() => {
    expect merge_exports([
      ("news.csv", "Email\n{sign_up.repeat(16)}"),
      ("crm.csv", "{header}\nAnn Lee,ann@acme.example,07700 900001\n"),
      ("shop.csv", "{header}\nAnn Lee,{home}\n{name},{home}\n"),
    ])
      == CommandResult {
        ..printed(counts),
        stderr: "merge-contacts: news.csv: no name column was found\n",
      }
  })
}

test "a sign-up may have an unreadable number, but no readable one or display name" with scenarios {
  customers = "Name,Email\nAnn Lee,ann@lee.example\nBob Ray,rays@home.example\n"
  news = """
    Email,Name,Phone
    ann@lee.example,,07700 900009
    ann@lee.example,,ask
    Sue Ray <rays@home.example>,,
    """
  with_tool(() => {
    expect merge_exports([("crm.csv", customers), ("news.csv", news)])
      == CommandResult { stdout: "5 rows, 4 contacts, 2 pairs to review, 1 unreadable value\n" }
    expect rows_by_contact("merged")[0] == "crm.csv:2; news.csv:3"
  })
}

test "any of a sign-up's mailboxes will do, and its others gain no owner" with scenarios {
  customers = "Name,Email\nAnn Lee,ann@lee.example\n"
  news = "Email,Name\nlees@home.example; ann@lee.example,\nlees@home.example,\n"
  with_tool(() => {
    expect merge_exports([("crm.csv", customers), ("news.csv", news)])
      == printed("3 rows, 2 contacts, 1 pair")
    expect rows_by_contact("merged") == ["crm.csv:2; news.csv:2", "news.csv:3"]
  })
}

test "sign-ups join a contact that marks and repeats have made" with scenarios {
  orders = """
    Order,Name,Email
    1001,Bob Lee,lee@acme.example
    1002,Bob Lee,lee@acme.example
    1003,Bob Lee,lee@acme.example
    1004,,lee@acme.example
    1005,,lee@acme.example
    """
  with_tool(() => {
    write_file("crm.csv", "Name,Email\nRobert Lee,lee@acme.example\n")
    write_file("orders.csv", orders)
    write_file("marks.csv", "same,row_a,row_b\nyes,crm.csv:2,orders.csv:2\n")
    expect run_command("crm.csv orders.csv --repeats orders.csv --marks marks.csv --out merged")
      == printed("6 rows, 1 contact, 0 pairs")
  })
}
