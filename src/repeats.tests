import server/scenarios { read_file, run_command, write_file }
import ./command { crm, printed, refused, rows_by_contact, saved_table, with_tool }
import ./helpers { rows_from }

fn sets_in(lines: [Text]) -> List<List<Size>> { find(rows_from(lines), ["x.csv"]) }

test "sets of repeats are in the order of their first rows, however a row lists its values" {
  expect sets_in([
    "bob ray|m n|p q", "ann lee|m|", "dr lee, ann|m|", "cy fox|m|", "bob ray|n m|q p",
  ]) == [[0, 4], [1, 2]]
}

test "any difference in what's compared makes another customer" {
  other = each(
    "a lee|m|p",
    "mrs ann lee|m|p",
    "ann lee jr|m|p",
    "ann lee/ann lee|m|p",
    "ann lee|m n|p",
    "ann lee||p",
    "ann lee|m|p q",
    "ann lee|m|",
  )
  expect sets_in(["ann lee|m|p", other]).is_empty()
}

test "a Contact Person counts as a Contact Name" {
  expect sets_in(["acme ltd/ann lee|m|", "acme ltd/a lee|m|", "acme ltd//lee, ann|m|"]) == [[0, 2]]
}

test "repeats need two of a name that isn't one word, a mailbox and a number" {
  enough = each("ann lee|m|", "ann lee||p", "|m|p", "lee|m|p", "王伟|m|")
  too_little = each("ann lee||", "|m n|", "||p q", "mrs lee|m|", "lee||p", "||")
  expect sets_in([enough, too_little, enough, too_little]) == [[0, 2]]
}

test "a set of repeats stays within one export, which has to be named" {
  var rows = rows_from(List.filled(6, "ann lee|m|"))
  for index, source in ["a:2", "a:3", "a:b:2", "a:b:3", "c:2", "c:3"] {
    rows[index].source = source
  }

  expect find(rows, ["c", "a"]) == [[0, 1], [4, 5]]
  expect find(rows, ["a:b"]) == [[2, 3]]
}

test "a customer's orders count as one row, and are all still listed" with scenarios {
  orders = """
    Order,Name,Email
    1001,Ann Lee,ann@lee.example
    1002,ANN LEE,Ann@Lee.example
    1003,Ray,rays@home.example
    1004,"Lee, Ann",ann@lee.example
    1005,Ann Lee,ann@lee.example
    1006,Ray,rays@home.example
    1007,Ann Lee,ann@lee.example
    1008,Ann Lee,ann@lee.example
    1009,Mr Sam Fox,foxes@home.example
    1010,Mrs Sam Fox,foxes@home.example
    """
  path = each("orders.csv", "in/orders.csv", "in/crm.csv")
  with_tool(() => {
    write_file("crm.csv", "Name,Email\nAnn Lee,ann@lee.example\n")
    write_file(path, orders)
    expect run_command("crm.csv {path} --repeats {path} -o merged")
      == printed("11 rows, 5 contacts, 2 pairs")
    expect rows_by_contact("merged")[0].split_text("; ").size == 7
    expect saved_table("merged/values.csv").count(line => line[2] == "order") == 10
  })
}

test "one mark breaks up a set of repeats, and no other" with scenarios {
  (walk_in, ann) = ("Walk-in Customer,till@shop.example\n", "Ann Lee,ann@lee.example\n")
  with_tool(() => {
    write_file("orders.csv", "Name,Email\n{walk_in.repeat(5)}{ann.repeat(4)}")
    write_file("marks.csv", "different,row_a,row_b\nyes,orders.csv:3,orders.csv:5\n")
    expect run_command("orders.csv --repeats orders.csv --marks marks.csv -o merged")
      == printed("9 rows, 6 contacts, 9 pairs")
  })
}

test "--repeats has to name an export as it's listed" with scenarios {
  export = each("orders.csv", "shop.csv", "./crm.csv")
  with_tool(() => {
    write_file("orders.csv", crm)
    expect run_command("crm.csv in/shop.csv --repeats crm.csv --repeats {export} -o a")
      == refused("--repeats {export}: no export is listed with that spelling")
    expect read_file("a/contacts.csv") is none
  })
}
