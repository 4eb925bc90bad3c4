import server/scenarios
import ./command { merge_exports, names_by_contact, printed, saved_table, with_tool }
import ./helpers { rows_from }

type Verdict = firm | doubtful | unrelated

// Weighs two rows, in a list that also has `copies` of the row `other`.
fn verdict(a: Str, b: Str, other: Str = "||", copies: Size = 0) -> Verdict {
  var lines: List<Text> = [a, b]
  lines.grow_by(copies, other)
  all = rows_from(lines)
  evidence = Census.of(all, 4).compare(all[0], all[1])
  if evidence.is_firm() { :firm } else if evidence.is_notable() { :doubtful } else { :unrelated }
}

test "the same name is firm with a mailbox or a number, and doubtful alone" {
  expect verdict("ann lee|m|p", each("ann lee|m|", "ann lee||p", "lee, ann|n m|q")) == :firm
  expect verdict("ann lee|m|p", "ann lee|n|q") == :doubtful
}

test "a similar or missing name needs both a mailbox and a number" {
  name = each("a lee", "")
  expect verdict("ann lee|m|p", "{name}|m|p") == :firm
  expect verdict("ann lee|m n|p", "{name}|m n|q") == :doubtful
}

test "a name of one word needs both a mailbox and a number, whatever titles it has" {
  name = each("lee", "mrs lee", "prof dr lee", "mr mrs lee", "lee jr", "dame", "иванов", "สมชาย")
  expect verdict("{name}|m|p", "{name}|m|p") == :firm
  expect verdict("{name}|m n|p q", "{name}|{each("m n|", "|p q", "|")}") == :doubtful
}

test "a name of one word still needs its points, though a mailbox and a number are shared" {
  expect verdict("lee|m|p", "lee|m|p", "|m|p", 11) == :doubtful
}

test "a Chinese, Japanese or Korean name is never one word" {
  name = each("王伟", "王", "𠮷田", "さくら", "リー", "김민수")
  expect verdict("{name}|m|p", "{name}|{each("m|", "|p")}") == :firm
}

test "conflicting names are never firm" {
  expect verdict("ann lee|m|p", each("bob lee|m|p", "bob lee|m|")) == :doubtful
  expect verdict("ann lee|m|p", "bob lee||p") == :unrelated
}

test "a number is discounted once more than the limit of rows hold it" {
  expect verdict("ann lee||p", "ann lee||p", "||p", 2) == :firm
  expect verdict("ann lee||p", "ann lee||p", "||p", 3) == :doubtful
}

test "a mailbox is discounted a second time beyond three times the limit" {
  expect verdict("ann lee|m|", "bob lee|m|", "|m|", 3) == :unrelated
  expect verdict("ann lee|m|p", "a lee|m|p", "|m|", 10) == :firm
  expect verdict("ann lee|m|p", "a lee|m|p", "|m|", 11) == :doubtful
}

test "a name that many rows hold is discounted" {
  expect verdict("ann lee||", "ann lee||", "ann lee||", 3) == :unrelated
  expect verdict("ann lee||p", "ann lee||p", "ann lee||", 11) == :doubtful
  expect verdict("ann lee|m|", "ann lee|m|", "ann lee||", 11) == :firm
}

test "the rarest shared value is the one that counts" {
  expect verdict("ann lee|info own|", "ann lee|info own|", "|info|", 20) == :firm
}

test "one word takes both a mailbox and a number to merge" with scenarios {
  club = """
    Initials,Surname,Email,Phone
    A,Lee,lees@home.example,
    B,Lee,lees@home.example,
    ,,Acme <info@acme.example>,07700 900001
    ,,Acme <info@acme.example>,07700 900002
    ,Ray,ray@home.example,020 7946 0001
    ,Ray,ray@home.example,020 7946 0001
    ,王伟,wang@home.example,
    ,王伟,wang@home.example,
    """
  with_tool(() => {
    expect merge_exports([("club.csv", club)]) == printed("8 rows, 6 contacts, 2 pairs")
    expect names_by_contact("merged") == ["Lee", "Lee", "Acme", "Acme", "Ray", "王伟"]
    for line in saved_table("merged/review.csv")[1..] {
      expect line[8..10] == ["95", "not enough evidence"]
    }
  })
}
