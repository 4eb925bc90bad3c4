import ./headers { Headers }

fn reading(text: Str) -> Reading {
  :ok([header]) = Headers.parse([text]) else panic("Python answers for one text")
  interpret(header)
}

fn keys(text: Str) -> List<Text>? {
  :usable(found) = reading(text) else return none
  found.map(mailbox => mailbox.key)
}

test "a mailbox is compared without its case, name or comment" {
  written = each("Ann@Example.COM", `"Lee, Ann" <ann@example.com>`, "ann@example.com (work)")
  expect keys(written) == ["ann@example.com"]
  expect keys("a.b+c@x.com, d@x.com") == ["a.b+c@x.com", "d@x.com"]
}

test "an encoded display name is decoded" {
  expect reading("=?utf-8?q?Jos=C3=A9?= <j@x.com>")
    == :usable([Mailbox { key: "j@x.com", display_name: "José" }])
}

test "a display name is trimmed, as it will be when it's read back from a review file" {
  expect reading(`" Ann " <a@x.com>`) == :usable([Mailbox { key: "a@x.com", display_name: "Ann" }])
}

test "a mailbox's harmless defects are accepted" {
  expect keys("John Q. Public <j@x.com>") == ["j@x.com"]
  expect keys("JOSÉ@x.com") == ["josé@x.com"]
}

test "a serious defect makes a mailbox unusable, though the parser offers an address" {
  expect reading("ann") == :unusable("addr-spec local part with no domain")
  expect keys(each("a b@x.com", "a..b@x.com", "<a@x.com", "a@x.com b@x.com", "a@x,com")) is none
  expect keys(each("=?utf-8?q?=FF?= <j@x.com>", `""@x.com`, "(nobody)")) is none
}

test "text that makes the parser raise an exception is unusable" {
  expect keys(each("a@", "\"", "a@[")) is none
  expect keys("(".repeat(2000)) is none
}

test "any text gets a reading, and a usable one has an address" (text: Text) {
  if keys(text) is some(found) { expect found.size > 0 and found.all(key => key.has('@')) }
}

test "a cell is split at semicolons and line breaks outside quotes" {
  expect split_cell("a@x.com; \"B; b\" <b@x.com>\r\nc@x.com;")
    == ["a@x.com", `"B; b" <b@x.com>`, "c@x.com"]
  expect split_cell(" ").is_empty()
}
