fn folded(name: Str) -> Text {
  :ok([only]) = Folding.fold([name]) else panic("Python answers for one name")
  only
}

test "case, Latin accents, width and punctuation are folded away" {
  expect folded("  José  GARCÍA-Núñez ") == "jose garcia nunez"
  expect folded("Jose\u{301}") == "jose"
  expect folded("Søren Łukasz Strauß") == "soren lukasz strauss"
  expect folded("Ａｎｎ\u{a0}Le\u{200b}e") == "ann lee"
  expect folded("O’Brien, J.R.") == "obrien, j r"
  expect folded("--") == ""
}

test "marks that tell names apart in other scripts are kept" {
  expect folded("राम") != folded("रमा")
  expect folded("ハラ") != folded("バラ")
  expect folded("АНДРЕЙ") == "андрей"
}

test "any text can be folded, and folding it again changes nothing" (name: Text) {
  expect folded(folded(name)) == folded(name)
}
