fn name(text: Str) -> Name { names.read(text) else panic("the test's name has words") }

test "a slip resembles the name that was meant" {
  slip = each("Mil Street", "Mlil St", "Hill Street", "Mills", "Mill Stret")
  expect between(name(slip), name("Mill Street")) == 1
  expect between(name("Mill Road"), name("Mill Street")) == 0
  expect between(name("Wshingtn Ave"), name("Washington Avenue")) == 2
}

test "a different name doesn't" {
  expect between(name(each("Hall Street", "Millbrook Street")), name("Mill Street")) is none
  expect between(name("A Street"), name("B Street")) is none
}

test "the closest names come first" {
  known = ["Ball Road", "Oak Lane", "Hall Street"].map(text => name(text))
  expect similar(name("Hall Road"), known) == ["Hall Street", "Ball Road"]
}
