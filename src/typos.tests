fn name(text: Str) -> Name { names.read(text) else panic("the test's name has words") }

test "a slip resembles the name that was meant" {
  slip = each("Mil Street", "Mlil St", "Hill Street", "Mills", "Mill Stret", "Mill Road")
  expect resembles(name(slip), name("Mill Street"))
  expect resembles(name("Wshingtn Ave"), name("Washington Avenue"))
}

test "a different name doesn't" {
  expect not resembles(name(each("Hall Street", "Millbrook Street")), name("Mill Street"))
  expect not resembles(name("A Street"), name("B Street"))
}
