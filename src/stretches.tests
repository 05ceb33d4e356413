fn crossing(name: Str, odd: HouseNumber, even: HouseNumber) -> Crossing {
  Crossing { name: names.read(name) else panic("it has words"), boundary: Boundary { odd, even } }
}

// Returns the numbers up to 12 that a phrase covers, on a street whose bridge comes after 7 on the
// odd side and after 4 on the even side.
fn covered(sides: Str, range: Str) -> List<Int> {
  crossings = [
    crossing("First Avenue", 3, 3),
    crossing("the bridge", 9, 6),
    crossing("Elm Crescent (west end)", 10, 10),
    crossing("Elm Crescent (east end)", 12, 12),
  ]
  (_, written) = split_range("Mill Street {range}")
  stretch = written.locate(read_sides(sides) else panic("those are sides"), crossings)
  var numbers = List<Int>()
  for number in 1..=12 {
    if stretch.covers(number) { numbers.push(number) }
  }

  numbers
}

test "each side has its own numbers at a crossing" {
  expect covered("odd numbers", "from First Avenue to the bridge") == [3, 5, 7]
  expect covered("the even side", "from First Avenue to the bridge") == [4]
  expect covered("both sides", "between the bridge and 1st Ave") == [3, 4, 5, 7]
}

test "a range may end at a house, which it includes, or at an end of the street" {
  expect covered("all", "from 5 to 2") == [2, 3, 4, 5]
  expect covered("all", "from 3 to First Avenue") == [3]
  expect covered("all", "from the start to First Avenue") == [1, 2]
  expect covered("evens", "from the End to the bridge") == [6, 8, 10, 12]
  expect covered("odds", "") == [1, 3, 5, 7, 9, 11]
}

test "a range from a house to a crossing doesn't spill past it on the other side" {
  expect covered("both sides", "from 7 to the bridge") == [7]
  expect covered("both sides", "from the bridge to 6") == [6]
}

test "a range for one side may end at a number from the other" {
  expect covered("odd numbers", each("from 6 to the bridge", "from the bridge to 6")) == [7]
  expect covered("even numbers", each("from 7 to the bridge", "from the bridge to 7")) == [6]
}

test "a range with no length covers nothing" {
  range = each("from the bridge to the bridge", "from end to end", "from start to start")
  expect covered("all", range) == []
}

test "an end that's unknown or ambiguous is refused" {
  expect covered("all", "from Ninth Avenue to the end") fails LostEnd.unknown("Ninth Avenue")
  expect covered("all", "from 1 to ...") fails LostEnd.unknown("...")
  expect covered("all", "from 1 to Elm Crescent") fails LostEnd.ambiguous("Elm Crescent", _)
  expect covered("all", "from 9 to Elm Crescent (east end)") == [9, 10, 11]
  expect covered("all", "from First Avenue") fails Unreadable { .. }
}

test "each way to name the sides means those sides" {
  expect covered(each("odd", "Odds", "odd numbers", "the odd side"), "from 1 to 4") == [1, 3]
  expect covered(each("even", "Evens", "even numbers", "the even side"), "from 1 to 4") == [2, 4]
  expect covered(each("all", "All numbers", "both sides"), "from 1 to 4") == [1, 2, 3, 4]
}

test "full stops never make a crossing of a house number, the start or the end" {
  crossings = [
    crossing("Start Road", 3, 3),
    crossing("Highway 7", 5, 5),
    crossing("North End", 9, 9),
  ]
  (from, to) = (each("7", "start", "The Start"), each("7", "End", "the end"))
  stops = each(".", "..", " .")
  expect Range { from: "{from}{stops}", to: "{to}{stops}" }.locate(:both, crossings)
    == Range { from, to }.locate(:both, [])
}
