fn exceeds(sizes: Str, limit: Str) -> Bool {
  read_truck("Big: {sizes}").exceeds(read_measure(limit))
}

test "a truck fits a limit that it equals, and not one just below" {
  expect not exceeds("2.5 m wide, 26 t", each("2.5 m wide", "26 t", "26000 kg"))
  expect exceeds("2.5 m wide, 26 t", each("2.499 m wide", "25999.999 kg"))
}

test "each dimension is compared with its own limit" {
  sizes = "2 m wide, 3 m high, 8 m long"
  expect not exceeds(sizes, each("2 m wide", "3 m high", "8 m long"))
  expect exceeds(sizes, each("2.5 m high", "7 m long"))
}

test "units are converted exactly" {
  expect read_measure("10 ft high").amount == read_measure("3.048 M High").amount
  expect read_measure("13 tons").amount == read_measure("26000 lb").amount
  expect exceeds("1000 lb", "453.592 kg")
  expect not exceeds("1000 lb", "453.593 kg")
}

test "a size that makes no sense is refused" {
  text =
    each("", "2 m", "2 t wide", "0 t", "-2 t", "2 yd wide", "1.2345 t", "99999999 t", "2 m x y")
  expect read_measure(text) fails Unreadable { .. }
}

test "a truck needs a name, and each size once" {
  expect read_truck(each("Big", ": 2 t", "Big:", "Big: 2 t, 3 t")) fails Unreadable { .. }
}
