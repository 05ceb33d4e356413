import ./stretches { HouseNumber }

// Joins the one run on each side of a street whose homes are the `affected` and the `others`.
fn joined(affected: [HouseNumber], others: [HouseNumber]) -> Text? {
  homes = (affected + others).map(number => Home { number })
  (odd_side, even_side) = (Frontage(0, :odd, homes), Frontage(0, :even, homes))
  join(only_run(odd_side, affected), odd_side, only_run(even_side, affected), even_side)
    .map(block => block.describe())
}

fn only_run(side: Frontage, affected: [HouseNumber]) -> Run<Int> {
  found = runs.of(side, number => affected.find(number).map(_ => 0))
  expect found.size == 1
  found[0]
}

test "runs that overlap are joined, from the lowest number to the highest" {
  expect joined([11, 12, 14, 15], [9, 10, 16, 17]) == "both sides 11-15 (4 homes)"
  expect joined([2, 3, 3, 4], [1, 5]) == "both sides 2-4 (4 homes)"
}

test "runs that follow on are joined, whichever side is first" {
  expect joined([7, 8], [6, 9]) == "both sides 7-8 (2 homes)"
  expect joined([8, 9], [7, 10]) == "both sides 8-9 (2 homes)"
}

test "runs that don't face each other stay apart, even with no home between them" {
  expect joined([1, 3, 6, 8], []) is none
  expect joined([2, 5], []) is none
}

test "runs stay apart if their block would take in any other home" {
  expect joined([1, 4, 9], [each(2, 6, 8)]) is none
  expect joined([2, 5, 10], [each(3, 7, 9)]) is none
  expect joined([1, 3, 4, 6], [each(2, 5)]) is none
  expect joined([1, 4, 9], [0, 10]) == "both sides 1-9 (3 homes)"
}

test "the smallest and largest house numbers are joined" {
  most = Int.max_value()
  expect joined([0, 1, most - 1, most], []) == "both sides 0-{most} (4 homes)"
  expect joined([0, most], []) is none
}
