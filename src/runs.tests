import ./addresses { Home }

fn odd_side(numbers: [HouseNumber]) -> Frontage {
  Frontage(0, :odd, numbers.map(number => Home { number }))
}

fn described(frontage: Frontage, judge: pure fn(HouseNumber) -> Int?) -> List<Text> {
  of(frontage, judge).map(run => run.describe(frontage))
}

test "a run jumps numbers that have no home, and stops at a home that's unaffected" {
  expect described(odd_side([21, 1, 2, 9, 3, 11, 13]), n => if n == 11 { none } else { 0 })
    == ["odd 1-9 (3 homes)", "odd 13-21 (2 homes)"]
}

test "a run stops where the verdict changes" {
  expect described(odd_side([1, 1, 11]), n => n / 10) == ["odd 1 (2 homes)", "odd 11 (1 home)"]
}

test "a side with nothing wrong has no runs" { expect described(odd_side([1, 3]), _ => none) == [] }
