import ./addresses { Home }
import ./plan
import ./sheets

// Returns the hints for 21 and 25 Mill Street, with each line's position among `lines`.
fn hints_among(lines: [Str], service: Service = :trash) -> List<Text> {
  sample = town.read("""
    collect trash weekly
    collect recycling weekly
    truck T: 9 t
    street Mill Street
      the bridge at 20
    street Mill Lane
    street Oak Road
    """)
  sheet = sheets.read("sheet", "R: trash, Monday, truck T\n{lines.join("\n")}", sample)
  survey = Survey { town: sample, frontages: [], plan: plan.make(sample, sheet) }
  frontage = Frontage(0, :odd, [3, 13, 21, 25, 27, 29, 31].map(number => Home { number }))
  run = Run { first: 2, last: 3, verdict: Fault.skipped([false; 12]) }
  hints(suspects(survey, 0), service, frontage, run)
    .map(hint => "{lines.find(hint.line.text) else panic("it's one of them")} {hint.explain()}")
}

test "the three closest lines on the street are given, closest first" {
  lines: List<Str> = [
    "Mill St from 101 to 200",
    "evens on Mill St from 2 to 10",
    "odds on Mill St from 1 to the bridge",
    "evens on Mill St from 20 to 30",
  ]
  expect hints_among(lines) == [
    "2 stops next to these homes",
    "3 serves the other side",
    "1 serves the other side, 1 home away",
  ]
}

test "a line that couldn't be placed comes first if it may cover the homes" {
  lines: List<Str> = ["Mill St, week A", "Mill St from 1 to the ford", "Mill from the bridge to 99"]
  expect hints_among(lines) == [
    "2 couldn't be placed, but would cover homes here",
    "1 couldn't be placed",
    "0 comes here, but not often enough",
  ]
  expect hints_among(["Mil St from 91 to 99", "Mill St from 31 to 39"])
    == ["1 stops 2 homes away", "0 couldn't be placed"]
}

test "of two misspelled streets, the closer spelling comes first" {
  expect hints_among(["Hill Street", "Mill Road"]).map(hint => copy hint[..1]) == ["1", "0"]
}

test "a line on a namesake is given only if it would cover the homes" {
  expect hints_among(["Mill Lane from 1 to 9", "Mill Lane"]) == ["1 names a similar street"]
  expect hints_among(["Mill Lane from the bridge to the end"])
    == ["0 couldn't be placed, but would cover homes here"]
}

test "a line that covers nobody may still have been meant" {
  expect hints_among(["Mill St from the bridge to the bridge", "Mill St from 22 to 24"])
    == ["1 stops next to these homes", "0 covers no numbers on this side"]
}

test "other streets and other services aren't suggested" {
  expect hints_among(["Oak Road", "Elm Road"]) == []
  expect hints_among(["Mill Street"], :recycling) == []
}

type Number = Int where 0 <= it <= 35

test "the lines given are the closest by a count of the homes between" (
  ranges: List<(Bool, Number, Number)>,
) {
  var lines = List<Text>(), by_distance = List<(Int, Bool, Int)>()
  for (is_across, a, b) in ranges {
    line = "{if is_across { "evens" } else { "odds" }} on Mill St from {a} to {b}"
    (low, high) = (min(a, b), max(a, b))
    if lines.has(line) { continue }
    lines.push(line)

    covers = not is_across and [21, 25].any(home => low <= home <= high)
    between = [3, 13, 27, 29, 31].count(home => high < home < 21 or 25 < home < low)
    by_distance.push((if covers { -1 } else { between }, is_across, lines.size - 1))
  }

  found = hints_among(lines.map(line => line[..]))
  expect found.size == min(lines.size, 3)
  for place, (homes, is_across, at) in by_distance.sorted().first_items(3) {
    expect found[place].starts_with("{at} ")
    expect found[place].contains("other side") == is_across
    expect found[place].contains("comes here") == (homes < 0)
    expect found[place].contains(" {homes} home") == (homes > 0)
  }
}
