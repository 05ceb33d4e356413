import random
import ./addresses { Home }
import ./plan
import ./sheets
import ./town_file

fn survey_of(streets: Str, lines: Str) -> Survey {
  sample = town_file.read("collect trash weekly\ncollect recycling weekly\ntruck T: 9 t\n{streets}")
  sheet = sheets.read("sheet", "R: trash, Monday, truck T\n{lines}", sample)
  Survey { town: sample, frontages: [], plan: plan.make(sample, sheet) }
}

// Returns the hints for numbers 21 and 25.
fn hints_from(found: [Suspect], service: Service) -> List<Hint> {
  frontage = Frontage(0, :odd, [3, 13, 21, 25, 27, 29, 31].map(number => Home { number }))
  hints(found, service, frontage, Run { first: 2, last: 3, verdict: Fault.skipped(:no_visits) })
}

// Returns those for Mill Street, with each line's position among `lines`.
fn hints_among(lines: [Str], service: Service = :trash) -> List<Text> {
  streets = "street Mill Street\nthe bridge at 20\nstreet Mill Lane\nstreet Oak Road"
  hints_from(suspects(survey_of(streets, lines.join("\n")), 0), service)
    .map(hint => "{lines.find(hint.line.text) else panic("it's one of them")} {hint.explain()}")
}

test "the three closest lines on the street are given, closest first" {
  lines: List<Str> = [
    "Mill St from 101 to 200",
    "evens on Mill St from 2 to 10",
    "odds on Mill St from 1 to the bridge",
    "evens on Mill St from 20 to 30",
  ]
  expect hints_among(lines) == [
    "2 stops next to these homes",
    "3 serves the other side",
    "1 serves the other side, 1 home away",
  ]
}

test "a line that couldn't be placed comes first if it may cover the homes" {
  lines: List<Str> = ["Mill St, week A", "Mill St from 1 to the ford", "Mill from the bridge to 99"]
  expect hints_among(lines) == [
    "2 couldn't be placed, but would cover homes here",
    "1 couldn't be placed",
    "0 comes here, but not often enough",
  ]
  expect hints_among(["Mil St from 91 to 99", "Mill St from 31 to 39"])
    == ["1 stops 2 homes away", "0 couldn't be placed"]
}

test "of two misspelled streets, the closer spelling comes first" {
  expect hints_among(["Hill Street", "Mill Road"]).map(hint => copy hint[..1]) == ["1", "0"]
}

test "a line on a namesake is given only if it would cover the homes" {
  expect hints_among(["Mill Lane from 1 to 9", "Mill Lane"]) == ["1 names a similar street"]
  expect hints_among(["Mill Lane from the bridge to the end"])
    == ["0 couldn't be placed, but would cover homes here"]
}

test "a line that covers nobody may still have been meant" {
  expect hints_among(["Mill St from the bridge to the bridge", "Mill St from 22 to 24"])
    == ["1 stops next to these homes", "0 covers no numbers on this side"]
}

test "an unplaced line for one side is tried by that side's numbers" {
  survey = survey_of(
    "street Mill Street\nthe bridge at 27 odd, 10 even",
    "odds on Mil St from 10 to the bridge",
  )
  expect hints_from(suspects(survey, 0), :trash).map(hint => hint.reach) == [Reach.covers]
}

test "a line leaves the homes out if it excepts all of them that its stretch covers" {
  expect hints_among([each("Mill St except 21 and 25", "Mill St from 1 to 21 except 21")])
    == ["0 leaves these homes out"]
  expect hints_among(["Mill St except {each("21", "25", "13, 23 and 27")}, week A"])
    == ["0 comes here, but not often enough"]
}

test "an unplaced line isn't said to cover homes that it excepts" {
  expect hints_among(["Mill except 21 and 25", "Mill except 21"])
    == ["0 couldn't be placed", "1 couldn't be placed, but would cover homes here"]
}

test "other streets and other services aren't suggested" {
  expect hints_among(["Oak Road", "Elm Road"]) == []
  expect hints_among(["Mill Street"], :recycling) == []
}

type Number = Int where 0 <= it <= 35

test "the lines given are the closest by a count of the homes between" (
  ranges: List<(Bool, Number, Number)>,
) {
  var lines = List<Text>(), by_distance = List<(Int, Bool, Int)>()
  for (is_across, a, b) in ranges {
    line = "{if is_across { "evens" } else { "odds" }} on Mill St from {a} to {b}"
    (low, high) = (min(a, b), max(a, b))
    if lines.has(line) { continue }
    lines.push(line)

    covers = not is_across and [21, 25].any(home => low <= home <= high)
    between = [3, 13, 27, 29, 31].count(home => high < home < 21 or 25 < home < low)
    by_distance.push((if covers { -1 } else { between }, is_across, lines.size - 1))
  }

  found = hints_among(lines.map(line => line[..]))
  expect found.size == min(lines.size, 3)
  for place, (homes, is_across, at) in by_distance.sorted().first_items(3) {
    expect found[place].starts_with("{at} ")
    expect found[place].contains("other side") == is_across
    expect found[place].contains("comes here") == (homes < 0)
    expect found[place].contains(" {homes} home") == (homes > 0)
  }
}

// A model of the suggestions for 21 and 25, with every kind of line on every kind of street.
table Place | title: Str        | family: Str | has_bridge: Bool {
  mill      | "Mill Street"     | "Mill"      | true
  hill      | "Hill Street"     | "Hill"      | false
  north     | "North Mill Road" | "Mill"      | false
  south     | "South Mill Road" | "Mill"      | true
  oak       | "Oak Road"        | "Oak"       | true
}

// Worked out by hand: the streets that each name finds, and those that it's a letter away from.
table Spelling | text: Str   | family: Str | finds: List<Place>      | near: List<Place> {
  mill         | "Mill St"   | "Mill"      | [:mill]                 | [:hill]
  hill         | "Hill"      | "Hill"      | [:hill]                 | [:mill, :north, :south]
  north        | "N Mill Rd" | "Mill"      | [:north]                | [:hill]
  south        | "S Mill Rd" | "Mill"      | [:south]                | [:hill]
  any_mill     | "Mill"      | "Mill"      | [:mill, :north, :south] | [:hill]
  either_road  | "Mill Road" | "Mill"      | [:north, :south]        | [:hill]
  wrong_kind   | "Hill Lane" | "Hill"      | []                      | [:mill, :north, :south]
  misspelled   | "Hil St"    | "Hil"       | []                      | [:hill]
  unheard_of   | "Elm Road"  | "Elm"       | []                      | []
}

// `gap` counts the homes between the range and the run. It's -1 if they overlap.
table Extent | text: Str                       | gap: Int? {
  over       | "from 1 to 21"                  | -1
  past       | "from the bridge to the end"    | -1
  up_to      | "from 1 to the bridge"          | 0
  just_above | "from 27 to 99"                 | 0
  below      | "from 1 to 9"                   | 1
  above      | "from 31 to 99"                 | 2
  far_above  | "from 101 to 200"               | 3
  empty      | "from the bridge to the bridge" | none
}

// The model never looks at `exception`, which mustn't change what's chosen or its order.
data Trial { spelling: Spelling, extent: Extent, is_across: Bool, exception: Text }

const exceptions: List<Text> = ["", " except 21", " except 21 and 25", " except 13, 22 and 27"]

fn Trial.text(self) -> Text {
  "{if @is_across { "evens" } else { "odds" }} on {@spelling.text} {@extent.text}{@exception}"
}

// The likeliest come first in each of these.
type Tier = may_cover | end_lost | too_seldom | nearby | namesake | remote
type Origin = own | unplaced | misspelled | elsewhere

fn Trial.fits(self, place: Place) -> Bool {
  place.has_bridge or not @extent.text.contains("bridge")
}

fn Trial.origin(self, here: Place) -> Origin? {
  is_same_name = @spelling.family == here.family
  match @spelling.finds {
    [place] if @fits(place) and place == here => :own
    [place] if @fits(place) and is_same_name => :elsewhere
    [] | [_] if is_same_name => :unplaced
    [] if @spelling.near.has(here) => :misspelled
    [_, _, ..] if @spelling.finds.has(here) => :unplaced
    else => none
  }
}

// Returns none if the line shouldn't be suggested.
fn Trial.tier(self, here: Place, origin: Origin) -> Tier? {
  covers = @fits(here) and @extent.gap == -1 and not @is_across
  match origin {
    :elsewhere if covers => :namesake
    :elsewhere => none
    :own if covers => :too_seldom
    _ if covers => :may_cover
    _ if not @fits(here) and not @is_across => :end_lost
    _ if @fits(here) and @extent.gap is not none => :nearby
    else => :remote
  }
}

fn expected_order(trials: [Trial], here: Place) -> List<Text> {
  var ranked = List<(List<Int>, Text)>()
  for at, trial in trials {
    origin = trial.origin(here) else continue
    tier = trial.tier(here, origin) else continue
    var key: List<Int> = [Int(tier)]
    if tier == :nearby and trial.extent.gap is some(gap) {
      key += [max(gap, 0), if trial.is_across { 1 } else { 0 }]
    }

    if tier == :namesake { key.push(Int(trial.spelling.finds[0])) }
    ranked.push((key + [Int(origin), at], trial.text()))
  }

  ranked.sorted().map(((_, text)) => text)
}

test "every kind of line is suggested for just the streets that a model says, in its order" (
  here: Place,
  seed: u32,
) {
  var trials = List<Trial>(), rng = random.new(seed)
  for spelling in Spelling.all {
    for extent in Extent.all {
      for is_across in [false, true] {
        exception = exceptions[rng.below(exceptions.size)]
        trials.push(Trial { spelling, extent, is_across, exception })
      }
    }
  }

  rng.shuffle(edit trials)
  streets = Place.all.map(place => {
    "street {place.title}{if place.has_bridge { "\nthe bridge at 20" } else { "" }}"
  })

  lines = trials.map(trial => trial.text())
  var left = suspects(survey_of(streets.join("\n"), lines.join("\n")), Int(here))
  expect hints_from(left, :recycling) == []

  // Only three are shown, so each three are taken away to bring up the next.
  for expected in expected_order(trials, here).chunks(3) {
    shown = hints_from(left, :trash)
    expect shown.map(hint => hint.line.text) == expected
    for hint in shown {
      left.retain(suspect => suspect.line.text != hint.line.text or suspect.link != hint.link)
    }
  }

  expect hints_from(left, :trash) == []
}
