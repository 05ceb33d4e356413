import ./town_file

fn read_sheet(file: Str) -> List<RouteLine> {
  read("sheet", file, town_file.read("collect trash weekly\ntruck Big: 26 t\ntruck Mini: 3 t"))
}

fn mistakes_in(file: Str) -> List<Text> {
  _ = read_sheet(file) catch bad {
    return bad.mistakes.map(mistake => "{mistake.line_number}: {mistake.why}")
  }

  []
}

const heading: Str = "Route 1: trash, Monday, truck Big"

test "the spec's line is read" {
  text = "odd numbers on Mill Street from First Avenue to the bridge, every other week"
  line = read_sheet("North loop: Fridays, truck mini, Trash\n\n  {text}")[0]
  expect line.source == "sheet:3" and line.text == text
  expect line.route == Route {
    name: "North loop",
    service: :trash,
    days: [:friday],
    truck: 1,
    timing: Timing { period: 1 },
  }

  expect line.sides == :only(:odd) and line.street.text == "Mill Street"
  expect line.range == Range { from: "First Avenue", to: "the bridge" }
  expect line.schedule == Schedule { period: 2, start: 0 } and line.is_start_assumed
}

fn days_of(written: Str) -> List<Text> {
  read_sheet("R: trash, {written}, truck Big\nA St")[0].route.days.map(day => copy day.title)
}

test "each day is shown as it's written" {
  day = each("Monday", "Tuesday", "Wednesday", "Thursday", "Friday", "Saturday", "Sunday")
  expect days_of(day) == [day]
}

test "a heading's days are put in order from Monday" {
  expect days_of(each("Monday and Sunday", "SUNDAYS AND mondays")) == ["Monday", "Sunday"]
  expect days_of("Friday, Monday{each(" and", ", and", ",")} Wednesday")
    == ["Monday", "Wednesday", "Friday"]
}

test "a repeated day is a mistake, and so is a list with anything else in it" {
  repeated = each("Monday and Mondays", "Monday, Thursday and Monday", "monday, Monday")
  expect mistakes_in("R: trash, {repeated}, truck Big") == ["1: Monday is given twice"]
  broken =
    each("Monday and", "and Monday", "Monday and Thrusday", "Monday Friday", "Monday and week A")
  expect mistakes_in("R: trash, {broken}, truck Big").size == 1
}

test "a street alone is all of it, even if its name has a keyword" {
  lines = read_sheet("{heading}\nAvenue of the Elms\nthe even side of Stow on the Wold Rd.")
  expect lines.map(line => (line.sides, line.street.text))
    == [(:both, "Avenue of the Elms"), (:only(:even), "Stow on the Wold Rd")]
  expect lines[0].range == Range { from: "the start", to: "the end" }
  expect lines[0].schedule == schedule.weekly and not lines[0].is_start_assumed
}

test "a line follows its route's weeks unless it gives its own" {
  lines = read_sheet("{heading}, week B\nA St\nA St, every other week\nA St, week A\nA St, weekly")
  expect lines.map(line => (line.schedule.period, line.schedule.start))
    == [(2, 1), (2, 1), (2, 0), (1, 0)]
  expect not lines.any(line => line.is_start_assumed)
}

test "a line may leave out house numbers, before its weeks" {
  numbers = "104, 105{each(" and", ", AND", ",")} 109"
  (ending, period) = each(("", 1), (".", 1), (", week B", 2), (", every 3 weeks.", 3))
  line = read_sheet("{heading}\nA St between 101 and the bridge Except {numbers}{ending}")[0]
  expect line.excepted == [104, 105, 109] and line.schedule.period == period
  expect line.street.text == "A St" and line.range == Range { from: "101", to: "the bridge" }
}

test "only plain numbers can be left out, and only between the range and the weeks" {
  expect mistakes_in("{heading}\nA St except {each("", "102, ")}104A")
    == [`2: "except" takes plain house numbers such as 104, and not "104A"`]
  bad = each(
    "A St except 104-108",
    "A St except 104 106",
    "A St except 104 and",
    "A St except 104,",
    "A St except 104 week B",
    "A St except 104 from 1 to 200",
    "A St except 104, week B, 106",
    "A St, week B except 104",
    "A St except 99999999999999999999",
  )
  expect mistakes_in("{heading}\n{bad}").size == 1
}

test "a street or a crossing may still have Except in its name" {
  place = "odds on Except Lane from 1 to Except Road"
  lines = read_sheet("{heading}\n{place}\n{place} except 5")
  expect lines.all(line => line.street.text == "Except Lane" and line.range.to == "Except Road")
  expect lines[0].excepted == [] and lines[1].excepted == [5]
}

test "a heading that's incomplete or names what the town lacks is refused" {
  expect mistakes_in("R: trash, Monday, truck Huge\nA St") == ["1: the town file has no truck Huge"]
  expect mistakes_in("R: recycling, Monday, truck Big")
    == ["1: the town file doesn't say how often to collect recycling"]
  bad = each(
    "R: trash, Monday",
    "{heading}, Friday",
    "{heading}, week A, week B",
    "R: glass",
    "A St",
  )
  expect mistakes_in(bad).size == 1
}

test "a heading that lost its colon doesn't join the route above" {
  expect mistakes_in("{heading}\nRoute 2 trash, Friday, truck Big\nA St").size == 1
}

test "each line that can't be read is listed" {
  expect mistakes_in("{heading}\nA St, every othr week\nA St\nA St from B St\n, weekly") == [
    `2: "every othr week" isn't a choice of weeks such as "every other week starting week 2"`,
    `4: expected "from … to …"`,
    "5: expected a street",
  ]
}

table NamePiece | text: Str {
  hash          | "#"
  space         | " "
  zero          | "0"
  nine          | "9"
  letter        | "b"
  word          | "Route"
}

test "a line comes under the heading above it, unless that's refused or plainly a comment" (
  pieces: List<NamePiece>,
) {
  name = "{each("", "#", "  #")}{pieces.first_items(4).map(piece => copy piece.text).join("")}."
  sheet = "{heading}\nA St\n{name}: trash, Friday, truck Mini\nB St"
  match name.trim().bytes {
    ['#', '0' | '9', ..] => {
      expect mistakes_in(sheet) is [only]
        and only.starts_with("3: ")
        and only.contains("rename")
        and only.contains("space")
    }
    ['#', ..] => expect read_sheet(sheet).map(line => line.route.truck) == [0, 0]
    else => expect read_sheet(sheet).map(line => line.route.truck) == [0, 1]
  }
}

test "a route's number after a # is its only mistake, and with no colon it's a comment" {
  number = each(0..=10)
  expect mistakes_in("#{number}: trash, Friday, truck Mini\nA St").size == 1
  expect read_sheet("{heading}\n#{number} is new\nA St").size == 1
}
