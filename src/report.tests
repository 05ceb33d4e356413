// Makes up small towns, writes out their files, and compares the report with a plain model that
// walks each street house by house for a year. The model calls none of the program's code.
import ./addresses
import ./sheets

type Number = Int where 1 <= it <= 12
type Landmark = Int where 0 <= it <= 3
type Interval = Int where 1 <= it <= 4
type Which = Int where 0 <= it <= 1
type Houses = Int where 0 <= it <= 3

const landmarks: List<Text> = ["the start", "First Avenue", "the bridge", "the end"]
const streets: List<Text> = ["Mill Street", "Mill Lane"]

// How many house numbers each side has in its first two blocks.
data Blocks { odd: (Houses, Houses), even: (Houses, Houses) }

table Written | text: Str     | means: Int? {
  street      | "Mill St"     | 0
  street_too  | "MILL STREET" | 0
  lane        | "Mill Lane"   | 1
  lane_too    | "mill ln."    | 1
  ambiguous   | "Mill"        | none
  unknown     | "Mill Road"   | none
}

table Hand | text: Str      | has_odd: Bool | has_even: Bool {
  odd      | "odd numbers"  | true          | false
  even     | "even numbers" | false         | true
  both     | "both sides"   | true          | true
}

type Ends =
  | by_landmarks(Landmark, Landmark)
  | by_numbers(Number, Number)
  | number_first(Number, Landmark)
  | landmark_first(Landmark, Number)

data Part { hand: Hand, ends: Ends }

const trucks: Str = """
  truck Big: 26 t, 2.5 m wide, 12 ft high, 9 m long
  truck Mini: 20 ft long, 3.7 m high, 6.5 ft wide, 16000 lb
  """

// Which truck each limit bars was worked out by hand. Most are at or just under a truck's size.
table Bound | text: Str        | bars_big: Bool | bars_mini: Bool {
  tonnes    | "7.5 t"          | true           | false
  kilos     | "7257 kg"        | true           | true
  tons      | "8 tons"         | true           | false
  pounds    | "57321 lb"       | false          | false
  narrow    | "1.98 m wide"    | true           | true
  wide      | "8.2 ft wide"    | true           | false
  low       | "12 ft high"     | false          | true
  high      | "3.7 m high"     | false          | false
  short     | "6.096 m long"   | true           | false
  shorter   | "19.999 ft long" | true           | true
}

data Restriction { street: Which, bound: Bound, part: Part }

type Choice =
  | unsaid
  | every_so_often(Interval)
  | starting(Interval, delay: Houses)
  | week_a
  | week_b

table Weekday | title: Str {
  monday      | "Monday"
  friday      | "Friday"
}

data Heading { is_trash: Bool, is_big: Bool, day: Weekday, weeks: Choice }
data Entry { written: Written, part: Part, weeks: Choice }
data Round { heading: Heading, entries: List<Entry> }
type Rounds = List<Round> where it.size <= 6

// In the order that they stand in along a street. A second home with the same suffix is a flat.
table Suffix | written: Str | shown: Str {
  plain      | ""           | ""
  a          | "A"          | "A"
  b          | "-b"         | "B"
  half       | " 1/2"       | "½"
}

data Address { street: Which, number: Number, suffix: Suffix }

data World {
  blocks: Blocks,
  missing: List<Number>,  // numbers that have no home, unless it's one of the extras
  extras: List<Address>,
  trash_due: Interval,
  recycling_due: Interval,
  restrictions: List<Restriction>,
  rounds: Rounds,
}

fn Part.range(self) -> Text {
  match @ends {
    :by_landmarks(a, b) => "from {landmarks[a]} to {landmarks[b]}"
    :by_numbers(a, b) => "from {a} to {b}"
    :number_first(a, b) => "from {a} to {landmarks[b]}"
    :landmark_first(a, b) => "between {landmarks[a]} and {b}"
  }
}

fn World.town_file(self) -> Text {
  odd = @blocks.odd
  even = @blocks.even
  crossings = "First Avenue at {2 * odd.0 + 1} odd, {2 * even.0 + 2} even\n"
    + "the bridge at {2 * (odd.0 + odd.1) + 1} odd, {2 * (even.0 + even.1) + 2} even"
  var file = "collect trash {how_often(@trash_due)}\n"
    + "collect recycling {how_often(@recycling_due)}\n{trucks}\n"
  for at, street in streets {
    file.add("street {street}\n{crossings}\n")
    for restriction in @restrictions {
      if restriction.street == at { file.add("{restriction.line()}\n") }
    }
  }

  file
}

fn Restriction.line(self) -> Text { "limit {@bound.text} on {@part.hand.text} {@part.range()}" }

fn Restriction.bars(self, is_big: Bool) -> Bool {
  if is_big { @bound.bars_big } else { @bound.bars_mini }
}

fn how_often(interval: Interval) -> Text {
  if interval == 1 { "every week" } else { "every {interval} weeks" }
}

// Number 6 always has a home, since an empty address list is refused.
fn World.addresses(self) -> List<Address> {
  var all = @extras
  for number in reverse 1..13 {
    if number != 6 and @missing.any(missing => missing == number) { continue }
    for street in 0..streets.size { all.push(Address { street, number, suffix: :plain }) }
  }

  all
}

fn World.address_file(self) -> Text {
  rows = @addresses().map(home => "{home.number}{home.suffix.written},{streets[home.street]}")
  "number,street\n{rows.join("\n")}"
}

// `id` tells flats apart.
data Door { id: Text, number: Int, label: Text }

// Returns the homes that someone would pass on a walk up one side of a street.
fn World.doors(self, street: Int, side: Str) -> List<Door> {
  homes = @addresses()
    .filter(home => home.street == street and (home.number % 2 == 1) == (side == "odd"))
    .sorted_by(home => (home.number, Int(home.suffix)))
  var doors = List<Door>()
  for at, home in homes {
    label = "{home.number}{home.suffix.shown}"
    doors.push(Door { id: "{streets[street]} {label} #{at}", number: home.number, label })
  }

  doors
}

fn Choice.clause(self) -> Text {
  match self {
    :unsaid => ""
    :every_so_often(interval) => ", {how_often(interval)}"
    :starting(interval, delay) => ", {how_often(interval)} starting week {delay % interval + 1}"
    :week_a => ", week A"
    :week_b => ", week B"
  }
}

fn Choice.interval(self) -> Int? {
  match self {
    :unsaid => none
    :every_so_often(interval) | :starting(interval, _) => interval
    :week_a | :week_b => 2
  }
}

// Counts from 0.
fn Choice.first_week(self) -> Int? {
  match self {
    :unsaid | :every_so_often(_) => none
    :starting(interval, delay) => delay % interval
    :week_a => 0
    :week_b => 1
  }
}

fn Heading.service(self) -> Text {
  if @is_trash { "trash" } else { "recycling" }
}

fn Heading.truck(self) -> Text {
  if @is_big { "Big" } else { "Mini" }
}

fn Entry.line(self) -> Text {
  "{@part.hand.text} on {@written.text} {@part.range()}{@weeks.clause()}"
}

fn World.sheet_file(self) -> Text {
  var file = ""
  for at, round in @rounds {
    heading = round.heading
    file.add("R{at}: {heading.service()}, {heading.day.title}, truck {heading.truck()}")
    file.add("{heading.weeks.clause()}\n")
    for entry in round.entries { file.add("{entry.line()}\n") }
  }

  file
}

// A line of the sheet, with the heading that it's under.
data Job { line_number: Int, route: Text, heading: Heading, entry: Entry }

fn World.jobs(self) -> List<Job> {
  var jobs = List<Job>()
  for at, round in @rounds {
    for entry in round.entries {
      jobs.push(Job {
        line_number: at + jobs.size + 2,
        route: "R{at}",
        heading: round.heading,
        entry,
      })
    }
  }

  jobs
}

fn Job.interval(self) -> Int {
  @entry.weeks.interval() else @heading.weeks.interval() else 1
}

fn Job.comes_in(self, week: Int) -> Bool {
  first = @entry.weeks.first_week() else @heading.weeks.first_week() else 0
  (week - first) % @interval() == 0
}

// Block 0 lies between landmarks 0 and 1.
fn World.block_of(self, number: Int) -> Int {
  (first, second) = if number % 2 == 1 { @blocks.odd } else { @blocks.even }
  houses_before = (number - 1) / 2
  if houses_before < first { 0 } else if houses_before < first + second { 1 } else { 2 }
}

fn World.passes_by(self, part: Part, number: Int) -> Bool {
  is_odd = number % 2 == 1
  if not (if is_odd { part.hand.has_odd } else { part.hand.has_even }) { return false }

  block = @block_of(number)
  match part.ends {
    :by_landmarks(a, b) => min(a, b) <= block < max(a, b)
    :by_numbers(a, b) => min(a, b) <= number <= max(a, b)
    :number_first(house, landmark) | :landmark_first(landmark, house) => if @block_of(house)
        < landmark {
      number >= house and block < landmark
    } else {
      number <= house and block >= landmark
    }
  }
}

// Returns each fault as "home kind service".
fn World.expected_faults(self) -> List<Text> {
  jobs = @jobs()
  var found = List<Text>()
  for at in 0..streets.size {
    for door in @doors(at, "odd") + @doors(at, "even") {
      number = door.number
      for (is_trash, service, due) in [
        (true, "trash", @trash_due),
        (false, "recycling", @recycling_due),
      ] {
        serving = jobs.filter(job => {
          job.entry.written.means == at
            and job.heading.is_trash == is_trash
            and @passes_by(job.entry.part, number)
        })

        var wait = 0, longest_wait = 0, most_visits = 0
        for week in 0..52 {
          visits = serving.count(job => job.comes_in(week))
          wait = if visits == 0 { wait + 1 } else { 0 }
          longest_wait = max(longest_wait, wait)
          most_visits = max(most_visits, visits)
        }

        if longest_wait >= due { found.push("{door.id} SKIPPED {service}") }
        if most_visits > 1 { found.push("{door.id} SERVED {service}") }
        in_force =
          @restrictions.filter(limit => limit.street == at and @passes_by(limit.part, number))
        if serving.any(job => in_force.any(limit => limit.bars(job.heading.is_big))) {
          found.push("{door.id} UNSUITABLE {service}")
        }
      }
    }
  }

  found.sorted()
}

// Reads "odd 1-5A (3 homes)" as a person would, to mean every home from the first to the last.
fn World.doors_in(self, street: Int, run: Str) -> List<Door> {
  [side, labels, count, ..] = run.words().list() else panic("a run has those words")
  (from, to) = labels.cut('-')
  doors = @doors(street, side)
  first = doors.find_where(door => door.label == from) else panic("no home is {from}")
  last = doors.find_last_where(door => door.label == (to else from)) else panic("none ends {run}")
  expect count == "({last - first + 1}"
  doors[first..last + 1]
}

fn World.reported_faults(self, report: [Text]) -> List<Text> {
  var found = List<Text>(), street = 0
  for line in report {
    street = streets.find(line) else street
    if not (line.starts_with("  odd ") or line.starts_with("  even ")) { continue }
    [_, _, _, _, kind, ..] = line.words().list() else panic("a run has those words")
    service = if line.contains("trash") { "trash" } else { "recycling" }
    for door in @doors_in(street, line) {
      found.push("{door.id} {kind.trim_suffix(",")} {service}")
    }
  }

  found.sorted()
}

fn report_on(town_file: Str, address_file: Str, sheet_file: Str) -> List<Text> {
  sample = town.read(town_file)
  checked = Survey {
    frontages: addresses.read(address_file, sample.street_names()),
    plan: plan.make(sample, sheets.read("sheet", sheet_file, sample)),
    town: sample,
  }

  lines(checked, checked.findings())
}

test "the report names just the homes that a plain model does" (world: World) {
  report = report_on(world.town_file(), world.address_file(), world.sheet_file())
  expected = world.expected_faults()
  expect world.reported_faults(report) == expected
  expect report.count(line => line.contains("is ambiguous"))
    == world.jobs().count(job => job.entry.written == :ambiguous)
  expect report.count(line => line.contains("no street called"))
    == world.jobs().count(job => job.entry.written == :unknown)

  if not expected.is_empty() {
    [skipped, twice, truck] = [" SKIPPED", " SERVED", " UNSUITABLE"].map(kind => {
      Set.of(
        expected.filter(fault => fault.contains(kind)).map(fault => copy fault.cut_text(kind).0)
      ).size
    }) else panic("there are three")

    expect report.has(
      "Homes skipped: {skipped}. Served twice: {twice}. Sent an unsuitable truck: {truck}."
    )
  }
}

const example_town: Str = embed "../example/town.txt"
const example_addresses: Str = embed "../example/addresses.csv"
const example_routes: Str = embed "../example/routes.txt"

type ExampleFile = Int where 0 <= it <= 2

test "a damaged file is refused or checked, with no panic" (
  which: ExampleFile,
  position: u16,
  removed: u8,
  inserted: Text,
) {
  var files: List<Text> = [example_town, example_addresses, example_routes]
  bytes = files[which].bytes
  at = Int(position) % bytes.size
  files[which] =
    concat([bytes[..at], inserted, bytes[min(at + removed, bytes.size)..]]).utf8_lossy()
  _ = report_on(files[0], files[1], files[2]) catch bad {
    expect not bad.mistakes.is_empty()
    return
  }
}

test "the largest house number is handled" {
  most = Int.max_value()
  report = report_on(
    "collect trash weekly\ntruck T: 1 t\nstreet A St\nB St at {most}",
    "number,street\n0,A St\n{most},A St",
    "R: trash, Monday, truck T\nA St from 0 to B St",
  )
  expect report[1] == "  odd {most} (1 home): SKIPPED, trash is never collected"
}
