// The small towns that tests draw. In this folder, written.tests writes out their files,
// expected.tests and pairing.tests model the answers, and reported.tests reads the program's. None
// of them may use the program, or a slip in it would be on both sides of a comparison.

type Number = Int where 1 <= it <= 12
type Landmark = Int where 0 <= it <= 3
pub type Interval = Int where 1 <= it <= 4
type Which = Int where 0 <= it <= 2
type Houses = Int where 0 <= it <= 3

// What a home is owed: so many visits in so many weeks.
pub table Rate | written: Str     | shown: Str          | visits: Int | weeks: Int {
  weekly       | "every week"     | "every week"        | 1           | 1
  second       | "every 2 weeks"  | "every other week"  | 1           | 2
  third        | "every 3 weeks"  | "every third week"  | 1           | 3
  fourth       | "every 4 weeks"  | "every fourth week" | 1           | 4
  twice        | "Twice a week"   | "twice a week"      | 2           | 1
  thrice       | "3 times a week" | "3 times a week"    | 3           | 1
  daily        | "7 times a week" | "7 times a week"    | 7           | 1
  nothing      | ""               | ""                  | 0           | 1
}

// Only an owed line can promise nothing.
type TownRate = Rate where it != :nothing

pub const streets: List<Text> = ["Mill Street", "Mill Lane", "Quarry Track"]

// How many house numbers each side has in its first two blocks.
pub data Blocks { odd: (Houses, Houses), even: (Houses, Houses) }

pub table Written | text: Str     | means: Int? {
  street          | "Mill St"     | 0
  street_too      | "MILL STREET" | 0
  lane            | "Mill Lane"   | 1
  lane_too        | "mill ln."    | 1
  ambiguous       | "Mill"        | none
  unknown         | "Mill Road"   | none
}

pub table Sides | text: Str      | has_odd: Bool | has_even: Bool {
  odd           | "odd numbers"  | true          | false
  even          | "even numbers" | false         | true
  both          | "both sides"   | true          | true
}

pub type Ends =
  | by_landmarks(Landmark, Landmark)
  | by_numbers(Number, Number)
  | number_first(Number, Landmark)
  | landmark_first(Landmark, Number)

pub data Stretch { sides: Sides, ends: Ends }

pub table Aspect | big: Str     | mini: Str {
  weight         | "26 t"       | "16000 lb"
  width          | "2.5 m wide" | "6.5 ft wide"
  height         | "12 ft high" | "3.7 m high"
  length         | "9 m long"   | "20 ft long"
}

// Which truck each limit bars was worked out by hand. Most are at or just under a truck's size.
pub table Bound | text: Str        | aspect: Aspect | bars_big: Bool | bars_mini: Bool {
  tonnes        | "7.5 t"          | :weight        | true           | false
  kilos         | "7257 kg"        | :weight        | true           | true
  tons          | "8 tons"         | :weight        | true           | false
  pounds        | "57321 lb"       | :weight        | false          | false
  narrow        | "1.98 m wide"    | :width         | true           | true
  wide          | "8.2 ft wide"    | :width         | true           | false
  low           | "12 ft high"     | :height        | false          | true
  high          | "3.7 m high"     | :height        | false          | false
  short         | "6.096 m long"   | :length        | true           | false
  shorter       | "19.999 ft long" | :length        | true           | true
}

pub data Limit { street: Which, bound: Bound, stretch: Stretch }

pub type Scope = whole_street | house(Number) | along(Stretch)

pub data OwedLine { street: Which, is_trash: Bool, rate: Rate, scope: Scope }

pub type Choice =
  | unsaid
  | every_so_often(Interval)
  | starting(Interval, delay: Houses)
  | week_a
  | week_b

pub table Weekdays | written: Str                   | shown: Str {
  monday           | "Monday"                       | "Monday"
  friday           | "Friday"                       | "Friday"
  two              | "Thursday and Monday"          | "Monday and Thursday"
  two_more         | "Tuesday and Saturday"         | "Tuesday and Saturday"
  three            | "Sunday, Wednesday and Friday" | "Wednesday, Friday and Sunday"
}

pub data Heading { is_trash: Bool, is_big: Bool, days: Weekdays, weeks: Choice }

// What a route line itself says, apart from its heading.
pub data LineBody { written: Written, stretch: Stretch, left_out: List<Number>, weeks: Choice }

pub data Route { heading: Heading, bodies: List<LineBody> }
type Routes = List<Route> where it.size <= 6

// In the order that they stand in along a street. A second home with the same suffix is a flat.
pub table Suffix | written: Str | shown: Str {
  plain          | ""           | ""
  a              | "A"          | "A"
  b              | "-b"         | "B"
  half           | " 1/2"       | "½"
}

pub data Address { street: Which, number: Number, suffix: Suffix }

pub data World {
  blocks: Blocks,
  missing: List<Number>,  // numbers that have no home, unless it's one of the extras
  extras: List<Address>,
  trash_due: TownRate,
  recycling_due: TownRate,
  limits: List<Limit>,
  owed_lines: List<OwedLine>,
  routes: Routes,
}

// A World is usually drawn with few lines, so that they seldom pile up on one home.
pub data BusyWorld { base: World, routes: [(Heading, [LineBody; 8]); 5] }

pub fn BusyWorld.world(self) -> World {
  World {
    ..@base,
    routes: @routes.map(((heading, bodies)) => Route { heading, bodies: copy bodies[..] }),
  }
}

// In other towns the two sides seldom read alike. Here one line serves all of Mill Street, and each
// number has no home, or one that's owed its visit, or one that isn't.
pub data PatchyWorld { lots: [Lot; 12], extras: List<Address> }

pub type Lot = vacant | owed | not_owed

pub fn PatchyWorld.world(self) -> World {
  var missing = List<Number>(), owed_lines = List<OwedLine>()
  for at, lot in @lots {
    if lot == :vacant { missing.push(at + 1) }
    if lot == :not_owed {
      owed_lines.push(OwedLine { street: 0, is_trash: true, rate: :nothing, scope: :house(at + 1) })
    }
  }

  heading = Heading { is_trash: true, is_big: true, days: :monday, weeks: :unsaid }
  stretch = Stretch { sides: :both, ends: :by_landmarks(0, 3) }
  body = LineBody { written: :street, stretch, left_out: [], weeks: :unsaid }
  World {
    blocks: Blocks { odd: (2, 2), even: (2, 2) },
    missing,
    extras: @extras,
    trash_due: :weekly,
    recycling_due: :weekly,
    limits: [],
    owed_lines,
    routes: [Route { heading, bodies: [body] }],
  }
}

pub fn OwedLine.service(self) -> Text {
  if @is_trash { "trash" } else { "recycling" }
}

// Number 6 always has a home, since an empty address list is refused. But Quarry Track has only the
// extras, so it often has no home on one side or both.
pub fn World.addresses(self) -> List<Address> {
  var all = @extras
  for number in reverse 1..13 {
    if number != 6 and @missing.any(missing => missing == number) { continue }
    for street in 0..2 { all.push(Address { street, number, suffix: :plain }) }
  }

  all
}

// `id` tells flats apart.
pub data Home { id: Text, number: Int, label: Text }

// Returns the homes that someone would pass on a walk up one side of a street.
pub fn World.homes(self, street: Int, side: Str) -> List<Home> {
  rows = @addresses()
    .filter(row => row.street == street and (row.number % 2 == 1) == (side == "odd"))
    .sorted_by(row => (row.number, Int(row.suffix)))
  var homes = List<Home>()
  for at, row in rows {
    label = "{row.number}{row.suffix.shown}"
    homes.push(Home { id: "{streets[street]} {label} #{at}", number: row.number, label })
  }

  homes
}

pub fn Heading.service(self) -> Text {
  if @is_trash { "trash" } else { "recycling" }
}

pub fn Heading.truck(self) -> Text {
  if @is_big { "Big" } else { "Mini" }
}
