// Makes up small towns, writes out their files, and works out what should be found in them with a
// plain model that walks each street house by house for a year. It uses none of the program.

type Number = Int where 1 <= it <= 12
type Landmark = Int where 0 <= it <= 3
type Interval = Int where 1 <= it <= 4
type Which = Int where 0 <= it <= 2
type Houses = Int where 0 <= it <= 3

const landmarks: List<Text> = ["the start", "First Avenue", "the bridge", "the end"]

// What a home is owed: so many visits in so many weeks.
table Rate | written: Str     | shown: Str          | visits: Int | weeks: Int {
  weekly   | "every week"     | "every week"        | 1           | 1
  second   | "every 2 weeks"  | "every other week"  | 1           | 2
  third    | "every 3 weeks"  | "every third week"  | 1           | 3
  fourth   | "every 4 weeks"  | "every fourth week" | 1           | 4
  twice    | "Twice a week"   | "twice a week"      | 2           | 1
  thrice   | "3 times a week" | "3 times a week"    | 3           | 1
  daily    | "7 times a week" | "7 times a week"    | 7           | 1
  nothing  | ""               | ""                  | 0           | 1
}

// Only an owed line can promise nothing.
type TownRate = Rate where it != :nothing

pub const streets: List<Text> = ["Mill Street", "Mill Lane", "Quarry Track"]

// How many house numbers each side has in its first two blocks.
data Blocks { odd: (Houses, Houses), even: (Houses, Houses) }

pub table Written | text: Str     | means: Int? {
  street          | "Mill St"     | 0
  street_too      | "MILL STREET" | 0
  lane            | "Mill Lane"   | 1
  lane_too        | "mill ln."    | 1
  ambiguous       | "Mill"        | none
  unknown         | "Mill Road"   | none
}

table Sides | text: Str      | has_odd: Bool | has_even: Bool {
  odd       | "odd numbers"  | true          | false
  even      | "even numbers" | false         | true
  both      | "both sides"   | true          | true
}

type Ends =
  | by_landmarks(Landmark, Landmark)
  | by_numbers(Number, Number)
  | number_first(Number, Landmark)
  | landmark_first(Landmark, Number)

data Stretch { sides: Sides, ends: Ends }

table Aspect | big: Str     | mini: Str {
  weight     | "26 t"       | "16000 lb"
  width      | "2.5 m wide" | "6.5 ft wide"
  height     | "12 ft high" | "3.7 m high"
  length     | "9 m long"   | "20 ft long"
}

// Which truck each limit bars was worked out by hand. Most are at or just under a truck's size.
table Bound | text: Str        | aspect: Aspect | bars_big: Bool | bars_mini: Bool {
  tonnes    | "7.5 t"          | :weight        | true           | false
  kilos     | "7257 kg"        | :weight        | true           | true
  tons      | "8 tons"         | :weight        | true           | false
  pounds    | "57321 lb"       | :weight        | false          | false
  narrow    | "1.98 m wide"    | :width         | true           | true
  wide      | "8.2 ft wide"    | :width         | true           | false
  low       | "12 ft high"     | :height        | false          | true
  high      | "3.7 m high"     | :height        | false          | false
  short     | "6.096 m long"   | :length        | true           | false
  shorter   | "19.999 ft long" | :length        | true           | true
}

data Limit { street: Which, bound: Bound, stretch: Stretch }

type Scope = whole_street | house(Number) | along(Stretch)

data OwedLine { street: Which, is_trash: Bool, rate: Rate, scope: Scope }

type Choice =
  | unsaid
  | every_so_often(Interval)
  | starting(Interval, delay: Houses)
  | week_a
  | week_b

const weekdays: List<Text> = [
  "Monday", "Tuesday", "Wednesday", "Thursday", "Friday", "Saturday", "Sunday",
]

table Weekdays | written: Str                   | shown: Str {
  monday       | "Monday"                       | "Monday"
  friday       | "Friday"                       | "Friday"
  two          | "Thursday and Monday"          | "Monday and Thursday"
  two_more     | "Tuesday and Saturday"         | "Tuesday and Saturday"
  three        | "Sunday, Wednesday and Friday" | "Wednesday, Friday and Sunday"
}

pub data Heading { is_trash: Bool, is_big: Bool, days: Weekdays, weeks: Choice }

// What a route line itself says, apart from its heading.
pub data LineBody { written: Written, stretch: Stretch, left_out: List<Number>, weeks: Choice }

data Route { heading: Heading, bodies: List<LineBody> }
type Routes = List<Route> where it.size <= 6

// In the order that they stand in along a street. A second home with the same suffix is a flat.
table Suffix | written: Str | shown: Str {
  plain      | ""           | ""
  a          | "A"          | "A"
  b          | "-b"         | "B"
  half       | " 1/2"       | "½"
}

data Address { street: Which, number: Number, suffix: Suffix }

pub data World {
  blocks: Blocks,
  missing: List<Number>,  // numbers that have no home, unless it's one of the extras
  extras: List<Address>,
  trash_due: TownRate,
  recycling_due: TownRate,
  limits: List<Limit>,
  owed_lines: List<OwedLine>,
  routes: Routes,
}

// A World is usually drawn with few lines, so that they seldom pile up on one home.
pub data BusyWorld { base: World, routes: [(Heading, [LineBody; 8]); 5] }

pub fn BusyWorld.world(self) -> World {
  World {
    ..@base,
    routes: @routes.map(((heading, bodies)) => Route { heading, bodies: copy bodies[..] }),
  }
}

// In other towns the two sides seldom read alike. Here one line serves all of Mill Street, and each
// number has no home, or one that's owed its visit, or one that isn't.
pub data PatchyWorld { lots: [Lot; 12], extras: List<Address> }

type Lot = vacant | owed | not_owed

pub fn PatchyWorld.world(self) -> World {
  var missing = List<Number>(), owed_lines = List<OwedLine>()
  for at, lot in @lots {
    if lot == :vacant { missing.push(at + 1) }
    if lot == :not_owed {
      owed_lines.push(OwedLine { street: 0, is_trash: true, rate: :nothing, scope: :house(at + 1) })
    }
  }

  heading = Heading { is_trash: true, is_big: true, days: :monday, weeks: :unsaid }
  stretch = Stretch { sides: :both, ends: :by_landmarks(0, 3) }
  body = LineBody { written: :street, stretch, left_out: [], weeks: :unsaid }
  World {
    blocks: Blocks { odd: (2, 2), even: (2, 2) },
    missing,
    extras: @extras,
    trash_due: :weekly,
    recycling_due: :weekly,
    limits: [],
    owed_lines,
    routes: [Route { heading, bodies: [body] }],
  }
}

fn Stretch.range(self) -> Text {
  match @ends {
    :by_landmarks(a, b) => "from {landmarks[a]} to {landmarks[b]}"
    :by_numbers(a, b) => "from {a} to {b}"
    :number_first(a, b) => "from {a} to {landmarks[b]}"
    :landmark_first(a, b) => "between {landmarks[a]} and {b}"
  }
}

// A limit or an owed line is given by its position in the world's.
type TownLine = limit(Size) | owed(Size) | other(Text)

// The town file's layout, which gives both its text and its line numbers.
fn World.town_lines(self) -> List<TownLine> {
  (odd, even) = (@blocks.odd, @blocks.even)
  var lines: List<TownLine> = [
    :other("collect trash {@trash_due.written}"),
    :other("collect recycling {@recycling_due.written}"),
    :other("truck Big: {Aspect.all.map(aspect => aspect.big).join(", ")}"),
    :other("truck Mini: {Aspect.all.reversed().map(aspect => aspect.mini).join(", ")}"),
  ]
  for street, name in streets {
    lines += [
      :other("street {name}"),
      :other("First Avenue at {2 * odd.0 + 1} odd, {2 * even.0 + 2} even"),
      :other("the bridge at {2 * (odd.0 + odd.1) + 1} odd, {2 * (even.0 + even.1) + 2} even"),
    ]
    for at, limit in @limits {
      if limit.street == street { lines.push(:limit(at)) }
    }

    for at, owed in @owed_lines {
      if owed.street == street { lines.push(:owed(at)) }
    }
  }

  lines
}

pub fn World.town_file(self) -> Text {
  texts = @town_lines().map(line => match line {
    :limit(at) => @limits[at].text()
    :owed(at) => @owed_lines[at].text()
    :other(text) => text
  })

  "{texts.join("\n")}\n"
}

// Returns the limits in the town file's order, each after its line number.
fn World.numbered_limits(self) -> List<(Int, Limit)> {
  var found = List<(Int, Limit)>()
  for index, line in @town_lines() {
    if line is :limit(at) { found.push((index + 1, @limits[at])) }
  }

  found
}

// Returns the owed lines' positions in the same way.
fn World.numbered_owed_lines(self) -> List<(Int, Size)> {
  var found = List<(Int, Size)>()
  for index, line in @town_lines() {
    if line is :owed(at) { found.push((index + 1, at)) }
  }

  found
}

fn Limit.text(self) -> Text {
  "limit {@bound.text} on {@stretch.sides.text} {@stretch.range()}"
}

fn OwedLine.service(self) -> Text {
  if @is_trash { "trash" } else { "recycling" }
}

fn OwedLine.text(self) -> Text {
  what = if @rate == :nothing { "no {@service()}" } else { "{@service()} {@rate.written}" }
  match @scope {
    :whole_street => "owed {what}"
    :house(number) => "owed {what} at {number}"
    :along(stretch) => "owed {what} on {stretch.sides.text} {stretch.range()}"
  }
}

// Returns the position of the last owed line that speaks of this home and service.
fn World.owed_line_at(self, street: Int, number: Int, service: Str) -> Size? {
  var last: Size? = none
  for at, owed in @owed_lines {
    covers = match owed.scope {
      :whole_street => true
      :house(house) => house == number
      :along(stretch) => @passes_by(stretch, number)
    }

    if owed.street == street and owed.service() == service and covers { last = at }
  }

  last
}

fn Limit.bars(self, is_big: Bool) -> Bool {
  if is_big { @bound.bars_big } else { @bound.bars_mini }
}

fn how_often(interval: Interval) -> Text {
  if interval == 1 { "every week" } else { "every {interval} weeks" }
}

// Number 6 always has a home, since an empty address list is refused. But Quarry Track has only the
// extras, so it often has no home on one side or both.
fn World.addresses(self) -> List<Address> {
  var all = @extras
  for number in reverse 1..13 {
    if number != 6 and @missing.any(missing => missing == number) { continue }
    for street in 0..2 { all.push(Address { street, number, suffix: :plain }) }
  }

  all
}

pub fn World.address_file(self) -> Text {
  rows = @addresses().map(home => "{home.number}{home.suffix.written},{streets[home.street]}")
  "number,street\n{rows.join("\n")}"
}

// `id` tells flats apart.
pub data Home { id: Text, number: Int, label: Text }

// Returns the homes that someone would pass on a walk up one side of a street.
pub fn World.homes(self, street: Int, side: Str) -> List<Home> {
  rows = @addresses()
    .filter(row => row.street == street and (row.number % 2 == 1) == (side == "odd"))
    .sorted_by(row => (row.number, Int(row.suffix)))
  var homes = List<Home>()
  for at, row in rows {
    label = "{row.number}{row.suffix.shown}"
    homes.push(Home { id: "{streets[street]} {label} #{at}", number: row.number, label })
  }

  homes
}

fn Choice.clause(self) -> Text {
  match self {
    :unsaid => ""
    :every_so_often(interval) => ", {how_often(interval)}"
    :starting(interval, delay) => ", {how_often(interval)} starting week {delay % interval + 1}"
    :week_a => ", week A"
    :week_b => ", week B"
  }
}

fn Choice.interval(self) -> Int? {
  match self {
    :unsaid => none
    :every_so_often(interval) | :starting(interval, _) => interval
    :week_a | :week_b => 2
  }
}

// Counts from 0.
fn Choice.first_week(self) -> Int? {
  match self {
    :unsaid | :every_so_often(_) => none
    :starting(interval, delay) => delay % interval
    :week_a => 0
    :week_b => 1
  }
}

fn Heading.service(self) -> Text {
  if @is_trash { "trash" } else { "recycling" }
}

fn Heading.truck(self) -> Text {
  if @is_big { "Big" } else { "Mini" }
}

fn LineBody.text(self) -> Text {
  var line = "{@stretch.sides.text} on {@written.text} {@stretch.range()}"
  for at, number in @left_out {
    before = if at == 0 { " except" } else if at == @left_out.size - 1 { " and" } else { "," }
    line.add("{before} {number}")
  }

  line + @weeks.clause()
}

pub fn World.sheet_file(self) -> Text {
  var file = ""
  for at, route in @routes {
    heading = route.heading
    file.add("R{at}: {heading.service()}, {heading.days.written}, truck {heading.truck()}")
    file.add("{heading.weeks.clause()}\n")
    for body in route.bodies { file.add("{body.text()}\n") }
  }

  file
}

// A line of the sheet, with the heading that it's under.
pub data RouteLine { line_number: Int, route: Text, heading: Heading, body: LineBody }

pub fn World.route_lines(self) -> List<RouteLine> {
  var lines = List<RouteLine>()
  for at, route in @routes {
    for body in route.bodies {
      lines.push(RouteLine {
        line_number: at + lines.size + 2,
        route: "R{at}",
        heading: route.heading,
        body,
      })
    }
  }

  lines
}

fn RouteLine.interval(self) -> Int { @body.weeks.interval() else @heading.weeks.interval() else 1 }

fn RouteLine.comes_in(self, week: Int) -> Bool {
  first = @body.weeks.first_week() else @heading.weeks.first_week() else 0
  (week - first) % @interval() == 0
}

// Returns a week's visits, from Monday on.
fn visits_in(week: Int, lines: [RouteLine]) -> List<(Text, RouteLine)> {
  var found = List<(Text, RouteLine)>()
  for day in weekdays {
    for line in lines {
      if line.comes_in(week) and line.heading.days.written.contains(day) { found.push((day, line)) }
    }
  }

  found
}

fn RouteLine.citation(self) -> Text {
  is_assumed =
    @interval() > 1 and (@body.weeks.first_week() else @heading.weeks.first_week()) is none
  note = if is_assumed { ", assumed to start in week 1" } else { "" }
  "routes.txt:{@line_number} ({@route}, {@heading.days.shown}{note}): {@body.text()}"
}

// Block 0 lies between landmarks 0 and 1.
fn World.block_of(self, number: Int) -> Int {
  (first, second) = if number % 2 == 1 { @blocks.odd } else { @blocks.even }
  houses_before = (number - 1) / 2
  if houses_before < first { 0 } else if houses_before < first + second { 1 } else { 2 }
}

fn World.passes_by(self, stretch: Stretch, number: Int) -> Bool {
  is_odd = number % 2 == 1
  if not (if is_odd { stretch.sides.has_odd } else { stretch.sides.has_even }) { return false }

  block = @block_of(number)
  match stretch.ends {
    :by_landmarks(a, b) => min(a, b) <= block < max(a, b)
    :by_numbers(a, b) => min(a, b) <= number <= max(a, b)
    :number_first(house, landmark) | :landmark_first(landmark, house) => {
      is_on_way_up = number >= house and block < landmark
      is_on_way_down = number <= house and block >= landmark
      if stretch.sides != :both { return is_on_way_up or is_on_way_down }
      if @block_of(house) < landmark { is_on_way_up } else { is_on_way_down }
    }
  }
}

pub const year: List<Int> = List.filled_by(52, week => week)

// `words` are the fault's up to the weeks that it names, and `weeks` are those of the year.
// `causes` are the lines under it. The suggestions for a skipped home aren't modeled.
pub data Fault { home: Text, words: Text, weeks: List<Int> = [], causes: List<Text> = [] }

Fault is Ordered

fn World.lines_at(self, street: Int, home: Home) -> List<RouteLine> {
  @route_lines()
    .filter(
      line => line.body.written.means == street and @passes_by(line.body.stretch, home.number)
    )
    .filter(line => line.body.left_out.all(number => number != home.number))
}

pub fn World.expected_faults(self) -> List<Fault> {
  var found = List<Fault>()
  for street in 0..streets.size {
    limits = @numbered_limits().filter(((_, limit)) => limit.street == street)
    for home in @homes(street, "odd") + @homes(street, "even") {
      lines = @lines_at(street, home)
      for (service, usual) in [("trash", @trash_due), ("recycling", @recycling_due)] {
        serving = lines.filter(line => line.heading.service() == service)
        due = if @owed_line_at(street, home.number, service) is some(at) {
          @owed_lines[at].rate
        } else {
          usual
        }

        found += visit_faults(home.id, service, due, serving)

        breaches = serving.flat_map(line => @breaches(line, limits, home))
        if not breaches.is_empty() {
          found.push(Fault {
            home: home.id,
            words: "UNSUITABLE TRUCK for {service}",
            causes: breaches,
          })
        }
      }
    }
  }

  found.sorted()
}

// Returns what's wrong with how often these lines come to a home.
fn visit_faults(home: Str, service: Str, due: Rate, serving: [RouteLine]) -> List<Fault> {
  if due == :nothing {
    if serving.is_empty() { return [] }
    causes = serving.map(line => line.citation())
    return [Fault { home, words: "NOT OWED, {service} is collected", causes }]
  }

  var visited = List<Int>(), short = List<Int>(), spare = List<Int>()
  for week in year {
    days = visits_in(week, serving).map(((day, _)) => day)
    different = Set.of(days).size
    if days.size > 0 { visited.push(week) }
    if different < due.visits { short.push(week) }
    if days.size > due.visits or days.size > different { spare.push(week) }
  }

  var found = List<Fault>()
  owed = "{service} is due {due.shown} but"
  if visited.is_empty() {
    found.push(Fault { home, words: "SKIPPED, {service} is never collected" })
  } else if due.visits == 1 and longest_wait(visited) >= due.weeks {
    found.push(Fault { home, words: "SKIPPED, {owed} comes only", weeks: visited })
  } else if due.visits > 1 and not short.is_empty() {
    found.push(Fault { home, words: "SKIPPED, {owed} falls short", weeks: short })
  }

  if not spare.is_empty() {
    problem = if due.visits == 1 {
      "{service} comes more than once"
    } else {
      "{owed} has a spare visit"
    }

    causes =
      serving.filter(line => spare.any(week => line.comes_in(week))).map(line => line.citation())
    found.push(Fault { home, words: "SERVED TWICE, {problem}", weeks: spare, causes })
  }

  found
}

fn longest_wait(visited: [Int]) -> Int {
  var wait = 0, longest = 0
  for week in year {
    wait = if visited.has(week) { 0 } else { wait + 1 }
    longest = max(longest, wait)
  }

  longest
}

// Returns the route line and each limit that it breaks at this home, or nothing if it breaks none.
fn World.breaches(self, line: RouteLine, limits: [(Int, Limit)], home: Home) -> List<Text> {
  var causes = List<Text>()
  for (line_number, limit) in limits {
    if not (limit.bars(line.heading.is_big) and @passes_by(limit.stretch, home.number)) { continue }
    size = if line.heading.is_big { limit.bound.aspect.big } else { limit.bound.aspect.mini }
    causes.push(
      "truck {line.heading.truck()} is {size}, but the limit is {limit.bound.text}"
        + " (town file, line {line_number})"
    )
  }

  if not causes.is_empty() { causes.insert(0, line.citation()) }
  causes
}

// A fault begins a run unless the home before has the same one.
pub fn World.expected_run_count(self) -> Int {
  faults = @expected_faults()
  var count = faults.size
  for street in 0..streets.size {
    for homes in [@homes(street, "odd"), @homes(street, "even")] {
      for at in 1..homes.size {
        count -= faults.count(fault => {
          fault.home == homes[at].id and faults.has(Fault { ..fault, home: homes[at - 1].id })
        })
      }
    }
  }

  count
}

// Returns the lines that should be raised, as they should be quoted.
pub fn World.expected_unplaced(self) -> List<Text> {
  @route_lines().filter(line => line.body.written.means is none).map(line => line.citation())
}

// Returns the limits that miss every home of a street that has some, as they should be quoted.
pub fn World.expected_idle_limits(self) -> List<Text> {
  var found = List<Text>()
  for (line_number, limit) in @numbered_limits() {
    homes = @addresses().filter(home => home.street == limit.street)
    if homes.is_empty() or homes.any(home => @passes_by(limit.stretch, home.number)) { continue }
    found.push("{streets[limit.street]} (town file, line {line_number}): {limit.text()}")
  }

  found
}

// Returns the owed lines that decide nothing on a street that has homes, as they should be quoted.
pub fn World.expected_idle_owed(self) -> List<Text> {
  var found = List<Text>()
  for (line_number, at) in @numbered_owed_lines() {
    owed = @owed_lines[at]
    homes = @addresses().filter(home => home.street == owed.street)
    wins = homes.any(home => @owed_line_at(owed.street, home.number, owed.service()) == at)
    if homes.is_empty() or wins { continue }
    found.push("{streets[owed.street]} (town file, line {line_number}): {owed.text()}")
  }

  found
}

// Returns the fewest weeks after which every placed line repeats.
fn World.cycle(self) -> Int {
  placed = @route_lines().filter(line => line.body.written.means is not none)
  var weeks = 1
  while placed.any(line => weeks % line.interval() != 0) { weeks += 1 }
  weeks
}

// Returns the lines that the report should end with.
pub fn World.expected_summary(self) -> List<Text> {
  checked =
    "Checked trash and recycling for {@addresses().size} homes over a {@cycle()}-week cycle."
  faults = @expected_faults()
  unplaced = @expected_unplaced().size
  idle = @expected_idle_limits().size
  idle_owed = @expected_idle_owed().size
  if faults.size + unplaced + idle + idle_owed == 0 { return [checked, "No faults."] }

  [skipped, twice, truck, not_owed] = ["SKIPPED", "SERVED", "UNSUITABLE", "NOT OWED"].map(kind => {
    Set.of(faults.filter(fault => fault.words.starts_with(kind)).map(fault => fault.home)).size
  }) else panic("there are four")

  var summary: List<Text> = [
    checked,
    "Homes skipped: {skipped}. Served twice: {twice}. Sent an unsuitable truck: {truck}.",
  ]
  if not_owed > 0 { summary.push("Homes served but not owed: {not_owed}.") }
  summary.push("Route lines not placed: {unplaced}.")
  if idle > 0 { summary.push("Limits that cover no home: {idle}.") }
  if idle_owed > 0 {
    summary.push("Owed lines that apply to no home: {idle_owed}.")
  }

  summary
}

// Returns each home with a line for each week of the cycle.
pub fn World.expected_visits(self) -> List<(Text, List<Text>)> {
  cycle = @cycle()
  var found = List<(Text, List<Text>)>()
  for street in 0..streets.size {
    for home in @homes(street, "odd") + @homes(street, "even") {
      lines = @lines_at(street, home).sorted_by(line => not line.heading.is_trash)
      weeks = year[..cycle].map(week => {
        visits = visits_in(week, lines)
          .map(((day, line)) => "{line.heading.service()} on {day} ({line.route})")
        "week {week + 1}: {if visits.is_empty() { "nothing" } else { visits.join(", ") }}"
      })

      found.push((home.id, weeks))
    }
  }

  found
}
