// Works out what should be found in a generated town, with a plain model that walks each street
// house by house for a year.
import ./drawn { Choice, Home, Limit, Rate, Stretch, World, streets }
import ./written { RouteLine }

pub const year: List<Int> = List.filled_by(52, week => week)

// `words` are the fault's up to the weeks that it names, and `weeks` are those of the year.
// `causes` are the lines under it. The suggestions for a skipped home aren't modeled.
pub data Fault { home: Text, words: Text, weeks: List<Int> = [], causes: List<Text> = [] }

Fault is Ordered

pub fn faults(world: World) -> List<Fault> {
  var found = List<Fault>()
  for street in 0..streets.size {
    limits = written.numbered_limits(world).filter(((_, limit)) => limit.street == street)
    for home in world.homes(street, "odd") + world.homes(street, "even") {
      lines = world.lines_at(street, home)
      for (service, usual) in [("trash", world.trash_due), ("recycling", world.recycling_due)] {
        serving = lines.filter(line => line.heading.service() == service)
        due = if world.owed_line_at(street, home.number, service) is some(at) {
          world.owed_lines[at].rate
        } else {
          usual
        }

        found += visit_faults(home.id, service, due, serving)

        breaches = serving.flat_map(line => world.breaches(line, limits, home))
        if not breaches.is_empty() {
          found.push(Fault {
            home: home.id,
            words: "UNSUITABLE TRUCK for {service}",
            causes: breaches,
          })
        }
      }
    }
  }

  found.sorted()
}

// Returns what's wrong with how often these lines come to a home.
fn visit_faults(home: Str, service: Str, due: Rate, serving: [RouteLine]) -> List<Fault> {
  if due == :nothing {
    if serving.is_empty() { return [] }
    causes = serving.map(line => line.citation())
    return [Fault { home, words: "NOT OWED, {service} is collected", causes }]
  }

  var visited = List<Int>(), short = List<Int>(), spare = List<Int>()
  for week in year {
    days = visits_in(week, serving).map(((day, _)) => day)
    different = Set.of(days).size
    if days.size > 0 { visited.push(week) }
    if different < due.visits { short.push(week) }
    if days.size > due.visits or days.size > different { spare.push(week) }
  }

  var found = List<Fault>()
  owed = "{service} is due {due.shown} but"
  if visited.is_empty() {
    found.push(Fault { home, words: "SKIPPED, {service} is never collected" })
  } else if due.visits == 1 and longest_wait(visited) >= due.weeks {
    found.push(Fault { home, words: "SKIPPED, {owed} comes only", weeks: visited })
  } else if due.visits > 1 and not short.is_empty() {
    found.push(Fault { home, words: "SKIPPED, {owed} falls short", weeks: short })
  }

  if not spare.is_empty() {
    problem = if due.visits == 1 {
      "{service} comes more than once"
    } else {
      "{owed} has a spare visit"
    }

    causes =
      serving.filter(line => spare.any(week => line.comes_in(week))).map(line => line.citation())
    found.push(Fault { home, words: "SERVED TWICE, {problem}", weeks: spare, causes })
  }

  found
}

fn longest_wait(visited: [Int]) -> Int {
  var wait = 0, longest = 0
  for week in year {
    wait = if visited.has(week) { 0 } else { wait + 1 }
    longest = max(longest, wait)
  }

  longest
}

// Returns the route line and each limit that it breaks at this home, or nothing if it breaks none.
fn World.breaches(self, line: RouteLine, limits: [(Int, Limit)], home: Home) -> List<Text> {
  var causes = List<Text>()
  for (line_number, limit) in limits {
    if not (limit.bars(line.heading.is_big) and @passes_by(limit.stretch, home.number)) { continue }
    size = if line.heading.is_big { limit.bound.aspect.big } else { limit.bound.aspect.mini }
    causes.push(
      "truck {line.heading.truck()} is {size}, but the limit is {limit.bound.text}"
        + " (town file, line {line_number})"
    )
  }

  if not causes.is_empty() { causes.insert(0, line.citation()) }
  causes
}

fn Limit.bars(self, is_big: Bool) -> Bool {
  if is_big { @bound.bars_big } else { @bound.bars_mini }
}

// A fault begins a run unless the home before has the same one.
pub fn run_count(world: World) -> Int {
  found = faults(world)
  var count = found.size
  for street in 0..streets.size {
    for homes in [world.homes(street, "odd"), world.homes(street, "even")] {
      for at in 1..homes.size {
        count -= found.count(fault => {
          fault.home == homes[at].id and found.has(Fault { ..fault, home: homes[at - 1].id })
        })
      }
    }
  }

  count
}

// Returns the lines that should be raised, as they should be quoted.
pub fn unplaced(world: World) -> List<Text> {
  written.route_lines(world)
    .filter(line => line.body.written.means is none)
    .map(line => line.citation())
}

// Returns the limits that miss every home of a street that has some, as they should be quoted.
pub fn idle_limits(world: World) -> List<Text> {
  var found = List<Text>()
  for (line_number, limit) in written.numbered_limits(world) {
    homes = world.addresses().filter(home => home.street == limit.street)
    if homes.is_empty() or homes.any(home => world.passes_by(limit.stretch, home.number)) {
      continue
    }

    found.push(
      "{streets[limit.street]} (town file, line {line_number}): {written.limit_text(limit)}"
    )
  }

  found
}

// Returns the owed lines that decide nothing on a street that has homes, as they should be quoted.
pub fn idle_owed(world: World) -> List<Text> {
  var found = List<Text>()
  for (line_number, at) in written.numbered_owed_lines(world) {
    owed = world.owed_lines[at]
    homes = world.addresses().filter(home => home.street == owed.street)
    wins = homes.any(home => world.owed_line_at(owed.street, home.number, owed.service()) == at)
    if homes.is_empty() or wins { continue }
    found.push("{streets[owed.street]} (town file, line {line_number}): {written.owed_text(owed)}")
  }

  found
}

// Returns the lines that the report should end with.
pub fn summary(world: World) -> List<Text> {
  homes = world.addresses().size
  checked = "Checked trash and recycling for {homes} homes over a {world.cycle()}-week cycle."
  found = faults(world)
  raised_lines = unplaced(world).size
  raised_limits = idle_limits(world).size
  raised_owed = idle_owed(world).size
  if found.size + raised_lines + raised_limits + raised_owed == 0 { return [checked, "No faults."] }

  [skipped, twice, truck, not_owed] = ["SKIPPED", "SERVED", "UNSUITABLE", "NOT OWED"].map(kind => {
    Set.of(found.filter(fault => fault.words.starts_with(kind)).map(fault => fault.home)).size
  }) else panic("there are four")

  var lines: List<Text> = [
    checked,
    "Homes skipped: {skipped}. Served twice: {twice}. Sent an unsuitable truck: {truck}.",
  ]
  if not_owed > 0 { lines.push("Homes served but not owed: {not_owed}.") }
  lines.push("Route lines not placed: {raised_lines}.")
  if raised_limits > 0 { lines.push("Limits that cover no home: {raised_limits}.") }
  if raised_owed > 0 {
    lines.push("Owed lines that apply to no home: {raised_owed}.")
  }

  lines
}

// Returns the fewest weeks after which every placed line repeats.
fn World.cycle(self) -> Int {
  placed = written.route_lines(self).filter(line => line.body.written.means is not none)
  var weeks = 1
  while placed.any(line => weeks % line.interval() != 0) { weeks += 1 }
  weeks
}

// Returns each home with a line for each week of the cycle.
pub fn visits(world: World) -> List<(Text, List<Text>)> {
  cycle = world.cycle()
  var found = List<(Text, List<Text>)>()
  for street in 0..streets.size {
    for home in world.homes(street, "odd") + world.homes(street, "even") {
      lines = world.lines_at(street, home).sorted_by(line => not line.heading.is_trash)
      weeks = year[..cycle].map(week => {
        coming = visits_in(week, lines)
          .map(((day, line)) => "{line.heading.service()} on {day} ({line.route})")
        "week {week + 1}: {if coming.is_empty() { "nothing" } else { coming.join(", ") }}"
      })

      found.push((home.id, weeks))
    }
  }

  found
}

fn World.lines_at(self, street: Int, home: Home) -> List<RouteLine> {
  written.route_lines(self)
    .filter(
      line => line.body.written.means == street and @passes_by(line.body.stretch, home.number)
    )
    .filter(line => line.body.left_out.all(number => number != home.number))
}

// Returns the position of the last owed line that speaks of this home and service.
fn World.owed_line_at(self, street: Int, number: Int, service: Str) -> Size? {
  var last: Size? = none
  for at, owed in @owed_lines {
    covers = match owed.scope {
      :whole_street => true
      :house(house) => house == number
      :along(stretch) => @passes_by(stretch, number)
    }

    if owed.street == street and owed.service() == service and covers { last = at }
  }

  last
}

fn World.passes_by(self, stretch: Stretch, number: Int) -> Bool {
  is_odd = number % 2 == 1
  if not (if is_odd { stretch.sides.has_odd } else { stretch.sides.has_even }) { return false }

  block = @block_of(number)
  match stretch.ends {
    :by_landmarks(a, b) => min(a, b) <= block < max(a, b)
    :by_numbers(a, b) => min(a, b) <= number <= max(a, b)
    :number_first(house, landmark) | :landmark_first(landmark, house) => {
      is_on_way_up = number >= house and block < landmark
      is_on_way_down = number <= house and block >= landmark
      if stretch.sides != :both { return is_on_way_up or is_on_way_down }
      if @block_of(house) < landmark { is_on_way_up } else { is_on_way_down }
    }
  }
}

// Block 0 lies between landmarks 0 and 1.
fn World.block_of(self, number: Int) -> Int {
  (first, second) = if number % 2 == 1 { @blocks.odd } else { @blocks.even }
  houses_before = (number - 1) / 2
  if houses_before < first { 0 } else if houses_before < first + second { 1 } else { 2 }
}

const weekdays: List<Text> = [
  "Monday", "Tuesday", "Wednesday", "Thursday", "Friday", "Saturday", "Sunday",
]

// Returns a week's visits, from Monday on.
fn visits_in(week: Int, lines: [RouteLine]) -> List<(Text, RouteLine)> {
  var found = List<(Text, RouteLine)>()
  for day in weekdays {
    for line in lines {
      if line.comes_in(week) and line.heading.days.written.contains(day) { found.push((day, line)) }
    }
  }

  found
}

fn RouteLine.comes_in(self, week: Int) -> Bool {
  first = @body.weeks.first_week() else @heading.weeks.first_week() else 0
  (week - first) % @interval() == 0
}

fn RouteLine.interval(self) -> Int { @body.weeks.interval() else @heading.weeks.interval() else 1 }

fn Choice.interval(self) -> Int? {
  match self {
    :unsaid => none
    :every_so_often(interval) | :starting(interval, _) => interval
    :week_a | :week_b => 2
  }
}

// Counts from 0.
fn Choice.first_week(self) -> Int? {
  match self {
    :unsaid | :every_so_often(_) => none
    :starting(interval, delay) => delay % interval
    :week_a => 0
    :week_b => 1
  }
}

fn RouteLine.citation(self) -> Text {
  is_assumed =
    @interval() > 1 and (@body.weeks.first_week() else @heading.weeks.first_week()) is none
  note = if is_assumed { ", assumed to start in week 1" } else { "" }
  "routes.txt:{@line_number} ({@route}, {@heading.days.shown}{note}): {written.line_text(@body)}"
}
