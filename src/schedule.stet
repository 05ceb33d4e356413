// Which weeks a truck comes in. Weeks count from 0 here, and from 1 in all that people read.

// The number of weeks from one visit to the next.
pub type Period = Int where 1 <= it <= 4

// The number of visits in one week, for a home that has several.
pub type Times = Int where 2 <= it <= 7

// How often a home is owed a service.
pub type Due =
  | once_in(Period)     // at least one visit in any so many weeks
  | days_a_week(Times)  // one visit on each of so many days, every week
  | nothing

// Every period divides this, so any mix of schedules repeats after this many weeks.
pub const full_cycle = 12

pub data Schedule { period: Period, start: Size } where start < period

pub const weekly = Schedule { period: 1, start: 0 }

pub fn Schedule.comes_in(self, week: Int) -> Bool {
  claim result == ((week - @start) % @period == 0)

  week.floor_mod(@period) == @start
}

pub fn visits_in(schedules: [Schedule], week: Int) -> Int {
  schedules.count(schedule => schedule.comes_in(week))
}

// For each week of the full cycle, whether something happens in it.
pub type Weeks = [Bool; full_cycle]

pub fn Schedule.comes_in_any(self, weeks: Weeks) -> Bool {
  claim result == any week in 0..full_cycle { weeks[week] and @comes_in(week) }

  for week, is_chosen in weeks {
    if is_chosen and @comes_in(week) { return true }
  }

  false
}

pub fn weeks_with_at_least(visits: Int, schedules: [Schedule]) -> Weeks {
  claim every week in 0..full_cycle { result[week] == (visits_in(schedules, week) >= visits) }

  var weeks: Weeks = [false; full_cycle]
  for week in 0..full_cycle { weeks[week] = visits_in(schedules, week) >= visits }
  weeks
}

// Returns whether `due` weeks in a row ever pass with no visit, counting across the cycle's end.
pub fn has_gap(visited: Weeks, due: Period) -> Bool {
  claim result == any first in 0..full_cycle { is_gap(visited, first, due) }

  for first in 0..full_cycle {
    var is_visited = false
    for week in first..first + due {
      if visited[week % full_cycle] { is_visited = true }
    }

    if not is_visited { return true }
  }

  false
}

pub spec fn happens_in(weeks: Weeks, week: Int) -> Bool { weeks[week.floor_mod(full_cycle)] }

pub spec fn is_gap(visited: Weeks, first: Int, length: Int) -> Bool {
  every later in 0..length { not happens_in(visited, first + later) }
}

pub table describe_period(period: Period) -> Str {
  1 => "every week"
  2 => "every other week"
  3 => "every third week"
  4 => "every fourth week"
}

pub fn describe_times(times: Times) -> Text {
  if times == 2 { "twice a week" } else { "{times} times a week" }
}

// Describes some weeks by the shortest pattern that they repeat, as in "in week 2 of every 2".
pub fn describe_weeks(weeks: Weeks) -> Text {
  require weeks.has(true)

  var length = 1
  while not repeats_after(weeks, length) { length += 1 }
  if length == 1 { return "every week" }

  var numbers = List<Text>()
  for week in 0..length {
    if weeks[week] { numbers.push("{week + 1}") }
  }

  noun = if numbers.size == 1 { "week" } else { "weeks" }
  "in {noun} {numbers.join(", ")} of every {length}"
}

fn repeats_after(weeks: Weeks, length: Int) -> Bool {
  for week, happens in weeks {
    if happens != weeks[(week + length) % full_cycle] { return false }
  }

  true
}

// What a sheet says about weeks, which may leave out the week to start in.
pub data Timing { period: Period, start: Size? = none }

// Reads a phrase such as "every other week starting week 2" or "week B".
pub fn read_timing(phrase: Str) -> Timing? {
  words = phrase.lower_ascii().words().list().join(" ")
  if words == "week a" { return Timing { period: 2, start: 0 } }
  if words == "week b" { return Timing { period: 2, start: 1 } }

  (how_often, starting) = words.cut_text(" starting week ")
  period = try read_period(how_often)
  digits = starting else return Timing { period }
  week = try digits.parse_digits(10)
  if not (1 <= week <= period) { return none }
  Timing { period, start: week - 1 }
}

// Reads a phrase such as "every other week", "twice a week" or "3 times a week".
pub fn read_due(phrase: Str) -> Due? {
  for times in 2..=7 {
    if phrase.lower_ascii() == describe_times(times) { return :days_a_week(times) }
  }

  timing = try read_timing(phrase)
  if timing.start is not none { return none }
  :once_in(timing.period)
}

table read_period(words: Str) -> Period? {
  "every week" or "weekly"               => 1
  "every other week" or "every 2 weeks"  => 2
  "every third week" or "every 3 weeks"  => 3
  "every fourth week" or "every 4 weeks" => 4
  else                                   => none
}

// A timing that names no week to start in starts when `route` does.
pub fn Timing.within(self, route: Schedule) -> Schedule {
  claim result.period == @period
  claim result.comes_in(if @start is some(week) { week } else { route.start })

  Schedule { period: @period, start: (@start else route.start) % @period }
}
