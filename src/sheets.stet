// Route sheets: a heading for each route, and below it a line for each stretch that it serves.
import ./names { Name }
import ./phrases { Mistake, Unreadable }
import ./schedule { Schedule, Timing }
import ./stretches { HouseNumber, Range, Sides }
import ./town { Service, Town }

pub table Day | title: Str {
  monday      | "Monday"
  tuesday     | "Tuesday"
  wednesday   | "Wednesday"
  thursday    | "Thursday"
  friday      | "Friday"
  saturday    | "Saturday"
  sunday      | "Sunday"
}

pub type Days = List<Day>
  where it.size > 0 and every day in it { it.count(other => other == day) == 1 }

// The days are in order from Monday, and `truck` is a position in the town's trucks.
pub data Route { name: Text, service: Service, days: Days, truck: Size, timing: Timing }

pub data RouteLine {
  source: Text,  // the file and the line number, as in "north.txt:12"
  text: Text,
  route: Route,
  sides: Sides,
  street: Name,
  range: Range,
  excepted: List<HouseNumber>,
  schedule: Schedule,
  is_start_assumed: Bool,  // It isn't weekly, and neither it nor its route says when it starts.
}

// What the next line of a sheet comes under.
type Heading = missing | unreadable | route(Route)

// Fails with every mistake in the sheet. Its streets aren't looked up yet.
pub fn read(file_name: Str, file: Str, town: Town) -> List<RouteLine> {
  var lines = List<RouteLine>(), mistakes = List<Mistake>(), heading: Heading = :missing
  for line in phrases.lines_and_comments(file) {
    {
      match classify(line) {
        :comment => {}
        :unclear(why) => {
          heading = :unreadable
          fail why
        }
        :heading(name, details) => {
          heading = :unreadable
          heading = :route(read_route(name, details, town))
        }
        :route_line => match heading {
          :route(route) => lines.push(read_line("{file_name}:{line.number}", line.text, route))
          :unreadable => {}  // The sheet is already refused for that heading.
          :missing => fail Unreadable { why: "expected a heading such as {heading_example}" }
        }
      }
    } catch e {
      mistakes.push(e.at(line.number))
    }
  }

  phrases.refuse_any(mistakes)
  lines
}

const heading_example: Str = "\"Route 1: trash, Monday, truck Big\""

// What a line of a sheet is. An unclear one could be a heading or a comment.
type Entry = comment | unclear(Unreadable) | heading(name: Str, details: Str) | route_line

fn classify(line: phrases.Line) -> Entry {
  (before, some(details)) = line.text.cut(':')
    else return if line.is_comment() { :comment } else { :route_line }
  name = before.trim()
  if not line.is_comment() { return :heading(name, details) }
  if not starts_with_digit(name.trim_prefix("#")) { return :comment }

  // If "#2: trash, Monday, truck Big" were a comment, its lines would join the route above.
  :unclear(Unreadable {
    why: "this could be a heading or a comment: rename the route, as in \"Route {name}\", "
      + "or put a space after the # of a comment",
  })
}

fn read_route(name: Str, details: Str, town: Town) -> Route {
  var services = List<Service>(), days = List<Day>(), trucks = List<Size>()
  var timings = List<Timing>(), day_lists = 0, follows_day = false
  for clause in phrases.clauses(details) {
    word = clause.lower_ascii()
    named_days = read_days(if follows_day { word.trim_prefix("and ") } else { word })
    if Service.from_name(word) is some(service) {
      if not town.collects(service) {
        fail Unreadable { why: "the town file doesn't say how often to collect {service.name}" }
      }

      services.push(service)
    } else if named_days is some(named) {
      if not follows_day { day_lists += 1 }
      days += named
    } else if phrases.after(clause, "truck") is some(truck) {
      trucks.push(town.find_truck(truck)
        else fail Unreadable { why: "the town file has no truck {truck}" })
    } else {
      timings.push(schedule.read_timing(clause) else fail Unreadable {
        why: "\"{clause}\" isn't a service, a day, a truck or a choice of weeks",
      })
    }

    follows_day = named_days is not none
  }

  for day in days {
    if days.count(other => other == day) > 1 {
      fail Unreadable { why: "{day.title} is given twice" }
    }
  }

  if name.is_empty() or services.size != 1 or day_lists != 1 or trucks.size != 1 {
    fail Unreadable {
      why: "expected a name and one service, day and truck, as in {heading_example}",
    }
  }

  if timings.size > 1 { fail Unreadable { why: "the route's weeks are given twice" } }
  timing = timings.first() else Timing { period: 1 }
  days.sort_by(day => Int(day))
  Route { name, service: services[0], days, truck: trucks[0], timing }
}

// Reads "monday" or "mondays and thursdays".
fn read_days(clause: Str) -> List<Day>? {
  var days = List<Day>()
  for word in clause.split_text(" and ") { days.push(try Day.from_name(word.trim_suffix("s"))) }
  days
}

// Reads "odd numbers on Mill Street from First Avenue to the bridge except 105, every other week",
// of which only the street is required.
fn read_line(source: Str, text: Str, route: Route) -> RouteLine {
  (rest, excepted) = split_exceptions(phrases.without_stops(text))
  (place, weeks) = rest.cut(',')
  timing = if weeks is some(phrase) { read_weeks(phrase.trim()) } else { route.timing }
  (sides_and_street, range) = stretches.split_range(place.trim())
  (sides, street) = split_leading_sides(sides_and_street)
  RouteLine {
    source,
    text,
    route,
    sides,
    street: names.read(street) else fail Unreadable { why: "expected a street" },
    range,
    excepted,
    schedule: timing.within(route.timing.within(schedule.weekly)),
    is_start_assumed: timing.period > 1 and timing.start is none and route.timing.start is none,
  }
}

// Takes "except 104, 105 and 109" out of a line. Unless a digit follows it, the word is part of a
// name, as in Except Lane.
fn split_exceptions(text: Str) -> (Text, List<HouseNumber>) {
  (place, _) = text.cut(',')
  at = place.lower_ascii().find_last_bytes(" except ") else return (text, [])
  clauses = phrases.clauses(text[at + " except ".size..])
  if not starts_with_digit(clauses[0]) { return (text, []) }

  var numbers = List<HouseNumber>()
  for index, clause in clauses {
    listed = phrases.after(clause, "and") else clause
    if not starts_with_digit(listed) {
      return ("{text[..at]}, {clauses[index..].join(", ")}", numbers)
    }

    for digits in listed.lower_ascii().split_text(" and ") {
      numbers.push(stretches.read_house_number(digits) else fail Unreadable {
        why: "\"except\" takes plain house numbers such as 104, and not \"{listed}\"",
      })
    }
  }

  (text[..at], numbers)
}

fn starts_with_digit(text: Str) -> Bool { text.get(0) is some(byte) and byte.is_digit() }

fn read_weeks(phrase: Str) -> Timing {
  schedule.read_timing(phrase) else fail Unreadable {
    why: "\"{phrase}\" isn't a choice of weeks such as \"every other week starting week 2\"",
  }
}

// Takes "odd numbers on" or "both sides of" off the start of a phrase.
fn split_leading_sides(phrase: Str) -> (Sides, Text) {
  for keyword in ["on", "of"] {
    if phrases.around(phrase, keyword) is some((before, street))
        and stretches.read_sides(before) is some(sides) {
      return (sides, street)
    }
  }

  (:both, phrase)
}
