// The town file: what's collected, the trucks, and each street's crossings and limits.
import unicode
import ./names { Name }
import ./phrases { Mistake, Unreadable }
import ./schedule { Period }
import ./stretches { Boundary, Crossing, LostEnd, Range, Sides, Stretch }
import ./trucks { Measure, Truck }

pub type Service = trash | recycling

// Every home is owed this service at least once in any `due` weeks.
pub data Promise { service: Service, due: Period }

pub data Limit { most: Measure, stretch: Stretch, line_number: Int }

pub data Street { name: Name, crossings: List<Crossing> = [], limits: List<Limit> = [] }

pub data Town { promises: List<Promise> = [], trucks: List<Truck> = [], streets: List<Street> = [] }

pub fn Town.street_names(self) -> List<Name> { @streets.map(street => street.name) }

pub fn Town.find_truck(self, name: Str) -> Size? {
  key = unicode.name_key(name)
  @trucks.find_where(truck => unicode.name_key(truck.name) == key)
}

pub fn Town.collects(self, service: Service) -> Bool {
  @promises.any(promise => promise.service == service)
}

// A limit waits until the file ends, since it may name crossings and affect trucks that come later.
data WrittenLimit { street: Size, most: Measure, sides: Sides, range: Range, line_number: Int }

type Reader {
  town: Town = Town {},
  street_lines: List<Int> = [],  // where each street was declared
  limits: List<WrittenLimit> = [],
}

// Fails with every mistake in the file.
pub fn read(file: Str) -> Town {
  var reader = Reader {}, mistakes = List<Mistake>()
  for line in phrases.lines(file) {
    reader.read_line(line) catch e { mistakes.push(e.at(line.number)) }
  }

  var town = take reader.town
  for written in reader.limits {
    town.add_limit(written) catch e { mistakes.push(e.at(written.line_number)) }
  }

  street_names = town.street_names()
  for at, name in street_names {
    if names.find(name, street_names) != :one(at) {
      why = "{name.text} can't be told from another street: give each a district in brackets"
      mistakes.push(Mistake { line_number: reader.street_lines[at], why })
    }
  }

  if town.promises.is_empty() and mistakes.is_empty() {
    mistakes.push(Mistake { line_number: 1, why: "expected a line such as {promise_example}" })
  }

  phrases.refuse_any(mistakes)
  town
}

const promise_example: Str = "\"collect trash every week\""

// What a line of the file gives, and the text after its keyword.
type Entry = promise(Text) | truck(Text) | street(Text) | limit(Text) | crossing(Text)

fn classify(text: Str) -> Entry {
  if phrases.after(text, "collect") is some(rest) { return :promise(rest) }
  if phrases.after(text, "truck") is some(rest) { return :truck(rest) }
  if phrases.after(text, "limit") is some(rest) { return :limit(rest) }

  // If "Street Road at 100" began a street, that would take the limits below it from the real one.
  if phrases.after(text, "street") is some(rest) and not is_crossing(text) { return :street(rest) }
  :crossing(text)
}

fn Reader.read_line(edit self, line: phrases.Line) {
  match classify(line.text) {
    :promise(text) => @town.add_promise(text)
    :truck(text) => @town.add_truck(text)
    :street(name) => {
      @town.streets.push(Street { name: read_name(name) })
      @street_lines.push(line.number)
    }
    :limit(text) => @limits.push(read_limit(text, @town.last_street(), line.number))
    :crossing(text) => @town.streets[@town.last_street()].add_crossing(read_crossing(text))
  }
}

fn Town.last_street(self) -> Size {
  Size.of(@streets.size - 1)
    else fail Unreadable { why: "expected \"collect\", \"truck\" or \"street\"" }
}

fn read_name(text: Str) -> Name {
  names.read(text) else fail Unreadable { why: "\"{text}\" isn't a name" }
}

fn read_promise(text: Str) -> Promise? {
  (service, some(how_often)) = text.cut(' ') else return none
  timing = try schedule.read_timing(how_often)
  if timing.start is not none { return none }
  Promise { service: try Service.from_name(service.lower_ascii()), due: timing.period }
}

fn Town.add_promise(edit self, text: Str) {
  promise = read_promise(text) else fail Unreadable {
    why: "expected trash or recycling and how often, as in {promise_example}",
  }

  if @collects(promise.service) {
    fail Unreadable { why: "{promise.service.name} is given twice" }
  }

  @promises.push(promise)
}

fn Town.add_truck(edit self, text: Str) {
  truck = trucks.read_truck(text)
  if @find_truck(truck.name) is not none {
    fail Unreadable { why: "there's already a truck called {truck.name}" }
  }

  @trucks.push(truck)
}

// Reads "First Avenue at 100" or "the bridge at 141 odd, 128 even".
fn read_crossing(text: Str) -> Crossing {
  at = text.lower_ascii().find_last_bytes(" at ")
    else fail Unreadable { why: "expected a crossing such as \"First Avenue at 100\"" }
  boundary = read_boundary(text[at + 4..])
    else fail Unreadable { why: "expected numbers such as \"at 100\" or \"at 141 odd, 128 even\"" }
  Crossing { name: read_name(text[..at]), boundary }
}

fn is_crossing(text: Str) -> Bool {
  _ = read_crossing(text) catch _ { return false }
  true
}

fn Street.add_crossing(edit self, take crossing: Crossing) {
  if @crossings.last() is some(last) and not last.boundary.is_at_or_before(crossing.boundary) {
    fail Unreadable {
      why: "{crossing.name.text} comes after {last.name.text}, but has a lower number",
    }
  }

  @crossings.push(crossing)
}

fn read_boundary(text: Str) -> Boundary? {
  plain = text.lower_ascii().replace(",", " ")
  (odd, even) = match plain.words().list() {
    [both] => (both, both)
    [first, "odd", second, "even"] => (first, second)
    [first, "even", second, "odd"] => (second, first)
    else => return none
  }

  Boundary {
    odd: try stretches.read_house_number(odd),
    even: try stretches.read_house_number(even),
  }
}

// Reads "7.5 t" or "2 m wide on the odd side from 1 to the bridge".
fn read_limit(text: Str, street: Size, line_number: Int) -> WrittenLimit {
  (before, range) = stretches.split_range(text)
  (measure, sides_text) = phrases.around(before, "on") else (before, "both sides")
  sides = stretches.read_sides(sides_text)
    else fail Unreadable { why: "expected \"on the odd side\" or \"on the even side\"" }
  WrittenLimit { street, most: trucks.read_measure(measure), sides, range, line_number }
}

fn Town.add_limit(edit self, written: WrittenLimit) {
  // Without this, a truck whose size is unknown would pass for one that fits.
  dimension = written.most.dimension
  if @trucks.first_where(truck => truck.measure(dimension) is none) is some(truck) {
    fail Unreadable { why: "this limits {dimension.name}, which truck {truck.name} doesn't give" }
  }

  edit street = @streets[written.street]
  stretch = written.range.locate(written.sides, street.crossings) catch lost {
    fail Unreadable { why: lost.explain(street.name) }
  }

  street.limits.push(Limit { most: written.most, stretch, line_number: written.line_number })
}
