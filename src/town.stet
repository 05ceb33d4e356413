// The town file: what's collected, the trucks, and each street's crossings, limits and owed lines.
import unicode
import ./names { Name }
import ./phrases { Mistake, Unreadable }
import ./schedule { Due }
import ./stretches { Boundary, Crossing, HouseNumber, LostEnd, Range, Sides, Stretch }
import ./trucks { Measure, Truck }

pub type Service = trash | recycling

pub data Promise { service: Service, due: Due }

pub data Limit { most: Measure, stretch: Stretch, line: phrases.Line }

// A promise that replaces the town's, for the homes along a stretch.
pub data Owed { promise: Promise, stretch: Stretch, line: phrases.Line }

pub data Street {
  name: Name,
  crossings: List<Crossing> = [],
  limits: List<Limit> = [],
  owed: List<Owed> = [],
}

pub spec fn Owed.speaks_of(self, service: Service, number: HouseNumber) -> Bool {
  @promise.service == service and @stretch.covers(number)
}

// Whether the owed line at `at` speaks of this home and service, and no later one does.
pub spec fn Street.wins(self, at: Int, service: Service, number: HouseNumber) -> Bool {
  0 <= at < @owed.size
    and @owed[at].speaks_of(service, number)
    and every later in at + 1..@owed.size { not @owed[later].speaks_of(service, number) }
}

// Returns the position of the owed line that wins at a home.
pub fn Street.winner(self, service: Service, number: HouseNumber) -> Size? {
  claim match result {
    some(at) => @wins(at, service, number)
    none => every owed in @owed { not owed.speaks_of(service, number) }
  }

  claim every at in 0..@owed.size {
    if @wins(at, service, number) { result == at }
  }

  @owed.find_last_where(owed => owed.promise.service == service and owed.stretch.covers(number))
}

// Returns what a home is owed of a service, given what the town promises.
pub fn Street.promise_to(self, number: HouseNumber, usual: Promise) -> Promise {
  claim result.service == usual.service
  claim every at, owed in @owed {
    if @wins(at, usual.service, number) { result == owed.promise }
  }

  claim if @owed.all(owed => not owed.speaks_of(usual.service, number)) { result == usual }

  if @winner(usual.service, number) is some(at) { @owed[at].promise } else { usual }
}

pub data Town { promises: List<Promise> = [], trucks: List<Truck> = [], streets: List<Street> = [] }

pub fn Town.street_names(self) -> List<Name> {
  claim result.size == @streets.size and every at, street in @streets { result[at] == street.name }

  @streets.map(street => street.name)
}

pub fn Town.find_truck(self, name: Str) -> Size? {
  key = unicode.name_key(name)
  @trucks.find_where(truck => unicode.name_key(truck.name) == key)
}

pub fn Town.collects(self, service: Service) -> Bool {
  @promises.any(promise => promise.service == service)
}

// A limit waits until the file ends, since it may name crossings and affect trucks that come later.
data WrittenLimit { street: Size, most: Measure, sides: Sides, range: Range, line: phrases.Line }

// So does an owed line, whose crossings and `collect` line may come later.
data WrittenOwed { street: Size, promise: Promise, sides: Sides, range: Range, line: phrases.Line }

type Reader {
  town: Town = Town {},
  street_lines: List<Int> = [],  // where each street was declared
  limits: List<WrittenLimit> = [],
  owed: List<WrittenOwed> = [],
}

// Fails with every mistake in the file.
pub fn read(file: Str) -> Town {
  // Every limit line reaches the street that it's under, as it's written, and there are no others.
  spec lines = phrases.lines(file)
  claim if succeeds {
    every at, line in lines {
      if is_limit(line) {
        limit_at(lines, at) is some(written) and has_limit(result, written)
      }
    }
  }

  claim if succeeds { limit_count(result) == lines.count(line => is_limit(line)) }

  // A truck never passes for one that fits just because its size is unknown.
  claim if succeeds { gives_limited_sizes(result) }

  var mistakes = List<Mistake>()
  var reader = read_lines(phrases.lines(file), edit mistakes)
  var town = take reader.town
  town.add_owed_lines(reader.owed, edit mistakes)
  town.add_limits(reader.limits, edit mistakes)

  street_names = town.street_names()
  for at, name in street_names {
    if names.find(name, street_names) != :one(at) {
      why = "{name.text} can't be told from another street: give each a district in brackets"
      mistakes.push(Mistake { line_number: reader.street_lines[at], why })
    }
  }

  if town.promises.is_empty() and mistakes.is_empty() {
    mistakes.push(Mistake { line_number: 1, why: "expected a line such as {promise_example}" })
  }

  phrases.refuse_any(mistakes)
  town
}

const promise_example: Str = "\"collect trash every week\""

spec fn is_limit(line: phrases.Line) -> Bool { classify(line.text) is :limit(_) }

spec fn is_street(line: phrases.Line) -> Bool { classify(line.text) is :street(_) }

// The limit that's written at `at`, for the last street that's declared above it.
spec fn limit_at(lines: [phrases.Line], at: Int) -> WrittenLimit? {
  opaque
  line = try lines.get(at)
  street = try Size.of(lines[..at].count(above => is_street(above)) - 1)
  if classify(line.text) is :limit(text) and read_limit(text, street, line) returns written {
    written
  } else {
    none
  }
}

spec fn limit_count(town: Town) -> Int { town.streets.sum(street => street.limits.size) }

spec fn has_limit(town: Town, written: WrittenLimit) -> Bool {
  street = town.streets.get(written.street) else return false
  written.range.locate(written.sides, street.crossings) returns stretch
    and street.limits.has(Limit { most: written.most, stretch, line: written.line })
}

spec fn gives_limited_sizes(town: Town) -> Bool {
  every street in town.streets {
    every limit in street.limits {
      every truck in town.trucks {
        any size in truck.measures { size.dimension == limit.most.dimension }
      }
    }
  }
}

fn read_lines(lines: [phrases.Line], edit mistakes: List<Mistake>) -> Reader {
  claim limit_count(result.town) == 0
  claim if mistakes.is_empty() { result.limits.size == lines.count(line => is_limit(line)) }
  claim if mistakes.is_empty() {
    every at, line in lines {
      if is_limit(line) {
        limit_at(lines, at) is some(written) and result.limits.has(written)
      }
    }
  }

  var reader = Reader {}
  for at, line in lines {
    invariant if mistakes.is_empty() {
      reader.town.streets.size == lines[..at].count(above => is_street(above))
        and reader.limits.size == lines[..at].count(above => is_limit(above))
    }

    invariant if mistakes.is_empty() {
      every i in 0..at {
        if is_limit(lines[i]) {
          limit_at(lines, i) is some(written) and reader.limits.has(written)
        }
      }
    }

    reader.read_line(line) catch e { mistakes.push(e.at(line.number)) }
  }

  reader
}

// What a line of the file gives, and the text after its keyword.
type Entry = promise(Text) | truck(Text) | street(Text) | limit(Text) | owed(Text) | crossing(Text)

fn classify(text: Str) -> Entry {
  if phrases.after(text, "collect") is some(rest) { return :promise(rest) }
  if phrases.after(text, "truck") is some(rest) { return :truck(rest) }

  // The first word alone decides, so that a slip such as "owed recyling at 104" isn't a crossing.
  (first, after_first) = phrases.without_stops(text).cut(' ')
  if first.lower_ascii() == "limit" { return :limit(after_first else "") }
  if first.lower_ascii() == "owed" { return :owed(after_first else "") }

  // If "Street Road at 100" began a street, that would take the limits below it from the real one.
  if phrases.after(text, "street") is some(rest) and not looks_like_crossing(text) {
    return :street(rest)
  }

  :crossing(text)
}

fn Reader.read_line(edit self, line: phrases.Line) {
  spec streets_above = (old @town).streets.size
  claim limit_count(@town) == limit_count(old @town)
  claim if succeeds {
    @town.streets.size == streets_above + if is_street(line) { 1 } else { 0 }
  }

  claim if succeeds and not is_limit(line) { @limits == old @limits }
  claim if succeeds and classify(line.text) is :limit(text) {
    streets_above > 0 and @limits == old @limits + [read_limit(text, streets_above - 1, line)]
  }

  match classify(line.text) {
    :promise(text) => @town.add_promise(text)
    :truck(text) => @town.add_truck(text)
    :street(name) => {
      @town.streets.push(Street { name: read_name(name) })
      @street_lines.push(line.number)
    }
    :limit(text) => @limits.push(read_limit(text, @town.last_street(), line))
    :owed(text) => @owed.push(read_owed(text, @town.last_street(), line))
    :crossing(text) => @town.streets[@town.last_street()].add_crossing(read_crossing(text))
  }
}

fn Town.last_street(self) -> Size {
  Size.of(@streets.size - 1)
    else fail Unreadable { why: "expected \"collect\", \"truck\" or \"street\"" }
}

fn read_name(text: Str) -> Name {
  names.read(text) else fail Unreadable { why: "\"{text}\" isn't a name" }
}

fn read_promise(text: Str) -> Promise? {
  (service, some(how_often)) = text.cut(' ') else return none
  due = try schedule.read_due(how_often)
  Promise { service: try Service.from_name(service.lower_ascii()), due }
}

fn Town.add_promise(edit self, text: Str) {
  promise = read_promise(text) else fail Unreadable {
    why: "expected trash or recycling and how often, as in {promise_example}",
  }

  if @collects(promise.service) {
    fail Unreadable { why: "{promise.service.name} is given twice" }
  }

  @promises.push(promise)
}

fn Town.add_truck(edit self, text: Str) {
  truck = trucks.read_truck(text)
  if @find_truck(truck.name) is not none {
    fail Unreadable { why: "there's already a truck called {truck.name}" }
  }

  @trucks.push(truck)
}

// Reads "First Avenue at 100" or "the bridge at 141 odd, 128 even".
fn read_crossing(text: Str) -> Crossing {
  at = text.lower_ascii().find_last_bytes(" at ")
    else fail Unreadable { why: "expected a crossing such as \"First Avenue at 100\"" }
  if may_be_mistyped(text[..at]) {
    fail Unreadable {
      why: "this may be a mistyped limit or owed line; a real crossing with such a name needs a "
        + "\"the\", as in \"the Recycling Center at 104\"",
    }
  }

  boundary = read_boundary(text[at + 4..])
    else fail Unreadable { why: "expected numbers such as \"at 100\" or \"at 141 odd, 128 even\"" }
  if stretches.side_of(boundary.odd) == :even and stretches.side_of(boundary.even) == :odd {
    fail Unreadable {
      why: "the sides look swapped: {boundary.odd} is even, and {boundary.even} is odd",
    }
  }

  Crossing { name: read_crossing_name(text[..at]), boundary }
}

// A slip such as "no trash at 104" has the form of a crossing, and as one it would do nothing.
fn may_be_mistyped(name: Str) -> Bool {
  words = unicode.split_where(name, char => char == ' ' or unicode.is_punctuation_or_symbol(char))
  phrases.after(name, "the") is none
    and words.any(word => word.lower_ascii() is "owe" | "owed" | "limit" | "trash" | "recycling")
}

fn read_crossing_name(text: Str) -> Name {
  end = stretches.read_unnamed_end(text) else return read_name(text)
  meaning = if end is :house(_) { "a house number" } else { "an end of the street" }
  fail Unreadable { why: "a range would read \"{text}\" as {meaning}, so rename this crossing" }
}

// Returns whether a number follows an "at", even if the rest can't be read.
fn looks_like_crossing(text: Str) -> Bool {
  lower = text.lower_ascii()
  "0123456789".bytes.any(digit => lower.contains(" at {Char(digit)}"))
}

fn Street.add_crossing(edit self, take crossing: Crossing) {
  if @crossings.last() is some(last) and not last.boundary.is_at_or_before(crossing.boundary) {
    fail Unreadable {
      why: "{crossing.name.text} comes after {last.name.text}, but has a lower number",
    }
  }

  @crossings.push(crossing)
}

fn read_boundary(text: Str) -> Boundary? {
  plain = text.lower_ascii().replace(",", " ")
  (odd, even) = match plain.words().list() {
    [both] => (both, both)
    [first, "odd", second, "even"] => (first, second)
    [first, "even", second, "odd"] => (second, first)
    else => return none
  }

  Boundary {
    odd: try stretches.read_house_number(odd),
    even: try stretches.read_house_number(even),
  }
}

// Reads "7.5 t" or "2 m wide on the odd side from 1 to the bridge".
fn read_limit(text: Str, street: Size, line: phrases.Line) -> WrittenLimit {
  claim if succeeds { result.street == street and result.line == line }

  (before, range) = stretches.split_range(text)
  (measure, sides) = split_sides(before)
  WrittenLimit { street, most: trucks.read_measure(measure), sides, range, line }
}

// Takes "on the odd side" off the end of a phrase.
fn split_sides(phrase: Str) -> (Text, Sides) {
  (before, sides_text) = phrases.around(phrase, "on") else return (phrase, :both)
  sides = stretches.read_sides(sides_text)
    else fail Unreadable { why: "expected \"on the odd side\" or \"on the even side\"" }
  (before, sides)
}

fn Town.add_limits(edit self, limits: [WrittenLimit], edit mistakes: List<Mistake>) {
  claim mistakes.size >= (old mistakes).size
  claim if limit_count(old self) == 0 { gives_limited_sizes(self) }
  claim if mistakes.is_empty() {
    every written in limits { has_limit(self, written) }
  }

  claim if mistakes.is_empty() { limit_count(self) == limit_count(old self) + limits.size }

  for written in limits {
    @add_limit(written) catch e { mistakes.push(e.at(written.line.number)) }
  }
}

fn Town.add_limit(edit self, written: WrittenLimit) {
  claim if gives_limited_sizes(old self) { gives_limited_sizes(self) }

  // Without this, a truck whose size is unknown would pass for one that fits.
  dimension = written.most.dimension
  if @trucks.first_where(truck => truck.measure(dimension) is none) is some(truck) {
    fail Unreadable { why: "this limits {dimension.name}, which truck {truck.name} doesn't give" }
  }

  edit street = @streets[written.street]
  stretch = written.range.locate(written.sides, street.crossings) catch lost {
    fail Unreadable { why: lost.explain(street.name) }
  }

  street.limits.push(Limit { most: written.most, stretch, line: written.line })
}

// Reads "trash twice a week on the even side from 100 to the bridge" or "no trash at 104".
fn read_owed(text: Str, street: Size, line: phrases.Line) -> WrittenOwed {
  (before, range) = split_range_or_house(text)
  (what, sides) = split_sides(before)
  promise = read_owed_promise(what) else fail Unreadable {
    why: "expected a line such as \"owed trash twice a week\" or \"owed no trash at 104\"",
  }

  WrittenOwed { street, promise, sides, range, line }
}

fn read_owed_promise(text: Str) -> Promise? {
  service = phrases.after(text, "no") else return read_promise(text)
  Promise { service: try Service.from_name(service.lower_ascii()), due: :nothing }
}

// Takes a range, or else "at 104", off the end of a phrase. In a range, an "at" is part of a name.
fn split_range_or_house(phrase: Str) -> (Text, Range) {
  (rest, range) = stretches.split_range(phrase)
  if rest == phrase
      and phrases.around(phrase, "at") is some((before, house))
      and stretches.read_house_number(house) is not none {
    return (before, Range { from: house, to: house })
  }

  (rest, range)
}

fn Town.add_owed_lines(edit self, lines: [WrittenOwed], edit mistakes: List<Mistake>) {
  for written in lines {
    @add_owed(written) catch e { mistakes.push(e.at(written.line.number)) }
  }
}

fn Town.add_owed(edit self, written: WrittenOwed) {
  service = written.promise.service
  if not @collects(service) {
    fail Unreadable { why: "there's no \"collect\" line for {service.name}" }
  }

  edit street = @streets[written.street]
  stretch = written.range.locate(written.sides, street.crossings) catch lost {
    fail Unreadable { why: lost.explain(street.name) }
  }

  street.owed.push(Owed { promise: written.promise, stretch, line: written.line })
}
