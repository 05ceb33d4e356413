// Reads the town file.
part town_file_spec

import unicode
import ./names { Name }
import ./phrases { Mistake, Unreadable }
import ./schedule
import ./stretches { Boundary, Crossing, Range, Sides, Stretch }
import ./town { Limit, Owed, Promise, Service, Street, Town }
import ./trucks { Measure }

// A limit or an owed line waits until the file ends, since the crossings, trucks and `collect` line
// that it depends on may come later. `rule` is the most that's allowed, or what's promised.
data Written<T> { rule: T, street: Size, sides: Sides, range: Range, line: phrases.Line }

fn Written.locate(self, town: Town) -> Stretch {
  street = town.streets[@street]
  @range.locate(@sides, street.crossings) catch lost {
    fail Unreadable { why: lost.explain(street.name) }
  }
}

type Reader {
  town: Town = Town {},
  street_lines: List<Int> = [],  // where each street was declared
  limits: List<Written<Measure>> = [],
  owed: List<Written<Promise>> = [],
}

// Fails with every mistake in the file.
pub fn read(file: Str) -> Town {
  // Every limit line reaches the street that it's under, as it's written, and there are no others.
  spec lines = phrases.lines(file)
  claim if succeeds {
    every at, line in lines {
      if is_limit(line) {
        limit_at(lines, at) is some(written) and has_limit(result, written)
      }
    }
  }

  claim if succeeds { limit_count(result) == lines.count(line => is_limit(line)) }

  // A truck never passes for one that fits just because its size is unknown.
  claim if succeeds { gives_limited_sizes(result) }

  var mistakes = List<Mistake>()
  var reader = read_lines(phrases.lines(file), edit mistakes)
  var town = take reader.town
  add_owed_lines(edit town, reader.owed, edit mistakes)
  add_limits(edit town, reader.limits, edit mistakes)

  street_names = town.street_names()
  for at, name in street_names {
    if names.find(name, street_names) != :one(at) {
      why = "{name.text} can't be told from another street: give each a district in brackets"
      mistakes.push(Mistake { line_number: reader.street_lines[at], why })
    }
  }

  if town.promises.is_empty() and mistakes.is_empty() {
    mistakes.push(Mistake { line_number: 1, why: "expected a line such as {promise_example}" })
  }

  phrases.refuse_any(mistakes)
  town
}

const promise_example: Str = "\"collect trash every week\""

fn read_lines(lines: [phrases.Line], edit mistakes: List<Mistake>) -> Reader {
  claim limit_count(result.town) == 0
  claim if mistakes.is_empty() { result.limits.size == lines.count(line => is_limit(line)) }
  claim if mistakes.is_empty() {
    every at, line in lines {
      if is_limit(line) {
        limit_at(lines, at) is some(written) and result.limits.has(written)
      }
    }
  }

  var reader = Reader {}
  for at, line in lines {
    invariant if mistakes.is_empty() {
      reader.town.streets.size == lines[..at].count(above => is_street(above))
        and reader.limits.size == lines[..at].count(above => is_limit(above))
    }

    invariant if mistakes.is_empty() {
      every i in 0..at {
        if is_limit(lines[i]) {
          limit_at(lines, i) is some(written) and reader.limits.has(written)
        }
      }
    }

    reader.read_line(line) catch e { mistakes.push(e.at(line.number)) }
  }

  reader
}

// What a line of the file gives, and the text after its keyword.
type Entry = promise(Text) | truck(Text) | street(Text) | limit(Text) | owed(Text) | crossing(Text)

fn classify(text: Str) -> Entry {
  match split_keyword(without_ignored_stops(text)) {
    ("collect", some(rest)) => :promise(rest)
    ("truck", some(rest)) => :truck(rest)

    // The first word alone decides, so that a slip such as "owed recyling at 104" isn't a crossing.
    ("limit", rest) => :limit(rest else "")
    ("owed", rest) => :owed(rest else "")

    // If "Street Road at 100" began a street, it would take the limits below it from the real one.
    ("street", some(rest)) if not looks_like_crossing(text) => :street(rest)
    else => :crossing(text)
  }
}

// Returns the first word in lower case, and any text after it.
fn split_keyword(text: Str) -> (Text, Str?) {
  (first, rest) = text.cut(' ')
  (first.lower_ascii(), rest)
}

// A limit or an owed line means the same without the full stops that it ends with. Any other line
// keeps them, as "street Mill St." does in its name.
fn without_ignored_stops(text: Str) -> Str {
  bare = phrases.without_stops(text)
  if split_keyword(bare).0 is "limit" | "owed" { bare } else { text }
}

fn Reader.read_line(edit self, line: phrases.Line) {
  spec streets_above = (old @town).streets.size
  claim limit_count(@town) == limit_count(old @town)
  claim if succeeds {
    @town.streets.size == streets_above + if is_street(line) { 1 } else { 0 }
  }

  claim if succeeds and not is_limit(line) { @limits == old @limits }
  claim if succeeds and classify(line.text) is :limit(text) {
    streets_above > 0 and @limits == old @limits + [read_limit(text, streets_above - 1, line)]
  }

  match classify(line.text) {
    :promise(text) => add_promise(edit @town, text)
    :truck(text) => add_truck(edit @town, text)
    :street(name) => {
      @town.streets.push(Street { name: read_name(name) })
      @street_lines.push(line.number)
    }
    :limit(text) => @limits.push(read_limit(text, last_street(@town), line))
    :owed(text) => @owed.push(read_owed(text, last_street(@town), line))
    :crossing(text) => add_crossing(edit @town.streets[last_street(@town)], read_crossing(text))
  }
}

fn last_street(town: Town) -> Size {
  Size.of(town.streets.size - 1)
    else fail Unreadable { why: "expected \"collect\", \"truck\" or \"street\"" }
}

fn read_name(text: Str) -> Name {
  names.read(text) else fail Unreadable { why: "\"{text}\" isn't a name" }
}

fn read_promise(text: Str) -> Promise? {
  (service, some(how_often)) = text.cut(' ') else return none
  due = try schedule.read_due(how_often)
  Promise { service: try Service.from_name(service.lower_ascii()), due }
}

fn add_promise(edit town: Town, text: Str) {
  promise = read_promise(text) else fail Unreadable {
    why: "expected trash or recycling and how often, as in {promise_example}",
  }

  if town.collects(promise.service) {
    fail Unreadable { why: "{promise.service.name} is given twice" }
  }

  town.promises.push(promise)
}

fn add_truck(edit town: Town, text: Str) {
  truck = trucks.read_truck(text)
  if town.find_truck(truck.name) is not none {
    fail Unreadable { why: "there's already a truck called {truck.name}" }
  }

  town.trucks.push(truck)
}

// Reads "First Avenue at 100" or "the bridge at 141 odd, 128 even".
fn read_crossing(text: Str) -> Crossing {
  at = text.lower_ascii().find_last_bytes(" at ")
    else fail Unreadable { why: "expected a crossing such as \"First Avenue at 100\"" }
  if may_be_mistyped(text[..at]) {
    fail Unreadable {
      why: "this may be a mistyped limit or owed line; a real crossing with such a name needs a "
        + "\"the\", as in \"the Recycling Center at 104\"",
    }
  }

  boundary = read_boundary(text[at + 4..])
    else fail Unreadable { why: "expected numbers such as \"at 100\" or \"at 141 odd, 128 even\"" }
  if stretches.side_of(boundary.odd) == :even and stretches.side_of(boundary.even) == :odd {
    fail Unreadable {
      why: "the sides look swapped: {boundary.odd} is even, and {boundary.even} is odd",
    }
  }

  Crossing { name: read_crossing_name(text[..at]), boundary }
}

// A slip such as "no trash at 104" has the form of a crossing, and as one it would do nothing.
fn may_be_mistyped(name: Str) -> Bool {
  words = unicode.split_where(name, char => char == ' ' or unicode.is_punctuation_or_symbol(char))
  phrases.after(name, "the") is none
    and words.any(word => word.lower_ascii() is "owe" | "owed" | "limit" | "trash" | "recycling")
}

fn read_crossing_name(text: Str) -> Name {
  end = stretches.read_unnamed_end(text) else return read_name(text)
  meaning = if end is :house(_) { "a house number" } else { "an end of the street" }
  fail Unreadable { why: "a range would read \"{text}\" as {meaning}, so rename this crossing" }
}

// Returns whether a number follows an "at", even if the rest can't be read.
fn looks_like_crossing(text: Str) -> Bool {
  lower = text.lower_ascii()
  "0123456789".bytes.any(digit => lower.contains(" at {Char(digit)}"))
}

fn add_crossing(edit street: Street, take crossing: Crossing) {
  if street.crossings.last() is some(last)
      and not last.boundary.is_at_or_before(crossing.boundary) {
    fail Unreadable {
      why: "{crossing.name.text} comes after {last.name.text}, but has a lower number",
    }
  }

  street.crossings.push(crossing)
}

fn read_boundary(text: Str) -> Boundary? {
  plain = text.lower_ascii().replace(",", " ")
  (odd, even) = match plain.words().list() {
    [both] => (both, both)
    [first, "odd", second, "even"] => (first, second)
    [first, "even", second, "odd"] => (second, first)
    else => return none
  }

  Boundary {
    odd: try stretches.read_house_number(odd),
    even: try stretches.read_house_number(even),
  }
}

// Reads "7.5 t" or "2 m wide on the odd side from 1 to the bridge".
fn read_limit(text: Str, street: Size, line: phrases.Line) -> Written<Measure> {
  claim if succeeds { result.street == street and result.line == line }

  (before, range) = stretches.split_range(text)
  (measure, sides) = split_trailing_sides(before)
  Written { rule: trucks.read_measure(measure), street, sides, range, line }
}

// Takes "on the odd side" off the end of a phrase.
fn split_trailing_sides(phrase: Str) -> (Text, Sides) {
  (before, sides_text) = phrases.around(phrase, "on") else return (phrase, :both)
  sides = stretches.read_sides(sides_text)
    else fail Unreadable { why: "expected \"on the odd side\" or \"on the even side\"" }
  (before, sides)
}

fn add_limits(edit town: Town, limits: [Written<Measure>], edit mistakes: List<Mistake>) {
  claim mistakes.size >= (old mistakes).size
  claim if limit_count(old town) == 0 { gives_limited_sizes(town) }
  claim if mistakes.is_empty() {
    every written in limits { has_limit(town, written) }
  }

  claim if mistakes.is_empty() { limit_count(town) == limit_count(old town) + limits.size }

  for written in limits {
    add_limit(edit town, written) catch e { mistakes.push(e.at(written.line.number)) }
  }
}

fn add_limit(edit town: Town, written: Written<Measure>) {
  claim if gives_limited_sizes(old town) { gives_limited_sizes(town) }

  // Without this, a truck whose size is unknown would pass for one that fits.
  dimension = written.rule.dimension
  if town.trucks.first_where(truck => truck.measure(dimension) is none) is some(truck) {
    fail Unreadable { why: "this limits {dimension.name}, which truck {truck.name} doesn't give" }
  }

  stretch = written.locate(town)
  town.streets[written.street].limits.push(Limit {
    most: written.rule,
    stretch,
    line: written.line,
  })
}

// Reads "trash twice a week on the even side from 100 to the bridge" or "no trash at 104".
fn read_owed(text: Str, street: Size, line: phrases.Line) -> Written<Promise> {
  (before, range) = split_range_or_house(text)
  (what, sides) = split_trailing_sides(before)
  promise = read_owed_promise(what) else fail Unreadable {
    why: "expected a line such as \"owed trash twice a week\" or \"owed no trash at 104\"",
  }

  Written { rule: promise, street, sides, range, line }
}

fn read_owed_promise(text: Str) -> Promise? {
  service = phrases.after(text, "no") else return read_promise(text)
  Promise { service: try Service.from_name(service.lower_ascii()), due: :nothing }
}

// Takes a range, or else "at 104", off the end of a phrase. In a range, an "at" is part of a name.
fn split_range_or_house(phrase: Str) -> (Text, Range) {
  (rest, range) = stretches.split_range(phrase)
  if rest == phrase
      and phrases.around(phrase, "at") is some((before, house))
      and stretches.read_house_number(house) is not none {
    return (before, Range { from: house, to: house })
  }

  (rest, range)
}

fn add_owed_lines(edit town: Town, lines: [Written<Promise>], edit mistakes: List<Mistake>) {
  for written in lines {
    add_owed(edit town, written) catch e { mistakes.push(e.at(written.line.number)) }
  }
}

fn add_owed(edit town: Town, written: Written<Promise>) {
  service = written.rule.service
  if not town.collects(service) {
    fail Unreadable { why: "there's no \"collect\" line for {service.name}" }
  }

  stretch = written.locate(town)
  town.streets[written.street].owed.push(Owed {
    promise: written.rule,
    stretch,
    line: written.line,
  })
}
