// Turns "odd numbers from First Avenue to the bridge" into the house numbers that it covers.
import ./names { Name }
import ./phrases { Unreadable }

pub type HouseNumber = Int where it >= 0

pub type Side = odd | even

pub fn side_of(number: HouseNumber) -> Side {
  if number % 2 == 1 { :odd } else { :even }
}

pub type Sides = only(Side) | both

pub fn Sides.has(self, side: Side) -> Bool { self == :both or self == :only(side) }

// A place between houses. On each side, the numbers from this one up lie past it. The sides differ
// where one has more houses than the other.
pub data Boundary { odd: HouseNumber, even: HouseNumber }

pub fn Boundary.on(self, side: Side) -> HouseNumber {
  match side {
    :odd => @odd
    :even => @even
  }
}

pub fn Boundary.is_at_or_before(self, other: Boundary) -> Bool {
  @odd <= other.odd and @even <= other.even
}

// A cross street, or a landmark such as a bridge.
pub data Crossing { name: Name, boundary: Boundary }

// One end of a stretch. A house at an end is part of the stretch.
pub type End = street_start | street_end | house(HouseNumber) | crossing(Boundary)

// The sides of a street may disagree about the order of two ends. A stretch for one side goes by
// that side, and one for both goes by the side that its house is on.
fn End.is_at_or_before(self, other: End, sides: Sides) -> Bool {
  only_side: Side? = if sides is :only(side) { side } else { none }
  match (self, other) {
    (:street_start, _) | (_, :street_end) => true
    (:street_end, _) | (_, :street_start) => false
    (:house(a), :house(b)) => a <= b
    (:house(a), :crossing(b)) => a < b.on(only_side else side_of(a))
    (:crossing(a), :house(b)) => a.on(only_side else side_of(b)) <= b
    (:crossing(a), :crossing(b)) if only_side is some(side) => a.on(side) <= b.on(side)
    (:crossing(a), :crossing(b)) => a.is_at_or_before(b)
  }
}

pub data Stretch { sides: Sides, low: End, high: End }

// The ends may come in either order, since a truck can drive either way.
pub fn between(sides: Sides, a: End, b: End) -> Stretch {
  if a.is_at_or_before(b, sides) {
    Stretch { sides, low: a, high: b }
  } else {
    Stretch { sides, low: b, high: a }
  }
}

// The numbers from `first` to `last`, including both.
pub data Span { first: HouseNumber, last: HouseNumber }

// Returns the numbers that the stretch passes along one side, whichever sides it's for.
pub fn Stretch.along(self, side: Side) -> Span? {
  first: HouseNumber = match @low {
    :street_start => 0
    :street_end => return none
    :house(number) => number
    :crossing(boundary) => boundary.on(side)
  }

  last = match @high {
    :street_start => return none
    :street_end => Int.max_value()
    :house(number) => number
    :crossing(boundary) => boundary.on(side) - 1
  }

  if first > last { return none }
  Span { first, last }
}

// The claims' own account of where a home lies, which shares nothing with `along` or `covers`.
spec fn is_on(sides: Sides, home: Int) -> Bool {
  match sides {
    :only(:odd) => home % 2 == 1
    :only(:even) => home % 2 == 0
    :both => true
  }
}

spec fn is_past(boundary: Boundary, home: Int) -> Bool {
  home >= if home % 2 == 0 { boundary.even } else { boundary.odd }
}

// Whether a truck that drives up the street from `low` to `high` goes by the home.
spec fn goes_by(low: End, high: End, home: Int) -> Bool {
  has_started = match low {
    :street_start => true
    :street_end => false
    :house(number) => home >= number
    :crossing(boundary) => is_past(boundary, home)
  }

  has_stopped = match high {
    :street_start => true
    :street_end => false
    :house(number) => home > number
    :crossing(boundary) => is_past(boundary, home)
  }

  has_started and not has_stopped
}

pub fn Stretch.covers(self, number: HouseNumber) -> Bool {
  claim result == (is_on(@sides, number) and goes_by(@low, @high, number))

  // A stretch for one side never covers a home on the other.
  claim if result and @sides == :only(:odd) { number % 2 == 1 }
  claim if result and @sides == :only(:even) { number % 2 == 0 }

  side = side_of(number)
  @sides.has(side) and @along(side) is some(span) and span.first <= number <= span.last
}

// Whether two ends are sure to come in the same order for this home as they do for a stretch along
// both sides. That puts a house before or after a crossing by the numbers on the house's own side.
spec fn have_one_order(a: End, b: End, home: Int) -> Bool {
  match (a, b) {
    (:house(number), :crossing(_)) | (:crossing(_), :house(number)) => number % 2 == home % 2
    (:crossing(x), :crossing(y)) =>
      (x.odd <= y.odd and x.even <= y.even) or (y.odd <= x.odd and y.even <= x.even)
    else => true
  }
}

// A stretch covers the homes between its ends and no others, whichever end is written first.
pub proof fn covers_what_lies_between(sides: Sides, a: End, b: End, home: HouseNumber) {
  spec is_covered = between(sides, a, b).covers(home)
  spec lies_between = is_on(sides, home) and (goes_by(a, b, home) or goes_by(b, a, home))
  claim if is_covered { lies_between }
  claim if lies_between and (sides != :both or have_one_order(a, b, home)) { is_covered }
}

// Two stretches that meet at a crossing cover each home of the whole once between them, whichever
// way each is driven.
pub proof fn meet_exactly(a: Boundary, b: Boundary, c: Boundary, sides: Sides, home: HouseNumber) {
  require a.is_at_or_before(b), b.is_at_or_before(c)

  spec first = between(sides, :crossing(a), :crossing(b)).covers(home)
  spec second = between(sides, :crossing(c), :crossing(b)).covers(home)
  claim not (first and second)
  claim (first or second)
    == (sides.has(side_of(home)) and a.on(side_of(home)) <= home < c.on(side_of(home)))
}

// The ends of a stretch as they were written, before they're looked up on a street.
pub data Range { from: Text, to: Text }

// Takes "from A to B" or "between A and B" off the end of a phrase. With neither, the range is the
// whole street.
pub fn split_range(phrase: Str) -> (Text, Range) {
  for (opening, middle) in [("from", "to"), ("between", "and")] {
    (before, ends) = phrases.around(phrase, opening) else continue
    (from, to) = phrases.around(ends, middle)
      else fail Unreadable { why: "expected \"{opening} … {middle} …\"" }
    return (before, Range { from, to })
  }

  (phrase, Range { from: "the start", to: "the end" })
}

pub fn read_sides(words: Str) -> Sides? {
  match words.lower_ascii().trim_prefix("the ") {
    "odd" | "odds" | "odd numbers" | "odd side" => :only(:odd)
    "even" | "evens" | "even numbers" | "even side" => :only(:even)
    "all" | "all numbers" | "both sides" => :both
    else => none
  }
}

pub fn read_house_number(digits: Str) -> HouseNumber? {
  HouseNumber.of(try digits.parse_digits(10))
}

// Reads the ends that a range can have on any street: a house number, the start or the end.
pub fn read_unnamed_end(written: Str) -> End? {
  bare = phrases.without_stops(written)
  match bare.lower_ascii().trim_prefix("the ") {
    "start" => :street_start
    "end" => :street_end
    else => :house(try read_house_number(bare))
  }
}

// Why the end of a range couldn't be found on a street.
pub type LostEnd = unknown(written: Text) | ambiguous(written: Text, candidates: List<Text>)

pub fn LostEnd.explain(self, street: Name) -> Text {
  match self {
    :unknown(written) => "\"{written}\" doesn't cross {street.text}"
    :ambiguous(written, candidates) =>
      "\"{written}\" on {street.text} could be {phrases.either(candidates)}"
  }
}

pub fn Range.locate(self, sides: Sides, crossings: [Crossing]) -> Stretch {
  claim succeeds == (find_end(@from, crossings) succeeds and find_end(@to, crossings) succeeds)
  claim if succeeds {
    result.sides == sides
      and result == between(sides, find_end(@from, crossings), find_end(@to, crossings))
  }

  between(sides, find_end(@from, crossings), find_end(@to, crossings))
}

spec fn is_word_for(written: Str, end: Str) -> Bool {
  written.lower_ascii().trim_prefix("the ") == end
}

fn find_end(written: Str, crossings: [Crossing]) -> End {
  // A house number, the start or the end is never taken for a crossing, even with full stops.
  spec bare = written.trim_end_chars(ascii_set(". "))
  claim if read_house_number(bare) is some(number) { succeeds and result == :house(number) }
  claim if is_word_for(bare, "start") { succeeds and result == :street_start }
  claim if is_word_for(bare, "end") { succeeds and result == :street_end }

  // A crossing is never settled by a guess either.
  claim if succeeds and result is :crossing(boundary) {
    names.read(written) is some(name)
      and names.find(name, crossings.map(crossing => crossing.name)) is :one(at)
      and crossings[at].boundary == boundary
  }

  // Nor does a lost crossing become a house or an end of the street, and one that's found is used.
  spec is_name = read_house_number(bare) is none
    and not is_word_for(bare, "start")
    and not is_word_for(bare, "end")
  claim if is_name and succeeds { result is :crossing(_) }
  claim if is_name and names.read(written) is some(name) {
    succeeds == (names.find(name, crossings.map(crossing => crossing.name)) is :one(_))
  }

  if read_unnamed_end(written) is some(end) { return end }

  name = names.read(written) else fail LostEnd.unknown(written)
  match names.find(name, crossings.map(crossing => crossing.name)) {
    :one(at) => :crossing(crossings[at].boundary)
    :several(found) => fail LostEnd.ambiguous(written, found.map(at => crossings[at].name.text))
    :nothing => fail LostEnd.unknown(written)
  }
}
