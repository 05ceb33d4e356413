// Truck sizes, and the limits that lanes put on them.
import ./phrases { Unreadable }

pub type Dimension = width | height | length | weight

// `amount` is in the smallest steps of `Unit`, so that feet and meters compare exactly.
pub data Measure { dimension: Dimension, amount: Int, text: Text }

pub data Truck { name: Text, measures: List<Measure> }

// Lengths are in tenths of a millimeter, and weights in hundredths of a milligram.
table Unit | is_weight: Bool | steps: Int {
  m        | false           | 10_000
  ft       | false           | 3_048
  kg       | true            | 100_000_000
  t        | true            | 100_000_000_000
  lb       | true            | 45_359_237
  tons     | true            | 90_718_474_000  // of 2,000 lb
}

type Quantity = Decimal(3)

// Reads a phrase such as "2.5 m wide" or "26 t".
pub fn read_measure(text: Str) -> Measure {
  parse_measure(text) else fail Unreadable {
    why: "\"{text}\" isn't a size such as \"2.5 m wide\", \"11 ft high\", \"9 m long\" or \"26 t\"",
  }
}

fn parse_measure(text: Str) -> Measure? {
  lower = text.lower_ascii()
  words = lower.words().list()
  [number, unit_name, ..] = words else return none
  dimension: Dimension = match words[2..] {
    [] => :weight
    ["wide"] => :width
    ["high"] => :height
    ["long"] => :length
    else => return none
  }

  unit = try Unit.from_name(unit_name)
  quantity = try Quantity.read(number)
  if quantity <= 0 or unit.is_weight != (dimension == :weight) { return none }
  Measure { dimension, amount: try quantity.units.checked_mul(unit.steps), text }
}

// Reads a line such as "Big: 2.5 m wide, 26 t".
pub fn read_truck(text: Str) -> Truck {
  (name, some(sizes)) = text.cut(':')
    else fail Unreadable { why: "expected a truck such as \"truck Big: 2.5 m wide, 26 t\"" }
  if name.is_blank() { fail Unreadable { why: "the truck has no name" } }

  var truck = Truck { name: name.trim(), measures: [] }
  for clause in phrases.clauses(sizes) {
    measure = read_measure(clause)
    if truck.measure(measure.dimension) is not none {
      fail Unreadable { why: "the truck's {measure.dimension.name} is given twice" }
    }

    truck.measures.push(measure)
  }

  truck
}

pub fn Truck.measure(self, dimension: Dimension) -> read Measure? {
  @measures.first_where(measure => measure.dimension == dimension)
}

// A truck that's exactly at a limit fits.
pub fn Truck.exceeds(self, limit: Measure) -> Bool {
  claim result == not every size in @measures {
    if size.dimension == limit.dimension { size.amount <= limit.amount }
  }

  @measures.any(size => size.dimension == limit.dimension and size.amount > limit.amount)
}
