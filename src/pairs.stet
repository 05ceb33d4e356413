// Pairs an odd run with an even one, so that a fault on both sides of a street can be one entry.
import ./addresses { Frontage, Home }
import ./runs { Run }
import ./survey { Finding }

// A finding, with what the report says of it after the colon and in the lines below.
pub data Entry { finding: Finding, problem: Text, details: List<Text> }

// Every listed home of a street from `first` to `last`, on both of its sides.
pub data Block { first: Home, last: Home, size: Int }

// Returns text such as "both sides 7-10A (6 homes)".
pub fn Block.describe(self) -> Text {
  "both sides {@first.label()}-{@last.label()} ({@size.with_noun("home", "homes")})"
}

// `odd` and `even` are positions in the entries.
pub data Pair { odd: Size, even: Size, block: Block }

// Whether it's an odd run and an even one that read the same, with the block that they make.
spec fn Pair.is_allowed(self, entries: [Entry], frontages: [Frontage]) -> Bool {
  odd = entries.get(@odd) else return false
  even = entries.get(@even) else return false
  odd_side = frontages.get(odd.finding.frontage) else return false
  even_side = frontages.get(even.finding.frontage) else return false
  odd_side.side == :odd
    and even_side.side == :even
    and odd.problem == even.problem
    and odd.details == even.details
    and means_just(@block.first.number, @block.last.number, odd.finding.run, odd_side)
    and means_just(@block.first.number, @block.last.number, even.finding.run, even_side)
}

// Whether someone who reads these two numbers would take them to include all of the run's homes,
// and no other on that side.
spec fn means_just<T>(from: Int, to: Int, run: Run<T>, side: Frontage) -> Bool {
  every at, home in side.homes { (from <= home.number <= to) == (run.first <= at <= run.last) }
}

// Takes one street's entries, in the report's order.
pub fn find(entries: [Entry], frontages: [Frontage]) -> List<Pair> {
  claim every pair in result { pair.is_allowed(entries, frontages) }

  var evens = Map<(Text, List<Text>), List<Size>>()
  for at, entry in entries {
    invariant every words, alike in evens {
      every even in alike {
        entries.get(even) is some(other)
          and words == (other.problem, other.details)
          and frontages.get(other.finding.frontage)?.side == :even
      }
    }

    if frontages[entry.finding.frontage].side == :even {
      evens.get_or_insert((entry.problem, entry.details), []).push(at)
    }
  }

  var found = List<Pair>()
  for odd, entry in entries {
    odd_side = frontages[entry.finding.frontage]
    if odd_side.side != :odd { continue }
    alike = evens.get((entry.problem, entry.details)) else continue

    // Only the first that reaches this run need be tried. If it faced two, a home between those
    // would be in either block.
    start = odd_side.homes[entry.finding.run.first].number
    passed = alike.partition_point(at => entries[at].last_number(frontages) < start - 1)
    even = alike.get(passed) else continue
    other = entries[even]
    even_side = frontages[other.finding.frontage]
    if join(entry.finding.run, odd_side, other.finding.run, even_side) is some(block) {
      found.push(Pair { odd, even, block })
    }
  }

  found
}

fn Entry.last_number(self, frontages: [Frontage]) -> Int {
  frontages[@finding.frontage].homes[@finding.run.last].number
}

// Returns the block that two runs make, if they face each other and it has no home but theirs.
fn join<T>(odd: Run<T>, odd_side: Frontage, even: Run<T>, even_side: Frontage) -> Block? {
  require odd.first <= odd.last < odd_side.homes.size
  require even.first <= even.last < even_side.homes.size

  // Joining runs loses none of their homes, and blames no other.
  claim if result is some(block) {
    means_just(block.first.number, block.last.number, odd, odd_side)
      and means_just(block.first.number, block.last.number, even, even_side)
  }

  // They're joined exactly when they face each other, and their range has no other home.
  spec odd_from = odd_side.homes[odd.first].number
  spec odd_to = odd_side.homes[odd.last].number
  spec even_from = even_side.homes[even.first].number
  spec even_to = even_side.homes[even.last].number
  spec from = min(odd_from, even_from)
  spec to = max(odd_to, even_to)
  claim (result is not none)
    == (max(odd_from, even_from) <= min(odd_to, even_to) + 1
      and means_just(from, to, odd, odd_side)
      and means_just(from, to, even, even_side))

  (odd_first, odd_last) = (odd_side.homes[odd.first], odd_side.homes[odd.last])
  (even_first, even_last) = (even_side.homes[even.first], even_side.homes[even.last])
  if odd_first.number - even_last.number > 1 or even_first.number - odd_last.number > 1 {
    return none
  }

  block = Block {
    first: if odd_first.number < even_first.number { odd_first } else { even_first },
    last: if odd_last.number > even_last.number { odd_last } else { even_last },
    size: odd.size() + even.size(),
  }

  // Odd 1-9 and even 4 face each other, but "both sides 1-9" would blame 2, 6 and 8 too.
  if block.spills_past(odd, odd_side) or block.spills_past(even, even_side) { return none }
  block
}

// Whether the block reaches the home just before the run, or the one just after it.
fn Block.spills_past<T>(self, run: Run<T>, side: Frontage) -> Bool {
  (side.homes.get(run.first - 1) is some(before) and before.number >= @first.number)
    or (side.homes.get(run.last + 1) is some(after) and after.number <= @last.number)
}
