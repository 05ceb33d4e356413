import ./schedule { Due }
import ./stretches { HouseNumber, Stretch }

const start: Str = "collect trash every week\ntruck Big: 26 t\nstreet Mill Street\n"

fn mistakes_in(file: Str) -> List<Text> {
  _ = read(file) catch bad {
    return bad.mistakes.map(mistake => "{mistake.line_number}: {mistake.why}")
  }

  []
}

test "a town is read, and a limit may come before its crossings" {
  town = read("""
    Collect Recycling every other week
    street Mill Street
      limit 7.5 t on the odd side from the bridge to the end
      Stop at Joe's at 100
      the bridge at 128 even, 141 odd
    street Oak Lane
    truck Big One: 26 t
    """)
  expect town.promises == [Promise { service: :recycling, due: :once_in(2) }]
  expect town.find_truck("big one") == 0
  expect town.street_names().map(name => name.text) == ["Mill Street", "Oak Lane"]

  mill = town.streets[0]
  bridge = Boundary { odd: 141, even: 128 }
  expect mill.crossings.map(crossing => crossing.name.text) == ["Stop at Joe's", "the bridge"]
  expect mill.crossings[1].boundary == bridge
  expect mill.limits.map(limit => limit.stretch)
    == [Stretch { sides: :only(:odd), low: :crossing(bridge), high: :street_end }]
}

test "each street keeps all of its own limits" {
  town = read("""
    collect trash weekly
    truck Big: 26 t, 2.5 m wide, 4 m high, 9 m long
    street Mill Street
      limit 7 t
      limit 7 t
      limit 8 ft wide on the even side
      limit 3 m high from 1 to 9
      limit 8 m long
    street Oak Lane
    street Elm Road
      limit 9000 lb
    """)
  expect town.streets.map(street => street.limits.map(limit => limit.most.text))
    == [["7 t", "7 t", "8 ft wide", "3 m high", "8 m long"], [], ["9000 lb"]]
}

test "a crossing whose name starts with Street doesn't take the limits below it" {
  town = read("{start}Street Road at 10\nlimit 3 t\nstreet Stop at Joe's\nStreet Road at 1")
  expect town.streets.map(street => (street.name.text, street.crossings.size, street.limits.size))
    == [("Mill Street", 1, 1), ("Stop at Joe's", 1, 0)]
}

test "a slip in the numbers of a crossing called Street Road is a mistake, and begins no street" {
  expect mistakes_in("{start}Street Road at 111 odd\nlimit 3 t")
    == [`4: expected numbers such as "at 100" or "at 141 odd, 128 even"`]
}

test "a comment that ends with a lone CR doesn't hide the limit below it" {
  expect read("{start}# The bridge is weak.\rlimit 3 t").streets[0].limits.size == 1
}

test "a street keeps its limit, or the file is refused, whatever follows a crossing's number" (
  number: u16,
  rest: Text,
) {
  name = each("Elm Road", "Street Road", "Limit Road", "Truck Route", "Collect Lane")
  line = "{name} at {number}{rest}".words().list().join(" ")
  file = "{start}{line}\n# A comment\nlimit 3 t"
  town = read(file.replace("\n", each("\n", "\r\n", "\r"))) catch _ {
    expect not (rest.is_empty() and name is "Elm Road" | "Street Road")
    return
  }

  expect town.streets.map(street => street.limits.size) == [1]
}

test "a crossing whose name starts with another keyword is refused until it has a The" {
  name = each("Limit Road", "Truck Route", "Collect Lane")
  expect mistakes_in("{start}{name} at 10").size == 1
  expect mistakes_in("{start}the {name} at 10\nlimit 3 t from 1 to {name}") == []
}

test "a crossing can't be called the start or the end, but its name may contain one or a number" {
  name = each("start", "The End")
  expect mistakes_in("{start}{name} at 10")
    == ["4: a range would read \"{name}\" as an end of the street, so rename this crossing"]
  expect mistakes_in("{start}the 5 at 10\nRoute 9 at 20\nEnd Road at 30") == []
}

test "each side keeps its number at a crossing, unless both belong to the other side" (
  odd: u32,
  even: u32,
) {
  numbers = each("{odd} odd, {even} even", "{even} Even {odd} Odd")
  has_own_number = odd % 2 == 1 or even % 2 == 0
  town = read("{start}the bridge at {numbers}") catch bad {
    expect not has_own_number
    expect bad.mistakes.map(mistake => mistake.why.contains("swapped")) == [true]
    return
  }

  expect has_own_number and town.streets[0].crossings[0].boundary == Boundary { odd, even }
}

test "crossings have to be in order on both sides" {
  expect mistakes_in("{start}A Road at 10\nB Road at 11 odd, 8 even")
    == ["5: B Road comes after A Road, but has a lower number"]
  expect mistakes_in("{start}A Road at 10\nB Road at 10") == []
}

test "streets that share a name each need a district" {
  expect mistakes_in("{start}street Mill St (Docks)")
    == ["3: Mill Street can't be told from another street: give each a district in brackets"]
  expect mistakes_in("{start}street Mill St").size == 2
  expect mistakes_in("{start}street Oak Rd (Docks)\nstreet Oak Rd (Hill)\nstreet Mill") == []
}

test "a limit that can't be applied is a mistake" {
  expect mistakes_in("{start}limit 2 m wide")
    == ["4: this limits width, which truck Big doesn't give"]
  expect mistakes_in("{start}limit 2 t from 1 to the ford")
    == ["4: \"the ford\" doesn't cross Mill Street"]
  expect mistakes_in("{start}Elm Road at 5\nElm Lane at 9\nlimit 2 t from 1 to Elm")
    == ["6: \"Elm\" on Mill Street could be Elm Road or Elm Lane"]
  expect mistakes_in("{start}limit 2 t on the left")
    == [`4: expected "on the odd side" or "on the even side"`]
  expect mistakes_in("{start}limit 2 t\ntruck Late: 2 m wide")
    == ["4: this limits weight, which truck Late doesn't give"]
  expect mistakes_in("limit 2 t\n{start}") == [`1: expected "collect", "truck" or "street"`]
}

test "every mistake is listed, in order" {
  found = mistakes_in("{start}limit 2 m high\ntruck big: 2 t\ncollect trash weekly\nA Road at ten")
  expect found.map(mistake => copy mistake[..1]) == ["4", "5", "6", "7"]
}

test "a town has to collect something, and a crossing needs a street" {
  expect mistakes_in("") == ["1: expected a line such as \"collect trash every week\""]
  expect mistakes_in(each("collect glass weekly", "collect trash week B", "A Road at 1")).size == 1
}

// Returns how often a home on the first street is owed the first service.
fn due_at(number: HouseNumber, town: Town) -> Due {
  town.streets[0].promise_to(number, town.promises[0]).due
}

test "the last owed line for a home wins, and may come before its crossings and its collect line" {
  town = read("""
    street Mill Street
      owed trash 7 times a week at 102
      Owed Trash twice a week on the even side from 100 to Stop at 5
      owed trash every other week AT 104
      owed recycling every third week
      Stop at 5 at 110
    collect trash weekly
    collect recycling weekly
    """)
  expect due_at(each(98, 101, 110), town) == :once_in(1)
  expect due_at(each(100, 102, 106), town) == :days_a_week(2)
  expect due_at(104, town) == :once_in(2)
}

test "an owed line that can't be applied is a mistake, and never a crossing" {
  expect mistakes_in("{start}owed recycling weekly")
    == [`4: there's no "collect" line for recycling`]
  expect mistakes_in("{start}owed trash weekly from 1 to the ford")
    == [`4: "the ford" doesn't cross Mill Street`]
  expect mistakes_in("owed trash weekly\n{start}") == [`1: expected "collect", "truck" or "street"`]
  bad = each(
    "trash at 104",
    "trsh twice a week at 104",
    "no trsh at 104",
    "nothing at 104",
    "no trash every week",
    "glass",
    "trash week A",
    "trash 8 times a week",
    "trash weekly on Monday",
    "trash weekly at 104A",
    "trash weekly at 104 and 106",
    "trash weekly at the end",
    "trash weekly at 104 from 1 to 9",
    "trash weekly from 1 to 9 at 104",
  )
  expect mistakes_in("{start}owed {bad}").size == 1
}

test "only an owed line can promise nothing, and only of a service that's collected" {
  expect mistakes_in("{start}Owed No Trash") == []
  expect mistakes_in("{start}{each("collect", "owed")} no recycling").size == 1
}

test "a crossing whose name starts with Owed needs a The, which a range may leave out" {
  street = read("{start}the Owed Road at 10\nowed trash weekly from 1 to Owed Road").streets[0]
  expect street.crossings.size == 1 and street.owed.size == 1
}

// The first five belong in a limit or an owed line, and the rest only look as if they might.
const name_words: List<Text> = [
  "owe",
  "owed",
  "limit",
  "trash",
  "recycling",
  "Lowe",
  "Owen",
  "Bowed",
  "Limitless",
  "Trashy",
  "Höwe",
  "Owe\u{301}",
  "Theater",
  "no",
  "Road",
]

type NameWord = Int where 0 <= it <= 14

table Wrapping | before: Str | after: Str {
  bare         | ""          | ""
  colon        | ""          | ":"
  stop         | ""          | "."
  brackets     | "("         | ")"
  quotes       | "“"         | "”,"
  stars        | "**"        | "**"
  joined       | "x-"        | "/y"
}

data DrawnWord { word: NameWord, wrapping: Wrapping, is_upper: Bool }

fn DrawnWord.written(self) -> Text {
  word = name_words[@word]
  "{@wrapping.before}{if @is_upper { word.upper_ascii() } else { word }}{@wrapping.after}"
}

test "a line with a word of a limit or an owed line is a crossing only if it begins with The" (
  first: DrawnWord,
  others: List<DrawnWord>,
) {
  words = [first] + others.first_items(3)
  name = "{words.map(word => word.written()).join(" ")} Lane"
  expect read("{start}{each("the", "The")} {name} at 104").streets[0].crossings.size == 1

  found = mistakes_in("{start}{name} at 104")
  if first.written().lower_ascii() is "owed" | "limit" {
    expect found is [only] and not only.contains("crossing")
  } else if words.any(word => word.word < 5) {
    expect found is [only] and only.contains("mistyped") and only.contains(`"the"`)
  } else {
    expect found == []
  }
}

test "a line that begins with Owed or Limit has that kind's messages, however it goes on" {
  rest = each("", " Road", " Road at 100", " recyling at 104", " Road at 111 odd, 108 even")
  expect mistakes_in("{start}{each("owed", "Owed")}{rest}")
    == [`4: expected a line such as "owed trash twice a week" or "owed no trash at 104"`]
  expect mistakes_in("{start}{each("limit", "LIMIT")}{rest}") is [only]
    and only.contains("isn't a size")
}

test "only a limit or an owed line loses the full stops at its end" {
  stops = each(".", " .", ". .")
  line = each("limit 3 t", "owed no trash", "limit", "owed")
  expect mistakes_in("{start}{line}{stops}") == mistakes_in("{start}{line}")
  expect read("{start}street Oak Rd{stops}").streets[1].name.text == "Oak Rd{stops}"
  expect mistakes_in("{start}{each("collect recycling weekly", "truck Mini: 3 t")}{stops}").size
    == 1
}
