// The address list: a CSV file with a row for each home.
import csv
import unicode
import ./names { Name }
import ./phrases { BadFile, Mistake }
import ./stretches { HouseNumber, Side }

// 12A has the number 12 and the suffix "A". Ranges go by the number alone.
pub data Home { number: HouseNumber, suffix: Text = "" }

pub fn Home.label(self) -> Text { "{@number}{@suffix}" }

// The homes on one side of a street, in order.
pub type Frontage {
  pub readonly street: Size,
  pub readonly side: Side,
  pub readonly homes: List<Home>,
}
  claim every home in @homes { stretches.side_of(home.number) == @side }
  claim every j in 0..@homes.size {
    every i in 0..j { @homes[i].number <= @homes[j].number }
  }

pub fn Frontage.new(street: Size, side: Side, street_homes: [Home]) -> Frontage {
  // No home on this side is lost.
  claim every home in street_homes {
    if stretches.side_of(home.number) == side { result.homes.has(home) }
  }

  // Nor is any made up, and flats that share an address all stay.
  claim is_permutation(
    result.homes,
    street_homes.filter(home => home.number % 2 == if side == :odd { 1 } else { 0 }),
  )
  claim result.street == street and result.side == side

  var homes = street_homes.filter(home => stretches.side_of(home.number) == side)
  homes.sort_by(home => home.suffix[..])
  homes.sort_by(home => home.number)  // This is stable, so 12A stays ahead of 12B.
  Frontage { street, side, homes }
}

// Returns the sides that have homes, in the order of `streets`, or fails with the file's mistakes.
pub fn read(file: Str, streets: [Name]) -> List<Frontage> {
  by_street = read_rows(file, streets) catch csv.ParseError(e) {
    fail BadFile { mistakes: [Mistake { line_number: e.line, why: "{e.kind.message()}" }] }
  }

  frontages_of(by_street)
}

fn frontages_of(by_street: [List<Home>]) -> List<Frontage> {
  // Every home is on a frontage of its own street, and the frontages have no more than those.
  claim every street, homes in by_street {
    every home in homes {
      any frontage in result { frontage.street == street and frontage.homes.has(home) }
    }
  }

  claim result.sum(frontage => frontage.homes.size) == by_street.sum(homes => homes.size)

  var frontages = List<Frontage>()
  for street, homes in by_street {
    for side in Side.all {
      frontage = Frontage(street, side, homes)
      if not frontage.homes.is_empty() { frontages.push(frontage) }
    }
  }

  frontages
}

fn read_rows(file: Str, streets: [Name]) -> List<List<Home>> {
  var rows = csv.reader(file, csv.guess_separator(file))
  header: List<Text> = if rows.next() {
    rows.row.map(name => name.trim().lower_ascii())
  } else {
    []
  }

  number_column = find_column("number", header)
  street_column = find_column("street", header)

  var by_street = List.filled(streets.size, List<Home>()), mistakes = List<Mistake>()
  var spellings = Map<Text, Size?>()  // Each spelling is looked up, and reported, just once.
  while rows.next() {
    if is_blank(rows.row, street_column) { continue }  // Spreadsheets leave such rows.
    if rows.row.size != header.size {
      why = "expected {header.size} cells, as the header has"
      mistakes.push(Mistake { line_number: rows.line, why })
      continue
    }

    number = unicode.trim(rows.row[number_column])
    street_cell = phrases.without_invisibles(rows.row[street_column])
    written = unicode.trim(street_cell)
    if not spellings.has(written) {
      spellings[written] = find_street(written, streets) catch e {
        mistakes.push(e.at(rows.line))
        none
      }
    }

    home = read_home(number) else {
      why = "\"{number}\" isn't a house number such as 12, 12A or 12 1/2"
      mistakes.push(Mistake { line_number: rows.line, why })
      continue
    }

    if spellings[written] is some(street) { by_street[street].push(home) }
  }

  phrases.refuse_any(mistakes)
  if by_street.all(homes => homes.is_empty()) { fail whole_file("there are no addresses") }
  by_street
}

// Invisible characters are ignored in a street, so one that has nothing else counts as empty. They
// aren't ignored in any other cell.
fn is_blank(row: [Text], street_column: Size) -> Bool {
  for column, cell in row {
    is_empty = if column == street_column {
      phrases.without_invisibles(cell).is_blank()
    } else {
      cell.is_blank()
    }

    if not is_empty { return false }
  }

  true
}

fn find_column(name: Str, header: [Text]) -> Size {
  if header.count(column => column == name) > 1 { fail whole_file("two columns are called {name}") }
  header.find(name) else fail whole_file("expected columns called number and street")
}

fn whole_file(why: Str) -> BadFile { BadFile { mistakes: [Mistake { line_number: 1, why }] } }

// An address has to spell its street out. If "Main Street" were taken for North Main Street, a
// street that's missing from the town file would look as if it were served.
fn find_street(written: Str, streets: [Name]) -> Size? {
  name = names.read(written) else fail phrases.Unreadable { why: "the street is missing" }
  why = match names.find(name, streets) {
    :one(at) if name.spells_out(streets[at]) => return at
    :several(found) => "could be {phrases.either(found.map(at => streets[at].text))}"
    :one(_) | :nothing => "isn't a street in the town file"
  }

  fail phrases.Unreadable { why: "\"{written}\" {why}" }
}

// A form such as 12-14 is refused, since it may be one home or several, and on either side.
fn read_home(text: Str) -> Home? {
  end = text.bytes.find_where(byte => not byte.is_digit()) else text.size
  number = try stretches.read_house_number(text[..end])
  rest = text[end..]
  if rest == " 1/2" or rest.trim() == "½" { return Home { number, suffix: "½" } }
  letters = rest.trim().trim_prefix("-")
  if not letters.bytes.all(byte => byte.is_letter()) { return none }
  Home { number, suffix: letters.upper_ascii() }
}
