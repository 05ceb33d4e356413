import ./town_file

fn plan_of(lines: Str) -> Plan {
  sample = town_file.read("""
    collect trash weekly
    truck Big: 26 t
    street Mill Street
      the bridge at 10
    street Mill Lane
    """)
  make(sample, sheets.read("sheet", "R: trash, Monday, truck Big\n{lines}", sample))
}

test "a line is put on its own street" {
  plan = plan_of("Mill Ln\nodds on Mill St from the bridge to the end")
  expect plan.unplaced == []
  expect plan.passes.map(passes => passes.map(pass => pass.line.source))
    == [["sheet:3"], ["sheet:2"]]

  pass = plan.passes[0][0]
  expect pass.serves(:trash, 11)
  expect not pass.serves(:trash, each(9, 12))
  expect not pass.serves(:recycling, 11)
}

test "an ambiguous street isn't settled by its cross streets" {
  plan = plan_of("Mill from 1 to the bridge")
  expect plan.unplaced.map(unplaced => unplaced.doubt) == [Doubt.ambiguous_street([0, 1])]
  expect plan.passes.all(passes => passes.is_empty())
}

test "an unknown street or crossing is raised, and serves nobody" {
  plan = plan_of("Mill Road\nMill Lane from 1 to the bridge")
  expect plan.unplaced.map(unplaced => unplaced.doubt)
    == [Doubt.unknown_street, Doubt.lost_end(1, :unknown("the bridge"))]
  expect plan.passes.all(passes => passes.is_empty())
}

test "the cycle is as long as it takes every line to repeat" {
  expect plan_of("Mill St").cycle() == 1
  expect plan_of("Mill St, week B\nMill Ln, every fourth week").cycle() == 4
  expect plan_of("Mill St, every third week\nMill Ln, every fourth week").cycle() == 12
}

// Returns where a line from the start to `name` ends, on a street that has these crossings.
fn end_called(name: Str, crossings: Str) -> stretches.End? {
  sample = town_file.read("collect trash weekly\ntruck Big: 26 t\nstreet Mill Street\n{crossings}")
  sheet = "R: trash, Monday, truck Big\nMill Street from the start to {name}"
  make(sample, sheets.read("sheet", sheet, sample)).passes[0].first()?.stretch.high
}

fn expect_found_or_refused(word: Str) {
  before = each("", "the ", "THE ", "0", "Route ")
  after = each("", ".", " .", "..", "A", " Road", " (west)")
  name = "{before}{word}{after}"

  // A name is taken if a range can end at it on a street with no crossings.
  is_taken = end_called(name, "") is not none
  end = end_called(name, "{name} at 100") catch bad {
    expect is_taken and bad.mistakes.map(mistake => mistake.why.contains("rename")) == [true]
    return
  }

  expect not is_taken and end == :crossing(stretches.Boundary { odd: 100, even: 100 })
}

test "a range ends at the crossing that it names, unless the name was taken" {
  expect_found_or_refused(each("0", "start", "Start", "end", "END", "bridge"))
}

test "a range ends at a crossing with a number in its name, or it was refused" (number: u32) {
  expect_found_or_refused("{number}")
}
