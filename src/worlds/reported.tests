// Reads the program's output back, as a person would, to compare it with the model's answers.
import ./drawn { Home, World, streets }
import ./expected { Fault, year }

pub fn faults(world: World, report: [Text]) -> List<Fault> {
  var found = List<Fault>()
  for (street, run, below) in runs_in(report) {
    (_, some(fault)) = run.cut_text("): ") else panic("a run has a fault")
    (words, weeks) = split_weeks(fault)
    causes: List<Text> = if words.starts_with("SKIPPED") { [] } else { below }
    for home in homes_in(world, street, run) {
      found.push(Fault { home: home.id, words, weeks, causes })
    }
  }

  found.sorted()
}

pub fn run_count(report: [Text]) -> Int { report.count(line => is_run(line)) }

pub fn unplaced(output: [Text]) -> List<Text> {
  output.filter(line => line.starts_with("  routes.txt:")).map(line => copy line.trim())
}

pub fn idle_limits(output: [Text]) -> List<Text> {
  output.filter(line => line.contains("): limit ")).map(line => copy line.trim())
}

pub fn idle_owed(output: [Text]) -> List<Text> {
  output.filter(line => line.contains("): owed ")).map(line => copy line.trim())
}

pub fn visits(world: World, output: [Text]) -> List<(Text, List<Text>)> {
  var found = List<(Text, List<Text>)>()
  for (street, run, below) in runs_in(output) {
    for home in homes_in(world, street, run) { found.push((home.id, below)) }
  }

  found
}

pub fn is_run(line: Str) -> Bool { line.starts_with("  odd ") or line.starts_with("  even ") }

// Returns each run with its street, and the lines that are indented below it.
pub fn runs_in(output: [Text]) -> List<(Int, Text, List<Text>)> {
  var found = List<(Int, Text, List<Text>)>(), street = 0
  for line in output {
    street = streets.find(line) else street
    if is_run(line) { found.push((street, line, [])) }
    if line.starts_with("    ") and not found.is_empty() {
      found[found.size - 1].2.push(line.trim())
    }
  }

  found
}

// Reads "odd 1-5A (3 homes)" as a person would, to mean every home from the first to the last.
pub fn homes_in(world: World, street: Int, run: Str) -> List<Home> {
  [side, labels, count, ..] = run.words().list() else panic("a run has those words")
  (from, to) = labels.cut('-')
  homes = world.homes(street, side)
  first = homes.find_where(home => home.label == from) else panic("no home is {from}")
  last = homes.find_last_where(home => home.label == (to else from)) else panic("none ends {run}")
  expect count == "({last - first + 1}"
  homes[first..last + 1]
}

// Takes off the weeks that a fault ends with, as in "in weeks 1, 2 of every 4".
fn split_weeks(fault: Str) -> (Text, List<Int>) {
  if fault.strip_suffix(" every week") is some(before) { return (before, year) }
  (words, some(phrase)) = fault.cut_text(" in week") else return (fault, [])
  numbers = phrase.words().filter_map(word => word.trim_suffix(",").to_int())
  length = numbers[numbers.size - 1]
  (words, year.filter(week => numbers[..numbers.size - 1].has(week % length + 1)))
}
