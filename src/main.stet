// The command. This is the only module that reads files or prints.
import cli
import io
import printf
import ./addresses
import ./calendar
import ./names
import ./phrases { BadFile }
import ./plan
import ./report
import ./sheets { RouteLine }
import ./survey { IdleLine, Survey }
import ./town { Town }
import ./town_file

// Checks garbage route sheets against the address list.
data Options { command: Command }

type Command =
  // list the homes that are skipped, served twice, not owed a visit or sent an unsuitable truck
  | check(town: cli.File, addresses: cli.File, sheets: Sheets, CheckOptions)
  // list each home's visits, week by week
  | visits(town: cli.File, addresses: cli.File, sheets: Sheets, VisitOptions)

data CheckOptions {
  paired: Bool,  // show a fault that's the same on both sides of a street as one entry
}

data VisitOptions {
  street: Text?,  // list only this street
}

type Sheets = List<cli.File> where it.size > 0

Options is cli.Cli { command as "COMMAND" }
CheckOptions is cli.Cli { paired as "--paired" }
VisitOptions is cli.Cli { street as "--street NAME" }

const exit_faults: u8 = 1
const exit_bad_input: u8 = 2
const exit_lost_output: u8 = 3

data BadInput { messages: List<Text> }

fn load<T: Owned>(file: cli.File, parse: fn(Str) -> T fails BadFile) -> T {
  text = io.read_text(file.path()) catch e { fail BadInput { messages: ["{e.unquoted()}"] } }
  parse(text) catch bad {
    fail BadInput {
      messages: bad.mistakes.map(mistake => "{file.text()}:{mistake.line_number}: {mistake.why}"),
    }
  }
}

fn refuse_repeats(sheet_paths: [cli.File]) {
  var counts = Map<Text, Int>(), messages = List<Text>()
  for file in sheet_paths { counts.increment(file.text()) }
  for name, count in counts {
    if count > 1 { messages.push("{name}: this sheet is named twice") }
  }

  if not messages.is_empty() { fail BadInput { messages } }
}

fn read_survey(town_path: cli.File, address_path: cli.File, sheet_paths: [cli.File]) -> Survey {
  refuse_repeats(sheet_paths)
  the_town = load(town_path, text => town_file.read(text))

  // The other files depend only on the town's, so the mistakes in all of them are given together.
  var messages = List<Text>(), lines = List<RouteLine>()
  frontages = load(address_path, text => addresses.read(text, the_town.street_names())) catch bad {
    messages += bad.messages
    []
  }

  for file in sheet_paths {
    lines += load(file, text => sheets.read(file.text(), text, the_town)) catch bad {
      messages += bad.messages
      []
    }
  }

  if not messages.is_empty() { fail BadInput { messages } }
  Survey { plan: plan.make(the_town, lines), town: the_town, frontages }
}

data Outcome { lines: List<Text>, exit_code: u8 }

fn run(command: Command) -> Outcome {
  match command {
    :check(town_path, address_path, sheet_paths, options) =>
      check(read_survey(town_path, address_path, sheet_paths), options.paired)
    :visits(town_path, address_path, sheet_paths, options) => {
      survey = read_survey(town_path, address_path, sheet_paths)
      street = options.street.map(name => choose_street(name, survey.town))
      Outcome { lines: calendar.lines(survey, street), exit_code: 0 }
    }
  }
}

fn check(survey: Survey, is_paired: Bool) -> Outcome {
  // A town never passes while a limit misses every home of its street.
  claim every idle: IdleLine {
    if survey.is_idle_limit(idle.street, idle.at) {
      result.exit_code == 1 and result.lines.last() != "No faults."
    }
  }

  // Nor while an owed line wins at none.
  claim every idle: IdleLine {
    if survey.is_idle_owed(idle.street, idle.at) {
      result.exit_code == 1 and result.lines.last() != "No faults."
    }
  }

  problems = survey.problems()
  Outcome {
    lines: report.lines(survey, problems, is_paired),
    exit_code: if problems.is_empty() { 0 } else { exit_faults },
  }
}

fn choose_street(written: Str, the_town: Town) -> Size {
  known = the_town.street_names()
  why = match names.read(written).map(name => names.find(name, known)) {
    some(:one(street)) => return street
    some(:several(found)) => "could be {phrases.either(found.map(at => known[at].text))}"
    some(:nothing) | none => "isn't a street in the town file"
  }

  fail BadInput { messages: ["--street \"{written}\" {why}"] }
}

// The lines quote the input files, which mustn't be able to control the terminal.
fn printable(lines: [Text]) -> Text {
  lines.map(line => printf.replace_control_chars(line)).join("\n")
}

fn main() -> u8 {
  options = cli.read<Options>("missed") catch e { return cli.report(e) }
  outcome = run(options.command) catch bad {
    io.print_error(printable(bad.messages))
    return exit_bad_input
  }

  io.with_stdout(add => add("{printable(outcome.lines)}\n")) catch e {
    return io.report(exit_lost_output, "missed: the output is incomplete: {e}")
  }

  outcome.exit_code
}
