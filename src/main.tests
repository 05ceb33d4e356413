// These tests run the real main on a simulated machine.
import server/scenarios { CommandResult, run_command, start_command, write_file }
import ./worlds { BusyWorld, World }

// What a command finds in its folder. Each of `others` is a file's name and its text.
pub data Files { town: Text, addresses: Text, routes: Text, others: List<(Text, Text)> = [] }

// The first three files, as a command names them.
pub const paths: Str = "town.txt addresses.csv routes.txt"

// Runs the program on a new machine that has just these files.
pub fn Files.run(self, arguments: Str) -> CommandResult {
  var result = CommandResult {}
  @on_machine(() => { result = run_command(arguments) })
  result
}

fn Files.on_machine(self, scene: fn()) {
  scenarios.run(main, autostart: false, () => {
    write_file("town.txt", @town)
    write_file("addresses.csv", @addresses)
    write_file("routes.txt", @routes)
    for (name, text) in @others { write_file(name, text) }
    scene()
  })
}

// `homes` has each street's house numbers, with spaces between them.
pub fn address_list(homes: [(Str, Str)]) -> Text {
  var rows = "number,street\n"
  for (street, numbers) in homes {
    for number in numbers.words() { rows.add("{number},{street}\n") }
  }

  rows
}

// The first lines of a town file and a sheet, where one 26 t truck takes the trash every week.
pub const town_top: Str = "collect trash every week\ntruck Big: 26 t\n"
pub const mill_town: Str = "collect trash every week\ntruck Big: 26 t\nstreet Mill Street\n"
pub const big_route: Str = "Route 1: trash, Monday, truck Big\n"

pub const eight_homes = address_list([("Mill Street", "101 103 105 102 104 104A 106 108")])

const example_town: Str = embed "../example/town.txt"
const example_addresses: Str = embed "../example/addresses.csv"
const example_routes: Str = embed "../example/routes.txt"
const example_report: Str = embed "../example/report.txt"

pub const example = Files {
  town: example_town,
  addresses: example_addresses,
  routes: example_routes,
}

const files: Str = "town.txt addresses.csv routes.txt"

fn with_example(scene: fn()) {
  scenarios.run(
    main,
    autostart: false,
    files: [
      ("town.txt", example_town),
      ("addresses.csv", example_addresses),
      ("routes.txt", example_routes),
    ],
    scene,
  )
}

test "the example's faults are reported" with scenarios {
  with_example(() => {
    expect run_command("check {files}") == CommandResult { exit_code: 1, stdout: example_report }
  })
}

test "a check needs a sheet" with scenarios {
  with_example(() => {
    expect run_command("check town.txt addresses.csv").exit_code == 2
  })
}

test "a reader that goes away ends the tool with 141" with scenarios {
  with_example(() => {
    process = start_command("check {files}")
    process.close_output()
    expect process.wait_for_exit(1m) == 141
  })
}

// Runs a command on a generated town, and returns its exit code and its lines.
fn run_in(world: World, command: Str) -> (Int, List<Text>) {
  write_file("town.txt", world.town_file())
  write_file("addresses.csv", world.address_file())
  write_file("sheet", world.sheet_file())
  result = run_command("{command} town.txt addresses.csv sheet")
  expect result.stderr == ""
  (result.exit_code, result.stdout.lines().map(line => copy line))
}

test "check finds what a plain model does, and exits accordingly" (world: World) with scenarios {
  with_example(() => {
    (exit_code, report) = run_in(world, "check")
    faults = world.expected_faults()
    unplaced = world.expected_unplaced()
    idle = world.expected_idle_limits()
    idle_owed = world.expected_idle_owed()
    expect world.reported_faults(report) == faults
    expect worlds.reported_unplaced(report) == unplaced
    expect worlds.reported_idle_limits(report) == idle
    expect worlds.reported_idle_owed(report) == idle_owed
    expect exit_code
      == if faults.size + unplaced.size + idle.size + idle_owed.size == 0 { 0 } else { 1 }

    summary = world.expected_summary()
    expect report.last_items(summary.size) == summary
  })
}

test "check --paired joins what a plain model does, and exits as check does" (world: World)
    with scenarios {
  with_example(() => {
    (exit_code, report) = run_in(world, "check")
    expect run_in(world, "check --paired") == (exit_code, world.expected_paired(report))
  })
}

fn expect_models_visits(world: World) {
  (exit_code, listing) = run_in(world, "visits")
  expect exit_code == 0
  expect world.reported_visits(listing) == world.expected_visits()
  expect worlds.reported_unplaced(listing) == world.expected_unplaced()
  expect worlds.reported_idle_limits(listing) == []
  expect worlds.reported_idle_owed(listing) == []
}

test "visits lists what a plain model does" (world: World) with scenarios {
  with_example(() => expect_models_visits(world))
}

test "so does visits in a town with many lines" (busy: BusyWorld) with scenarios {
  with_example(() => expect_models_visits(busy.world()))
}

test "every sheet counts, and one skipped home is enough to exit with 1" with scenarios {
  with_example(() => {
    write_file("town.txt", "collect trash weekly\ntruck T: 9 t\nstreet Oak Road")
    var rows = "number,street\n", sheets = ""
    for number in 1..=12 {
      rows.add("{number},Oak Road\n")
      write_file("{number}.txt", "R: trash, Monday, truck T\nOak Road from {number} to {number}")
      if number > 1 { sheets.add(" {number}.txt") }
    }

    write_file("addresses.csv", rows)
    expect run_command("check town.txt addresses.csv{sheets} 1.txt").exit_code == 0
    result = run_command("check town.txt addresses.csv{sheets}")
    expect result.exit_code == 1 and result.stdout.contains("Homes skipped: 1. ")
  })
}

// Writes the files of a town whose one route takes a 26 t truck for the trash every week.
fn write_town(streets: Str, homes: Str, route_lines: Str) {
  write_file("town.txt", "collect trash every week\ntruck Packer: 26 t\n{streets}\n")
  write_file("addresses.csv", "number,street\n{homes}\n")
  write_file("routes.txt", "Route 1: trash, Monday, truck Packer\n{route_lines}\n")
}

test "a sheet that's named twice is refused" with scenarios {
  with_example(() => {
    write_town("street Mill Street", "1,Mill Street\n2,Mill Street", "Mill Street")
    expect run_command("{each("check", "visits")} {files} routes.txt")
      == CommandResult { exit_code: 2, stderr: "routes.txt: this sheet is named twice\n" }
  })
}

const sheet_names: List<Text> = ["a.txt", "A.txt", "./a.txt", "b.txt"]

type SheetName = Int where 0 <= it <= 3
type SheetNames = List<SheetName> where 1 <= it.size <= 5

test "each sheet counts once, or each name that's repeated as typed is refused once" (
  chosen: SheetNames,
) with scenarios {
  with_example(() => {
    write_town("street Mill Street", "1,Mill Street", "")
    typed = chosen.map(at => sheet_names[at])
    for name in typed {
      write_file(name.trim_prefix("./"), "R: trash, Monday, truck Packer\nMill Street\nElm Road")
    }

    result = run_command("{each("check", "visits")} town.txt addresses.csv {typed.join(" ")}")
    repeated = sheet_names.filter(name => typed.count(other => other == name) > 1)
    expect result.stderr.lines().map(line => copy line).sorted()
      == repeated.map(name => "{name}: this sheet is named twice").sorted()
    expect (result.exit_code == 2) == not repeated.is_empty()
    expect result.stdout.count("): Elm Road") == if repeated.is_empty() { typed.size } else { 0 }
  })
}

test "the help describes --paired" with scenarios {
  with_example(() => {
    help = run_command("check --help").stdout
    expect help.contains("--paired") and help.contains("both sides of a street as one entry")
  })
}

// Checks a generated town's homes against other versions of its town file and its sheet.
fn check_rewritten(world: World, rewrite: fn(Str) -> Text) -> CommandResult {
  write_file("town.txt", rewrite(world.town_file()))
  write_file("addresses.csv", world.address_file())
  write_file("sheet", rewrite(world.sheet_file()))
  run_command("check town.txt addresses.csv sheet")
}

fn unpunctuated(result: CommandResult) -> CommandResult {
  CommandResult { ..result, stdout: result.stdout.replace(" .", ".").replace(".", "") }
}

test "full stops in a range or after a line change only how it's quoted" (
  world: World,
  stops: [worlds.Stops; 7],
) with scenarios {
  with_example(() => {
    expect unpunctuated(check_rewritten(world, file => worlds.with_stops(file, stops)))
      == unpunctuated(check_rewritten(world, file => copy file))
  })
}

test "the kind of space changes nothing, nor do invisible characters" (world: World, seed: u64)
    with scenarios {
  with_example(() => {
    expect check_rewritten(world, file => worlds.with_odd_spaces(file, seed))
      == check_rewritten(world, file => copy file)
  })
}
