// These tests run the real main on a simulated machine.
import server/scenarios { CommandResult, run_command, start_command, write_file }
import ./worlds { BusyWorld, World }

// What a command finds in its folder. Each of `others` is a file's name and its text.
pub data Files { town: Text, addresses: Text, routes: Text, others: List<(Text, Text)> = [] }

// The first three files, as a command names them.
pub const paths: Str = "town.txt addresses.csv routes.txt"

// Runs the program on a new machine that has just these files.
pub fn Files.run(self, arguments: Str) -> CommandResult {
  var result = CommandResult {}
  @on_machine(() => { result = run_command(arguments) })
  result
}

fn Files.on_machine(self, scene: fn()) {
  scenarios.run(main, autostart: false, () => {
    write_file("town.txt", @town)
    write_file("addresses.csv", @addresses)
    write_file("routes.txt", @routes)
    for (name, text) in @others { write_file(name, text) }
    scene()
  })
}

// `homes` has each street's house numbers, with spaces between them.
pub fn address_list(homes: [(Str, Str)]) -> Text {
  var rows = "number,street\n"
  for (street, numbers) in homes {
    for number in numbers.words() { rows.add("{number},{street}\n") }
  }

  rows
}

// The first lines of a town file and a sheet, where one 26 t truck takes the trash every week.
pub const town_top: Str = "collect trash every week\ntruck Big: 26 t\n"
pub const mill_town: Str = "collect trash every week\ntruck Big: 26 t\nstreet Mill Street\n"
pub const big_route: Str = "Route 1: trash, Monday, truck Big\n"

pub const eight_homes = address_list([("Mill Street", "101 103 105 102 104 104A 106 108")])

const example_town: Str = embed "../example/town.txt"
const example_addresses: Str = embed "../example/addresses.csv"
const example_routes: Str = embed "../example/routes.txt"
const example_report: Str = embed "../example/report.txt"

pub const example = Files {
  town: example_town,
  addresses: example_addresses,
  routes: example_routes,
}

const files: Str = "town.txt addresses.csv routes.txt"

fn with_example(scene: fn()) {
  scenarios.run(
    main,
    autostart: false,
    files: [
      ("town.txt", example_town),
      ("addresses.csv", example_addresses),
      ("routes.txt", example_routes),
    ],
    scene,
  )
}

test "the example's faults are reported" with scenarios {
  with_example(() => {
    expect run_command("check {files}") == CommandResult { exit_code: 1, stdout: example_report }
  })
}

test "a check needs a sheet" with scenarios {
  with_example(() => {
    expect run_command("check town.txt addresses.csv").exit_code == 2
  })
}

test "a reader that goes away ends the tool with 141" with scenarios {
  with_example(() => {
    process = start_command("check {files}")
    process.close_output()
    expect process.wait_for_exit(1m) == 141
  })
}

// Runs a command on a generated town, and returns its exit code and its lines.
fn run_in(world: World, command: Str) -> (Int, List<Text>) {
  write_file("town.txt", world.town_file())
  write_file("addresses.csv", world.address_file())
  write_file("sheet", world.sheet_file())
  result = run_command("{command} town.txt addresses.csv sheet")
  expect result.stderr == ""
  (result.exit_code, result.stdout.lines().map(line => copy line))
}

test "check finds what a plain model does, and exits accordingly" (world: World) with scenarios {
  with_example(() => {
    (exit_code, report) = run_in(world, "check")
    faults = world.expected_faults()
    unplaced = world.expected_unplaced()
    idle = world.expected_idle_limits()
    idle_owed = world.expected_idle_owed()
    expect world.reported_faults(report) == faults
    expect worlds.reported_unplaced(report) == unplaced
    expect worlds.reported_idle_limits(report) == idle
    expect worlds.reported_idle_owed(report) == idle_owed
    expect exit_code
      == if faults.size + unplaced.size + idle.size + idle_owed.size == 0 { 0 } else { 1 }

    summary = world.expected_summary()
    expect report.last_items(summary.size) == summary
  })
}

test "check --paired joins what a plain model does, and exits as check does" (world: World)
    with scenarios {
  with_example(() => {
    (exit_code, report) = run_in(world, "check")
    expect run_in(world, "check --paired") == (exit_code, world.expected_paired(report))
  })
}

fn expect_models_visits(world: World) {
  (exit_code, listing) = run_in(world, "visits")
  expect exit_code == 0
  expect world.reported_visits(listing) == world.expected_visits()
  expect worlds.reported_unplaced(listing) == world.expected_unplaced()
  expect worlds.reported_idle_limits(listing) == []
  expect worlds.reported_idle_owed(listing) == []
}

test "visits lists what a plain model does" (world: World) with scenarios {
  with_example(() => expect_models_visits(world))
}

test "so does visits in a town with many lines" (busy: BusyWorld) with scenarios {
  with_example(() => expect_models_visits(busy.world()))
}

test "every sheet counts, and one skipped home is enough to exit with 1" with scenarios {
  with_example(() => {
    write_file("town.txt", "collect trash weekly\ntruck T: 9 t\nstreet Oak Road")
    var rows = "number,street\n", sheets = ""
    for number in 1..=12 {
      rows.add("{number},Oak Road\n")
      write_file("{number}.txt", "R: trash, Monday, truck T\nOak Road from {number} to {number}")
      if number > 1 { sheets.add(" {number}.txt") }
    }

    write_file("addresses.csv", rows)
    expect run_command("check town.txt addresses.csv{sheets} 1.txt").exit_code == 0
    result = run_command("check town.txt addresses.csv{sheets}")
    expect result.exit_code == 1 and result.stdout.contains("Homes skipped: 1. ")
  })
}

// Writes the files of a town whose one route takes a 26 t truck for the trash every week.
fn write_town(streets: Str, homes: Str, route_lines: Str) {
  write_file("town.txt", "collect trash every week\ntruck Packer: 26 t\n{streets}\n")
  write_file("addresses.csv", "number,street\n{homes}\n")
  write_file("routes.txt", "Route 1: trash, Monday, truck Packer\n{route_lines}\n")
}

test "a sheet that's named twice is refused" with scenarios {
  with_example(() => {
    write_town("street Mill Street", "1,Mill Street\n2,Mill Street", "Mill Street")
    expect run_command("{each("check", "visits")} {files} routes.txt")
      == CommandResult { exit_code: 2, stderr: "routes.txt: this sheet is named twice\n" }
  })
}

const sheet_names: List<Text> = ["a.txt", "A.txt", "./a.txt", "b.txt"]

type SheetName = Int where 0 <= it <= 3
type SheetNames = List<SheetName> where 1 <= it.size <= 5

test "each sheet counts once, or each name that's repeated as typed is refused once" (
  chosen: SheetNames,
) with scenarios {
  with_example(() => {
    write_town("street Mill Street", "1,Mill Street", "")
    typed = chosen.map(at => sheet_names[at])
    for name in typed {
      write_file(name.trim_prefix("./"), "R: trash, Monday, truck Packer\nMill Street\nElm Road")
    }

    result = run_command("{each("check", "visits")} town.txt addresses.csv {typed.join(" ")}")
    repeated = sheet_names.filter(name => typed.count(other => other == name) > 1)
    expect result.stderr.lines().map(line => copy line).sorted()
      == repeated.map(name => "{name}: this sheet is named twice").sorted()
    expect (result.exit_code == 2) == not repeated.is_empty()
    expect result.stdout.count("): Elm Road") == if repeated.is_empty() { typed.size } else { 0 }
  })
}

// `homes` has each street's house numbers, with spaces between them.
fn write_files(town_file: Str, homes: [(Str, Str)], sheet: Str) {
  var rows = "number,street\n"
  for (street, numbers) in homes {
    for number in numbers.words() { rows.add("{number},{street}\n") }
  }

  write_file("town.txt", town_file)
  write_file("addresses.csv", rows)
  write_file("routes.txt", sheet)
}

test "the help describes --paired" with scenarios {
  with_example(() => {
    help = run_command("check --help").stdout
    expect help.contains("--paired") and help.contains("both sides of a street as one entry")
  })
}

test "a full stop doesn't move a limit's end to a crossing" with scenarios {
  with_example(() => {
    (crossing, end) = each(("North End at 104", "the end"), ("Highway 104 at 104", "104"))
    town_file = """
      collect trash every week
      truck Big: 26 t
      truck Mini: 7 t
      street Mill Street
        {crossing}
        limit 7.5 t from 102 to {end}.
      """
    sheet = """
      Route 1: trash, Monday, truck Big
        Mill Street except 102
      Route 2: trash, Monday, truck Mini
        Mill Street except 104
      """
    write_files(town_file, [("Mill Street", "102 104")], sheet)
    stdout = """
      Mill Street
        even 104 (1 home): UNSUITABLE TRUCK for trash
          routes.txt:2 (Route 1, Monday): Mill Street except 102
            truck Big is 26 t, but the limit is 7.5 t (town file, line 6)

      Checked trash for 2 homes over a 1-week cycle.
      Homes skipped: 0. Served twice: 0. Sent an unsuitable truck: 1.
      Route lines not placed: 0.

      """
    expect run_command("check {files}") == CommandResult { exit_code: 1, stdout }
  })
}

test "nor an owed line's or a route line's, which is quoted with it" with scenarios {
  with_example(() => {
    town_file = """
      {mill_town}
        Highway 104 at 104
        North End at 106
        owed trash twice a week from 102 to 104.
        owed no trash at 108.
      """
    sheet = """
      Route 1: trash, Monday, truck Big
        Mill Street from 102 to the end., every week
      Route 2: trash, Thursday, truck Big
        Mill Street from the start to 102
      """
    write_files(town_file, [("Mill Street", "102 104 106 108")], sheet)
    stdout = """
      Mill Street
        even 104 (1 home): SKIPPED, trash is due twice a week but falls short every week
          routes.txt:2 (Route 1, Monday): Mill Street from 102 to the end., every week
            comes here, but not often enough
          routes.txt:4 (Route 2, Thursday): Mill Street from the start to 102
            stops next to these homes
        even 108 (1 home): NOT OWED, trash is collected
          routes.txt:2 (Route 1, Monday): Mill Street from 102 to the end., every week

      Checked trash for 4 homes over a 1-week cycle.
      Homes skipped: 1. Served twice: 0. Sent an unsuitable truck: 0.
      Homes served but not owed: 1.
      Route lines not placed: 0.

      """
    expect run_command("check {files}") == CommandResult { exit_code: 1, stdout }
  })
}

test "a limit or an owed line that's raised is quoted with its full stop" with scenarios {
  with_example(() => {
    line = each("limit 7.5 t from 1. to 9.", "owed no trash at 9.")
    write_town("street Mill Street\n{line}", "102,Mill Street", "Mill Street")
    expect run_command("check {files}").stdout.contains("(town file, line 4): {line}\n")
  })
}

// Checks a generated town's homes against other versions of its town file and its sheet.
fn check_rewritten(world: World, rewrite: fn(Str) -> Text) -> CommandResult {
  write_file("town.txt", rewrite(world.town_file()))
  write_file("addresses.csv", world.address_file())
  write_file("sheet", rewrite(world.sheet_file()))
  run_command("check town.txt addresses.csv sheet")
}

fn unpunctuated(result: CommandResult) -> CommandResult {
  CommandResult { ..result, stdout: result.stdout.replace(" .", ".").replace(".", "") }
}

test "full stops in a range or after a line change only how it's quoted" (
  world: World,
  stops: [worlds.Stops; 7],
) with scenarios {
  with_example(() => {
    expect unpunctuated(check_rewritten(world, file => worlds.with_stops(file, stops)))
      == unpunctuated(check_rewritten(world, file => copy file))
  })
}

test "a line that's pasted in with wide or invisible spaces still counts" with scenarios {
  with_example(() => {
    limit = "\u{feff}limit\u{202f}7.5\u{202f}t from 200 to 2\u{200b}10"
    write_files(
      "{mill_town}\u{2003}owed no trash at 104\n{limit}\n",
      [("Mill\u{200b} Street", "102"), ("Mill Street", "104")],
      "{big_route}\u{3000}even\u{2002}numbers on Mill Street\u{200b}\n",
    )
    stdout = """
      Limits that cover no listed home, and so stop no truck
        Mill Street (town file, line 5): limit 7.5 t from 200 to 210

      Mill Street
        even 104 (1 home): NOT OWED, trash is collected
          routes.txt:2 (Route 1, Monday): even numbers on Mill Street

      Checked trash for 2 homes over a 1-week cycle.
      Homes skipped: 0. Served twice: 0. Sent an unsuitable truck: 0.
      Homes served but not owed: 1.
      Route lines not placed: 0.
      Limits that cover no home: 1.

      """
    expect run_command("check {files}") == CommandResult { exit_code: 1, stdout }
  })
}

test "the kind of space changes nothing, nor do invisible characters" (world: World, seed: u64)
    with scenarios {
  with_example(() => {
    expect check_rewritten(world, file => worlds.with_odd_spaces(file, seed))
      == check_rewritten(world, file => copy file)
  })
}

test "no other space ends a line, even in a comment" with scenarios {
  with_example(() => {
    space = worlds.spaces[each(0..worlds.spaces.size)]
    write_town("street Mill Street\n{space}# note{space}limit 3 t", "1,Mill Street", "Mill Street")
    expect run_command("check {files}").exit_code == 0
  })
}
