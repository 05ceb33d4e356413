// These tests run the real main on a simulated machine.
import server/scenarios { CommandResult, run_command, start_command, write_file }

// What a command finds in its folder. Each of `others` is a file's name and its text.
pub data Files { town: Text, addresses: Text, routes: Text, others: List<(Text, Text)> = [] }

// The first three files, as a command names them.
pub const paths: Str = "town.txt addresses.csv routes.txt"

// Runs the program on a new machine that has just these files.
pub fn Files.run(self, arguments: Str) -> CommandResult {
  var result = CommandResult {}
  @on_machine(() => { result = run_command(arguments) })
  result
}

fn Files.on_machine(self, scene: fn()) {
  scenarios.run(main, autostart: false, () => {
    write_file("town.txt", @town)
    write_file("addresses.csv", @addresses)
    write_file("routes.txt", @routes)
    for (name, text) in @others { write_file(name, text) }
    scene()
  })
}

// `homes` has each street's house numbers, with spaces between them.
pub fn address_list(homes: [(Str, Str)]) -> Text {
  var rows = "number,street\n"
  for (street, numbers) in homes {
    for number in numbers.words() { rows.add("{number},{street}\n") }
  }

  rows
}

// The first lines of a town file and a sheet, where one 26 t truck takes the trash every week.
pub const town_top: Str = "collect trash every week\ntruck Big: 26 t\n"
pub const mill_town: Str = "collect trash every week\ntruck Big: 26 t\nstreet Mill Street\n"
pub const big_route: Str = "Route 1: trash, Monday, truck Big\n"

pub const eight_homes = address_list([("Mill Street", "101 103 105 102 104 104A 106 108")])

const example_town: Str = embed "../example/town.txt"
const example_addresses: Str = embed "../example/addresses.csv"
const example_routes: Str = embed "../example/routes.txt"
const example_report: Str = embed "../example/report.txt"

pub const example = Files {
  town: example_town,
  addresses: example_addresses,
  routes: example_routes,
}

const files: Str = "town.txt addresses.csv routes.txt"

fn with_example(scene: fn()) {
  scenarios.run(
    main,
    autostart: false,
    files: [
      ("town.txt", example_town),
      ("addresses.csv", example_addresses),
      ("routes.txt", example_routes),
    ],
    scene,
  )
}

test "the example's faults are reported" with scenarios {
  with_example(() => {
    expect run_command("check {files}") == CommandResult { exit_code: 1, stdout: example_report }
  })
}

test "a check needs a sheet" with scenarios {
  with_example(() => {
    expect run_command("check town.txt addresses.csv").exit_code == 2
  })
}

test "a reader that goes away ends the tool with 141" with scenarios {
  with_example(() => {
    process = start_command("check {files}")
    process.close_output()
    expect process.wait_for_exit(1m) == 141
  })
}

test "every sheet counts, and one skipped home is enough to exit with 1" with scenarios {
  with_example(() => {
    write_file("town.txt", "collect trash weekly\ntruck T: 9 t\nstreet Oak Road")
    var rows = "number,street\n", sheets = ""
    for number in 1..=12 {
      rows.add("{number},Oak Road\n")
      write_file("{number}.txt", "R: trash, Monday, truck T\nOak Road from {number} to {number}")
      if number > 1 { sheets.add(" {number}.txt") }
    }

    write_file("addresses.csv", rows)
    expect run_command("check town.txt addresses.csv{sheets} 1.txt").exit_code == 0
    result = run_command("check town.txt addresses.csv{sheets}")
    expect result.exit_code == 1 and result.stdout.contains("Homes skipped: 1. ")
  })
}

// Writes the files of a town whose one route takes a 26 t truck for the trash every week.
fn write_town(streets: Str, homes: Str, route_lines: Str) {
  write_file("town.txt", "collect trash every week\ntruck Packer: 26 t\n{streets}\n")
  write_file("addresses.csv", "number,street\n{homes}\n")
  write_file("routes.txt", "Route 1: trash, Monday, truck Packer\n{route_lines}\n")
}

test "a sheet that's named twice is refused" with scenarios {
  with_example(() => {
    write_town("street Mill Street", "1,Mill Street\n2,Mill Street", "Mill Street")
    expect run_command("{each("check", "visits")} {files} routes.txt")
      == CommandResult { exit_code: 2, stderr: "routes.txt: this sheet is named twice\n" }
  })
}

const sheet_names: List<Text> = ["a.txt", "A.txt", "./a.txt", "b.txt"]

type SheetName = Int where 0 <= it <= 3
type SheetNames = List<SheetName> where 1 <= it.size <= 5

test "each sheet counts once, or each name that's repeated as typed is refused once" (
  chosen: SheetNames,
) with scenarios {
  with_example(() => {
    write_town("street Mill Street", "1,Mill Street", "")
    typed = chosen.map(at => sheet_names[at])
    for name in typed {
      write_file(name.trim_prefix("./"), "R: trash, Monday, truck Packer\nMill Street\nElm Road")
    }

    result = run_command("{each("check", "visits")} town.txt addresses.csv {typed.join(" ")}")
    repeated = sheet_names.filter(name => typed.count(other => other == name) > 1)
    expect result.stderr.lines().map(line => copy line).sorted()
      == repeated.map(name => "{name}: this sheet is named twice").sorted()
    expect (result.exit_code == 2) == not repeated.is_empty()
    expect result.stdout.count("): Elm Road") == if repeated.is_empty() { typed.size } else { 0 }
  })
}

test "the help describes --paired" with scenarios {
  with_example(() => {
    help = run_command("check --help").stdout
    expect help.contains("--paired") and help.contains("both sides of a street as one entry")
  })
}
