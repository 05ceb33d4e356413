// The command line, the sheets that it names, and the output.
import server/scenarios { CommandResult, start_command }
import ../main { Files, address_list, big_route, example, mill_town, paths }

with scenarios

const example_report: Str = embed "../../example/report.txt"

test "the example's faults are reported" {
  expect example.run("check {paths}") == CommandResult { exit_code: 1, stdout: example_report }
}

const readme: Str = embed "../../README.md"
const small_town: Str = embed "../../example/small/town.txt"
const small_addresses: Str = embed "../../example/small/addresses.csv"
const small_routes: Str = embed "../../example/small/routes.txt"

test "README.md shows the small example's files and its report as they are" {
  files = Files { town: small_town, addresses: small_addresses, routes: small_routes }
  for text in [files.town, files.addresses, files.routes, files.run("check {paths}").stdout] {
    indented = text.lines().map(line => if line.is_empty() { "" } else { "    {line}" })
    expect readme.contains("\n\n{indented.join("\n")}\n\n")
  }
}

test "the help describes --paired" {
  help = example.run("check --help").stdout
  expect help.contains("--paired") and help.contains("both sides of a street as one entry")
}

test "a reader that goes away ends the tool with 141" {
  example.on_machine(() => {
    process = start_command("check {paths}")
    process.close_output()
    expect process.wait_for_exit(1m) == 141
  })
}

test "a check needs a sheet" {
  expect example.run("check town.txt addresses.csv").exit_code == 2
}

test "every sheet counts, and one skipped home is enough to exit with 1" {
  var files = Files {
    town: "collect trash weekly\ntruck T: 9 t\nstreet Oak Road",
    addresses: "number,street\n",
    routes: "",
  }

  var sheets = ""
  for number in 1..=12 {
    sheet = "R: trash, Monday, truck T\nOak Road from {number} to {number}"
    files.addresses.add("{number},Oak Road\n")
    files.others.push(("{number}.txt", sheet))
    if number > 1 { sheets.add(" {number}.txt") }
  }

  expect files.run("check town.txt addresses.csv{sheets} 1.txt").exit_code == 0
  result = files.run("check town.txt addresses.csv{sheets}")
  expect result.exit_code == 1 and result.stdout.contains("Homes skipped: 1. ")
}

test "a sheet that's named twice is refused" {
  files = Files {
    town: mill_town,
    addresses: address_list([("Mill Street", "1 2")]),
    routes: "{big_route}Mill Street\n",
  }

  expect files.run("{each("check", "visits")} {paths} routes.txt")
    == CommandResult { exit_code: 2, stderr: "routes.txt: this sheet is named twice\n" }
}

const sheet_names: List<Text> = ["a.txt", "A.txt", "./a.txt", "b.txt"]

type SheetName = Int where 0 <= it <= 3
type SheetNames = List<SheetName> where 1 <= it.size <= 5

test "each sheet counts once, or each name that's repeated as typed is refused once" (
  chosen: SheetNames,
) {
  typed = chosen.map(at => sheet_names[at])
  sheet = "R: trash, Monday, truck Big\nMill Street\nElm Road"
  files = Files {
    town: mill_town,
    addresses: address_list([("Mill Street", "1")]),
    routes: big_route,
    others: typed.map(name => (copy name.trim_prefix("./"), copy sheet)),
  }

  result = files.run("{each("check", "visits")} town.txt addresses.csv {typed.join(" ")}")
  repeated = sheet_names.filter(name => typed.count(other => other == name) > 1)
  expect result.stderr.lines().map(line => copy line).sorted()
    == repeated.map(name => "{name}: this sheet is named twice").sorted()
  expect (result.exit_code == 2) == not repeated.is_empty()
  expect result.stdout.count("): Elm Road") == if repeated.is_empty() { typed.size } else { 0 }
}
