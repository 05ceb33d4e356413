// Runs the real main on a simulated machine, for the tests in command/, which has a file for each
// subject.
import server/scenarios { CommandResult, run_command, write_file }

// What a command finds in its folder. Each of `others` is a file's name and its text.
pub data Files { town: Text, addresses: Text, routes: Text, others: List<(Text, Text)> = [] }

// The first three files, as a command names them.
pub const paths: Str = "town.txt addresses.csv routes.txt"

// Runs the program on a new machine that has just these files.
pub fn Files.run(self, arguments: Str) -> CommandResult {
  var result = CommandResult {}
  @on_machine(() => { result = run_command(arguments) })
  result
}

// For a test that needs more of a command than its result.
pub fn Files.on_machine(self, scene: fn()) {
  scenarios.run(main, autostart: false, () => {
    write_file("town.txt", @town)
    write_file("addresses.csv", @addresses)
    write_file("routes.txt", @routes)
    for (name, text) in @others { write_file(name, text) }
    scene()
  })
}

// `homes` has each street's house numbers, with spaces between them.
pub fn address_list(homes: [(Str, Str)]) -> Text {
  var rows = "number,street\n"
  for (street, numbers) in homes {
    for number in numbers.words() { rows.add("{number},{street}\n") }
  }

  rows
}

// The first lines of a town file and a sheet, where one 26 t truck takes the trash every week.
pub const town_top: Str = "collect trash every week\ntruck Big: 26 t\n"
pub const mill_town: Str = "collect trash every week\ntruck Big: 26 t\nstreet Mill Street\n"
pub const big_route: Str = "Route 1: trash, Monday, truck Big\n"

pub const eight_homes = address_list([("Mill Street", "101 103 105 102 104 104A 106 108")])

const example_town: Str = embed "../example/town.txt"
const example_addresses: Str = embed "../example/addresses.csv"
const example_routes: Str = embed "../example/routes.txt"

pub const example = Files {
  town: example_town,
  addresses: example_addresses,
  routes: example_routes,
}
