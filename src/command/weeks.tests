// What `check` says of the weeks and the days that trucks come.
import server/scenarios { CommandResult }
import ../main { Files, address_list, eight_homes, paths }

with scenarios

test "sheets are checked together, and alternating weeks make up a weekly service" {
  files = Files {
    town: "collect trash weekly\ntruck T: 9 t\nstreet Oak Road",
    addresses: "number,street\n1,Oak Road",
    routes: "A: trash, Monday, truck T, week A\nOak Road",
    others: [
      ("more.txt", "B: trash, Monday, truck T, week B\nOak Road"),
      ("stray.txt", "C: trash, Monday, truck T\nElm \u{1b}[2JRoad"),
    ],
  }

  expect files.run("check {paths} more.txt")
    == CommandResult { stdout: "Checked trash for 1 home over a 2-week cycle.\nNo faults.\n" }

  // A line that can't be placed is a fault even when no home suffers for it.
  result = files.run("check {paths} more.txt stray.txt")
  expect result.exit_code == 1 and result.stdout.contains("called \"Elm \u{fffd}[2JRoad\"")
}

test "a town that's owed two visits a week needs them on just two days" {
  town = """
    collect trash twice a week
    truck Big: 26 t
    street Mill Street
    """
  routes = """
    Route 1: trash, Thursday and Monday, truck Big
      odd numbers on Mill Street
    Route 2: trash, Monday, truck Big
      even numbers on Mill Street
      even numbers on Mill Street from 102 to 104
    Route 3: trash, Saturday, truck Big, week B
      odd numbers on Mill Street from 105 to the end
    """
  files = Files { town, addresses: eight_homes, routes }
  stdout = """
    Mill Street
      odd 105 (1 home): SERVED TWICE, trash is due twice a week but has a spare visit in week 2 of every 2
        routes.txt:2 (Route 1, Monday and Thursday): odd numbers on Mill Street
        routes.txt:7 (Route 3, Saturday): odd numbers on Mill Street from 105 to the end
      even 102-108 (5 homes): SKIPPED, trash is due twice a week but falls short every week
        routes.txt:4 (Route 2, Monday): even numbers on Mill Street
          comes here, but not often enough
        routes.txt:5 (Route 2, Monday): even numbers on Mill Street from 102 to 104
          comes here, but not often enough
        routes.txt:2 (Route 1, Monday and Thursday): odd numbers on Mill Street
          serves the other side
      even 102-104A (3 homes): SERVED TWICE, trash is due twice a week but has a spare visit every week
        routes.txt:4 (Route 2, Monday): even numbers on Mill Street
        routes.txt:5 (Route 2, Monday): even numbers on Mill Street from 102 to 104

    Checked trash for 8 homes over a 2-week cycle.
    Homes skipped: 5. Served twice: 4. Sent an unsuitable truck: 0.
    Route lines not placed: 0.

    """
  expect files.run("check {paths}") == CommandResult { exit_code: 1, stdout }
}

test "a line that doesn't name its week is assumed to start in week 1, and is quoted so" {
  town = """
    collect trash every week
    truck Big: 26 t
    street Mill Street
    """
  north = """
    Route 1: trash, Monday, truck Big, every other week
      Mill Street
    """
  south = """
    Route 2: trash, Thursday, truck Big
      Mill Street from 1 to 1, week B
      Mill Street from 3 to 3, week A
    """
  addresses = address_list([("Mill Street", "1 3")])
  files = Files {
    town,
    addresses,
    routes: "",
    others: [("north.txt", north), ("south.txt", south)],
  }

  stdout = """
    Mill Street
      odd 3 (1 home): SKIPPED, trash is due every week but comes only in week 1 of every 2
        north.txt:2 (Route 1, Monday, assumed to start in week 1): Mill Street
          comes here, but not often enough
        south.txt:3 (Route 2, Thursday): Mill Street from 3 to 3, week A
          comes here, but not often enough
        south.txt:2 (Route 2, Thursday): Mill Street from 1 to 1, week B
          stops next to these homes
      odd 3 (1 home): SERVED TWICE, trash comes more than once in week 1 of every 2
        north.txt:2 (Route 1, Monday, assumed to start in week 1): Mill Street
        south.txt:3 (Route 2, Thursday): Mill Street from 3 to 3, week A

    Checked trash for 2 homes over a 2-week cycle.
    Homes skipped: 1. Served twice: 1. Sent an unsuitable truck: 0.
    Route lines not placed: 0.

    """
  expect files.run("check town.txt addresses.csv north.txt south.txt")
    == CommandResult { exit_code: 1, stdout }
}
