// The route lines that `check` suggests for skipped homes.
import server/scenarios { CommandResult }
import ../main { Files, address_list, big_route, mill_town, paths, town_top }

with scenarios

test "an ambiguous line is suggested only for its candidates" {
  streets = "street Mill Street\nstreet Mill Lane\nstreet Hill Street"
  files = Files {
    town: "{town_top}{streets}\n",
    addresses: address_list([("Mill Lane", "1"), ("Hill Street", "1")]),
    routes: "{big_route}Mill\n",
  }

  stdout = """
    Route lines that couldn't be placed, and so serve nobody
      routes.txt:2 (Route 1, Monday): Mill
        "Mill" is ambiguous: it could be Mill Street or Mill Lane

    Mill Lane
      odd 1 (1 home): SKIPPED, trash is never collected
        routes.txt:2 (Route 1, Monday): Mill
          couldn't be placed, but would cover homes here

    Hill Street
      odd 1 (1 home): SKIPPED, trash is never collected
        no trash line comes near

    Checked trash for 2 homes over a 1-week cycle.
    Homes skipped: 2. Served twice: 0. Sent an unsuitable truck: 0.
    Route lines not placed: 1.

    """
  expect files.run("check {paths}") == CommandResult { exit_code: 1, stdout }
}

test "a line with a lost end isn't taken for a misspelling of another street" {
  streets = "street Mill Street\nstreet Hill Street"
  files = Files {
    town: "{town_top}{streets}\n",
    addresses: address_list([("Mill Street", "1"), ("Hill Street", "1")]),
    routes: "{big_route}Mill Street from 1 to the ford\n",
  }

  stdout = """
    Route lines that couldn't be placed, and so serve nobody
      routes.txt:2 (Route 1, Monday): Mill Street from 1 to the ford
        "the ford" doesn't cross Mill Street

    Mill Street
      odd 1 (1 home): SKIPPED, trash is never collected
        routes.txt:2 (Route 1, Monday): Mill Street from 1 to the ford
          couldn't be placed

    Hill Street
      odd 1 (1 home): SKIPPED, trash is never collected
        no trash line comes near

    Checked trash for 2 homes over a 1-week cycle.
    Homes skipped: 2. Served twice: 0. Sent an unsuitable truck: 0.
    Route lines not placed: 1.

    """
  expect files.run("check {paths}") == CommandResult { exit_code: 1, stdout }
}

test "a street's own nearby lines come before a namesake's" {
  files = Files {
    town: "{mill_town}street Mill Lane\n",
    addresses: address_list([("Mill Street", "1 3 5"), ("Mill Lane", "1")]),
    routes: "{big_route}Mill Lane\nMill Street from 1 to 3\n",
  }

  stdout = """
    Mill Street
      odd 5 (1 home): SKIPPED, trash is never collected
        routes.txt:3 (Route 1, Monday): Mill Street from 1 to 3
          stops next to these homes
        routes.txt:2 (Route 1, Monday): Mill Lane
          names a similar street

    Checked trash for 4 homes over a 1-week cycle.
    Homes skipped: 1. Served twice: 0. Sent an unsuitable truck: 0.
    Route lines not placed: 0.

    """
  expect files.run("check {paths}") == CommandResult { exit_code: 1, stdout }
}

test "a spreadsheet's flats and halves share a run, with the nearest line suggested first" {
  town = """
    collect trash every week
    truck Big: 26 t
    street Mill Street
    """
  routes = """
    Route 1: trash, Monday, truck Big
      Mill Street from 18 to the end
      Mill Street from 16 to 14
    """
  rows = [
    "Flat;Street;NUMBER", ";Mill St;12 1/2", ";Mill St;12-a", "1;Mill St;12", "2;Mill St;12", ";;",
    ";Mill St;14", ";Mill St;16", ";Mill St;18",
  ]
  addresses = "{rows.join("\r\n")}\r\n"
  files = Files { town, addresses, routes }
  stdout = """
    Mill Street
      even 12-12½ (4 homes): SKIPPED, trash is never collected
        routes.txt:3 (Route 1, Monday): Mill Street from 16 to 14
          stops next to these homes
        routes.txt:2 (Route 1, Monday): Mill Street from 18 to the end
          stops 2 homes away

    Checked trash for 7 homes over a 1-week cycle.
    Homes skipped: 4. Served twice: 0. Sent an unsuitable truck: 0.
    Route lines not placed: 0.

    """
  expect files.run("check {paths}") == CommandResult { exit_code: 1, stdout }
}
