// What `check` says of a lane's limits.
import server/scenarios { CommandResult }
import ../main { Files, address_list, big_route, paths, town_top }

with scenarios

test "a limit that covers no home is raised, unless its street has none" {
  streets = """
    street Mill Street
      limit 7.5 t from 1010 to 1050
    street Quarry Track
      limit 3 t
    """
  files = Files {
    town: "{town_top}{streets}\n",
    addresses: address_list([("Mill Street", "101 103 105")]),
    routes: "{big_route}Mill Street\n",
  }

  stdout = """
    Limits that cover no listed home, and so stop no truck
      Mill Street (town file, line 4): limit 7.5 t from 1010 to 1050

    Checked trash for 3 homes over a 1-week cycle.
    Homes skipped: 0. Served twice: 0. Sent an unsuitable truck: 0.
    Route lines not placed: 0.
    Limits that cover no home: 1.

    """
  expect files.run("check {paths}") == CommandResult { exit_code: 1, stdout }

  listing = """
    Mill Street
      odd 101-105 (3 homes)
        week 1: trash on Monday (Route 1)

    The visits repeat after 1 week.

    """
  expect files.run("visits {paths}") == CommandResult { stdout: listing }
}

test "limits that cover no home come after the unplaced lines and before the streets" {
  streets = """
    street Mill Street
      the 5 at 100 odd, 108 even
      End Road at 120
      limit 7.5 t on the even side from the 5 to End Road
      limit 7.5 t on the odd side from the 5 to End Road
      limit 40 t from End Road to End Road
    """
  files = Files {
    town: "{town_top}{streets}\n",
    addresses: address_list([("Mill Street", "101 102")]),
    routes: "{big_route}Mill Street\nNowhere Road\n",
  }

  stdout = """
    Route lines that couldn't be placed, and so serve nobody
      routes.txt:3 (Route 1, Monday): Nowhere Road
        there's no street called "Nowhere Road"

    Limits that cover no listed home, and so stop no truck
      Mill Street (town file, line 6): limit 7.5 t on the even side from the 5 to End Road
      Mill Street (town file, line 8): limit 40 t from End Road to End Road

    Mill Street
      odd 101 (1 home): UNSUITABLE TRUCK for trash
        routes.txt:2 (Route 1, Monday): Mill Street
          truck Big is 26 t, but the limit is 7.5 t (town file, line 7)

    Checked trash for 2 homes over a 1-week cycle.
    Homes skipped: 0. Served twice: 0. Sent an unsuitable truck: 1.
    Route lines not placed: 1.
    Limits that cover no home: 2.

    """
  expect files.run("check {paths}") == CommandResult { exit_code: 1, stdout }
}

test "a truck is compared exactly with a limit in other units" {
  town = """
    collect trash every week
    truck Big: 8 ft wide, 13 tons
    street Mill Street
      limit 26000 lb
      limit 2.438 m wide on the odd side from 1 to 3
      limit 2.439 m wide from 5 to the end
      limit 11793 kg on the even side
    """
  routes = """
    Route 1: trash, Monday, truck Big
      Mill Street
    """
  addresses = address_list([("Mill Street", "1 3 5 2")])
  files = Files { town, addresses, routes }
  stdout = """
    Mill Street
      odd 1-3 (2 homes): UNSUITABLE TRUCK for trash
        routes.txt:2 (Route 1, Monday): Mill Street
          truck Big is 8 ft wide, but the limit is 2.438 m wide (town file, line 5)
      even 2 (1 home): UNSUITABLE TRUCK for trash
        routes.txt:2 (Route 1, Monday): Mill Street
          truck Big is 13 tons, but the limit is 11793 kg (town file, line 7)

    Checked trash for 4 homes over a 1-week cycle.
    Homes skipped: 0. Served twice: 0. Sent an unsuitable truck: 3.
    Route lines not placed: 0.

    """
  expect files.run("check {paths}") == CommandResult { exit_code: 1, stdout }
}
