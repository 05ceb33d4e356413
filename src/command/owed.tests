// What `check` says of homes that are owed more, less or nothing.
import server/scenarios { CommandResult }
import ../main { Files, address_list, big_route, eight_homes, mill_town, paths, town_top }

with scenarios

test "homes that get just what they're owed have no faults" {
  town = """
    collect trash every week
    truck Big: 26 t
    street Mill Street
      the bridge at 106
      owed trash twice a week on the even side from 102 to the bridge
      owed no trash at 103
    """
  routes = """
    Route 1: trash, Monday, truck Big
      Mill Street except 103
    Route 2: trash, Thursday, truck Big
      even numbers on Mill Street from the start to the bridge
    """
  files = Files { town, addresses: eight_homes, routes }
  stdout = """
    Checked trash for 8 homes over a 1-week cycle.
    No faults.

    """
  expect files.run("check {paths}") == CommandResult { stdout }
}

test "a visit that isn't owed, an excepted home and a missed second visit are reported" {
  town = """
    collect trash every week
    truck Big: 26 t
    street Mill Street
      the bridge at 106
      owed trash twice a week on the even side from 102 to the bridge
      owed no trash at 103
    """
  routes = """
    Route 1: trash, Monday, truck Big
      Mill Street except 105
    Route 2: trash, Thursday, truck Big, week A
      even numbers on Mill Street from the start to the bridge
    """
  files = Files { town, addresses: eight_homes, routes }
  stdout = """
    Mill Street
      odd 103 (1 home): NOT OWED, trash is collected
        routes.txt:2 (Route 1, Monday): Mill Street except 105
      odd 105 (1 home): SKIPPED, trash is never collected
        routes.txt:2 (Route 1, Monday): Mill Street except 105
          leaves these homes out
        routes.txt:4 (Route 2, Thursday): even numbers on Mill Street from the start to the bridge
          serves the other side
      even 102-104A (3 homes): SKIPPED, trash is due twice a week but falls short in week 2 of every 2
        routes.txt:2 (Route 1, Monday): Mill Street except 105
          comes here, but not often enough
        routes.txt:4 (Route 2, Thursday): even numbers on Mill Street from the start to the bridge
          comes here, but not often enough

    Checked trash for 8 homes over a 2-week cycle.
    Homes skipped: 4. Served twice: 0. Sent an unsuitable truck: 0.
    Homes served but not owed: 1.
    Route lines not placed: 0.

    """
  expect files.run("check {paths}") == CommandResult { exit_code: 1, stdout }
}

test "neighbors that are never collected share a run, whatever they're owed" {
  town = """
    collect trash every week
    collect recycling every other week
    truck Big: 26 t
    street Mill Street
      owed trash 3 times a week at 104
      owed no trash at 106
      owed recycling every week on the odd side from 103 to the end
    """
  routes = """
    Route 1: trash, Monday, truck Big
      odd numbers on Mill Street
    Route 2: recycling, Friday, truck Big, week A
      Mill Street
    """
  files = Files { town, addresses: eight_homes, routes }
  stdout = """
    Mill Street
      odd 103-105 (2 homes): SKIPPED, recycling is due every week but comes only in week 1 of every 2
        routes.txt:4 (Route 2, Friday): Mill Street
          comes here, but not often enough
      even 102-104A (3 homes): SKIPPED, trash is never collected
        routes.txt:2 (Route 1, Monday): odd numbers on Mill Street
          serves the other side
      even 108 (1 home): SKIPPED, trash is never collected
        routes.txt:2 (Route 1, Monday): odd numbers on Mill Street
          serves the other side

    Checked trash and recycling for 8 homes over a 2-week cycle.
    Homes skipped: 6. Served twice: 0. Sent an unsuitable truck: 0.
    Route lines not placed: 0.

    """
  expect files.run("check {paths}") == CommandResult { exit_code: 1, stdout }
}

test "a home that's served but not owed is enough to exit with 1, and counts once" {
  files = Files {
    town: "{town_top}collect recycling weekly\nstreet Mill Street\nowed no trash\nowed no recycling\n",
    addresses: address_list([("Mill Street", "1")]),
    routes: "{big_route}Mill Street\nMill St\nRoute 2: recycling, Friday, truck Big\nMill Street\n",
  }

  stdout = """
    Mill Street
      odd 1 (1 home): NOT OWED, trash is collected
        routes.txt:2 (Route 1, Monday): Mill Street
        routes.txt:3 (Route 1, Monday): Mill St
      odd 1 (1 home): NOT OWED, recycling is collected
        routes.txt:5 (Route 2, Friday): Mill Street

    Checked trash and recycling for 1 home over a 1-week cycle.
    Homes skipped: 0. Served twice: 0. Sent an unsuitable truck: 0.
    Homes served but not owed: 1.
    Route lines not placed: 0.

    """
  expect files.run("check {paths}") == CommandResult { exit_code: 1, stdout }
}

test "owed lines that win at no home are raised after the limits, and trucks are still judged" {
  town = """
    collect trash every week
    truck Big: 26 t
    street Mill Street
      owed no trash at 104
      owed trash twice a week on the even side
      owed no trash at 108
      owed trash every other week from 1010 to 1050
      limit 7.5 t from 108 to the end
      limit 7.5 t from 1 to 9
    """
  routes = """
    Route 1: trash, Monday and Thursday, truck Big
      Mill Street
    """
  files = Files { town, addresses: eight_homes, routes }
  stdout = """
    Limits that cover no listed home, and so stop no truck
      Mill Street (town file, line 9): limit 7.5 t from 1 to 9

    Owed lines that apply to no listed home
      Mill Street (town file, line 4): owed no trash at 104
      Mill Street (town file, line 7): owed trash every other week from 1010 to 1050

    Mill Street
      odd 101-105 (3 homes): SERVED TWICE, trash comes more than once every week
        routes.txt:2 (Route 1, Monday and Thursday): Mill Street
      even 108 (1 home): NOT OWED, trash is collected
        routes.txt:2 (Route 1, Monday and Thursday): Mill Street
      even 108 (1 home): UNSUITABLE TRUCK for trash
        routes.txt:2 (Route 1, Monday and Thursday): Mill Street
          truck Big is 26 t, but the limit is 7.5 t (town file, line 8)

    Checked trash for 8 homes over a 1-week cycle.
    Homes skipped: 0. Served twice: 3. Sent an unsuitable truck: 1.
    Homes served but not owed: 1.
    Route lines not placed: 0.
    Limits that cover no home: 1.
    Owed lines that apply to no home: 2.

    """
  expect files.run("check {paths}") == CommandResult { exit_code: 1, stdout }
}

test "an owed line that wins at no home exits with 1, unless its street has no homes" {
  (between, exit_code) = each(("", 1), ("street Quarry Track", 0))
  files = Files {
    town: "{mill_town}{between}\nowed no trash at 3\n",
    addresses: address_list([("Mill Street", "1")]),
    routes: "{big_route}Mill Street\n",
  }

  expect files.run("check {paths}").exit_code == exit_code
}

test "an owed line for 104 covers 104A too, and a street with no homes is never mentioned" {
  town = """
    collect trash every week
    truck Big: 26 t
    street Mill Street
      owed no trash at 104
    street Quarry Track
      limit 3 t
      owed trash twice a week
    """
  routes = """
    Route 1: trash, Monday, truck Big
      Mill Street except 104
      Quarry Track
    """
  addresses = address_list([("Mill Street", "102 104 104A")])
  files = Files { town, addresses, routes }
  stdout = """
    Checked trash for 3 homes over a 1-week cycle.
    No faults.

    """
  expect files.run("check {paths}") == CommandResult { stdout }
}
