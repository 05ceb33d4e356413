// Full stops, odd spaces and invisible characters, which change no fault.
import server/scenarios { CommandResult }
import ../main { Files, address_list, big_route, mill_town, paths }
import ../worlds/noise

with scenarios

test "a full stop doesn't move a limit's end to a crossing" {
  (crossing, end) = each(("North End at 104", "the end"), ("Highway 104 at 104", "104"))
  town = """
    collect trash every week
    truck Big: 26 t
    truck Mini: 7 t
    street Mill Street
      {crossing}
      limit 7.5 t from 102 to {end}.
    """
  routes = """
    Route 1: trash, Monday, truck Big
      Mill Street except 102
    Route 2: trash, Monday, truck Mini
      Mill Street except 104
    """
  addresses = address_list([("Mill Street", "102 104")])
  files = Files { town, addresses, routes }
  stdout = """
    Mill Street
      even 104 (1 home): UNSUITABLE TRUCK for trash
        routes.txt:2 (Route 1, Monday): Mill Street except 102
          truck Big is 26 t, but the limit is 7.5 t (town file, line 6)

    Checked trash for 2 homes over a 1-week cycle.
    Homes skipped: 0. Served twice: 0. Sent an unsuitable truck: 1.
    Route lines not placed: 0.

    """
  expect files.run("check {paths}") == CommandResult { exit_code: 1, stdout }
}

test "a full stop doesn't move an owed line's or a route line's end, and is quoted" {
  town = """
    {mill_town}
      Highway 104 at 104
      North End at 106
      owed trash twice a week from 102 to 104.
      owed no trash at 108.
    """
  routes = """
    Route 1: trash, Monday, truck Big
      Mill Street from 102 to the end., every week
    Route 2: trash, Thursday, truck Big
      Mill Street from the start to 102
    """
  addresses = address_list([("Mill Street", "102 104 106 108")])
  files = Files { town, addresses, routes }
  stdout = """
    Mill Street
      even 104 (1 home): SKIPPED, trash is due twice a week but falls short every week
        routes.txt:2 (Route 1, Monday): Mill Street from 102 to the end., every week
          comes here, but not often enough
        routes.txt:4 (Route 2, Thursday): Mill Street from the start to 102
          stops next to these homes
      even 108 (1 home): NOT OWED, trash is collected
        routes.txt:2 (Route 1, Monday): Mill Street from 102 to the end., every week

    Checked trash for 4 homes over a 1-week cycle.
    Homes skipped: 1. Served twice: 0. Sent an unsuitable truck: 0.
    Homes served but not owed: 1.
    Route lines not placed: 0.

    """
  expect files.run("check {paths}") == CommandResult { exit_code: 1, stdout }
}

test "a limit or an owed line that's raised is quoted with its full stop" {
  line = each("limit 7.5 t from 1. to 9.", "owed no trash at 9.")
  files = Files {
    town: "{mill_town}{line}\n",
    addresses: address_list([("Mill Street", "102")]),
    routes: "{big_route}Mill Street\n",
  }

  expect files.run("check {paths}").stdout.contains("(town file, line 4): {line}\n")
}

test "a line that's pasted in with wide or invisible spaces still counts" {
  limit = "\u{feff}limit\u{202f}7.5\u{202f}t from 200 to 2\u{200b}10"
  files = Files {
    town: "{mill_town}\u{2003}owed no trash at 104\n{limit}\n",
    addresses: address_list([("Mill\u{200b} Street", "102"), ("Mill Street", "104")]),
    routes: "{big_route}\u{3000}even\u{2002}numbers on Mill Street\u{200b}\n",
  }

  stdout = """
    Limits that cover no listed home, and so stop no truck
      Mill Street (town file, line 5): limit 7.5 t from 200 to 210

    Mill Street
      even 104 (1 home): NOT OWED, trash is collected
        routes.txt:2 (Route 1, Monday): even numbers on Mill Street

    Checked trash for 2 homes over a 1-week cycle.
    Homes skipped: 0. Served twice: 0. Sent an unsuitable truck: 0.
    Homes served but not owed: 1.
    Route lines not placed: 0.
    Limits that cover no home: 1.

    """
  expect files.run("check {paths}") == CommandResult { exit_code: 1, stdout }
}

test "no other space ends a line, even in a comment" {
  space = noise.spaces[each(0..noise.spaces.size)]
  files = Files {
    town: "{mill_town}{space}# note{space}limit 3 t\n",
    addresses: address_list([("Mill Street", "1")]),
    routes: "{big_route}Mill Street\n",
  }

  expect files.run("check {paths}").exit_code == 0
}
