// Mistakes in the files, which stop a command with exit code 2.
import server/scenarios { CommandResult }
import ../main { Files, address_list, big_route, eight_homes, example, mill_town, paths, town_top }

with scenarios

test "mistakes in the files are listed together, and nothing is reported" {
  files = Files {
    ..example,
    addresses: "number,street\n1,Elm Road",
    routes: "R: trash, Monday, truck Huge",
  }

  stderr = """
    addresses.csv:2: "Elm Road" isn't a street in the town file
    routes.txt:1: the town file has no truck Huge
    lost.txt: no such file or folder

    """
  expect files.run("check {paths} lost.txt") == CommandResult { exit_code: 2, stderr }
}

test "a crossing that a range would take for a house number has to be renamed" {
  stop = each("", ".", "..")  // A range ignores full stops, so "to 9." ends at a house too.
  streets = "street Mill Street\n5{stop} at 100\n9{stop} at 110\nlimit 7.5 t from 5 to 9"
  files = Files {
    town: "{town_top}{streets}\n",
    addresses: address_list([("Mill Street", "101 103")]),
    routes: "{big_route}Mill Street\n",
  }

  stderr = """
    town.txt:4: a range would read "5{stop}" as a house number, so rename this crossing
    town.txt:5: a range would read "9{stop}" as a house number, so rename this crossing

    """
  expect files.run("check {paths}") == CommandResult { exit_code: 2, stderr }
}

test "a crossing whose odd and even numbers are swapped is a mistake" {
  streets = "street Mill Street\nthe bridge at 108 odd, 111 even"
  files = Files {
    town: "{town_top}{streets}\n",
    addresses: address_list([("Mill Street", "109 110")]),
    routes: "{big_route}Mill Street\n",
  }

  expect files.run("check {paths}") == CommandResult {
    exit_code: 2,
    stderr: "town.txt:4: the sides look swapped: 108 is even, and 111 is odd\n",
  }
}

test "a mistyped owed line or limit doesn't pass as a crossing" {
  slip = each("no trash", "owe no trash", "owed recyling", "weight limit 7.5 t")
  files = Files {
    town: "{mill_town}  {slip} at 104\n",
    addresses: address_list([("Mill Street", "102 104")]),
    routes: "{big_route}  Mill Street\n",
  }

  result = files.run("{each("check", "visits")} {paths}")
  expect result.exit_code == 2 and result.stdout == ""
  expect result.stderr.starts_with("town.txt:4: ")
  expect result.stderr.contains(if slip == "owed recyling" { "owed no trash" } else { "mistyped" })
}

test "an owed line for a service that isn't collected is refused" {
  town = """
    collect trash every week
    truck Big: 26 t
    street Mill Street
      owed recycling every week at 104
    """
  routes = """
    Route 1: trash, Monday, truck Big
      Mill Street
    """
  files = Files { town, addresses: eight_homes, routes }
  result = files.run("check {paths}")
  expect result.exit_code == 2 and result.stdout == "" and result.stderr.contains("collect")
}

test "a day that's repeated in a heading is refused" {
  town = """
    collect trash every week
    truck Big: 26 t
    street Mill Street
    """
  routes = """
    Route 1: trash, Monday, Thursday and Monday, truck Big
      Mill Street
    """
  files = Files { town, addresses: eight_homes, routes }
  result = files.run("check {paths}")
  expect result.exit_code == 2 and result.stdout == "" and result.stderr.contains("twice")
}

test "a route that's headed #2 doesn't join the route above" {
  routes = """
    Route 1: trash, Monday, truck Mini
      Mill Street except 104
    #2: trash, Monday, truck Big
      Mill Street except 102
    """
  files = Files {
    town: "{mill_town}limit 7.5 t\ntruck Mini: 7 t\n",
    addresses: address_list([("Mill Street", "102 104")]),
    routes,
  }

  result = files.run("{each("check", "visits")} {paths}")
  expect result.exit_code == 2 and result.stdout == ""
  expect result.stderr.starts_with("routes.txt:3: ") and result.stderr.contains("rename")
}

test "comments that resemble a heading and crossings that resemble a slip are accepted" {
  town = """
    #1: checked in May
    {mill_town}
      the Recycling Center at 104
      Limitless Way at 106
      the Owed Road at 108
    """
  routes = """
    # 1: trash, Friday, truck Big
    #Route 1: trash, Friday, truck Big
    #2 is new
    Route #2: trash, Monday, truck Big
      Mill Street from the start to Recycling Center
      Mill Street from Limitless Way to Owed Road
      Mill Street from the Recycling Center to Limitless Way
      Mill Street from Owed Rd to the end
    """
  addresses = address_list([("Mill Street", "102 104 106 108")])
  files = Files { town, addresses, routes }
  expect files.run("check {paths}")
    == CommandResult { stdout: "Checked trash for 4 homes over a 1-week cycle.\nNo faults.\n" }
}
