// How the names in one file find the streets and crossings of another.
import server/scenarios { CommandResult }
import ../main { Files, address_list, paths }

with scenarios

test "NW Hwy is Northwest Highway in every file, but E St isn't East Street" {
  town = """
    collect trash every week
    truck Big: 26 t
    street Northwest Highway
      SE Pkwy at 104
    street East Street
    """
  routes = """
    Route 1: trash, Monday, truck Big
      NW Hwy from the start to Southeast Parkway
      Northwest Hwy from SE Parkway to the end
      E St
    """
  addresses = address_list([("NW Hwy", "102"), ("Northwest Highway", "104"), ("East Street", "7")])
  files = Files { town, addresses, routes }
  stdout = """
    Route lines that couldn't be placed, and so serve nobody
      routes.txt:4 (Route 1, Monday): E St
        there's no street called "E St"

    East Street
      odd 7 (1 home): SKIPPED, trash is never collected
        no trash line comes near

    Checked trash for 3 homes over a 1-week cycle.
    Homes skipped: 1. Served twice: 0. Sent an unsuitable truck: 0.
    Route lines not placed: 1.

    """
  expect files.run("check {paths}") == CommandResult { exit_code: 1, stdout }
}

test "a range that ends at a street that crosses twice has to say which crossing" {
  town = """
    collect trash every week
    truck Big: 26 t
    street Mill Street
      Elm Crescent (west end) at 10
      Elm Crescent (east end) at 20
    """
  routes = """
    Route 1: trash, Monday, truck Big
      Mill Street from the start to Elm Cres (west end)
      Mill Street from Elm Crescent to the end
    """
  addresses = address_list([("Mill Street", "4 14")])
  files = Files { town, addresses, routes }
  stdout = """
    Route lines that couldn't be placed, and so serve nobody
      routes.txt:3 (Route 1, Monday): Mill Street from Elm Crescent to the end
        "Elm Crescent" on Mill Street could be Elm Crescent (west end) or Elm Crescent (east end)

    Mill Street
      even 14 (1 home): SKIPPED, trash is never collected
        routes.txt:3 (Route 1, Monday): Mill Street from Elm Crescent to the end
          couldn't be placed
        routes.txt:2 (Route 1, Monday): Mill Street from the start to Elm Cres (west end)
          stops next to these homes

    Checked trash for 2 homes over a 1-week cycle.
    Homes skipped: 1. Served twice: 0. Sent an unsuitable truck: 0.
    Route lines not placed: 1.

    """
  expect files.run("check {paths}") == CommandResult { exit_code: 1, stdout }
}
