// How the names in one file find the streets and crossings of another.
import server/scenarios { CommandResult }
import ../main { Files, address_list, paths }

with scenarios

test "NW Hwy is Northwest Highway in every file, but E St isn't East Street" {
  town = """
    collect trash every week
    truck Big: 26 t
    street Northwest Highway
      SE Pkwy at 104
    street East Street
    """
  routes = """
    Route 1: trash, Monday, truck Big
      NW Hwy from the start to Southeast Parkway
      Northwest Hwy from SE Parkway to the end
      E St
    """
  addresses = address_list([("NW Hwy", "102"), ("Northwest Highway", "104"), ("East Street", "7")])
  files = Files { town, addresses, routes }
  stdout = """
    Route lines that couldn't be placed, and so serve nobody
      routes.txt:4 (Route 1, Monday): E St
        there's no street called "E St"

    East Street
      odd 7 (1 home): SKIPPED, trash is never collected
        no trash line comes near

    Checked trash for 3 homes over a 1-week cycle.
    Homes skipped: 1. Served twice: 0. Sent an unsuitable truck: 0.
    Route lines not placed: 1.

    """
  expect files.run("check {paths}") == CommandResult { exit_code: 1, stdout }
}
