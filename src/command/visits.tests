// What `visits` prints.
import server/scenarios { CommandResult }
import ../main { Files, address_list, eight_homes, example, paths }

with scenarios

test "a street's visits are listed for each week of the cycle" {
  routes = """
    Green: recycling, Friday, truck Mini, week B
      Cooper Alley from 1 to 3
      Cooper Alley from 4 to 5
    Gray: trash, Monday, truck Mini
      odds on Cooper Alley
    """
  files = Files { ..example, routes }
  stdout = """
    Cooper Alley
      odd 1-5 (3 homes)
        week 1: trash on Monday (Gray)
        week 2: trash on Monday (Gray), recycling on Friday (Green)
      odd 7 (1 home)
        week 1: trash on Monday (Gray)
        week 2: trash on Monday (Gray)
      even 2 (1 home)
        week 1: nothing
        week 2: recycling on Friday (Green)
      even 6 (1 home)
        week 1: nothing
        week 2: nothing

    The visits repeat after 2 weeks.

    """
  expect files.run("visits {paths} --street cooper") == CommandResult { stdout }
}

test "visits lists every street and the lines left out, and doesn't guess" {
  all = example.run("visits {paths}").stdout
  expect all.contains("\"Mill\" is ambiguous")
  expect all.contains(
    "Mill Lane\n  odd 1-3 (2 homes)\n    week 1: recycling on Tuesday (Route 3)\n"
  )
  expect example.run("visits {paths} --street Mill") == CommandResult {
    exit_code: 2,
    stderr: "--street \"Mill\" could be Mill Street or Mill Lane\n",
  }

  expect example.run("visits {paths} --street Elm").exit_code == 2
}

test "visits follows the days and the exceptions" {
  town = """
    collect trash every week
    truck Big: 26 t
    street Mill Street
      the bridge at 106
    """
  routes = """
    Route 1: trash, Friday, Monday and Wednesday, truck Big
      Mill Street from 101 to 108 except 104, 105 and 200, week B
    """
  files = Files { town, addresses: eight_homes, routes }
  stdout = """
    Mill Street
      odd 101-103 (2 homes)
        week 1: nothing
        week 2: trash on Monday (Route 1), trash on Wednesday (Route 1), trash on Friday (Route 1)
      odd 105 (1 home)
        week 1: nothing
        week 2: nothing
      even 102 (1 home)
        week 1: nothing
        week 2: trash on Monday (Route 1), trash on Wednesday (Route 1), trash on Friday (Route 1)
      even 104-104A (2 homes)
        week 1: nothing
        week 2: nothing
      even 106-108 (2 homes)
        week 1: nothing
        week 2: trash on Monday (Route 1), trash on Wednesday (Route 1), trash on Friday (Route 1)

    The visits repeat after 2 weeks.

    """
  expect files.run("visits {paths}") == CommandResult { stdout }
}

test "--street needs a district to tell two streets of one name apart" {
  town = """
    collect trash every week
    collect recycling every third week
    truck Big: 26 t
    street High Street (Docks)
    street High Street (Hill)
    """
  routes = """
    Route 1: trash, Monday, truck Big
      High Street (Docks)
      High Street (Hill)
    Route 2: recycling, Friday, truck Big, every third week starting week 2
      High St (Docks) from 3 to the end
    """
  addresses = address_list([
    ("High St (Docks)", "1"),
    ("High Street (Docks)", "3"),
    ("High Street (Hill)", "2"),
  ])
  files = Files { town, addresses, routes }
  stdout = """
    High Street (Docks)
      odd 1 (1 home)
        week 1: trash on Monday (Route 1)
        week 2: trash on Monday (Route 1)
        week 3: trash on Monday (Route 1)
      odd 3 (1 home)
        week 1: trash on Monday (Route 1)
        week 2: trash on Monday (Route 1), recycling on Friday (Route 2)
        week 3: trash on Monday (Route 1)

    The visits repeat after 3 weeks.

    """
  expect files.run("visits {paths} --street 'High (docks)'") == CommandResult { stdout }

  expect files.run("visits {paths} --street 'High Street'") == CommandResult {
    exit_code: 2,
    stderr: "--street \"High Street\" could be High Street (Docks) or High Street (Hill)\n",
  }
}
