// What `check --paired` prints.
import server/scenarios { CommandResult }
import ../main { Files, address_list, paths }

with scenarios

test "a fault on both sides is one entry with --paired, and two without" {
  town = """
    collect trash every week
    truck Packer: 2.5 m wide
    street Mill Street
    """
  routes = """
    Route 1: trash, Monday, truck Packer
      Mill Street from the start to 15
      Mill Street from 11 to the end
    """
  addresses = address_list([("Mill Street", "9 10 11 12 14 15 16 17")])
  files = Files { town, addresses, routes }
  stdout = """
    Mill Street
      both sides 11-15 (4 homes): SERVED TWICE, trash comes more than once every week
        routes.txt:2 (Route 1, Monday): Mill Street from the start to 15
        routes.txt:3 (Route 1, Monday): Mill Street from 11 to the end

    Checked trash for 8 homes over a 1-week cycle.
    Homes skipped: 0. Served twice: 4. Sent an unsuitable truck: 0.
    Route lines not placed: 0.

    """
  expect files.run("check {paths} --paired") == CommandResult { exit_code: 1, stdout }

  unpaired = """
    Mill Street
      odd 11-15 (2 homes): SERVED TWICE, trash comes more than once every week
        routes.txt:2 (Route 1, Monday): Mill Street from the start to 15
        routes.txt:3 (Route 1, Monday): Mill Street from 11 to the end
      even 12-14 (2 homes): SERVED TWICE, trash comes more than once every week
        routes.txt:2 (Route 1, Monday): Mill Street from the start to 15
        routes.txt:3 (Route 1, Monday): Mill Street from 11 to the end

    Checked trash for 8 homes over a 1-week cycle.
    Homes skipped: 0. Served twice: 4. Sent an unsuitable truck: 0.
    Route lines not placed: 0.

    """
  expect files.run("check {paths}") == CommandResult { exit_code: 1, stdout: unpaired }
}

test "--paired may come first, and a pair keeps its letters and counts its flats" {
  town = """
    collect trash every week
    truck Packer: 2.5 m wide
    street Cooper Alley
    """
  routes = """
    Route 1: trash, Monday, truck Packer
      Coper Alley
    """
  addresses = address_list([("Cooper Alley", "7 8 8 9 10 10A")])
  files = Files { town, addresses, routes }
  stdout = """
    Route lines that couldn't be placed, and so serve nobody
      routes.txt:2 (Route 1, Monday): Coper Alley
        there's no street called "Coper Alley"; perhaps Cooper Alley

    Cooper Alley
      both sides 7-10A (6 homes): SKIPPED, trash is never collected
        routes.txt:2 (Route 1, Monday): Coper Alley
          couldn't be placed, but would cover homes here

    Checked trash for 6 homes over a 1-week cycle.
    Homes skipped: 6. Served twice: 0. Sent an unsuitable truck: 0.
    Route lines not placed: 1.

    """
  expect files.run("check --paired {paths}") == CommandResult { exit_code: 1, stdout }
}

test "a pair stands where its odd run would, among the runs that aren't paired" {
  town = """
    collect trash every week
    truck Packer: 2.5 m wide
    street Mill Street
      owed no trash at 1
      owed no trash at 4
      owed no trash from 7 to 8
      limit 2.2 m wide from 10 to the end
    """
  routes = """
    Route 1: trash, Monday, truck Packer
      Mill Street
    """
  addresses = address_list([("Mill Street", "1 2 3 4 5 6 7 8 9 10 11 12 13")])
  files = Files { town, addresses, routes }
  stdout = """
    Mill Street
      odd 1 (1 home): NOT OWED, trash is collected
        routes.txt:2 (Route 1, Monday): Mill Street
      both sides 7-8 (2 homes): NOT OWED, trash is collected
        routes.txt:2 (Route 1, Monday): Mill Street
      both sides 10-13 (4 homes): UNSUITABLE TRUCK for trash
        routes.txt:2 (Route 1, Monday): Mill Street
          truck Packer is 2.5 m wide, but the limit is 2.2 m wide (town file, line 7)
      even 4 (1 home): NOT OWED, trash is collected
        routes.txt:2 (Route 1, Monday): Mill Street

    Checked trash for 13 homes over a 1-week cycle.
    Homes skipped: 0. Served twice: 0. Sent an unsuitable truck: 4.
    Homes served but not owed: 4.
    Route lines not placed: 0.

    """
  expect files.run("check {paths} --paired") == CommandResult { exit_code: 1, stdout }
}

test "runs that quote different lines aren't paired" {
  town = """
    collect trash every week
    collect recycling every week
    truck Packer: 2.5 m wide
    street Mill Street
      limit 2.2 m wide
    """
  routes = """
    Route 1: trash, Monday, truck Packer
      odd numbers on Mill Street
      even numbers on Mill Street
    """
  addresses = address_list([("Mill Street", "1 2 3 4")])
  files = Files { town, addresses, routes }
  stdout = """
    Mill Street
      odd 1-3 (2 homes): UNSUITABLE TRUCK for trash
        routes.txt:2 (Route 1, Monday): odd numbers on Mill Street
          truck Packer is 2.5 m wide, but the limit is 2.2 m wide (town file, line 5)
      both sides 1-4 (4 homes): SKIPPED, recycling is never collected
        no recycling line comes near
      even 2-4 (2 homes): UNSUITABLE TRUCK for trash
        routes.txt:3 (Route 1, Monday): even numbers on Mill Street
          truck Packer is 2.5 m wide, but the limit is 2.2 m wide (town file, line 5)

    Checked trash and recycling for 4 homes over a 1-week cycle.
    Homes skipped: 4. Served twice: 0. Sent an unsuitable truck: 4.
    Route lines not placed: 0.

    """
  expect files.run("check {paths} --paired") == CommandResult { exit_code: 1, stdout }
}

test "runs with different suggestions, far apart or on different streets aren't paired" {
  town = """
    collect trash every week
    truck Packer: 2.5 m wide
    street Mill Street
    street Oak Lane
    street Elm Road
    street Ash Road
    """
  routes = """
    Route 1: trash, Monday, truck Packer
      Mill Street from 1 to 3 except 3
    """
  addresses = address_list([
    ("Mill Street", "1 2 3 4"),
    ("Oak Lane", "1 3 6 8"),
    ("Elm Road", "1 3"),
    ("Ash Road", "2 4"),
  ])
  files = Files { town, addresses, routes }
  stdout = """
    Mill Street
      odd 3 (1 home): SKIPPED, trash is never collected
        routes.txt:2 (Route 1, Monday): Mill Street from 1 to 3 except 3
          leaves these homes out
      even 4 (1 home): SKIPPED, trash is never collected
        routes.txt:2 (Route 1, Monday): Mill Street from 1 to 3 except 3
          stops next to these homes

    Oak Lane
      odd 1-3 (2 homes): SKIPPED, trash is never collected
        no trash line comes near
      even 6-8 (2 homes): SKIPPED, trash is never collected
        no trash line comes near

    Elm Road
      odd 1-3 (2 homes): SKIPPED, trash is never collected
        no trash line comes near

    Ash Road
      even 2-4 (2 homes): SKIPPED, trash is never collected
        no trash line comes near

    Checked trash for 12 homes over a 1-week cycle.
    Homes skipped: 10. Served twice: 0. Sent an unsuitable truck: 0.
    Route lines not placed: 0.

    """
  expect files.run("check {paths} --paired") == CommandResult { exit_code: 1, stdout }
}

test "runs aren't paired if the entry would blame a home that has no fault" {
  town = """
    collect trash every week
    truck Packer: 2.5 m wide
    street Mill Street
      limit 2.2 m wide
    """
  routes = "Route 1: trash, Monday, truck Packer\nMill Street except {each(2, 3, 4, 5, 6)}"
  addresses = address_list([("Mill Street", "1 2 3 4 5 6 7")])
  files = Files { town, addresses, routes }
  unpaired = files.run("check {paths}")
  expect unpaired.stdout.contains("Sent an unsuitable truck: 6.")
  expect files.run("check {paths} --paired") == unpaired
}

test "--paired leaves a clean report alone, and visits refuses it" {
  town = """
    collect trash every week
    truck Packer: 2.5 m wide
    street Mill Street
    """
  routes = """
    Route 1: trash, Monday, truck Packer
      Mill Street
    """
  addresses = address_list([("Mill Street", "1 2")])
  files = Files { town, addresses, routes }
  stdout = """
    Checked trash for 2 homes over a 1-week cycle.
    No faults.

    """
  expect files.run("check {paths} --paired") == CommandResult { stdout }

  result = files.run("visits {paths} --paired")
  expect result.exit_code == 2 and result.stdout == "" and result.stderr.contains("unknown")
}
