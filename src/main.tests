// These tests run the real main on a simulated machine.
import server/scenarios { CommandResult, run_command, start_command, write_file }

const example_town: Str = embed "../example/town.txt"
const example_addresses: Str = embed "../example/addresses.csv"
const example_routes: Str = embed "../example/routes.txt"
const example_report: Str = embed "../example/report.txt"

const files: Str = "town.txt addresses.csv routes.txt"

fn with_example(scene: fn()) {
  scenarios.run(
    main,
    autostart: false,
    files: [
      ("town.txt", example_town),
      ("addresses.csv", example_addresses),
      ("routes.txt", example_routes),
    ],
    scene,
  )
}

test "the example's faults are reported" with scenarios {
  with_example(() => {
    expect run_command("check {files}") == CommandResult { exit_code: 1, stdout: example_report }
  })
}

test "sheets are checked together, and alternating weeks make up a weekly service" with scenarios {
  with_example(() => {
    write_file("town.txt", "collect trash weekly\ntruck T: 9 t\nstreet Oak Road")
    write_file("addresses.csv", "number,street\n1,Oak Road")
    write_file("routes.txt", "A: trash, Monday, truck T, week A\nOak Road")
    write_file("more.txt", "B: trash, Monday, truck T, week B\nOak Road")
    expect run_command("check {files} more.txt")
      == CommandResult { stdout: "Checked trash for 1 home over a 2-week cycle.\nNo faults.\n" }

    // A line that can't be placed is a fault even when no home suffers for it.
    write_file("stray.txt", "C: trash, Monday, truck T\nElm \u{1b}[2JRoad")
    result = run_command("check {files} more.txt stray.txt")
    expect result.exit_code == 1 and result.stdout.contains("called \"Elm \u{fffd}[2JRoad\"")
  })
}

test "mistakes in the files are listed together, and nothing is reported" with scenarios {
  with_example(() => {
    write_file("addresses.csv", "number,street\n1,Elm Road")
    write_file("routes.txt", "R: trash, Monday, truck Huge")
    stderr = """
      addresses.csv:2: "Elm Road" isn't a street in the town file
      routes.txt:1: the town file has no truck Huge
      lost.txt: no such file or folder

      """
    expect run_command("check {files} lost.txt") == CommandResult { exit_code: 2, stderr }
  })
}

test "a check needs a sheet" with scenarios {
  with_example(() => {
    expect run_command("check town.txt addresses.csv").exit_code == 2
  })
}

test "a reader that goes away ends the tool with 141" with scenarios {
  with_example(() => {
    process = start_command("check {files}")
    process.close_output()
    expect process.wait_for_exit(1m) == 141
  })
}
