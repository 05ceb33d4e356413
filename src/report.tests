import ./addresses
import ./sheets
import ./town_file
import ./worlds/drawn { BusyWorld, OwedLine, PatchyWorld, World }
import ./worlds/expected
import ./worlds/pairing
import ./worlds/reported
import ./worlds/written

fn report_on(
  town_text: Str,
  address_text: Str,
  sheet_text: Str,
  is_paired: Bool = false,
) -> List<Text> {
  sample = town_file.read(town_text)
  checked = Survey {
    frontages: addresses.read(address_text, sample.street_names()),
    plan: plan.make(sample, sheets.read("routes.txt", sheet_text, sample)),
    town: sample,
  }

  lines(checked, checked.problems(), is_paired)
}

fn report_of(world: World, is_paired: Bool = false) -> List<Text> {
  report_on(
    written.town_file(world),
    written.address_file(world),
    written.sheet_file(world),
    is_paired,
  )
}

fn expect_models_report(world: World) {
  report = report_of(world)
  expect reported.faults(world, report) == expected.faults(world)
  expect reported.run_count(report) == expected.run_count(world)
  expect reported.idle_limits(report) == expected.idle_limits(world)
  expect reported.idle_owed(report) == expected.idle_owed(world)
  expect report.count(line => line.contains("is ambiguous"))
    == written.route_lines(world).count(line => line.body.written == :ambiguous)
  expect report.count(line => line.contains("no street called"))
    == written.route_lines(world).count(line => line.body.written == :unknown)

  summary = expected.summary(world)
  expect report.last_items(summary.size) == summary
}

test "the report names just the homes, weeks and lines that a plain model does" (world: World) {
  expect_models_report(world)
}

test "the report on a town with many lines names just what a plain model does" (busy: BusyWorld) {
  expect_models_report(busy.world())
}

// A drawn town almost always has a fault.
test "the report on a town with no faults ends as a plain model's does" {
  served = PatchyWorld { lots: [:owed; 12], extras: [] }.world()
  world = World {
    ..served,
    owed_lines: [
      OwedLine { street: 0, is_trash: false, rate: :nothing, scope: :whole_street },
      OwedLine { street: 1, is_trash: false, rate: :nothing, scope: :whole_street },
      OwedLine { street: 1, is_trash: true, rate: :nothing, scope: :whole_street },
    ],
  }

  expect expected.faults(world) == []
  expect_models_report(world)
}

fn expect_models_pairs(world: World) {
  expect report_of(world, is_paired: true) == pairing.rewrite(world, report_of(world))
}

test "the runs that are paired are a plain model's, and no other line changes" (busy: BusyWorld) {
  expect_models_pairs(busy.world())
}

test "a street with many runs that read alike is paired as in a plain model" (patchy: PatchyWorld) {
  expect_models_pairs(patchy.world())
}

test "an ambiguous line is raised with every candidate, even if no home suffers for it" {
  report = report_on(
    "collect trash weekly\ntruck T: 1 t\nstreet Elm St\nstreet Elm Rd\nstreet Elm Walk",
    "number,street\n1,Elm St",
    "R: trash, Monday, truck T\nElm St\nElm",
  )
  expect report[2..] == [
    `    "Elm" is ambiguous: it could be Elm St, Elm Rd or Elm Walk`,
    "",
    "Checked trash for 1 home over a 1-week cycle.",
    "Homes skipped: 0. Served twice: 0. Sent an unsuitable truck: 0.",
    "Route lines not placed: 1.",
  ]
}

const example_town: Str = embed "../example/town.txt"
const example_addresses: Str = embed "../example/addresses.csv"
const example_routes: Str = embed "../example/routes.txt"

type ExampleFile = Int where 0 <= it <= 2

test "a damaged file is refused or checked, with no panic" (
  which: ExampleFile,
  position: u16,
  removed: u8,
  inserted: Text,
) {
  var files: List<Text> = [example_town, example_addresses, example_routes]
  bytes = files[which].bytes
  at = Int(position) % bytes.size
  files[which] =
    concat([bytes[..at], inserted, bytes[min(at + removed, bytes.size)..]]).utf8_lossy()
  _ = report_on(files[0], files[1], files[2]) catch bad {
    expect not bad.mistakes.is_empty()
    return
  }
}

test "the largest house number is handled" {
  most = Int.max_value()
  report = report_on(
    "collect trash weekly\ntruck T: 1 t\nstreet A St\nB St at {most}",
    "number,street\n0,A St\n{most},A St",
    "R: trash, Monday, truck T\nA St from 0 to B St",
  )
  expect report[1] == "  odd {most} (1 home): SKIPPED, trash is never collected"
}
