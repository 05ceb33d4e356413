// Both commands are run on generated towns, and compared with a plain model.
import server/scenarios { CommandResult }
import ../main { Files, paths }
import ../worlds { BusyWorld, World }

with scenarios

fn files_of(world: World) -> Files {
  Files { town: world.town_file(), addresses: world.address_file(), routes: world.sheet_file() }
}

// Returns a command's exit code and its lines. A generated town has no mistakes.
fn output_of(command: Str, world: World) -> (Int, List<Text>) {
  result = files_of(world).run("{command} {paths}")
  expect result.stderr == ""
  (result.exit_code, result.stdout.lines().map(line => copy line))
}

test "check finds what a plain model does, and exits accordingly" (world: World) {
  (exit_code, report) = output_of("check", world)
  faults = world.expected_faults()
  unplaced = world.expected_unplaced()
  idle = world.expected_idle_limits()
  idle_owed = world.expected_idle_owed()
  expect world.reported_faults(report) == faults
  expect worlds.reported_unplaced(report) == unplaced
  expect worlds.reported_idle_limits(report) == idle
  expect worlds.reported_idle_owed(report) == idle_owed
  expect exit_code
    == if faults.size + unplaced.size + idle.size + idle_owed.size == 0 { 0 } else { 1 }

  summary = world.expected_summary()
  expect report.last_items(summary.size) == summary
}

test "check --paired joins what a plain model does, and exits as check does" (world: World) {
  (exit_code, report) = output_of("check", world)
  expect output_of("check --paired", world) == (exit_code, world.expected_paired(report))
}

fn expect_models_visits(world: World) {
  (exit_code, listing) = output_of("visits", world)
  expect exit_code == 0
  expect world.reported_visits(listing) == world.expected_visits()
  expect worlds.reported_unplaced(listing) == world.expected_unplaced()
  expect worlds.reported_idle_limits(listing) == []
  expect worlds.reported_idle_owed(listing) == []
}

test "visits lists what a plain model does" (world: World) { expect_models_visits(world) }

test "visits lists what a plain model does in a town with many lines" (busy: BusyWorld) {
  expect_models_visits(busy.world())
}

fn unpunctuated(result: CommandResult) -> CommandResult {
  CommandResult { ..result, stdout: result.stdout.replace(" .", ".").replace(".", "") }
}

test "full stops in a range or after a line change only how it's quoted" (
  world: World,
  stops: [worlds.Stops; 7],
) {
  plain = files_of(world)
  stopped = Files {
    ..plain,
    town: worlds.with_stops(plain.town, stops),
    routes: worlds.with_stops(plain.routes, stops),
  }

  expect unpunctuated(stopped.run("check {paths}")) == unpunctuated(plain.run("check {paths}"))
}

test "the kind of space changes nothing, nor do invisible characters" (world: World, seed: u64) {
  plain = files_of(world)
  spaced = Files {
    ..plain,
    town: worlds.with_odd_spaces(plain.town, seed),
    routes: worlds.with_odd_spaces(plain.routes, seed),
  }

  expect spaced.run("check {paths}") == plain.run("check {paths}")
}
