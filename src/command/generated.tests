// Both commands are run on generated towns, and compared with a plain model.
import server/scenarios { CommandResult }
import ../main { Files, paths }
import ../worlds/drawn { BusyWorld, World }
import ../worlds/expected
import ../worlds/noise
import ../worlds/pairing
import ../worlds/reported
import ../worlds/written

with scenarios

fn files_of(world: World) -> Files {
  Files {
    town: written.town_file(world),
    addresses: written.address_file(world),
    routes: written.sheet_file(world),
  }
}

// Returns a command's exit code and its lines. A generated town has no mistakes.
fn output_of(command: Str, world: World) -> (Int, List<Text>) {
  result = files_of(world).run("{command} {paths}")
  expect result.stderr == ""
  (result.exit_code, result.stdout.lines().map(line => copy line))
}

test "check finds what a plain model does, and exits accordingly" (world: World) {
  (exit_code, report) = output_of("check", world)
  faults = expected.faults(world)
  unplaced = expected.unplaced(world)
  idle = expected.idle_limits(world)
  idle_owed = expected.idle_owed(world)
  expect reported.faults(world, report) == faults
  expect reported.unplaced(report) == unplaced
  expect reported.idle_limits(report) == idle
  expect reported.idle_owed(report) == idle_owed
  expect exit_code
    == if faults.size + unplaced.size + idle.size + idle_owed.size == 0 { 0 } else { 1 }

  summary = expected.summary(world)
  expect report.last_items(summary.size) == summary
}

test "check --paired joins what a plain model does, and exits as check does" (world: World) {
  (exit_code, report) = output_of("check", world)
  expect output_of("check --paired", world) == (exit_code, pairing.rewrite(world, report))
}

fn expect_models_visits(world: World) {
  (exit_code, listing) = output_of("visits", world)
  expect exit_code == 0
  expect reported.visits(world, listing) == expected.visits(world)
  expect reported.unplaced(listing) == expected.unplaced(world)
  expect reported.idle_limits(listing) == []
  expect reported.idle_owed(listing) == []
}

test "visits lists what a plain model does" (world: World) { expect_models_visits(world) }

test "visits lists what a plain model does in a town with many lines" (busy: BusyWorld) {
  expect_models_visits(busy.world())
}

fn unpunctuated(result: CommandResult) -> CommandResult {
  CommandResult { ..result, stdout: result.stdout.replace(" .", ".").replace(".", "") }
}

test "full stops in a range or after a line change only how it's quoted" (
  world: World,
  stops: [noise.Stops; 7],
) {
  plain = files_of(world)
  stopped = Files {
    ..plain,
    town: noise.with_stops(plain.town, stops),
    routes: noise.with_stops(plain.routes, stops),
  }

  expect unpunctuated(stopped.run("check {paths}")) == unpunctuated(plain.run("check {paths}"))
}

test "the kind of space changes nothing, nor do invisible characters" (world: World, seed: u64) {
  plain = files_of(world)
  spaced = Files {
    ..plain,
    town: noise.with_odd_spaces(plain.town, seed),
    routes: noise.with_odd_spaces(plain.routes, seed),
  }

  expect spaced.run("check {paths}") == plain.run("check {paths}")
}
