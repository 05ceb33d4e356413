// Applies the rules to every side of every street.
import ./addresses { Frontage, Home }
import ./faults { Fault }
import ./plan { Plan, Unplaced }
import ./runs { Run }
import ./stretches { HouseNumber }
import ./town { Promise, Service, Street, Town }

// All that was read from the files.
pub data Survey { town: Town, frontages: List<Frontage>, plan: Plan }

// `frontage` is a position in the survey's frontages.
pub data Finding { frontage: Size, service: Service, run: Run<Fault> }

// A limit or an owed line that does nothing for any of its street's homes. `street` is a position
// in the town's streets, and `at` is one in that street's limits, or in its owed lines.
pub data IdleLine { street: Size, at: Size }

// All that `check` reports, in the report's order.
pub data Problems {
  unplaced: [Unplaced],
  idle_limits: List<IdleLine>,
  idle_owed: List<IdleLine>,
  findings: List<Finding>,
}

pub fn Problems.is_empty(self) -> Bool {
  @unplaced.is_empty()
    and @idle_limits.is_empty()
    and @idle_owed.is_empty()
    and @findings.is_empty()
}

pub fn Survey.problems(self) -> Problems {
  Problems {
    unplaced: @plan.unplaced,
    idle_limits: @idle_limits(),
    idle_owed: @idle_owed(),
    findings: @findings(),
  }
}

// Whether the rules give this very fault for a home, by its own street's passes, limits and owed
// lines. `promise` is the town's.
spec fn Survey.has_fault(
  self,
  street: Size,
  promise: Promise,
  number: HouseNumber,
  fault: Fault,
) -> Bool {
  opaque
  passes = @plan.passes.get(street) else return false
  here = @town.streets.get(street) else return false
  owed = here.promise_to(number, promise)
  match fault {
    :skipped(_) => faults.skipped(passes, owed, number) == some(fault)
    :served_twice(_, _, _) => faults.served_twice(passes, owed, number) == some(fault)
    :not_owed(_) => faults.not_owed(passes, owed, number) == some(fault)
    :unsuitable_truck(_) => passes.all(pass => pass.line.route.truck < @town.trucks.size)
      and faults.unsuitable_truck(passes, here.limits, @town.trucks, promise.service, number)
        == some(fault)
  }
}

// An owed line changes no fault of another service, or of a home that it doesn't cover. Here the
// two surveys differ on one street, by the owed line at `at`.
pub proof fn owed_line_is_confined(
  before: Survey,
  after: Survey,
  street: Size,
  at: Size,
  promise: Promise,
  number: HouseNumber,
  fault: Fault,
) {
  require before.plan == after.plan, before.town.trucks == after.town.trucks
  require before.town.streets.get(street) is some(was)
    and after.town.streets.get(street) is some(now)
    and was.limits == now.limits
    and at < now.owed.size
    and was.owed == now.owed[..at] + now.owed[at + 1..]
    and not now.owed[at].speaks_of(promise.service, number)

  claim before.has_fault(street, promise, number, fault)
    == after.has_fault(street, promise, number, fault)
}

// Returns the faults by street, then by side, and then by house number.
fn Survey.findings(self) -> List<Finding> {
  // Every fault of every home is in a run, for each service that's promised.
  claim every at, frontage in @frontages {
    every promise in @town.promises {
      every home in frontage.homes {
        every fault: Fault {
          if @has_fault(frontage.street, promise, home.number, fault) {
            any finding in result {
              finding.frontage == at
                and finding.service == promise.service
                and finding.run.verdict == fault
                and runs.includes(finding.run, frontage, home.number)
            }
          }
        }
      }
    }
  }

  // Every home in a run has the run's fault.
  claim every finding in result {
    @frontages.get(finding.frontage) is some(frontage) and any promise in @town.promises {
      promise.service == finding.service and @is_true_of_all(finding.run, frontage, promise)
    }
  }

  var found = List<Finding>()
  for at, frontage in @frontages {
    for promise in @town.promises {
      for run in @fault_runs(frontage, promise) {
        found.push(Finding { frontage: at, service: promise.service, run })
      }
    }
  }

  found.sort_by(finding => (finding.frontage, finding.run.first))
  found
}

spec fn Survey.is_true_of_all(self, run: Run<Fault>, frontage: Frontage, promise: Promise) -> Bool {
  run.first <= run.last < frontage.homes.size and every home in frontage.homes {
    if runs.includes(run, frontage, home.number) {
      @has_fault(frontage.street, promise, home.number, run.verdict)
    }
  }
}

spec fn holds(found: [Run<Fault>], frontage: Frontage, number: Int, fault: Fault) -> Bool {
  any run in found {
    run.verdict == fault and runs.includes(run, frontage, number)
  }
}

fn Survey.fault_runs(self, frontage: Frontage, promise: Promise) -> List<Run<Fault>> {
  claim every home in frontage.homes {
    every fault: Fault {
      if @has_fault(frontage.street, promise, home.number, fault) {
        holds(result, frontage, home.number, fault)
      }
    }
  }

  claim every run in result { @is_true_of_all(run, frontage, promise) }

  passes = @plan.passes[frontage.street]
  street = @town.streets[frontage.street]
  service = promise.service
  skipped =
    runs.of(frontage, number => faults.skipped(passes, street.promise_to(number, promise), number))
  twice = runs.of(
    frontage,
    number => faults.served_twice(passes, street.promise_to(number, promise), number),
  )
  not_owed =
    runs.of(frontage, number => faults.not_owed(passes, street.promise_to(number, promise), number))
  unsuitable = runs.of(
    frontage,
    number => faults.unsuitable_truck(passes, street.limits, @town.trucks, service, number),
  )

  skipped + twice + not_owed + unsuitable
}

spec fn Survey.has_homes_on(self, street: Int) -> Bool {
  any frontage in @frontages { frontage.street == street and frontage.homes.size > 0 }
}

// Whether the street has listed homes, and its limit at `at` covers none of them.
pub spec fn Survey.is_idle_limit(self, street: Int, at: Int) -> Bool {
  here = @town.streets.get(street) else return false
  limit = here.limits.get(at) else return false
  @has_homes_on(street) and every frontage in @frontages {
    if frontage.street == street {
      every home in frontage.homes { not limit.stretch.covers(home.number) }
    }
  }
}

// Returns them in the order of the town file.
fn Survey.idle_limits(self) -> List<IdleLine> {
  claim every idle: IdleLine { result.has(idle) == @is_idle_limit(idle.street, idle.at) }

  var found = List<IdleLine>()
  for street_at, street in @town.streets {
    invariant every idle in found { @is_idle_limit(idle.street, idle.at) }

    if street.limits.is_empty() { continue }  // This saves a search for its homes.
    homes = @homes_on(street_at)
    if homes.is_empty() { continue }
    for at, limit in street.limits {
      if not homes.any(home => limit.stretch.covers(home.number)) {
        found.push(IdleLine { street: street_at, at })
      }
    }
  }

  found
}

// Whether the street has listed homes, and its owed line at `at` wins at none of them.
pub spec fn Survey.is_idle_owed(self, street: Int, at: Int) -> Bool {
  here = @town.streets.get(street) else return false
  service = here.owed.get(at)?.promise.service else return false
  @has_homes_on(street) and every frontage in @frontages {
    if frontage.street == street {
      every home in frontage.homes { not here.wins(at, service, home.number) }
    }
  }
}

// Returns them in the order of the town file.
fn Survey.idle_owed(self) -> List<IdleLine> {
  claim every idle: IdleLine { result.has(idle) == @is_idle_owed(idle.street, idle.at) }

  var found = List<IdleLine>()
  for street_at, street in @town.streets {
    invariant every idle in found { @is_idle_owed(idle.street, idle.at) }

    if street.owed.is_empty() { continue }  // This saves a search for its homes.
    homes = @homes_on(street_at)
    if homes.is_empty() { continue }
    winners = winners_among(homes, street)
    for at in 0..street.owed.size {
      if not winners.has(at) { found.push(IdleLine { street: street_at, at }) }
    }
  }

  found
}

// Returns the positions of the owed lines that win at some home.
fn winners_among(homes: [Home], street: Street) -> Set<Size> {
  claim every at, owed in street.owed {
    result.has(at) == any home in homes { street.wins(at, owed.promise.service, home.number) }
  }

  var winners = Set<Size>()
  for service in Service.all {
    winners.extend(homes.filter_map(home => street.winner(service, home.number)))
  }

  winners
}

fn Survey.homes_on(self, street: Size) -> List<Home> {
  @frontages.filter(frontage => frontage.street == street).flat_map(frontage => frontage.homes)
}

pub fn Survey.home_count(self) -> Int { @frontages.sum(frontage => frontage.homes.size) }
