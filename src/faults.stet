// The three things that can go wrong for a home. Each rule is given the passes along its street.
import ./plan { Pass }
import ./schedule { Period, Schedule, Weeks, full_cycle }
import ./stretches { HouseNumber }
import ./town { Limit, Promise, Service }
import ./trucks { Truck }

// Passes and limits are given by their positions on the street. Neighbors with equal faults share a
// run, so a fault holds all that the report says of it, and no more.
pub type Fault =
  | skipped(Shortfall)
  | served_twice(weeks: Weeks, passes: List<Size>)
  | unsuitable_truck(breaches: List<Breach>)

pub type Shortfall = no_visits | long_wait(due: Period, visited: Weeks)

pub data Breach { pass: Size, limit: Size }

spec fn is_sent_to(pass: Pass, service: Service, number: HouseNumber) -> Bool {
  pass.line.route.service == service
    and pass.stretch.covers(number)
    and not pass.line.excepted.has(number)
}

spec fn is_visit(pass: Pass, service: Service, number: HouseNumber, week: Int) -> Bool {
  is_sent_to(pass, service, number)
    and (week - pass.line.schedule.start) % pass.line.schedule.period == 0
}

// How many trucks come for this home's trash, or its recycling, in one week.
spec fn visits(passes: [Pass], service: Service, number: HouseNumber, week: Int) -> Int {
  passes.sum(pass => if is_visit(pass, service, number, week) {
    pass.line.route.days.size
  } else {
    0
  })
}

fn weeks_with_at_least(count: Int, passes: [Pass], service: Service, number: HouseNumber) -> Weeks {
  claim every week: Int {
    schedule.happens_in(result, week) == (visits(passes, service, number, week) >= count)
  }

  // Every period divides the full cycle, so one cycle's weeks stand for all the others.
  prove every week: Int {
    visits(passes, service, number, week)
      == visits(passes, service, number, week.floor_mod(full_cycle))
  }

  var schedules = List<Schedule>()
  for pass in passes {
    if not pass.serves(service, number) { continue }
    for _ in pass.line.route.days { schedules.push(pass.line.schedule) }
  }

  schedule.weeks_with_at_least(count, schedules)
}

// Whether nothing comes for as long as the promise allows, counting from week `first`.
spec fn is_let_down(passes: [Pass], promise: Promise, number: HouseNumber, first: Int) -> Bool {
  every later in 0..promise.due { visits(passes, promise.service, number, first + later) == 0 }
}

// One cycle's gaps stand for those of all time.
proof fn gaps_let_down(visited: Weeks, passes: [Pass], promise: Promise, number: HouseNumber) {
  require every week: Int {
    schedule.happens_in(visited, week) == (visits(passes, promise.service, number, week) >= 1)
  }

  claim (any first in 0..full_cycle { schedule.is_gap(visited, first, promise.due) })
    == any first: Size { is_let_down(passes, promise, number, first) }

  // A home is let down just where its visits have a gap, and each gap recurs in the first cycle.
  prove every first: Size {
    is_let_down(passes, promise, number, first) == schedule.is_gap(visited, first, promise.due)
  }

  prove every first: Size {
    schedule.is_gap(visited, first, promise.due)
      == schedule.is_gap(visited, first.floor_mod(full_cycle), promise.due)
  }
}

// Whether it names what the home is owed, and just the weeks that have a visit.
spec fn is_true_account(
  shortfall: Shortfall,
  passes: [Pass],
  promise: Promise,
  number: HouseNumber,
) -> Bool {
  match shortfall {
    :no_visits => every week: Int { visits(passes, promise.service, number, week) == 0 }
    :long_wait(due, named) => promise.due == due and named.has(true) and every week: Int {
      schedule.happens_in(named, week) == (visits(passes, promise.service, number, week) >= 1)
    }
  }
}

pub fn skipped(passes: [Pass], promise: Promise, number: HouseNumber) -> Fault? {
  claim (result is not none) == any first: Size { is_let_down(passes, promise, number, first) }

  claim if result is some(fault) {
    fault is :skipped(shortfall) and is_true_account(shortfall, passes, promise, number)
  }

  visited = weeks_with_at_least(1, passes, promise.service, number)
  proof gaps_let_down(visited, passes, promise, number)
  if not schedule.has_gap(visited, promise.due) { return none }
  :skipped(if visited.has(true) { :long_wait(promise.due, visited) } else { :no_visits })
}

spec fn clashes(pass: Pass, service: Service, number: HouseNumber, weeks: Weeks) -> Bool {
  any week in 0..full_cycle { weeks[week] and is_visit(pass, service, number, week) }
}

pub fn served_twice(passes: [Pass], service: Service, number: HouseNumber) -> Fault? {
  claim (result is not none) == any week: Int { visits(passes, service, number, week) >= 2 }

  // It names just the weeks that have a second visit, and the lines that come in those, once each.
  claim if result is some(fault) {
    fault is :served_twice(named, _) and every week: Int {
      schedule.happens_in(named, week) == (visits(passes, service, number, week) >= 2)
    }
  }

  claim if result is some(:served_twice(named, blamed)) {
    blamed == range_list(0, passes.size).filter(at => clashes(passes[at], service, number, named))
  }

  weeks = weeks_with_at_least(2, passes, service, number)
  if not weeks.has(true) { return none }

  var clashing = List<Size>()
  for at, pass in passes {
    if pass.serves(service, number) and pass.line.schedule.comes_in_any(weeks) { clashing.push(at) }
  }

  :served_twice(weeks, clashing)
}

// A home with one line in week A and another in week B is never called skipped, and is served twice
// only if one of them would do that alone, by having several days.
pub proof fn alternating_weeks_are_fine(a: Pass, b: Pass, promise: Promise, number: HouseNumber) {
  require a.line.schedule == Schedule { period: 2, start: 0 }
  require b.line.schedule == Schedule { period: 2, start: 1 }

  claim if a.line.route.days.size == 1 and b.line.route.days.size == 1 {
    served_twice([a, b], promise.service, number) is none
  }

  claim if a.serves(promise.service, number) and b.serves(promise.service, number) {
    skipped([a, b], promise, number) is none
  }
}

spec fn is_breach(
  pass: Pass,
  limit: Limit,
  trucks: [Truck],
  service: Service,
  number: HouseNumber,
) -> Bool {
  is_sent_to(pass, service, number)
    and limit.stretch.covers(number)
    and trucks.get(pass.line.route.truck) is some(truck)
    and truck.exceeds(limit.most)
}

pub fn unsuitable_truck(
  passes: [Pass],
  limits: [Limit],
  trucks: [Truck],
  service: Service,
  number: HouseNumber,
) -> Fault? {
  require every pass in passes { pass.line.route.truck < trucks.size }

  claim (result is none) == every pass in passes {
    every limit in limits { not is_breach(pass, limit, trucks, service, number) }
  }

  // It names just the lines and the limits that are at odds.
  claim if result is some(fault) {
    fault is :unsuitable_truck(named) and every breach: Breach {
      named.has(breach)
        == (breach.pass < passes.size
          and breach.limit < limits.size
          and is_breach(passes[breach.pass], limits[breach.limit], trucks, service, number))
    }
  }

  var breaches = List<Breach>()
  for limit_at, limit in limits {
    if not limit.stretch.covers(number) { continue }
    for pass_at, pass in passes {
      if pass.serves(service, number) and trucks[pass.line.route.truck].exceeds(limit.most) {
        breaches.push(Breach { pass: pass_at, limit: limit_at })
      }
    }
  }

  if breaches.is_empty() { return none }
  :unsuitable_truck(breaches)
}
