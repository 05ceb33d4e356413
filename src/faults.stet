// The four things that can go wrong for a home: `skipped`, `served_twice`, `not_owed` and
// `unsuitable_truck`. Each is given the passes along the home's street, and stands below the terms
// that its claims use.
part faults_visits, faults_proofs

import ./plan { Pass }
import ./schedule { Period, Schedule, Times, Weeks, full_cycle }
import ./sheets { Day }
import ./stretches { HouseNumber }
import ./town { Limit, Promise, Service }
import ./trucks { Truck }

// Passes and limits are given by their positions on the street. Neighbors with equal faults share a
// run, so a fault holds all that the report says of it, and no more.
pub type Fault =
  | skipped(Shortfall)
  | served_twice(allowed: Int, weeks: Weeks, passes: List<Size>)  // `allowed` visits in a week
  | not_owed(passes: List<Size>)
  | unsuitable_truck(breaches: List<Breach>)

pub type Shortfall =
  | no_visits
  | long_wait(due: Period, visited: Weeks)
  | too_few_days(due: Times, weeks: Weeks)

pub data Breach { pass: Size, limit: Size }

// Whether nothing comes for `due` weeks, counting from week `first`.
spec fn waits(
  due: Period,
  passes: [Pass],
  service: Service,
  number: HouseNumber,
  first: Int,
) -> Bool {
  every later in 0..due { visits(passes, service, number, first + later) == 0 }
}

// Whether the home ever gets less than it's promised.
spec fn is_let_down(passes: [Pass], promise: Promise, number: HouseNumber) -> Bool {
  match promise.due {
    :once_in(due) => any first: Size { waits(due, passes, promise.service, number, first) }
    :days_a_week(due) => any week: Int { days_with(1, passes, promise.service, number, week) < due }
    :nothing => false
  }
}

// Whether it names what the home is owed, and just the weeks that have a visit or that fall short.
spec fn is_true_account(
  shortfall: Shortfall,
  passes: [Pass],
  promise: Promise,
  number: HouseNumber,
) -> Bool {
  is_visited = any week: Int { visits(passes, promise.service, number, week) >= 1 }
  match shortfall {
    :no_visits => not is_visited
    :long_wait(due, named) => is_visited and promise.due == :once_in(due) and every week: Int {
      schedule.happens_in(named, week) == (visits(passes, promise.service, number, week) >= 1)
    }
    :too_few_days(due, named) => is_visited
      and promise.due == :days_a_week(due)
      and every week: Int {
        schedule.happens_in(named, week)
          == (days_with(1, passes, promise.service, number, week) < due)
      }
  }
}

pub fn skipped(passes: [Pass], promise: Promise, number: HouseNumber) -> Fault? {
  claim (result is not none) == is_let_down(passes, promise, number)
  claim if result is some(fault) {
    fault is :skipped(shortfall) and is_true_account(shortfall, passes, promise, number)
  }

  visited = weeks_visited(1, :whole_week, passes, promise.service, number)
  shortfall: Shortfall = match promise.due {
    :once_in(due) => {
      proof gaps_are_waits(visited, due, passes, promise.service, number)
      if not schedule.has_gap(visited, due) { return none }
      :long_wait(due, visited)
    }
    :days_a_week(due) => {
      var short: Weeks = [false; full_cycle]
      for week, days in days_with_at_least(1, passes, promise.service, number) {
        short[week] = days < due
      }

      if not short.has(true) { return none }
      :too_few_days(due, short)
    }
    :nothing => return none
  }

  :skipped(if visited.has(true) { shortfall } else { :no_visits })
}

// Whether the home gets a visit too many in one week.
spec fn has_spare(passes: [Pass], promise: Promise, number: HouseNumber, week: Int) -> Bool {
  match promise.due {
    :once_in(_) => visits(passes, promise.service, number, week) >= 2
    :days_a_week(due) => visits(passes, promise.service, number, week) > due
      or days_with(2, passes, promise.service, number, week) > 0
    :nothing => false
  }
}

spec fn clashes(pass: Pass, service: Service, number: HouseNumber, weeks: Weeks) -> Bool {
  any week in 0..full_cycle { weeks[week] and is_visit(pass, service, number, week) }
}

pub fn served_twice(passes: [Pass], promise: Promise, number: HouseNumber) -> Fault? {
  claim (result is not none) == any week: Int { has_spare(passes, promise, number, week) }

  // It names just the weeks that have a spare visit, and the lines that come in those, once each.
  claim if result is some(fault) {
    fault is :served_twice(most, named, _)
      and most == (if promise.due is :days_a_week(due) { due } else { 1 })
      and every week: Int {
        schedule.happens_in(named, week) == has_spare(passes, promise, number, week)
      }
  }

  claim if result is some(:served_twice(_, named, blamed)) {
    blamed == range_list(0, passes.size)
      .filter(at => clashes(passes[at], promise.service, number, named))
  }

  service = promise.service
  allowed: Int = match promise.due {
    :once_in(_) => 1
    :days_a_week(due) => due
    :nothing => return none
  }

  var weeks = weeks_visited(allowed + 1, :whole_week, passes, service, number)
  if allowed > 1 {  // Otherwise two visits on one day are already too many.
    for week, days in days_with_at_least(2, passes, service, number) {
      if days > 0 { weeks[week] = true }
    }
  }

  if not weeks.has(true) { return none }

  var clashing = List<Size>()
  for at, pass in passes {
    if pass.serves(service, number) and pass.line.schedule.comes_in_any(weeks) { clashing.push(at) }
  }

  :served_twice(allowed, weeks, clashing)
}

pub fn not_owed(passes: [Pass], promise: Promise, number: HouseNumber) -> Fault? {
  claim (result is not none)
    == (promise.due == :nothing
      and any week: Int { visits(passes, promise.service, number, week) >= 1 })

  // It names every line that comes, once each.
  claim if result is some(fault) {
    fault is :not_owed(blamed)
      and blamed
        == range_list(0, passes.size).filter(at => is_sent_to(passes[at], promise.service, number))
  }

  if promise.due != :nothing { return none }

  // Every line comes in the week that it starts in.
  prove every pass in passes {
    if is_sent_to(pass, promise.service, number) {
      visits(passes, promise.service, number, pass.line.schedule.start) >= 1
    }
  }

  var coming = List<Size>()
  for at, pass in passes {
    if pass.serves(promise.service, number) { coming.push(at) }
  }

  if coming.is_empty() { return none }
  :not_owed(coming)
}

spec fn is_breach(
  pass: Pass,
  limit: Limit,
  trucks: [Truck],
  service: Service,
  number: HouseNumber,
) -> Bool {
  is_sent_to(pass, service, number)
    and limit.stretch.covers(number)
    and trucks.get(pass.line.route.truck) is some(truck)
    and truck.exceeds(limit.most)
}

pub fn unsuitable_truck(
  passes: [Pass],
  limits: [Limit],
  trucks: [Truck],
  service: Service,
  number: HouseNumber,
) -> Fault? {
  require every pass in passes { pass.line.route.truck < trucks.size }

  claim (result is none) == every pass in passes {
    every limit in limits { not is_breach(pass, limit, trucks, service, number) }
  }

  // It names just the lines and the limits that are at odds.
  claim if result is some(fault) {
    fault is :unsuitable_truck(named) and every breach: Breach {
      named.has(breach)
        == (breach.pass < passes.size
          and breach.limit < limits.size
          and is_breach(passes[breach.pass], limits[breach.limit], trucks, service, number))
    }
  }

  var breaches = List<Breach>()
  for limit_at, limit in limits {
    if not limit.stretch.covers(number) { continue }
    for pass_at, pass in passes {
      if pass.serves(service, number) and trucks[pass.line.route.truck].exceeds(limit.most) {
        breaches.push(Breach { pass: pass_at, limit: limit_at })
      }
    }
  }

  if breaches.is_empty() { return none }
  :unsuitable_truck(breaches)
}
