// The four things that can go wrong for a home. Each rule is given the passes along its street.
import ./plan { Pass }
import ./schedule { Period, Schedule, Times, Weeks, full_cycle }
import ./sheets { Day }
import ./stretches { HouseNumber }
import ./town { Limit, Promise, Service }
import ./trucks { Truck }

// Passes and limits are given by their positions on the street. Neighbors with equal faults share a
// run, so a fault holds all that the report says of it, and no more.
pub type Fault =
  | skipped(Shortfall)
  | served_twice(allowed: Int, weeks: Weeks, passes: List<Size>)  // `allowed` visits in a week
  | not_owed(passes: List<Size>)
  | unsuitable_truck(breaches: List<Breach>)

pub type Shortfall =
  | no_visits
  | long_wait(due: Period, visited: Weeks)
  | too_few_days(due: Times, weeks: Weeks)

pub data Breach { pass: Size, limit: Size }

spec fn is_sent_to(pass: Pass, service: Service, number: HouseNumber) -> Bool {
  pass.line.route.service == service
    and pass.stretch.covers(number)
    and not pass.line.excepted.has(number)
}

spec fn is_visit(pass: Pass, service: Service, number: HouseNumber, week: Int) -> Bool {
  is_sent_to(pass, service, number)
    and (week - pass.line.schedule.start) % pass.line.schedule.period == 0
}

// How many trucks come for this home's trash, or its recycling, in one week.
spec fn visits(passes: [Pass], service: Service, number: HouseNumber, week: Int) -> Int {
  passes.sum(pass => {
    if is_visit(pass, service, number, week) { pass.line.route.days.size } else { 0 }
  })
}

// How many of them come on one day of that week.
spec fn visits_on(
  day: Day,
  passes: [Pass],
  service: Service,
  number: HouseNumber,
  week: Int,
) -> Int {
  passes.count(pass => is_visit(pass, service, number, week) and pass.line.route.days.has(day))
}

// The part of each week in which visits are counted.
type During = whole_week | day(Day)

spec fn visits_during(
  during: During,
  passes: [Pass],
  service: Service,
  number: HouseNumber,
  week: Int,
) -> Int {
  match during {
    :whole_week => visits(passes, service, number, week)
    :day(day) => visits_on(day, passes, service, number, week)
  }
}

// Returns the weeks in which the home has at least `count` visits during that part of the week.
fn weeks_visited(
  count: Int,
  during: During,
  passes: [Pass],
  service: Service,
  number: HouseNumber,
) -> Weeks {
  claim every week: Int {
    schedule.happens_in(result, week)
      == (visits_during(during, passes, service, number, week) >= count)
  }

  // Every period divides the full cycle, so one cycle's weeks stand for all the others.
  prove every week: Int {
    visits_during(during, passes, service, number, week)
      == visits_during(during, passes, service, number, week.floor_mod(full_cycle))
  }

  var schedules = List<Schedule>()
  for at, pass in passes {
    invariant every week in 0..full_cycle {
      schedule.visits_in(schedules, week)
        == visits_during(during, passes[..at], service, number, week)
    }

    if not pass.serves(service, number) { continue }
    days = pass.line.route.days
    match during {
      :whole_week => schedules.grow_by(days.size, pass.line.schedule)
      :day(day) => if days.has(day) { schedules.push(pass.line.schedule) }
    }
  }

  schedule.weeks_with_at_least(count, schedules)
}

// How many days of one week have at least `count` visits.
spec fn days_with(
  count: Int,
  passes: [Pass],
  service: Service,
  number: HouseNumber,
  week: Int,
) -> Int {
  Day.all.count(day => visits_on(day, passes, service, number, week) >= count)
}

// Returns how many days have at least `count` visits, for each week of the full cycle.
fn days_with_at_least(
  count: Int,
  passes: [Pass],
  service: Service,
  number: HouseNumber,
) -> [Int; full_cycle] {
  claim every week: Int {
    result[week.floor_mod(full_cycle)] == days_with(count, passes, service, number, week)
  }

  var days = [0; full_cycle]
  for at, day in Day.all {
    invariant every week: Int {
      days[week.floor_mod(full_cycle)]
        == Day.all[..at].count(done => visits_on(done, passes, service, number, week) >= count)
    }

    for week, has_enough in weeks_visited(count, :day(day), passes, service, number) {
      if has_enough { days[week] += 1 }
    }
  }

  days
}

// Whether nothing comes for `due` weeks, counting from week `first`.
spec fn waits(
  due: Period,
  passes: [Pass],
  service: Service,
  number: HouseNumber,
  first: Int,
) -> Bool {
  every later in 0..due { visits(passes, service, number, first + later) == 0 }
}

// Whether the home ever gets less than it's promised.
spec fn is_let_down(passes: [Pass], promise: Promise, number: HouseNumber) -> Bool {
  match promise.due {
    :once_in(due) => any first: Size { waits(due, passes, promise.service, number, first) }
    :days_a_week(due) => any week: Int { days_with(1, passes, promise.service, number, week) < due }
    :nothing => false
  }
}

// One cycle's gaps stand for those of all time.
proof fn gaps_are_waits(
  visited: Weeks,
  due: Period,
  passes: [Pass],
  service: Service,
  number: HouseNumber,
) {
  require every week: Int {
    schedule.happens_in(visited, week) == (visits(passes, service, number, week) >= 1)
  }

  claim (any first in 0..full_cycle { schedule.is_gap(visited, first, due) })
    == any first: Size { waits(due, passes, service, number, first) }

  // A home waits just where its visits have a gap, and each gap recurs in the first cycle.
  prove every first: Size {
    waits(due, passes, service, number, first) == schedule.is_gap(visited, first, due)
  }

  prove every first: Size {
    schedule.is_gap(visited, first, due)
      == schedule.is_gap(visited, first.floor_mod(full_cycle), due)
  }
}

// Whether it names what the home is owed, and just the weeks that have a visit or that fall short.
spec fn is_true_account(
  shortfall: Shortfall,
  passes: [Pass],
  promise: Promise,
  number: HouseNumber,
) -> Bool {
  is_visited = any week: Int { visits(passes, promise.service, number, week) >= 1 }
  match shortfall {
    :no_visits => not is_visited
    :long_wait(due, named) => is_visited and promise.due == :once_in(due) and every week: Int {
      schedule.happens_in(named, week) == (visits(passes, promise.service, number, week) >= 1)
    }
    :too_few_days(due, named) => is_visited
      and promise.due == :days_a_week(due)
      and every week: Int {
        schedule.happens_in(named, week)
          == (days_with(1, passes, promise.service, number, week) < due)
      }
  }
}

pub fn skipped(passes: [Pass], promise: Promise, number: HouseNumber) -> Fault? {
  claim (result is not none) == is_let_down(passes, promise, number)
  claim if result is some(fault) {
    fault is :skipped(shortfall) and is_true_account(shortfall, passes, promise, number)
  }

  visited = weeks_visited(1, :whole_week, passes, promise.service, number)
  shortfall: Shortfall = match promise.due {
    :once_in(due) => {
      proof gaps_are_waits(visited, due, passes, promise.service, number)
      if not schedule.has_gap(visited, due) { return none }
      :long_wait(due, visited)
    }
    :days_a_week(due) => {
      var short: Weeks = [false; full_cycle]
      for week, days in days_with_at_least(1, passes, promise.service, number) {
        short[week] = days < due
      }

      if not short.has(true) { return none }
      :too_few_days(due, short)
    }
    :nothing => return none
  }

  :skipped(if visited.has(true) { shortfall } else { :no_visits })
}

// Whether the home gets a visit too many in one week.
spec fn has_spare(passes: [Pass], promise: Promise, number: HouseNumber, week: Int) -> Bool {
  match promise.due {
    :once_in(_) => visits(passes, promise.service, number, week) >= 2
    :days_a_week(due) => visits(passes, promise.service, number, week) > due
      or days_with(2, passes, promise.service, number, week) > 0
    :nothing => false
  }
}

spec fn clashes(pass: Pass, service: Service, number: HouseNumber, weeks: Weeks) -> Bool {
  any week in 0..full_cycle { weeks[week] and is_visit(pass, service, number, week) }
}

pub fn served_twice(passes: [Pass], promise: Promise, number: HouseNumber) -> Fault? {
  claim (result is not none) == any week: Int { has_spare(passes, promise, number, week) }

  // It names just the weeks that have a spare visit, and the lines that come in those, once each.
  claim if result is some(fault) {
    fault is :served_twice(most, named, _)
      and most == (if promise.due is :days_a_week(due) { due } else { 1 })
      and every week: Int {
        schedule.happens_in(named, week) == has_spare(passes, promise, number, week)
      }
  }

  claim if result is some(:served_twice(_, named, blamed)) {
    blamed == range_list(0, passes.size)
      .filter(at => clashes(passes[at], promise.service, number, named))
  }

  service = promise.service
  allowed: Int = match promise.due {
    :once_in(_) => 1
    :days_a_week(due) => due
    :nothing => return none
  }

  var weeks = weeks_visited(allowed + 1, :whole_week, passes, service, number)
  if allowed > 1 {  // Otherwise two visits on one day are already too many.
    for week, days in days_with_at_least(2, passes, service, number) {
      if days > 0 { weeks[week] = true }
    }
  }

  if not weeks.has(true) { return none }

  var clashing = List<Size>()
  for at, pass in passes {
    if pass.serves(service, number) and pass.line.schedule.comes_in_any(weeks) { clashing.push(at) }
  }

  :served_twice(allowed, weeks, clashing)
}

pub fn not_owed(passes: [Pass], promise: Promise, number: HouseNumber) -> Fault? {
  claim (result is not none)
    == (promise.due == :nothing
      and any week: Int { visits(passes, promise.service, number, week) >= 1 })

  // It names every line that comes, once each.
  claim if result is some(fault) {
    fault is :not_owed(blamed)
      and blamed
        == range_list(0, passes.size).filter(at => is_sent_to(passes[at], promise.service, number))
  }

  if promise.due != :nothing { return none }

  // Every line comes in the week that it starts in.
  prove every pass in passes {
    if is_sent_to(pass, promise.service, number) {
      visits(passes, promise.service, number, pass.line.schedule.start) >= 1
    }
  }

  var coming = List<Size>()
  for at, pass in passes {
    if pass.serves(promise.service, number) { coming.push(at) }
  }

  if coming.is_empty() { return none }
  :not_owed(coming)
}

// Whether the home gets what it's promised and no more. If that's less than weekly, one of its
// visits is in week `first`.
spec fn gets_exactly(passes: [Pass], promise: Promise, number: HouseNumber, first: Size) -> Bool {
  service = promise.service
  every week: Int {
    match promise.due {
      :once_in(due) => visits(passes, service, number, week)
        == if (week - first) % due == 0 { 1 } else { 0 }
      :days_a_week(due) => visits(passes, service, number, week) == due
        and days_with(1, passes, service, number, week) == due
      :nothing => visits(passes, service, number, week) == 0
    }
  }
}

// A home that gets just what it's owed is never called skipped, served twice or not owed.
pub proof fn exact_service_is_fine(
  passes: [Pass],
  promise: Promise,
  number: HouseNumber,
  first: Size,
) {
  require gets_exactly(passes, promise, number, first)

  claim skipped(passes, promise, number) is none
  claim served_twice(passes, promise, number) is none
  claim not_owed(passes, promise, number) is none

  // Any `due` weeks in a row have one of the visits.
  if promise.due is :once_in(due) {
    prove every from: Size { not waits(due, passes, promise.service, number, from) } by {
      prove visits(passes, promise.service, number, from + (first - from).floor_mod(due)) == 1
    }
  }

  // With as many days as visits, no day has two.
  prove every week: Int { not has_spare(passes, promise, number, week) } by {
    days_add_up(passes, promise.service, number, week)
  }
}

// A home is reported if one week's visits all fall on too few days, however many lines make them.
pub proof fn too_few_days_are_reported(
  passes: [Pass],
  promise: Promise,
  number: HouseNumber,
  week: Int,
  days: [Day],
) {
  require promise.due is :days_a_week(due) and Day.all.count(day => days.has(day)) < due
  require every pass in passes {
    if is_visit(pass, promise.service, number, week) {
      every day in pass.line.route.days { days.has(day) }
    }
  }

  claim skipped(passes, promise, number) is not none

  prove every day: Day {
    if visits_on(day, passes, promise.service, number, week) >= 1 { days.has(day) }
  }

  prove days_with(1, passes, promise.service, number, week) <= Day.all.count(day => days.has(day))
}

// A week has just the visits of its seven days.
proof fn days_add_up(passes: [Pass], service: Service, number: HouseNumber, week: Int) {
  claim visits(passes, service, number, week)
    == Day.all.sum(day => visits_on(day, passes, service, number, week))

  if passes.last() is some(last) {
    spec earlier = passes[..passes.size - 1]
    spec days = last.line.route.days
    days_add_up(earlier, service, number, week)
    each_is_a_day(days)
    prove every day: Day {
      days.count(other => other == day) == if days.has(day) { 1 } else { 0 }
    }

    prove every day: Day {
      visits_on(day, passes, service, number, week)
        == visits_on(day, earlier, service, number, week)
          + if is_visit(last, service, number, week) {
            days.count(other => other == day)
          } else {
            0
          }
    }
  }
}

proof fn each_is_a_day(days: [Day]) {
  claim days.size == Day.all.sum(day => days.count(other => other == day))

  if days.size > 0 { each_is_a_day(days[..days.size - 1]) }
}

// A home with one line in week A and another in week B is served twice only if a line has several
// days, and skipped only if it's owed several visits a week.
pub proof fn alternating_weeks_are_fine(a: Pass, b: Pass, promise: Promise, number: HouseNumber) {
  require a.line.schedule == Schedule { period: 2, start: 0 }
  require b.line.schedule == Schedule { period: 2, start: 1 }

  claim if a.line.route.days.size == 1 and b.line.route.days.size == 1 {
    served_twice([a, b], promise, number) is none
  }

  claim if a.serves(promise.service, number) and b.serves(promise.service, number) {
    skipped([a, b], promise, number) is none or promise.due is :days_a_week(_)
  }
}

spec fn is_breach(
  pass: Pass,
  limit: Limit,
  trucks: [Truck],
  service: Service,
  number: HouseNumber,
) -> Bool {
  is_sent_to(pass, service, number)
    and limit.stretch.covers(number)
    and trucks.get(pass.line.route.truck) is some(truck)
    and truck.exceeds(limit.most)
}

pub fn unsuitable_truck(
  passes: [Pass],
  limits: [Limit],
  trucks: [Truck],
  service: Service,
  number: HouseNumber,
) -> Fault? {
  require every pass in passes { pass.line.route.truck < trucks.size }

  claim (result is none) == every pass in passes {
    every limit in limits { not is_breach(pass, limit, trucks, service, number) }
  }

  // It names just the lines and the limits that are at odds.
  claim if result is some(fault) {
    fault is :unsuitable_truck(named) and every breach: Breach {
      named.has(breach)
        == (breach.pass < passes.size
          and breach.limit < limits.size
          and is_breach(passes[breach.pass], limits[breach.limit], trucks, service, number))
    }
  }

  var breaches = List<Breach>()
  for limit_at, limit in limits {
    if not limit.stretch.covers(number) { continue }
    for pass_at, pass in passes {
      if pass.serves(service, number) and trucks[pass.line.route.truck].exceeds(limit.most) {
        breaches.push(Breach { pass: pass_at, limit: limit_at })
      }
    }
  }

  if breaches.is_empty() { return none }
  :unsuitable_truck(breaches)
}
