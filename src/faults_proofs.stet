// General rules that follow from the faults' claims, and the lemmas that proofs use.
part of faults

// Whether the home gets what it's promised and no more. If that's less than weekly, one of its
// visits is in week `first`.
spec fn gets_exactly(passes: [Pass], promise: Promise, number: HouseNumber, first: Size) -> Bool {
  service = promise.service
  every week: Int {
    match promise.due {
      :once_in(due) => visits(passes, service, number, week)
        == if (week - first) % due == 0 { 1 } else { 0 }
      :days_a_week(due) => visits(passes, service, number, week) == due
        and days_with(1, passes, service, number, week) == due
      :nothing => visits(passes, service, number, week) == 0
    }
  }
}

// A home that gets just what it's owed is never called skipped, served twice or not owed.
pub proof fn exact_service_is_fine(
  passes: [Pass],
  promise: Promise,
  number: HouseNumber,
  first: Size,
) {
  require gets_exactly(passes, promise, number, first)

  claim skipped(passes, promise, number) is none
  claim served_twice(passes, promise, number) is none
  claim not_owed(passes, promise, number) is none

  // Any `due` weeks in a row have one of the visits.
  if promise.due is :once_in(due) {
    prove every from: Size { not waits(due, passes, promise.service, number, from) } by {
      prove visits(passes, promise.service, number, from + (first - from).floor_mod(due)) == 1
    }
  }

  // With as many days as visits, no day has two.
  prove every week: Int { not has_spare(passes, promise, number, week) } by {
    days_add_up(passes, promise.service, number, week)
  }
}

// A home is reported if one week's visits all fall on too few days, however many lines make them.
pub proof fn too_few_days_are_reported(
  passes: [Pass],
  promise: Promise,
  number: HouseNumber,
  week: Int,
  days: [Day],
) {
  require promise.due is :days_a_week(due) and Day.all.count(day => days.has(day)) < due
  require every pass in passes {
    if is_visit(pass, promise.service, number, week) {
      every day in pass.line.route.days { days.has(day) }
    }
  }

  claim skipped(passes, promise, number) is not none

  prove every day: Day {
    if visits_on(day, passes, promise.service, number, week) >= 1 { days.has(day) }
  }

  prove days_with(1, passes, promise.service, number, week) <= Day.all.count(day => days.has(day))
}

// A week has just the visits of its seven days.
proof fn days_add_up(passes: [Pass], service: Service, number: HouseNumber, week: Int) {
  claim visits(passes, service, number, week)
    == Day.all.sum(day => visits_on(day, passes, service, number, week))

  if passes.last() is some(last) {
    spec earlier = passes[..passes.size - 1]
    spec days = last.line.route.days
    days_add_up(earlier, service, number, week)
    each_is_a_day(days)
    prove every day: Day {
      days.count(other => other == day) == if days.has(day) { 1 } else { 0 }
    }

    prove every day: Day {
      visits_on(day, passes, service, number, week)
        == visits_on(day, earlier, service, number, week)
          + if is_visit(last, service, number, week) {
            days.count(other => other == day)
          } else {
            0
          }
    }
  }
}

proof fn each_is_a_day(days: [Day]) {
  claim days.size == Day.all.sum(day => days.count(other => other == day))

  if days.size > 0 { each_is_a_day(days[..days.size - 1]) }
}

// A home with one line in week A and another in week B is served twice only if a line has several
// days, and skipped only if it's owed several visits a week.
pub proof fn alternating_weeks_are_fine(a: Pass, b: Pass, promise: Promise, number: HouseNumber) {
  require a.line.schedule == Schedule { period: 2, start: 0 }
  require b.line.schedule == Schedule { period: 2, start: 1 }

  claim if a.line.route.days.size == 1 and b.line.route.days.size == 1 {
    served_twice([a, b], promise, number) is none
  }

  claim if a.serves(promise.service, number) and b.serves(promise.service, number) {
    skipped([a, b], promise, number) is none or promise.due is :days_a_week(_)
  }
}

// One cycle's gaps stand for those of all time.
proof fn gaps_are_waits(
  visited: Weeks,
  due: Period,
  passes: [Pass],
  service: Service,
  number: HouseNumber,
) {
  require every week: Int {
    schedule.happens_in(visited, week) == (visits(passes, service, number, week) >= 1)
  }

  claim (any first in 0..full_cycle { schedule.is_gap(visited, first, due) })
    == any first: Size { waits(due, passes, service, number, first) }

  // A home waits just where its visits have a gap, and each gap recurs in the first cycle.
  prove every first: Size {
    waits(due, passes, service, number, first) == schedule.is_gap(visited, first, due)
  }

  prove every first: Size {
    schedule.is_gap(visited, first, due)
      == schedule.is_gap(visited, first.floor_mod(full_cycle), due)
  }
}
