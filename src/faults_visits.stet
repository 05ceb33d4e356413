// Counts the visits that a home gets, week by week and day by day.
part of faults

spec fn is_sent_to(pass: Pass, service: Service, number: HouseNumber) -> Bool {
  pass.line.route.service == service
    and pass.stretch.covers(number)
    and not pass.line.excepted.has(number)
}

spec fn is_visit(pass: Pass, service: Service, number: HouseNumber, week: Int) -> Bool {
  is_sent_to(pass, service, number)
    and (week - pass.line.schedule.start) % pass.line.schedule.period == 0
}

// How many trucks come for this home's trash, or its recycling, in one week.
spec fn visits(passes: [Pass], service: Service, number: HouseNumber, week: Int) -> Int {
  passes.sum(pass => {
    if is_visit(pass, service, number, week) { pass.line.route.days.size } else { 0 }
  })
}

// How many of them come on one day of that week.
spec fn visits_on(
  day: Day,
  passes: [Pass],
  service: Service,
  number: HouseNumber,
  week: Int,
) -> Int {
  passes.count(pass => is_visit(pass, service, number, week) and pass.line.route.days.has(day))
}

// The part of each week in which visits are counted.
type During = whole_week | day(Day)

spec fn visits_during(
  during: During,
  passes: [Pass],
  service: Service,
  number: HouseNumber,
  week: Int,
) -> Int {
  match during {
    :whole_week => visits(passes, service, number, week)
    :day(day) => visits_on(day, passes, service, number, week)
  }
}

// Returns the weeks in which the home has at least `count` visits during that part of the week. It
// runs several times for each home, and inlining lets each caller drop the match on `during`.
inline fn weeks_visited(
  count: Int,
  during: During,
  passes: [Pass],
  service: Service,
  number: HouseNumber,
) -> Weeks {
  claim every week: Int {
    schedule.happens_in(result, week)
      == (visits_during(during, passes, service, number, week) >= count)
  }

  // Every period divides the full cycle, so one cycle's weeks stand for all the others.
  prove every week: Int {
    visits_during(during, passes, service, number, week)
      == visits_during(during, passes, service, number, week.floor_mod(full_cycle))
  }

  var schedules = List<Schedule>()
  for at, pass in passes {
    invariant every week in 0..full_cycle {
      schedule.visits_in(schedules, week)
        == visits_during(during, passes[..at], service, number, week)
    }

    if not pass.serves(service, number) { continue }
    days = pass.line.route.days
    match during {
      :whole_week => schedules.grow_by(days.size, pass.line.schedule)
      :day(day) => if days.has(day) { schedules.push(pass.line.schedule) }
    }
  }

  schedule.weeks_with_at_least(count, schedules)
}

// How many days of one week have at least `count` visits.
spec fn days_with(
  count: Int,
  passes: [Pass],
  service: Service,
  number: HouseNumber,
  week: Int,
) -> Int {
  Day.all.count(day => visits_on(day, passes, service, number, week) >= count)
}

// Returns how many days have at least `count` visits, for each week of the full cycle.
fn days_with_at_least(
  count: Int,
  passes: [Pass],
  service: Service,
  number: HouseNumber,
) -> [Int; full_cycle] {
  claim every week: Int {
    result[week.floor_mod(full_cycle)] == days_with(count, passes, service, number, week)
  }

  var days = [0; full_cycle]
  for at, day in Day.all {
    invariant every week: Int {
      days[week.floor_mod(full_cycle)]
        == Day.all[..at].count(done => visits_on(done, passes, service, number, week) >= count)
    }

    for week, has_enough in weeks_visited(count, :day(day), passes, service, number) {
      if has_enough { days[week] += 1 }
    }
  }

  days
}
