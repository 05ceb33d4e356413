const week_a = Schedule { period: 2, start: 0 }
const week_b = Schedule { period: 2, start: 1 }

fn visited(schedules: [Schedule]) -> Weeks { weeks_with_at_least(1, schedules) }

test "phrases about weeks are read" {
  expect read_timing("Weekly") == Timing { period: 1 }
  expect read_timing("every  other week") == Timing { period: 2 }
  expect read_timing("week A") == Timing { period: 2, start: 0 }
  expect read_timing("Week B") == Timing { period: 2, start: 1 }
  expect read_timing("every 3 weeks starting week 3") == Timing { period: 3, start: 2 }
  expect read_timing("every fourth week") == Timing { period: 4 }
}

test "a period is described in words that read back as that period" (period: Period) {
  expect read_timing(describe_period(period)) == Timing { period }
}

test "a home can be due up to seven visits a week, which isn't a choice of weeks for a route" {
  expect read_due("Every other week") == :once_in(2)
  expect read_due("Twice a week") == :days_a_week(2)
  expect read_due("3 times a week") == :days_a_week(3)
  expect read_due("7 times a week") == :days_a_week(7)
  expect read_due("{each(0, 1, 2, 8)} times a week") is none
  expect read_due(each("week A", "twice a week starting week 1")) is none
  expect read_timing("twice a week") is none
}

test "a phrase that isn't a choice of weeks is refused" {
  phrase = each(
    "",
    "monthly",
    "every 0 weeks",
    "every other week starting week 0",
    "every other week starting week 3",
    "every other week starting week two",
  )
  expect read_timing(phrase) is none
}

test "a timing with no week of its own starts when its route does" {
  expect Timing { period: 2 }.within(weekly) == week_a
  expect Timing { period: 2 }.within(week_b) == week_b
  expect Timing { period: 4 }.within(week_b) == Schedule { period: 4, start: 1 }
  expect Timing { period: 1 }.within(week_b) == weekly
  expect Timing { period: 2, start: 0 }.within(week_b) == week_a
}

test "alternating weeks never meet, and leave no gap" {
  expect not weeks_with_at_least(2, [week_a, week_b]).has(true)
  expect not has_gap(visited([week_a, week_b]), 1)
}

test "a gap may run across the end of the cycle" {
  var weeks: Weeks = [true; full_cycle]
  weeks[0] = false
  expect not has_gap(weeks, 2)
  weeks[11] = false
  expect has_gap(weeks, 2)
  expect not has_gap(weeks, 3)
}

test "weeks are described by their shortest pattern" {
  expect describe_weeks(visited([week_a, week_b])) == "every week"
  expect describe_weeks(visited([week_b])) == "in week 2 of every 2"
  expect describe_weeks(visited([week_a, Schedule { period: 4, start: 1 }]))
    == "in weeks 1, 2, 3 of every 4"
  expect describe_weeks(weeks_with_at_least(2, [week_a, Schedule { period: 3, start: 1 }]))
    == "in week 5 of every 6"
}
