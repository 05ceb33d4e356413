import ./sheets
import ./town_file

fn sample() -> town.Town {
  town_file.read("""
    collect trash weekly
    collect recycling every other week
    truck Big: 26 t, 2.5 m wide
    truck Mini: 7.5 t, 2 m wide
    street Mill Street
      limit 7.5 t from 11 to 20
      limit 2 m wide on the odd side from 15 to 30
    """)
}

// Each line is given with its route's service and truck.
fn passes_of(lines: [(Str, Str)]) -> List<Pass> {
  sheet = lines.map(((route, line)) => "R: Monday, {route}\n{line}").join("\n")
  plan.make(sample(), sheets.read("sheet", sheet, sample())).passes[0]
}

fn trash_in(weeks: [Str]) -> List<Pass> {
  lines = weeks.map(phrase => "Mill Street, {phrase}")
  passes_of(lines.map(line => ("trash, truck Mini", line[..])))
}

const weekly = Promise { service: :trash, due: :once_in(1) }

fn is_skipped(weeks: [Str], due: schedule.Period) -> Bool {
  skipped(trash_in(weeks), Promise { service: :trash, due: :once_in(due) }, 1) is not none
}

test "a home is skipped if it ever waits longer than it's promised" {
  expect is_skipped([], 4)
  expect is_skipped(["week A"], 1)
  expect not is_skipped(["week A"], 2)
  expect not is_skipped(["week A", "week B"], 1)

  // That's as many visits as every other week gives, but with two weeks in a row missed.
  expect is_skipped(["every fourth week", "every fourth week starting week 2"], 2)
}

test "only visits in the same week are duplicates" {
  expect served_twice(trash_in(["week A", "week B"]), weekly, 1) is none
  expect served_twice(trash_in(["week B", "every fourth week"]), weekly, 1) is none
  expect served_twice(trash_in(["week A", "week B", "every 4 weeks starting week 4"]), weekly, 1)
      is some(:served_twice(1, weeks, clashing))
    and schedule.describe_weeks(weeks) == "in week 4 of every 4"
    and clashing == [1, 2]
}

// Returns whether a home is skipped, and whether it's served twice, by routes with these days.
fn judge_days(times: Times, routes: [Str]) -> (Bool, Bool) {
  sheet = routes.map(days => "R: trash, truck Mini, {days}\nMill Street").join("\n")
  passes = plan.make(sample(), sheets.read("sheet", sheet, sample())).passes[0]
  promise = Promise { service: :trash, due: :days_a_week(times) }
  (skipped(passes, promise, 1) is not none, served_twice(passes, promise, 1) is not none)
}

test "several visits a week have to be on just that many different days, in every week" {
  expect judge_days(2, ["Monday and Thursday"]) == (false, false)
  expect judge_days(2, ["Monday", "Thursday, week A", "Friday, week B"]) == (false, false)
  expect judge_days(2, ["Monday and Friday, week A", "Monday and Friday, week B"]) == (false, false)
  expect judge_days(2, ["Monday", "Thursday, week A"]) == (true, false)
  expect judge_days(2, ["Monday, Wednesday and Friday"]) == (false, true)
  expect judge_days(2, ["Monday", "Monday"]) == (true, true)

  weekdays: Str = "Monday, Tuesday, Wednesday, Thursday and Friday"
  expect judge_days(7, [weekdays, "Saturday and Sunday"]) == (false, false)
  expect judge_days(7, [weekdays, "Sunday"]) == (true, false)
  expect judge_days(7, ["Sunday", "Sunday, every third week"]) == (true, true)
}

test "services and sides don't affect each other" {
  passes = passes_of([
    ("trash, truck Mini", "odd numbers on Mill Street"),
    ("recycling, truck Mini", "Mill Street"),
  ])
  expect served_twice(passes, Promise { ..weekly, service: each(Service.all) }, each(1, 2)) is none
  expect skipped(passes, weekly, 1) is none
  expect skipped(passes, weekly, 2) is not none
}

fn limits_broken(truck: Str, number: HouseNumber) -> List<Size> {
  passes = passes_of([("trash, truck {truck}", "Mill Street")])
  fault = unsuitable_truck(passes, sample().streets[0].limits, sample().trucks, :trash, number)
  if fault is some(:unsuitable_truck(breaches)) { breaches.map(breach => breach.limit) } else { [] }
}

test "a truck is held to each limit that covers the home" {
  expect limits_broken("Big", each(10, 22, 31)) == []
  expect limits_broken("Big", each(11, 20)) == [0]
  expect limits_broken("Big", 15) == [0, 1]
  expect limits_broken("Big", 21) == [1]
  expect limits_broken("Mini", 15) == []
}
