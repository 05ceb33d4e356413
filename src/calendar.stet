// Lists each home's visits, week by week.
import ./plan { Pass }
import ./report
import ./runs
import ./schedule { Schedule }
import ./sheets { Day, RouteLine }
import ./stretches { HouseNumber }
import ./survey { Survey }
import ./town { Service }

// This leaves out which line it came from, so that homes with the same visits share a run.
data Visit { day: Day, service: Service, route: Text, schedule: Schedule }

// Lists one street, or all of them.
pub fn lines(survey: Survey, only_street: Size?) -> List<Text> {
  cycle = survey.plan.cycle()
  var out = report.unplaced_lines(survey.plan.unplaced, survey.town)
  for sides in survey.frontages.chunks_by(frontage => frontage.street) {
    street = sides[0].street
    if only_street is some(wanted) and wanted != street { continue }
    out.push(survey.town.streets[street].name.text)
    for frontage in sides {
      for run in runs.of(frontage, number => some(visits_to(number, survey.plan.passes[street]))) {
        out.push("  {run.describe(frontage)}")
        for week in 0..cycle {
          out.push("    week {week + 1}: {describe_week(run.verdict, week)}")
        }
      }
    }

    out.push("")
  }

  out.push("The visits repeat after {cycle.with_noun("week", "weeks")}.")
  out
}

fn visits_to(number: HouseNumber, passes: [Pass]) -> List<Visit> {
  // Each line that reaches the home is listed once for each of its days, with its own details.
  claim every visit: Visit {
    result.count_of(visit) == passes.count(
      pass => pass.stretch.covers(number)
        and not pass.line.excepted.has(number)
        and pass.line.route.days.has(visit.day)
        and pass.line.route.service == visit.service
        and pass.line.route.name == visit.route
        and pass.line.schedule == visit.schedule
    )
  }

  var visits = List<Visit>()
  for pass in passes {
    if pass.reaches(number) { visits += visits_by(pass.line) }
  }

  visits.sort_by(visit => (Int(visit.day), Int(visit.service), visit.route[..]))
  visits
}

fn visits_by(line: RouteLine) -> List<Visit> {
  claim every visit: Visit {
    result.count_of(visit)
      == if line.route.days.has(visit.day)
          and line.route.service == visit.service
          and line.route.name == visit.route
          and line.schedule == visit.schedule {
            1
          } else {
            0
          }
  }

  route = line.route
  route.days.map(day => Visit {
    day,
    service: route.service,
    route: route.name,
    schedule: line.schedule,
  })
}

fn describe_week(visits: [Visit], week: Int) -> Text {
  coming = visits.filter(visit => visit.schedule.comes_in(week))
  if coming.is_empty() { return "nothing" }
  coming.map(visit => "{visit.service.name} on {visit.day.title} ({visit.route})").join(", ")
}
