// Writes what was found, for the person who keeps the route sheets.
import ./addresses { Frontage }
import ./faults { Breach, Fault, Shortfall }
import ./names { Name }
import ./nearest { Suspect }
import ./pairs { Entry }
import ./phrases
import ./plan { Pass, Unplaced }
import ./schedule { Weeks }
import ./sheets { RouteLine }
import ./survey { Finding, Problems, Survey }
import ./town { Service, Street, Town }
import ./typos

pub fn lines(survey: Survey, problems: Problems, is_paired: Bool) -> List<Text> {
  var out = unplaced_lines(problems.unplaced, survey.town) + idle_lines(problems, survey.town)
  for on_street in problems.findings.chunks_by(
    finding => survey.frontages[finding.frontage].street
  ) {
    street = survey.frontages[on_street[0].frontage].street
    suspects = nearest.suspects(survey, street)
    out.push(survey.town.streets[street].name.text)
    entries = on_street.map(finding => describe(finding, suspects, survey))
    out += entry_lines(entries, survey.frontages, is_paired)
    out.push("")
  }

  out + summary(survey, problems)
}

pub fn unplaced_lines(all_unplaced: [Unplaced], town: Town) -> List<Text> {
  if all_unplaced.is_empty() { return [] }

  street_names = town.street_names()
  var out: List<Text> = ["Route lines that couldn't be placed, and so serve nobody"]
  for unplaced in all_unplaced {
    out.push("  {cite(unplaced.line)}")
    out.push("    {explain_doubt(unplaced, street_names)}")
  }

  out.push("")
  out
}

fn idle_lines(problems: Problems, town: Town) -> List<Text> {
  limits = problems.idle_limits.map(idle => {
    street = town.streets[idle.street]
    cite_town_line(street, street.limits[idle.at].line)
  })

  owed = problems.idle_owed.map(idle => {
    street = town.streets[idle.street]
    cite_town_line(street, street.owed[idle.at].line)
  })

  section("Limits that cover no listed home, and so stop no truck", limits)
    + section("Owed lines that apply to no listed home", owed)
}

fn section(heading: Str, entries: [Text]) -> List<Text> {
  if entries.is_empty() { return [] }

  var out: List<Text> = [heading]
  for entry in entries { out.push("  {entry}") }
  out.push("")
  out
}

fn cite_town_line(street: Street, line: phrases.Line) -> Text {
  "{street.name.text} (town file, line {line.number}): {line.text}"
}

fn cite(line: RouteLine) -> Text {
  assumed = if line.is_start_assumed { ", assumed to start in week 1" } else { "" }
  days = phrases.list(line.route.days.map(day => copy day.title), "and")
  "{line.source} ({line.route.name}, {days}{assumed}): {line.text}"
}

fn explain_doubt(unplaced: Unplaced, street_names: [Name]) -> Text {
  written = unplaced.line.street.text
  match unplaced.doubt {
    :ambiguous_street(candidates) => {
      choices = phrases.either(candidates.map(street => street_names[street].text))
      "\"{written}\" is ambiguous: it could be {choices}"
    }
    :unknown_street => {
      similar = typos.similar(unplaced.line.street, street_names)
      guess = if similar.is_empty() {
        ""
      } else {
        "; perhaps {phrases.either(similar.first_items(3))}"
      }

      "there's no street called \"{written}\"{guess}"
    }
    :lost_end(street, lost) => lost.explain(street_names[street])
  }
}

// A pair stands where its odd run would.
fn entry_lines(entries: [Entry], frontages: [Frontage], is_paired: Bool) -> List<Text> {
  found = if is_paired { pairs.find(entries, frontages) } else { [] }
  blocks = Map.of(found, pair => (pair.odd, pair.block))
  paired_evens = Set.of(found.map(pair => pair.even))

  var out = List<Text>()
  for at, entry in entries {
    if paired_evens.has(at) { continue }
    homes =
      blocks.get(at)?.describe() else entry.finding.run.describe(frontages[entry.finding.frontage])
    out.push("  {homes}: {entry.problem}")
    for detail in entry.details { out.push("    {detail}") }
  }

  out
}

fn describe(finding: Finding, suspects: [Suspect], survey: Survey) -> Entry {
  frontage = survey.frontages[finding.frontage]
  street = survey.town.streets[frontage.street]
  passes = survey.plan.passes[frontage.street]
  (problem, details) = match finding.run.verdict {
    :skipped(shortfall) => (
      "SKIPPED, {finding.service.name} {describe_shortfall(shortfall)}",
      describe_hints(finding, suspects, frontage),
    )
    :served_twice(allowed, weeks, clashing) => (
      "SERVED TWICE, {finding.service.name} {describe_excess(allowed, weeks)}",
      clashing.map(at => cite(passes[at].line)),
    )
    :not_owed(coming) =>
      ("NOT OWED, {finding.service.name} is collected", coming.map(at => cite(passes[at].line)))
    :unsuitable_truck(breaches) => (
      "UNSUITABLE TRUCK for {finding.service.name}",
      describe_breaches(breaches, passes, street, survey.town),
    )
  }

  Entry { finding, problem, details }
}

fn describe_shortfall(shortfall: Shortfall) -> Text {
  match shortfall {
    :no_visits => "is never collected"
    :long_wait(due, visited) =>
      "is due {schedule.describe_period(due)} but comes only {schedule.describe_weeks(visited)}"
    :too_few_days(due, weeks) =>
      "is due {schedule.describe_times(due)} but falls short {schedule.describe_weeks(weeks)}"
  }
}

fn describe_excess(allowed: Int, weeks: Weeks) -> Text {
  when = schedule.describe_weeks(weeks)
  if allowed == 1 { return "comes more than once {when}" }
  "is due {schedule.describe_times(allowed)} but has a spare visit {when}"
}

fn describe_hints(finding: Finding, suspects: [Suspect], frontage: Frontage) -> List<Text> {
  hints = nearest.hints(suspects, finding.service, frontage, finding.run)
  if hints.is_empty() { return ["no {finding.service.name} line comes near"] }
  hints.flat_map(hint => [cite(hint.line), "  {hint.explain()}"])
}

fn describe_breaches(breaches: [Breach], passes: [Pass], street: Street, town: Town) -> List<Text> {
  var out = List<Text>()
  for by_pass in breaches.sorted_by(breach => breach.pass).chunks_by(breach => breach.pass) {
    line = passes[by_pass[0].pass].line
    truck = town.trucks[line.route.truck]
    out.push(cite(line))
    for breach in by_pass {
      limit = street.limits[breach.limit]
      size = truck.measure(limit.most.dimension) else panic("it's over the limit in that dimension")
      out.push(
        "  truck {truck.name} is {size.text}, but the limit is {limit.most.text}"
          + " (town file, line {limit.line.number})"
      )
    }
  }

  out
}

fn summary(survey: Survey, problems: Problems) -> List<Text> {
  services = survey.town.promises.map(promise => promise.service.name).join(" and ")
  homes = survey.home_count().with_noun("home", "homes")
  checked = "Checked {services} for {homes} over a {survey.plan.cycle()}-week cycle."
  if problems.is_empty() { return [checked, "No faults."] }

  findings = problems.findings
  skipped = count_homes(findings, fault => fault is :skipped(_)).with_commas()
  twice = count_homes(findings, fault => fault is :served_twice(_, _, _)).with_commas()
  unsuitable = count_homes(findings, fault => fault is :unsuitable_truck(_)).with_commas()
  var out: List<Text> = [
    checked,
    "Homes skipped: {skipped}. Served twice: {twice}. Sent an unsuitable truck: {unsuitable}.",
  ]
  not_owed = count_homes(findings, fault => fault is :not_owed(_))
  if not_owed > 0 {
    out.push("Homes served but not owed: {not_owed.with_commas()}.")
  }

  out.push("Route lines not placed: {problems.unplaced.size.with_commas()}.")
  if not problems.idle_limits.is_empty() {
    out.push("Limits that cover no home: {problems.idle_limits.size.with_commas()}.")
  }

  if not problems.idle_owed.is_empty() {
    out.push("Owed lines that apply to no home: {problems.idle_owed.size.with_commas()}.")
  }

  out
}

// A home counts once, even if it has the fault for both trash and recycling.
fn count_homes(findings: [Finding], is_counted: fn(Fault) -> Bool) -> Int {
  var homes = Set<(Size, Size)>()
  for finding in findings {
    if not is_counted(finding.run.verdict) { continue }
    for home in finding.run.first..=finding.run.last { _ = homes.add((finding.frontage, home)) }
  }

  homes.size
}
