// Finds the route lines that might have been meant for a run of skipped homes.
import ./addresses { Frontage }
import ./faults { Fault }
import ./runs { Run }
import ./sheets { RouteLine }
import ./stretches { Stretch }
import ./survey { Survey }
import ./town { Service, Street }
import ./typos

// How a line is connected with the street. A namesake is as Mill Lane is to Mill Street.
pub type Link = placed_here | unplaced | placed_on_namesake

// Where a line would lie if it meant this street. A gap is the number of homes between it and the
// run, since house numbers may jump. A line `leaves_out` a run if it excepts every one of the run's
// homes that its stretch covers.
pub type Reach =
  | covers
  | leaves_out
  | ends_unknown
  | same_side(gap: Int)
  | other_side(gap: Int)
  | nowhere

// `stretch` is none if the line's ends can't be found on this street.
pub data Suspect { line: RouteLine, link: Link, stretch: Stretch? }

pub data Hint { line: RouteLine, link: Link, reach: Reach }

// Returns every line that has some connection with a street. Of two that are otherwise as likely,
// the earlier one is shown first.
pub fn suspects(survey: Survey, street_at: Size) -> List<Suspect> {
  street = survey.town.streets[street_at]
  var found = survey.plan.passes[street_at].map(pass => Suspect {
    line: pass.line,
    link: :placed_here,
    stretch: pass.stretch,
  })

  var doubtful = List<(Int, Suspect)>()
  for unplaced in survey.plan.unplaced {
    slips = typos.between(unplaced.line.street, street.name) else continue
    is_connected = match unplaced.doubt {
      :ambiguous_street(candidates) => candidates.has(street_at)
      :unknown_street => true
      :lost_end(_, _) => slips == 0
    }

    if is_connected {
      doubtful.push((slips, try_on(street, unplaced.line, :unplaced)))
    }
  }

  for (_, suspect) in doubtful.sorted_by(((slips, _)) => slips) { found.push(suspect) }

  for other_at, other in survey.town.streets {
    if other_at == street_at or other.name.parts.core != street.name.parts.core { continue }
    for pass in survey.plan.passes[other_at] {
      found.push(try_on(street, pass.line, :placed_on_namesake))
    }
  }

  found
}

fn try_on(street: Street, line: RouteLine, link: Link) -> Suspect {
  stretch = line.range.locate(line.sides, street.crossings) catch _ {
    return Suspect { line, link, stretch: none }
  }

  Suspect { line, link, stretch }
}

const max_hints = 3

// Returns the likeliest lines first.
pub fn hints(
  suspects: [Suspect],
  service: Service,
  frontage: Frontage,
  run: Run<Fault>,
) -> List<Hint> {
  var ranked = List<(Rank, Size)>()
  for at, suspect in suspects {
    if suspect.line.route.service != service { continue }
    if rank(suspect.link, suspect.reach(frontage, run)) is some(place) { ranked.push((place, at)) }
  }

  ranked.sort()
  ranked.first_items(max_hints).map(((_, at)) => {
    Hint {
      line: suspects[at].line,
      link: suspects[at].link,
      reach: suspects[at].reach(frontage, run),
    }
  })
}

fn Suspect.reach(self, frontage: Frontage, run: Run<Fault>) -> Reach {
  is_same_side = @line.sides.has(frontage.side)
  stretch = @stretch else return if is_same_side { :ends_unknown } else { :nowhere }
  span = stretch.along(frontage.side) else return :nowhere

  // The stretch passes the homes from `start` up to, but not including, `end`.
  start = frontage.homes.partition_point(home => home.number < span.first)
  end = frontage.homes.partition_point(home => home.number <= span.last)
  gap = max(0, max(start - run.last - 1, run.first - end))
  if not is_same_side { return :other_side(gap) }

  (shared_start, shared_end) = (max(start, run.first), min(end, run.last + 1))
  if shared_start >= shared_end { return :same_side(gap) }
  passed = frontage.homes[shared_start..shared_end]
  if passed.all(home => @line.excepted.has(home.number)) { :leaves_out } else { :covers }
}

// A tier, a gap and a tie-breaker, with the likeliest lowest.
type Rank = (Int, Int, Int)

// Returns none for a line that's too far-fetched to show.
fn rank(link: Link, reach: Reach) -> Rank? {
  match (link, reach) {
    (:unplaced, :covers | :leaves_out) => (0, 0, 0)
    (:unplaced, :ends_unknown) => (1, 0, 0)
    (:placed_here, :covers | :leaves_out) => (2, 0, 0)
    (:placed_on_namesake, :covers | :leaves_out) => (4, 0, 0)
    (:placed_on_namesake, _) => none
    (_, :same_side(gap)) => (3, gap, 0)
    (_, :other_side(gap)) => (3, gap, 1)
    (_, :ends_unknown | :nowhere) => (5, 0, 0)
  }
}

pub fn Hint.explain(self) -> Text {
  match (@link, @reach) {
    (:placed_on_namesake, _) => "names a similar street"
    (:unplaced, :covers) => "couldn't be placed, but would cover homes here"
    (:unplaced, _) => "couldn't be placed"
    (:placed_here, :covers) => "comes here, but not often enough"
    (:placed_here, :leaves_out) => "leaves these homes out"
    (:placed_here, :same_side(0)) => "stops next to these homes"
    (:placed_here, :same_side(gap)) => "stops {gap.with_noun("home", "homes")} away"
    (:placed_here, :other_side(0)) => "serves the other side"
    (:placed_here, :other_side(gap)) =>
      "serves the other side, {gap.with_noun("home", "homes")} away"
    (:placed_here, :ends_unknown | :nowhere) => "covers no numbers on this side"
  }
}
