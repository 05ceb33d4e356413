// Puts each route line on its street, or says why that can't be done.
import ./names { Name }
import ./sheets { RouteLine }
import ./stretches { HouseNumber, LostEnd, Stretch }
import ./town { Service, Town }

// A route line whose place on its street is known.
pub data Pass { line: RouteLine, stretch: Stretch }

pub fn Pass.reaches(self, number: HouseNumber) -> Bool {
  @stretch.covers(number) and not @line.excepted.has(number)
}

pub fn Pass.serves(self, service: Service, number: HouseNumber) -> Bool {
  @line.route.service == service and @reaches(number)
}

// Streets are given by their positions in the town.
pub type Doubt =
  | ambiguous_street(candidates: List<Size>)
  | unknown_street
  | lost_end(street: Size, lost: LostEnd)

// A route line that serves nobody, since there's no telling which homes it means.
pub data Unplaced { line: RouteLine, doubt: Doubt }

pub data Plan {
  passes: List<List<Pass>>,  // for each street, in the order of the sheets
  unplaced: List<Unplaced>,
}

// Whether the line's name finds this street and no other, and both of its ends are found there.
pub spec fn belongs_on(line: RouteLine, street: Int, town: Town) -> Bool {
  names.find(line.street, town.street_names()) is :one(found)
    and found == street
    and line.range.locate(line.sides, town.streets[found].crossings) succeeds
}

spec fn belongs_nowhere(line: RouteLine, town: Town) -> Bool {
  every street in 0..town.streets.size { not belongs_on(line, street, town) }
}

pub fn make(town: Town, lines: [RouteLine]) -> Plan {
  claim result.passes.size == town.streets.size

  // Each line is placed once, on the street where it belongs, or else raised once.
  claim every street, passes in result.passes {
    passes.map(pass => pass.line) == lines.filter(line => belongs_on(line, street, town))
  }

  claim result.unplaced.map(unplaced => unplaced.line)
    == lines.filter(line => belongs_nowhere(line, town))
  claim result.passes.sum(passes => passes.size) + result.unplaced.size == lines.size

  // A placed line keeps its own sides and range.
  claim every street, passes in result.passes {
    every pass in passes {
      pass.stretch.sides == pass.line.sides
        and pass.stretch == pass.line.range.locate(pass.line.sides, town.streets[street].crossings)
    }
  }

  // A line serves a street only if its name finds that street and no other.
  claim every street, passes in result.passes {
    every pass in passes {
      names.find(pass.line.street, town.street_names()) == :one(street)
    }
  }

  // Every line with an ambiguous street is raised.
  claim every line in lines {
    if names.find(line.street, town.street_names()) is :several(candidates) {
      result.unplaced.has(Unplaced { line, doubt: :ambiguous_street(candidates) })
    }
  }

  street_names = town.street_names()
  var passes = List.filled(town.streets.size, List<Pass>()), unplaced = List<Unplaced>()
  for line in lines {
    match names.find(line.street, street_names) {
      :several(candidates) => unplaced.push(Unplaced { line, doubt: :ambiguous_street(candidates) })
      :nothing => unplaced.push(Unplaced { line, doubt: :unknown_street })
      :one(street) => {
        stretch = line.range.locate(line.sides, town.streets[street].crossings) catch lost {
          unplaced.push(Unplaced { line, doubt: :lost_end(street, lost) })
          continue
        }

        passes[street].push(Pass { line, stretch })
      }
    }
  }

  Plan { passes, unplaced }
}

// Returns the number of weeks after which all of the visits repeat.
pub fn Plan.cycle(self) -> Int {
  claim result >= 1 and every passes in @passes {
    every pass in passes { result % pass.line.schedule.period == 0 }
  }

  var weeks = 1
  for street, passes in @passes {
    invariant every done in @passes[..street] {
      every pass in done { weeks % pass.line.schedule.period == 0 }
    }

    for at, pass in passes {
      invariant weeks is 1 | 2 | 3 | 4 | 6 | 12
      invariant every done in @passes[..street] {
        every earlier in done { weeks % earlier.line.schedule.period == 0 }
      }

      invariant every earlier in passes[..at] { weeks % earlier.line.schedule.period == 0 }

      period = pass.line.schedule.period
      weeks = weeks * period / weeks.gcd(period)
    }
  }

  weeks
}
