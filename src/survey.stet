// Applies the rules to every side of every street.
import ./addresses { Frontage }
import ./faults { Fault }
import ./plan { Plan }
import ./runs { Run }
import ./town { Service, Town }

// All that was read from the files.
pub data Survey { town: Town, frontages: List<Frontage>, plan: Plan }

// `frontage` is a position in the survey's frontages.
pub data Finding { frontage: Size, service: Service, run: Run<Fault> }

// Returns the faults by street, then by side, and then by house number.
pub fn Survey.findings(self) -> List<Finding> {
  var found = List<Finding>()
  for at, frontage in @frontages {
    passes = @plan.passes[frontage.street]
    limits = @town.streets[frontage.street].limits
    for promise in @town.promises {
      service = promise.service
      skipped = runs.of(frontage, number => faults.skipped(passes, promise, number))
      twice = runs.of(frontage, number => faults.served_twice(passes, service, number))
      unsuitable = runs.of(
        frontage,
        number => faults.unsuitable_truck(passes, limits, @town.trucks, service, number),
      )
      for run in skipped + twice + unsuitable { found.push(Finding { frontage: at, service, run }) }
    }
  }

  found.sort_by(finding => (finding.frontage, finding.run.first))
  found
}

pub fn Survey.home_count(self) -> Int { @frontages.sum(frontage => frontage.homes.size) }
