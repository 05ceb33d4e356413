// A town: what's collected, the trucks, and each street's crossings, limits and owed lines.
import unicode
import ./names { Name }
import ./phrases
import ./schedule { Due }
import ./stretches { Crossing, HouseNumber, Stretch }
import ./trucks { Measure, Truck }

pub type Service = trash | recycling

pub data Promise { service: Service, due: Due }

pub data Limit { most: Measure, stretch: Stretch, line: phrases.Line }

// A promise that replaces the town's, for the homes along a stretch.
pub data Owed { promise: Promise, stretch: Stretch, line: phrases.Line }

pub data Street {
  name: Name,
  crossings: List<Crossing> = [],
  limits: List<Limit> = [],
  owed: List<Owed> = [],
}

pub spec fn Owed.speaks_of(self, service: Service, number: HouseNumber) -> Bool {
  @promise.service == service and @stretch.covers(number)
}

// Whether the owed line at `at` speaks of this home and service, and no later one does.
pub spec fn Street.wins(self, at: Int, service: Service, number: HouseNumber) -> Bool {
  0 <= at < @owed.size
    and @owed[at].speaks_of(service, number)
    and every later in at + 1..@owed.size { not @owed[later].speaks_of(service, number) }
}

// Returns the position of the owed line that wins at a home.
pub fn Street.winner(self, service: Service, number: HouseNumber) -> Size? {
  claim match result {
    some(at) => @wins(at, service, number)
    none => every owed in @owed { not owed.speaks_of(service, number) }
  }

  claim every at in 0..@owed.size {
    if @wins(at, service, number) { result == at }
  }

  @owed.find_last_where(owed => owed.promise.service == service and owed.stretch.covers(number))
}

// Returns what a home is owed of a service, given what the town promises.
pub fn Street.promise_to(self, number: HouseNumber, usual: Promise) -> Promise {
  claim result.service == usual.service
  claim every at, owed in @owed {
    if @wins(at, usual.service, number) { result == owed.promise }
  }

  claim if @owed.all(owed => not owed.speaks_of(usual.service, number)) { result == usual }

  if @winner(usual.service, number) is some(at) { @owed[at].promise } else { usual }
}

pub data Town { promises: List<Promise> = [], trucks: List<Truck> = [], streets: List<Street> = [] }

pub fn Town.street_names(self) -> List<Name> {
  claim result.size == @streets.size and every at, street in @streets { result[at] == street.name }

  @streets.map(street => street.name)
}

pub fn Town.find_truck(self, name: Str) -> Size? {
  key = unicode.name_key(name)
  @trucks.find_where(truck => unicode.name_key(truck.name) == key)
}

pub fn Town.collects(self, service: Service) -> Bool {
  @promises.any(promise => promise.service == service)
}
