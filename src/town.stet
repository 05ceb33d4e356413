// A town: what's collected, the trucks, and each street's crossings, limits and owed lines.
part town_owed

import unicode
import ./names { Name }
import ./phrases
import ./schedule { Due }
import ./stretches { Crossing, HouseNumber, Stretch }
import ./trucks { Measure, Truck }

pub type Service = trash | recycling

pub data Promise { service: Service, due: Due }

pub data Limit { most: Measure, stretch: Stretch, line: phrases.Line }

// A promise that replaces the town's, for the homes along a stretch.
pub data Owed { promise: Promise, stretch: Stretch, line: phrases.Line }

pub data Street {
  name: Name,
  crossings: List<Crossing> = [],
  limits: List<Limit> = [],
  owed: List<Owed> = [],
}

pub data Town { promises: List<Promise> = [], trucks: List<Truck> = [], streets: List<Street> = [] }

pub fn Town.street_names(self) -> List<Name> {
  claim result.size == @streets.size and every at, street in @streets { result[at] == street.name }

  @streets.map(street => street.name)
}

pub fn Town.find_truck(self, name: Str) -> Size? {
  key = unicode.name_key(name)
  @trucks.find_where(truck => unicode.name_key(truck.name) == key)
}

pub fn Town.collects(self, service: Service) -> Bool {
  @promises.any(promise => promise.service == service)
}
