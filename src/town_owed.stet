// What a home is owed: the last owed line that covers it wins, or else the town's promise.
part of town

pub spec fn Owed.speaks_of(self, service: Service, number: HouseNumber) -> Bool {
  @promise.service == service and @stretch.covers(number)
}

// Whether the owed line at `at` speaks of this home and service, and no later one does.
pub spec fn Street.wins(self, at: Int, service: Service, number: HouseNumber) -> Bool {
  0 <= at < @owed.size
    and @owed[at].speaks_of(service, number)
    and every later in at + 1..@owed.size { not @owed[later].speaks_of(service, number) }
}

// Returns the position of the owed line that wins at a home.
pub fn Street.winner(self, service: Service, number: HouseNumber) -> Size? {
  claim match result {
    some(at) => @wins(at, service, number)
    none => every owed in @owed { not owed.speaks_of(service, number) }
  }

  claim every at in 0..@owed.size {
    if @wins(at, service, number) { result == at }
  }

  @owed.find_last_where(owed => owed.promise.service == service and owed.stretch.covers(number))
}

// Returns what a home is owed of a service, given what the town promises.
pub fn Street.promise_to(self, number: HouseNumber, usual: Promise) -> Promise {
  claim result.service == usual.service
  claim every at, owed in @owed {
    if @wins(at, usual.service, number) { result == owed.promise }
  }

  claim if @owed.all(owed => not owed.speaks_of(usual.service, number)) { result == usual }

  if @winner(usual.service, number) is some(at) { @owed[at].promise } else { usual }
}
