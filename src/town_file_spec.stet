// The terms of the reader's claims, which say that no limit is lost. None of this runs.
part of town_file

spec fn is_limit(line: phrases.Line) -> Bool { classify(line.text) is :limit(_) }

spec fn is_street(line: phrases.Line) -> Bool { classify(line.text) is :street(_) }

// The limit that's written at `at`, for the last street that's declared above it.
spec fn limit_at(lines: [phrases.Line], at: Int) -> Written<Measure>? {
  opaque
  line = try lines.get(at)
  street = try Size.of(lines[..at].count(above => is_street(above)) - 1)
  if classify(line.text) is :limit(text) and read_limit(text, street, line) returns written {
    written
  } else {
    none
  }
}

spec fn limit_count(town: Town) -> Int { town.streets.sum(street => street.limits.size) }

spec fn has_limit(town: Town, written: Written<Measure>) -> Bool {
  street = town.streets.get(written.street) else return false
  written.range.locate(written.sides, street.crossings) returns stretch
    and street.limits.has(Limit { most: written.rule, stretch, line: written.line })
}

spec fn gives_limited_sizes(town: Town) -> Bool {
  every street in town.streets {
    every limit in street.limits {
      every truck in town.trucks {
        any size in truck.measures { size.dimension == limit.most.dimension }
      }
    }
  }
}
