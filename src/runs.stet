// Gathers neighboring homes that get the same verdict into runs.
import ./addresses { Frontage }
import ./stretches { HouseNumber }

// `first` and `last` are positions in a Frontage's homes.
pub data Run<T> { first: Size, last: Size, verdict: T }

// Whether someone who reads the run's first and last numbers would take it to include `number`.
pub spec fn includes<T>(run: Run<T>, frontage: Frontage, number: Int) -> Bool {
  run.first <= run.last < frontage.homes.size
    and frontage.homes[run.first].number <= number <= frontage.homes[run.last].number
}

// `judge` returns none for a home that isn't affected.
pub fn of<T: Equal + Copy>(frontage: Frontage, judge: pure fn(HouseNumber) -> T?) -> List<Run<T>> {
  claim every run in result { run.first <= run.last < frontage.homes.size }

  // The runs contain every affected address, and no unaffected one.
  claim every home in frontage.homes {
    if judge(home.number) is not none {
      any run in result { includes(run, frontage, home.number) }
    }
  }

  claim every run in result {
    every home in frontage.homes {
      if includes(run, frontage, home.number) { judge(home.number) == some(run.verdict) }
    }
  }

  // They're in order, don't overlap, and no two of them could be joined.
  claim every i in 1..result.size {
    result[i - 1].last + 1 < result[i].first
      or (result[i - 1].last + 1 == result[i].first and result[i - 1].verdict != result[i].verdict)
  }

  var runs = List<Run<T>>()
  for at, home in frontage.homes {
    verdict = judge(home.number) else continue
    if runs.last() is some(run) and run.last + 1 == at and run.verdict == verdict {
      runs[runs.size - 1].last = at
    } else {
      runs.push(Run { first: at, last: at, verdict })
    }
  }

  runs
}

pub fn Run.size(self) -> Int { @last - @first + 1 }

// Returns text such as "odd 101-139 (20 homes)".
pub fn Run.describe(self, frontage: Frontage) -> Text {
  first = frontage.homes[@first].label()
  last = frontage.homes[@last].label()
  numbers = if first == last { first } else { "{first}-{last}" }
  "{frontage.side.name} {numbers} ({@size().with_noun("home", "homes")})"
}
