// A plain model of --paired, which works on the text of a report.
import ./drawn { World }
import ./reported { homes_in, is_run, runs_in }

// Rewrites a report as --paired should, by trying every odd run with every even one.
pub fn rewrite(world: World, report: [Text]) -> List<Text> {
  entries = runs_in(report)
  var headings: List<Text?> = entries.map(((_, run, _)) => some(run))
  for odd, (street, odd_run, odd_below) in entries {
    for even, (even_street, even_run, even_below) in entries {
      if not (odd_run.starts_with("  odd ") and even_run.starts_with("  even ")) { continue }
      fault = odd_run.cut(':').1 else panic("a run has a fault")
      if even_street != street or even_run.cut(':').1 != fault or even_below != odd_below {
        continue
      }

      block = world.both_sides(street, odd_run, even_run) else continue
      expect headings[odd] == odd_run and headings[even] == even_run  // No run has two partners.
      headings[odd] = "  {block}:{fault}"
      headings[even] = none
    }
  }

  var paired = List<Text>(), runs_seen = 0, is_dropped = false
  for line in report {
    if is_run(line) {
      if headings[runs_seen] is some(heading) { paired.push(heading) }
      is_dropped = headings[runs_seen] is none
      runs_seen += 1
    } else if not (is_dropped and line.starts_with("    ")) {
      paired.push(line)
    }
  }

  paired
}

// Returns text such as "both sides 1-4 (4 homes)", if the runs face each other and someone who read
// it would take it to mean just their homes.
fn World.both_sides(self, street: Int, odd_run: Str, even_run: Str) -> Text? {
  (odd, even) = (homes_in(self, street, odd_run), homes_in(self, street, even_run))
  (odd_from, odd_to) = (odd[0].number, odd[odd.size - 1].number)
  (even_from, even_to) = (even[0].number, even[even.size - 1].number)
  overlaps = max(odd_from, even_from) <= min(odd_to, even_to)
  if not (overlaps or odd_from == even_to + 1 or even_from == odd_to + 1) { return none }

  homes = (odd + even).sorted_by(home => home.number)
  (first, last) = (homes[0], homes[homes.size - 1])
  meant = (@homes(street, "odd") + @homes(street, "even")).filter(
    home => first.number <= home.number <= last.number
  )
  if not meant.all(home => homes.has(home)) { return none }
  "both sides {first.label}-{last.label} ({meant.size} homes)"
}
