# Notes

## Open questions
- **Which week is "every other week"?** The phrase doesn't say. It starts in the week that its
  route starts in, and otherwise in week 1, which the report says wherever it quotes the line. So
  two such lines that were meant to alternate are reported as duplicates until one names its week.
- **Are the homes of an ambiguous line skipped?** The line serves nobody, so they're reported as
  skipped unless another line serves them, with the ambiguous line as one that may have been meant.
- **Is a second visit in one week ever wanted?** Here it's always a fault, even on another day, so
  a town that collects twice a week can't be described.
- **Does a lane's limit matter to a truck that only passes through?** Sheets don't give the path
  that's driven, so a limit counts only for the homes along it.
- **Is "Main Street" ambiguous where there's also a North Main Street?** No: a street's full name
  means that street, or it could never be named.
- **What does "both sides from 100 to the bridge" cover across the street from 100?** It never
  spills past the crossing. With the bridge at 111 odd and 100 even, 100 is past the bridge and
  101-109 aren't, so neither a line nor a limit with that range covers them. It could instead mean
  the numbers from 100 to the bridge on each side, as it does when one side is named.
- **May a crossing's name start with Limit, Truck or Collect?** Only as in `the Limit Road at 100`.
  If the "the" weren't needed, the slip `limit 3 t at 100` would pass for a crossing.
- **Can a range end at 12A?** No, its line is raised. Reading it as 12 would make "2 to 12" and
  "12A to 20" overlap. The alternative is to judge 12 and 12A apart.
- **Can a route be monthly?** No. Schedules repeat every one to four weeks.

## Rules that must always hold
1. A home that waits longer than it's promised for trash or recycling is reported, and no other
   home is called skipped.
2. A home is served twice only when two visits for one service fall in the same week. Visits in
   alternating weeks never count as duplicates.
3. A home is reported whenever it's sent a truck that's over a limit of its lane, and only then.
4. The two sides of a street are judged separately: a line for one side does nothing for the other.
5. The reported runs contain every affected address and no unaffected one.
6. An ambiguous street name is raised, and its line is given no homes.
7. `check` never says "No faults." while a limit on a street with listed homes covers none of them,
   and never raises a limit that covers one.

## Other rules
- Only a service with a `collect` line is checked, and a route for any other is refused.
- Coming more often than promised is no fault, as long as the visits are in different weeks.
- Each line is a visit, so two lines of one route that overlap serve those homes twice.
- A visit by an unsuitable truck still counts as a visit.
- A truck that's exactly at a limit fits. Every truck has to give each dimension that any lane limits.
- A limit that covers no home is raised even if every truck is within it.
- A quoted limit or route line keeps its case, and has one space between its words.
- Odd numbers are one side of a street, and even numbers the other. 12A goes wherever 12 does.
- A house at the end of a range stands for its number on the other side too.
- A bare number, "the start" or "the end" in a range never means a crossing, so "5" is a house even
  on a street that "the 5" crosses.
- A crossing called "9." or "End." has to be renamed too, since a route line loses its full stop.
- A range is cut at its first "to" or "and", so one that starts at Lewis and Clark Road is raised
  unless it's written with "from".
- Rows with the same address are separate homes, as in a building of flats.
- An address has to give its street's full name, though it may abbreviate. One whose street is
  unknown or ambiguous, or whose number is like 12-14, is a mistake in the file.
- A mistake in a file, such as a phrase that can't be read, stops the check, and each is listed
  with its line. A mistake in the town file is listed before the other files are read.
- A sheet that's named twice or more is listed once, before any file is read.
- In the town file, a line with "at" and a number never begins a street, so `Street Road at 100`
  is a crossing.
- A name is shortened by leaving out its directions, its kind or its district, and a last word that
  isn't a known kind may be left out as if it were one. It's ambiguous if two streets can be
  shortened to it, as Park West Drive and Park Avenue West both are to "Park West".
- A name with a "the" and no kind is a landmark, so "the bridge" never means Bridge Street. Leaving
  out the "the" shortens it, so "Green" is ambiguous between The Green and Green Lane.
- Directions, the common kinds, Saint, Mount and the numbers up to 99th may be written either way.
  Other spellings are different names: "Ft" isn't "Fort", and "North West Main Street" doesn't
  find NW Main Street, though "N.W. Main Street" does.
- Cross streets are never used to settle an ambiguous street, and a misspelling is never corrected.
- A skipped run shows up to three lines of its service: first unplaced ones that may cover it, then
  ones that come too seldom, then the closest on the street, and then ones on a street of the same
  name, as Mill Lane is to Mill Street. The other faults show every line that causes them.
- An ambiguous line is suggested only for its candidates. A line whose street was found, but not its
  end, is suggested only there and for streets of the same name.
- A run ends wherever the details change, such as the weeks missed or the lines that clash.
- The summary counts a home once for each kind of fault, even if both services have it.
