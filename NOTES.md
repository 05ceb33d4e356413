# Notes

## Open questions
None.

## Rules that must always hold
1. A home that waits longer than it's owed for trash or recycling, or that's visited on too few
   days of some week, is reported, and no other home is called skipped.
2. A home is served twice only when one service has more visits in a week than the home is owed
   (and at least two), or two on one day. Visits in alternating weeks never count as duplicates.
3. A home is reported whenever it's sent a truck that's over a limit of its lane, and only then.
4. A home that gets just what it's owed is never called skipped, served twice or not owed. One
   that's owed none of a service is never skipped or served twice for it, and any visit is reported
   as not owed.
5. The two sides of a street are judged separately: a line for one side does nothing for the other.
6. The reported runs contain every affected address and no unaffected one. An entry for both sides
   means every listed home, odd or even, from its first number to its last, so `--paired` keeps two
   runs apart if that would take in a home that's in neither.
7. `--paired` only joins runs whose faults, services and quoted lines are the same. It changes
   nothing in the summary, the exit code or what's raised above the streets.
8. An ambiguous street name is raised, and its line is given no homes.
9. `check` never says "No faults." while a limit on a street with listed homes covers none of them,
   and never raises a limit that covers one. The same goes for an `owed` line and where it wins.
10. An `owed` line changes no fault of another service, or of a home that it doesn't cover.
11. A line never visits a home that it excepts, and no suggestion says that it does.
12. The kind of space in a line of the town file or a sheet, or a full stop that ends a limit, an
    `owed` line or a route line, never changes which homes have which faults.

## Other rules
### Text in the files
- In the town file and the sheets, all that Unicode calls white space counts as a plain space,
  except that LF, CR or CR LF ends a line. A zero-width space (U+200B) or a byte order mark (U+FEFF)
  is ignored anywhere in those files, and in an address's street.
- A limit, an `owed` line or a route line may end in full stops, with or without a space before
  them. Full stops after a house number, the start or the end in a range change nothing either, as
  in `to the end., every week`. In mid-line they're refused after an `except`'s numbers, as in
  `except 104., week B`.
- A quoted line keeps its case and its full stops, and has one plain space between its words, with
  no zero-width space or byte order mark.
- A mistake in a file, such as a phrase that can't be read, stops the check, and each is listed
  with its line. A mistake in the town file is listed before the other files are read.
- A sheet that's named twice or more is refused, and listed once, before any file is read. The names
  are compared as typed, so `routes.txt` and `./routes.txt` are two sheets, whose homes are served
  twice.

### The town file
- Only a service with a `collect` line is checked, and a route for any other is refused.
- Only the town file can say "twice a week", since a sheet has to name the days. "2 times a week"
  and `collect no trash` are mistakes.
- Every truck has to give each dimension that any lane limits.
- An `owed` line's `at` takes one plain house number, in place of a range and after any side.
- A line whose first word is `limit` or `owed` is always that kind of line. A line with "at" and a
  number never begins a street, so `Street Road at 100` is a crossing.
- A crossing has to begin with "the" if its name starts with Truck or Collect, or has the word owe,
  owed, limit, trash or recycling in any case. That keeps a slip such as `no trash at 104` from
  passing as a crossing. Punctuation divides words, as in `no-trash`, and words in brackets count.
  `the Recycling Center at 104` and `Limitless Way at 106` are good.
- A crossing that a range would read as a house number, the start or the end has to be renamed. `5`,
  `9.` and `The End` are refused, while `the 5`, `Route 9` and `End Road` are good.
- A crossing's two numbers are refused as swapped if both belong to the other side, as in
  `at 108 odd, 111 even`.

### The address list
- Odd numbers are one side of a street, and even numbers the other. 12A goes wherever 12 does.
- Rows with the same address are separate homes, as in a building of flats.
- An address has to give its street's full name, though it may abbreviate. One whose street is
  unknown or ambiguous, or whose number is like 12-14, is a mistake in the file.

### The sheets
- A line that starts with `#` and then a digit, and has a colon, is a mistake. The route has to be
  renamed, as in `Route #2: …`, or the comment needs a space after its `#`. Any other line that
  starts with `#` is a comment, even `#Route 2: …`, so the lines below it join the route above.
- A heading's days stand together. Their "and" may be left out or follow a comma, as may that of an
  `except`.
- "except" begins a list only where a digit follows it, so Except Lane is still a name, and
  "Mill Street except the flats" is raised as an unknown street.
- "Every other week" starts in the week that its route starts in, and otherwise in week 1, which the
  report says only where it quotes the line. So two such lines that were meant to alternate are
  duplicates until one names its week. No route can be monthly.

### Ranges
- A house at the end of a range stands for its number on the other side too.
- A range for both sides never spills past its crossing. With the bridge at 111 odd and 100 even,
  100 is past the bridge, so a line or a limit "from 100 to the bridge" doesn't cover 101-109.
- A range can't end at 12A: such a line is raised, and such a limit is a mistake in the town file.
- A bare number, "the start" or "the end" in a range never means a crossing, so "5" is a house even
  on a street that "the 5" crosses.
- A range is cut at its first "to" or "and", so one that starts at Lewis and Clark Road is raised
  unless it's written with "from".

### Names
- A street's full name means that street, so "Main Street" isn't ambiguous beside North Main Street.
- A name is shortened by leaving out its directions, its kind or its district, and a last word that
  isn't a known kind may be left out as if it were one. It never gets a different one, so Main
  Street NW isn't Main Street SW. It's ambiguous if two streets can be shortened to it, as Park West
  Drive and Park Avenue West both are to "Park West". A name that's missing from the town file may
  be taken for a longer one, as "Elm Street" is for Elm Street Extension.
- A name with a "the" and no kind is a landmark, which never means a street of a known kind. Leaving
  out the "the" shortens it, so "Green" is ambiguous between The Green and Green Lane.
- Directions, the common kinds, Saint, Mount and the numbers up to 99th may be written either way in
  every file, except for the `St` in README.md's known limits. Other spellings are different names:
  "Ft" isn't "Fort", and "North West Main Street" doesn't find NW Main Street, though "N.W. Main
  Street" does.
- A single letter is a name of its own in a district, or where it's the only word besides a kind and
  directions. So E Street isn't East Street, and "N.W. Hwy" is North W Highway, as "N E Street" is
  North E Street. NE, NW, SE and SW match their full words even there, so "NW Hwy" is Northwest
  Highway. In a district, nothing else may be written either way.
- Cross streets are never used to settle an ambiguous street, and a misspelling is never corrected.

### Faults
- The homes of an ambiguous line are reported as skipped, unless another line serves them.
- For a home that's owed a visit every two to four weeks, coming more often is no fault, as long as
  the visits are in different weeks.
- Two lines of one route that overlap serve those homes twice.
- A visit by an unsuitable truck still counts as a visit, and one that's exactly at a limit fits.
- A limit counts only for the homes along it, and not for a truck that only passes through or whose
  line excepts them. One that covers no home is raised even if every truck is within it.

### The report
- A run ends wherever the details change, such as the weeks missed or the lines that clash.
- A skipped run shows up to three lines of its service: first unplaced ones that may cover it, then
  ones that come too seldom, then the closest on the street, and then ones on a street of the same
  name, as Mill Lane is to Mill Street. The other faults show every line that causes them.
- An ambiguous line is suggested only for its candidates. A line whose street was found, but not its
  end, is suggested only there and for streets of the same name.
- A suggested line that excepts some homes of a run and visits others "comes here, but not often
  enough". It "leaves these homes out" only if it visits none.
- An unplaced line that excepts all the homes of a run that it would cover just "couldn't be
  placed". Where a line stops, and which side it serves, are told by its range alone.
- The summary counts a home once for each kind of fault, even if both services have it.
- `--paired` may come before or after the files, and a pair stands where its odd run would.
- Runs face each other by their numbers alone, so `--paired` keeps `odd 1-3` and `even 6-8` apart
  even if there's no 4 or 5, and joins `odd 7B` with `even 8`. A run that faces two that read like
  it is paired with neither.
