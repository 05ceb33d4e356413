# Missed Collection Address Finder

Checks garbage route sheets against a town's address list. It finds the homes that are skipped,
served twice, served though they're owed nothing, or sent a truck that's too big for their lane, and
lists them as runs of addresses with the route lines that might have been meant.

    stet build
    cd example
    ../tmp/main check town.txt addresses.csv routes.txt
    ../tmp/main visits town.txt addresses.csv routes.txt --street "Mill St"

Both commands take any number of sheets. `visits` lists each home's trash and recycling visits,
week by week. `check` prints [a report](example/report.txt), with entries like this:

    Mill Street
      even 108-110 (2 homes): SKIPPED, trash is never collected
        routes.txt:11 (Route 2, Thursday): both sides of Mill
          couldn't be placed, but would cover homes here
        routes.txt:4 (Route 1, Monday): even numbers on Mill St between 1st Ave and the bridge
          stops next to these homes

A run means every listed home on that side from its first number to its last. `check` also raises
each limit that covers no listed home, and each `owed` line that wins at none, unless its street has
none at all.

With `--paired`, before or after its files, `check` shows a fault on both sides as one entry:

    First Avenue
      both sides 11-15 (4 homes): SERVED TWICE, trash comes more than once every week

That means every listed home, odd or even, from its first number to its last. It stands where the
odd run would, and the rest of the report is unchanged. A street's odd and even runs are paired if:
- their numbers overlap or follow on, as 7 and 8 do;
- their entries read the same after the colon and in every line below, suggestions included; and
- the range takes in no listed home that's in neither run. So `odd 1-9` and `even 4` stay apart if
  there's a home at 2, 6 or 8.

The exit code is 1 if `check` finds a fault, can't place a line or raises a limit, 2 for a mistake
in a file or the command line, 3 if output was lost, 141 if it went to a pipe that was closed, and
otherwise 0.

Both commands refuse a sheet that's named twice. The names are compared exactly as typed, so
`routes.txt` and `./routes.txt` count as two sheets, and their homes would be served twice.

Time grows with the square of the number of streets, and somewhat faster in the largest towns. With
100 homes and four route lines to a street, `check` took 0.8 s for 5,000 streets, 3 s for 10,000,
20 s for 20,000 and 90 s for 40,000.

## The files
All are UTF-8. In the town file and the sheets, case and indentation don't matter, and a line that
starts with `#` is a comment, with one exception in the sheets that's given below. All that
Unicode calls white space counts there as a plain space, except that LF, CR or CR LF ends a line. A
zero-width space (U+200B) or a byte order mark (U+FEFF) is ignored anywhere in those files, and in
an address's street.

A limit, an `owed` line or a route line may end in a full stop, and means the same without it. Full
stops after a house number, the start or the end in a range change nothing either, as in
`to the end., every week`. Lines are quoted with their full stops.

**The town file** says what's owed, lists the trucks, and lists every street with its crossings in
order, its limits, and any homes that are owed more, less or nothing.

    collect trash every week
    collect recycling every other week
    truck Packer: 2.5 m wide, 3.6 m high, 26 t

    street Mill Street
      First Avenue at 100
      the bridge at 111 odd, 108 even
      limit 2.2 m wide from the bridge to the end
      limit 7.5 t on the odd side from 101 to 105
      owed trash twice a week on the even side from 100 to the bridge
      owed recycling every week
      owed no trash at 104

- How often is `every week` to `every fourth week`, `twice a week`, or `3 times a week` up to 7.
- An `owed` line replaces what `collect` says for the homes that it covers, so its service needs a
  `collect` line. Its sides and range are as for a limit, and `at 104` means `from 104 to 104`.
  Where lines for one service overlap, the later wins.
- A crossing's number is the first one past it. Give each side its own if they differ. If both
  belong to the other side, as in `at 108 odd, 111 even`, they're refused as swapped.
- A crossing that a range would read as a house number, the start or the end has to be renamed.
  `5` and `The End` are refused, while `the 5`, `Route 9` and `End Road` are good.
- A line whose first word is `limit` or `owed` is always that kind of line. So that a mistyped one,
  such as `no trash at 104`, doesn't pass as a crossing, a crossing has to begin with "the" if its
  name has the word owe, owed, limit, trash or recycling, in any case and with any punctuation
  around it. `the Recycling Center at 104` and `Limitless Way at 106` are good. Other slips, such as
  `no trsh at 104`, still pass as crossings, and do nothing.
- Sizes are `wide`, `high` or `long` in `m` or `ft`. Weights are in `t`, `kg`, `lb` or US `tons`.
- Streets that share a name each need a district, as in `street High Street (Docks)`. A street
  that crosses twice is told apart in the same way, as in `Elm Crescent (west end) at 40`.

**The address list** is CSV, with a row for each home and columns called `number` and `street`.
Other columns are ignored. A number may look like `12`, `12A` or `12 1/2`.

**A route sheet** has a heading for each route, and a line for each stretch that it serves.

    Route 1: trash, Monday, truck Packer
      odd numbers on Mill Street from First Avenue to the bridge, every other week
      even numbers on Mill St between 102 and the end

    Route 2: recycling, Friday, truck Packer, week B
      Mill Street

    Route 3: trash, Monday, Wednesday and Friday, truck Packer
      Mill Street from 101 to the bridge except 104, 105 and 109, week B

- A line that starts with `#` and then a digit, and has a colon, is a mistake. Rename the route, as
  in `Route #2: …`, or put a space after the `#` of a comment. Any other line that starts with `#`
  is a comment, even `#Route 2: …` or `# 2: …`, so the lines below it join the route above.
- Each line is a visit on each of its heading's days.
- The sides are `odd numbers`, `even numbers` or `both sides`, which is the default.
- A range runs either way between crossings, house numbers (which it includes), `the start` and
  `the end`. The default is the whole street.
- `except` leaves out plain house numbers, and 104A goes with 104. A number outside the stretch does
  nothing.
- The weeks are `every week`, which is the default, `every other week`, `every third week` or
  `every fourth week`, and may go on with `starting week 2`. `week A` and `week B` are weeks 1 and
  2 of every 2. A line's weeks override its heading's.
- A name may be abbreviated or shortened, as in `Mill St` or `Mill`. If a street or a crossing is
  unknown or ambiguous, the line is raised and serves nobody.
- NE, NW, SE and SW match their full words in every file, so `NW Hwy` is Northwest Highway. A single
  letter can be a name of its own, so E Street isn't East Street.

## What's proved
The proofs cover the steps between reading the files and printing the answer, whenever the program
finishes. Reading and printing are only tested. So it's proved that every fault is found, but only
tested that each line is understood as it was meant, and that each fault then appears in the report
and gives exit code 1.

**Names**, once they're split into a core such as Main, directions, a kind and a district:
- A line is put on a street only if its name could mean no other, and a line whose name could mean
  several is always raised. A street's full name means just that street.
- The same goes for a crossing at the end of a range. If its name fits none or several, the line is
  raised.
- A name may leave out a direction, kind or district, but never gets a different one, so Main Street
  NW is never Main Street SW. Short names that change the core, as Park West does for Park West
  Drive, are only tested.
- A landmark is never taken for a street of a known kind, so "the bridge" is never Bridge Street.

**Lines and limits:**
- Each route line is either placed once or raised once. It's placed whenever its street and both of
  its ends are found, and it keeps its own sides and range.
- A range covers no home outside its ends, and a range for one side covers none on the other.
- It covers every home between its ends, whichever is written first, with one exception: a range
  for both sides that runs between a house and a crossing may miss homes across from that house.
- Where one range between crossings ends and the next begins, no home is missed or covered twice.
  This and the rule above rely on the crossings being in order, which is checked at run time.
- In a town file that's accepted, each street has just the limits that are written under it, and
  every truck gives each size that's limited. Telling a `limit` or `street` line from a crossing is
  part of reading, and so only tested.
- A limit is raised exactly when its street has homes and it covers none of them. Then `check` has
  the exit code 1, and its report doesn't end with "No faults."

**Owed lines**, once they're on their streets:
- A home is owed what the last line that covers it says for that service, and otherwise what the
  town collects.
- Adding an `owed` line changes no fault of another service, or of a home that it doesn't cover.
- An `owed` line is raised exactly when its street has homes and it wins at none of them. Then
  `check` has the exit code 1, and its report doesn't end with "No faults."

**Faults**, where a line is a visit on each of its days to each home that it covers and doesn't
except:
- A home that's owed one visit in so many weeks is skipped exactly when it has none for that many
  in a row, and served twice exactly when two visits for a service share a week. So week A and
  week B never clash.
- A home that's owed several visits a week is skipped exactly when some week has visits on too few
  days, and served twice exactly when some week has too many, or two on one day.
- A home that's owed none is never skipped or served twice. A home is "not owed" exactly when it's
  owed none and has a visit.
- A home that gets just what it's owed has none of those three faults.
- A home has an unsuitable truck exactly when one that serves it is over a limit that covers it.
- Each fault names the right weeks, lines and limits. For a home that's served twice, those are the
  weeks with a spare visit and the lines that come in them. Suggested lines are only tested.
- Sorting the homes onto the sides of their streets loses none, flats included.
- Every fault of every home is in a run, for each service that the town collects, and every home on
  that side between a run's numbers has that run's fault.
- `visits` works out just the visits that a home gets, and they all repeat within the cycle.

**Pairs:**
- Two runs are paired only if one is odd, one is even, and they read the same after the colon and in
  every line below.
- A pair's range has every home of its two runs, and no other home of either side.
- The rule that joins two runs accepts exactly those that face each other and whose range has no
  other home. That the search finds every such pair is only tested.

## What's checked at run time
That each street's crossings are in order, that none has swapped numbers, a name that a range would
misread or one that lacks a "the" that it needs, and that the street's name tells it from every
other. A town file that breaks any is refused, and so is a command that names a sheet twice. These
checks are only tested.

## What's only tested
- Reading the files and their phrases: spaces, comments, full stops, abbreviations, sides, ends,
  weeks and which heading gives them, days, exceptions, house numbers and units, and that each
  `owed` line reaches its street.
- That all that was read is handed to the proved steps, and that all they find is printed.
- The exit code, except where a limit or an `owed` line is raised.
- The words and counts of the report and of `visits`, including the order of the runs and of the
  raised limits and `owed` lines, that none is listed twice, and that neighbors whose faults read
  the same share a run.
- How a pair is printed: its letters, its count and its place, that it's of one street, and that
  `--paired` changes nothing else.
- The suggested lines and spellings. Which lines are suggested, and their order, are compared with a
  model. What's said of a line with an `except`, and suggested spellings, have only examples.

Both commands are run on generated towns and compared with a plain model (src/worlds.tests), home by
home, down to the weeks, lines and limits that they name. Those towns have flats, homes such as 12A,
limits in every unit, `owed` lines, headings with several days, and lines that have exceptions or
take their weeks from a heading. Names are compared with a model of their own, and every
abbreviation is tried against the others of its sort. The paired report is compared, line by line,
with a model that tries every two runs of the plain one. The towns are also checked with full stops,
every kind of space and invisible characters put in, which mustn't change their faults. A script
checks a city of a million homes, which takes a few seconds.
