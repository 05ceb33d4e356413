# Missed Collection Address Finder

Checks garbage route sheets against a town's address list. It finds the homes that are skipped,
served twice or sent a truck that's too big for their lane, and lists them as runs of addresses
with the route lines that might have been meant.

    stet build
    cd example
    ../tmp/main check town.txt addresses.csv routes.txt
    ../tmp/main visits town.txt addresses.csv routes.txt --street "Mill St"

Both commands take any number of sheets. `visits` lists each home's trash and recycling visits,
week by week. `check` prints [a report](example/report.txt), with entries like this:

    Mill Street
      even 108-110 (2 homes): SKIPPED, trash is never collected
        routes.txt:11 (Route 2, Thursday): both sides of Mill
          couldn't be placed, but would cover homes here
        routes.txt:4 (Route 1, Monday): even numbers on Mill St between 1st Ave and the bridge
          stops next to these homes

A run means every listed home on that side from its first number to its last. The exit code is 1 if
`check` finds a fault or can't place a line, 2 for a mistake in a file or the command line, 3 if
output was lost, and otherwise 0.

## The files
All are UTF-8. In the town file and the sheets, case and indentation don't matter, and a line that
starts with `#` is a comment.

**The town file** says what's owed, lists the trucks, and lists every street with its crossings in
order and its limits.

    collect trash every week
    collect recycling every other week
    truck Packer: 2.5 m wide, 3.6 m high, 26 t

    street Mill Street
      First Avenue at 100
      the bridge at 111 odd, 108 even
      limit 2.2 m wide from the bridge to the end
      limit 7.5 t on the odd side from 101 to 105

- A crossing's number is the first one past it. Give each side its own if they differ.
- Sizes are `wide`, `high` or `long` in `m` or `ft`. Weights are in `t`, `kg`, `lb` or US `tons`.
- Streets that share a name each need a district, as in `street High Street (Docks)`. A street
  that crosses twice is told apart in the same way, as in `Elm Crescent (west end) at 40`.

**The address list** is CSV, with a row for each home and columns called `number` and `street`.
Other columns are ignored. A number may look like `12`, `12A` or `12 1/2`.

**A route sheet** has a heading for each route, and a line for each stretch that it serves.

    Route 1: trash, Monday, truck Packer
      odd numbers on Mill Street from First Avenue to the bridge, every other week
      even numbers on Mill St between 102 and the end

    Route 2: recycling, Friday, truck Packer, week B
      Mill Street

- The sides are `odd numbers`, `even numbers` or `both sides`, which is the default.
- A range runs either way between crossings, house numbers (which it includes), `the start` and
  `the end`. The default is the whole street.
- The weeks are `every week`, which is the default, `every other week`, `every third week` or
  `every fourth week`, and may go on with `starting week 2`. `week A` and `week B` are weeks 1 and
  2 of every 2. A line's weeks override its heading's.
- A name may be abbreviated or shortened, as in `Mill St` or `Mill`. If a street or a crossing is
  unknown or ambiguous, the line is raised and serves nobody.

## What's proved
Given the stretches and schedules that were read from the files:
- A home is judged skipped exactly when it has no visit for as many weeks in a row as it's promised
  one in, and served twice exactly when two visits for a service share a week. So week A and week B
  never clash.
- A home is judged to have an unsuitable truck exactly when one that serves it is over a limit that
  covers it.
- A stretch for one side covers no home on the other. Two stretches between crossings that meet at
  one cover each home along them exactly once.
- The runs for a fault hold every home that's judged to have it and no other, and neighbors
  whose faults have the same details share a run.
- A line is put on a street only if that's the one candidate for its name, and a line with several
  candidates is always raised.

## What's only tested
Reading the files, converting units, which spellings make a street a candidate, ranges that end at
a house or a street's end, applying the rules to every street, the suggested lines, `visits`, and
the report's words and counts. Reports for generated towns are compared with a plain model's
answers, and a script checks a city of a million homes, which takes about 10 seconds.
