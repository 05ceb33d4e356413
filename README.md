# Missed Collection Address Finder

This command checks a town's garbage route sheets against its address list. It's for the person who
keeps the sheets, and finds the homes that are skipped, served twice, served though they're owed
nothing, or sent a truck that's too big for their lane.

## A first check
A check reads three kinds of file. These ones are in example/small. The town file, town.txt, says
what's collected, and describes the trucks and the streets.

    collect trash every week
    truck Packer: 2.5 m wide, 26 t

    street Mill Street
      First Avenue at 100
      the bridge at 106
      limit 7.5 t from the bridge to the end

The address list, addresses.csv, has a row for each home.

    number,street
    101,Mill Street
    103,Mill Street
    107,Mill Street
    102,Mill Street
    104,Mill Street

A route sheet, routes.txt, says where each truck goes. Week A is the first of every two weeks.

    Route 1: trash, Monday, truck Packer
      odd numbers on Mill Street
      even numbers on Mill St from First Ave to the bridge, week A

To build the program and check those files, run these commands from the project's top folder.

    stet build
    cd example/small
    ../../tmp/main check town.txt addresses.csv routes.txt

The check prints this report.

    Mill Street
      odd 107 (1 home): UNSUITABLE TRUCK for trash
        routes.txt:2 (Route 1, Monday): odd numbers on Mill Street
          truck Packer is 26 t, but the limit is 7.5 t (town file, line 7)
      even 102-104 (2 homes): SKIPPED, trash is due every week but comes only in week 1 of every 2
        routes.txt:3 (Route 1, Monday): even numbers on Mill St from First Ave to the bridge, week A
          comes here, but not often enough
        routes.txt:2 (Route 1, Monday): odd numbers on Mill Street
          serves the other side

    Checked trash for 5 homes over a 2-week cycle.
    Homes skipped: 2. Served twice: 0. Sent an unsuitable truck: 1.
    Route lines not placed: 0.

Each fault is given for a run of homes, such as `even 102-104`, which means every listed home on
that side from the first number to the last. Below it are the route lines that cause the fault, or
that might have been meant. A larger town is in example/, with [its report](example/report.txt).

## The commands
Both commands take a town file, an address list and one or more sheets.

`check` reports the faults. Above them it raises, or lists for you to mend, each route line that it
can't place, each limit that covers no listed home, and each `owed` line that applies to none.

`check --paired` shows a fault on both sides of a street as one entry, such as `both sides 11-15`,
which means every listed home in that range. It joins an odd run and an even one if their numbers
overlap or follow on, they read the same after the colon and in every line below, and their range
takes in no other home.

`visits` lists each home's trash and recycling visits, week by week. Add `--street "Mill St"` to
list just one street.

The exit code is 1 if `check` finds a fault or raises a line, 2 for a mistake in a file or the
command line, 3 if output was lost, 141 if it went to a pipe that was closed, and otherwise 0.

## Writing the files
All the files are UTF-8. In the town file and the sheets, case and indentation don't matter, and a
line that starts with `#` is a comment. [NOTES.md](NOTES.md) has the finer rules.

**The town file** lists every street with its crossings in order, its limits, and any homes that are
owed more, less or nothing.

    collect trash every week
    collect recycling every other week
    truck Packer: 2.5 m wide, 3.6 m high, 26 t

    street Mill Street
      First Avenue at 100
      the bridge at 111 odd, 108 even
      limit 7.5 t on the odd side from 101 to 105
      owed trash twice a week on the even side from 100 to the bridge
      owed no trash at 104

- A service is collected `every week` to `every fourth week`, `twice a week`, or `3 times a week` up
  to 7.
- A crossing's number is the first one past it. Give each side its own if they differ.
- Sizes are `wide`, `high` or `long` in `m` or `ft`. Weights are in `t`, `kg`, `lb` or US `tons`.
- An `owed` line replaces what `collect` says for the homes that it covers, so its service needs a
  `collect` line. Its sides and range are as for a limit, and `at 104` means `from 104 to 104`.
  Where lines for one service overlap, the later wins.
- Streets that share a name each need a district, as in `street High Street (Docks)`. A street
  that crosses twice is told apart in the same way, as in `Elm Crescent (west end) at 40`.

**The address list** is CSV, with columns called `number` and `street`. Other columns are ignored. A
number may look like `12`, `12A` or `12 1/2`.

**A route sheet** has a heading for each route, and a line for each stretch that it serves. Each
line is a visit on each of its heading's days.

    Route 2: recycling, Friday, truck Packer, week B
      even numbers on Mill St between 102 and the end

    Route 3: trash, Monday, Wednesday and Friday, truck Packer
      Mill Street from 101 to the bridge except 104, 105 and 109, every other week

- The sides are `odd numbers`, `even numbers` or `both sides`, which is the default.
- A range runs either way between crossings, house numbers (which it includes), `the start` and
  `the end`. The default is the whole street.
- `except` leaves out plain house numbers. A number outside the stretch does nothing.
- The weeks are `every week`, which is the default, `every other week`, `every third week` or
  `every fourth week`, and may go on with `starting week 2`. `week A` and `week B` are weeks 1 and
  2 of every 2. A line's weeks override its heading's.
- A name may be abbreviated or shortened, as in `Mill St` or `Mill`. If a street or a crossing is
  unknown or ambiguous, the line is raised and serves nobody.

## Known limits
- A street with no listed homes is never mentioned, even if it has route lines, limits or `owed`
  lines. The crossing `Street Road`, written without its number, begins such a street, and takes
  the limits below it.
- A slip in the town file that ends like a crossing, such as `no trsh at 104`, may pass as one and
  do nothing.
- `owed no trash at 104` covers 104A too, and so does `except 104`. No line can name just one.
- `except 1,204` leaves out 1 and 204, so write 1204 without its comma.
- A sheet has to leave the comma out of a name, as in `Martin Luther King Jr. Boulevard`.
- `St` isn't read as Street in `North St Extension` or `The St`, so write the word out there.
- Two ditto marks (`"`) in the address list join two rows into one, and the second home is lost.
- Time grows with the square of the number of streets, and somewhat faster in the largest towns.
  With 100 homes and four route lines to a street, `check` took 3 s for 10,000 streets and 90 s for
  40,000.
- Many lines with unknown street names make a large town much slower. On 10,000 streets, 200,000
  such lines took three minutes, against 14 s when they were spelled correctly.

## What's proved and what's only tested
The proofs cover the steps between reading the files and printing the answer. These rules are proved
for every town, whenever the program finishes:

- A home is found to be skipped, served twice, served but not owed, or sent an unsuitable truck
  exactly when it is, with the right weeks, lines and limits. A home that gets just what it's owed
  has none of the first three faults, and visits in alternating weeks never clash.
- Every fault of every home is in a run, and every home in a run has that fault. `--paired` joins
  only runs that read the same, and their range has all of their homes and no other.
- Each route line is either placed once or raised once. A street or a crossing is chosen only if
  the name could mean no other, and "the bridge" is never taken for Bridge Street.
- A range covers no home outside its ends or on the other side. It covers every home between its
  ends, except that one for both sides from a house to a crossing may miss homes across from that
  house. Ranges that meet at a crossing leave no gap and don't overlap.
- Each street has just the limits that are written under it, and every truck gives each size that's
  limited. A home is owed what the last `owed` line that covers it says, or else what's collected.
- A limit or an `owed` line is raised exactly when its street has homes and it applies to none of
  them. Then `check` exits with 1, and doesn't end with "No faults."
- `visits` works out just the visits that a home gets, and they all repeat within the cycle.

The rules for ranges rely on each street's crossings being in order. That's checked whenever a town
file is read, and the check is only tested.

Reading and printing are only tested. Reading includes telling one kind of line from another,
splitting and shortening names, converting units, putting each `owed` line on its street, and
refusing mistakes. It's also only tested that all that was read reaches the proved steps, that all
they find is printed, and that `--paired` finds every pair. The same goes for the other exit codes,
and for the suggested lines and spellings.

The tests run both commands on examples (src/command) and on generated towns, whose answers are
compared home by home with a plain model that uses none of the program (src/worlds). A script checks
a city of a million homes. Run `stet prove` for the proofs, and `stet test --scripts` for the tests.
