# Reviews

## 2027-01-08, of f4e596e
Two small bugs, both in reading text. None was found in the faults, the runs or `--paired`.

**Tried**, all on the built program:
- 10,000 random towns against a new model of the faults, the runs and the number of pairs, with
  flats, limits, `owed` lines, exceptions, several days and mixed weeks. All agreed.
- 10,000 damaged or cut-short copies of the example. None panicked.
- About 140 spellings of awkward street names; odd sizes and house numbers; CSV with a BOM, quotes
  and other separators; links, pipes, an empty sheet, and the report given back as a sheet.
- A million homes on 10,000 streets: 1.4 s when all is well, and 9 to 18 s when none of the 40,000
  route lines can be placed. A street with 5,000 homes, and 1,000 High Streets, took under 1 s.

Each case below starts from these files, and runs `check` on them.

    town        collect trash every week
                truck Big: 26 t
                street Mill Street
    addresses   number,street
                102,Mill Street
                104,Mill Street
    sheet       R1: trash, Monday, truck Big
                Mill Street

### Bugs
1. **An `owed … at` line that's indented with a wide space is lost, and the town passes.**
   - Input: add the line with `printf '\342\200\203owed no trash at 104\n' >> town`. That's an em
     space (U+2003), as pasted text may have. U+2002 and U+3000 do the same.
   - Right: `even 104 (1 home): NOT OWED, trash is collected` and exit code 1, as with plain or
     no-break spaces. README.md says that indentation doesn't matter.
   - Got: "No faults." and exit code 0. So does `owed trash twice a week at 104`, which hides a
     skipped home. With the same indent, `limit 7.5 t` is refused as a bad crossing, and the route
     line `even numbers on Mill Street` is raised as an unknown street.
2. **A street that's named for a direction can't be abbreviated.** This one is never silent.
   - Input: call the street Northwest Highway in the town file and the addresses, and `NW Hwy` in
     the sheet.
   - Right: "No faults." NOTES.md says that directions may be written either way, with no exception.
     A test keeps E Street apart from East Street, but NW isn't a letter that names a street.
   - Got: `there's no street called "NW Hwy"`, with no suggestion, and its homes are SKIPPED with
     "no trash line comes near". In the address list, `NW Hwy` stops the check with exit code 2.

### For the owner to decide
Most of these are known or deliberate. Each of 1 to 8 gave "No faults." and exit code 0.
1. **A mistyped line that ends in "at" and a number becomes a crossing.** `owe no trash at 104`,
   `owed recyling at 104` and `weight limit 7.5 t at 104` are each accepted, and do nothing.
2. **A street with no listed homes is never mentioned,** even if it has route lines and a limit. So
   an address list that has lost whole streets passes. A crossing `Street Road` that lacks its
   number begins such a street, and takes the `limit 7.5 t` below it away from Mill Street.
3. **A limit for both sides can miss one side.** With `the bridge at 111 odd, 100 even`,
   `limit 7.5 t from 100 to the bridge` covers only 100, so Big may serve 101 and 109. The owner has
   settled this before.
4. **A truck may drive through a limit.** With homes 102 to 106 and `limit 7.5 t from 104 to 104`,
   Big may serve `Mill Street except 104` while a small truck serves 104.
5. **A heading that starts with `#` is a comment.** The lines under `#2: trash, Monday, truck Big`
   join the route above, so they're judged by that route's truck, days and service.
6. **`except 1,204` leaves out 1 and 204,** so 1204 counts as served. In a range, 1,204 is refused.
7. **An assumed week is told only beside a fault.** `Mill Street, week B` and
   `Mill Street, every other week` pass as weekly service, though both may come in week B.
8. **A name that's missing from the town file may be taken for a longer one.** If the only such
   crossing is Elm Street Extension, a range "to Elm Street" ends there.
9. **A sheet that's named two ways counts twice,** as `routes.txt ./routes.txt` does. That's loud,
   since its homes are all SERVED TWICE.
10. **`--paired` departs from its ticket,** as the open question in NOTES.md says: `odd 1-9` and
    `even 4` stay apart where 2, 6 and 8 are served. Joining them would break SPEC.md's rule for
    runs, so I'd keep it as it is.

## 2027-01-08, second review, of 0cfd88e
Three bugs, of which one is silent but needs an unusual crossing. The code is as it was for the
review above, so its bugs and gaps still stand.

**Tried**, on the built program, where that review didn't look:
- 5,000 random one-street towns against a new model of `visits`, home by home and week by week, and
  of what's said under each suggested line that was placed. They had crossings with a number for
  each side, reversed ranges, exceptions, and weeks taken from a heading. All agreed.
- Punctuation in the town file, names with commas and keywords, `St` inside a name, and weights on
  each side of a limit in `lb` and `tons`.
- Stray quotes and line ends in the CSV, files that aren't UTF-8, files in the wrong place, odd uses
  of `--street` and `--paired`, and a full disk.
- A million homes with a line for each side of each block (14 s), `visits` on those (13 s), and a
  street of 10,000 homes with a line for each (10 s).

The cases start from the three files of the review above, and run `check` on them.

### Bugs
1. **A full stop after a `limit` or `owed` line can move its end, and the town passes.**
   - Input: add the first three lines to the town file, and use this sheet.

         truck Mini: 7 t
         North End at 104
         limit 7.5 t from 102 to the end.

         R1: trash, Monday, truck Big
         Mill Street except 102
         R2: trash, Monday, truck Mini
         Mill Street except 104

   - Right: `even 104 (1 home): UNSUITABLE TRUCK for trash` and exit code 1, as without the full
     stop. NOTES.md says that "the end" and a bare number never mean a crossing, and a route line
     may end in a full stop. Refusing the line would be safe too, and that's what happens on a
     street with no such crossing.
   - Got: "No faults." and exit code 0, as the limit stops at North End. So does `to 104.` where the
     crossing is `Highway 104` or `104 Street`. In the same way,
     `owed trash twice a week from 102 to the end.` hides a skipped home at 104.
2. **A city whose sheets have one spelling that isn't known takes three minutes.**
   - Input: 10,000 streets, each with homes 1 to 100 and six crossings. Trash and recycling each
     have a line for each side of each block, which makes 200,000 lines. All write `Str` for Street,
     as in `odds on Ramocu Str from X0 to X1`.
   - Right: the report in seconds. With `St`, the same files take 14 s, and there are only 10,000
     different names to raise. README.md warns that time grows with the number of streets, but gives
     3 s for this many, with four lines to a street.
   - Got: 182 s, with nothing printed until the end. With a tenth of the lines misspelled, 25 s.
3. **`St` isn't read as Street when it follows just a direction or "the".** This is never silent.
   - Input: call the street North Street Extension in the town file and the addresses, and
     `North St Extension` in the sheet.
   - Right: "No faults.", as for `Elm St Extension`. NOTES.md says that the common kinds may be
     written either way.
   - Got: `there's no street called "North St Extension"`, with no suggestion, and its homes are
     SKIPPED. In the address list, it stops the check with exit code 2. `The St` doesn't find The
     Street either, and `the East St bridge` doesn't find the East Street bridge.

Bug 1 of the review above also happens with U+202F, U+200B, a vertical tab, or a BOM in the middle
of the town file, as joining two files can leave.

### For the owner to decide
Each of 1 to 4 gave "No faults." and exit code 0.
1. **A bare number in "between 5 and 6 Avenue" is a house,** as NOTES.md says. With
   `5 Avenue at 104` and `6 Avenue at 200`, that line serves 102, which is outside the block.
2. **`owed no trash at 104` covers 104A too,** and no line can name just one of them. So if 104 is a
   shop and 104A is the flat above it, `Mill Street except 104` leaves the flat unserved.
3. **Two ditto marks in the address list lose a home.** With a third column for notes, the rows
   `102,Mill Street,"` and `104,Mill Street,"` are valid CSV for one row, so 104 is never checked.
4. **A comment runs on past a vertical tab, a form feed, U+0085 or U+2028,** which some editors show
   as a new line. So `# note`, one of those and `limit 7.5 t` set no limit.
5. **A sheet can't write a name that has a comma.** The other two files accept
   `Martin Luther King, Jr. Boulevard`, but a sheet is refused with `"Jr. Boulevard" isn't a choice
   of weeks`. It works without the comma, which neither README.md nor NOTES.md mentions.
