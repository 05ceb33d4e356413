# Reviews

## 2027-01-08, of f4e596e
Two small bugs, both in reading text. None was found in the faults, the runs or `--paired`.

**Tried**, all on the built program:
- 10,000 random towns against a new model of the faults, the runs and the number of pairs, with
  flats, limits, `owed` lines, exceptions, several days and mixed weeks. All agreed.
- 10,000 damaged or cut-short copies of the example. None panicked.
- About 140 spellings of awkward street names; odd sizes and house numbers; CSV with a BOM, quotes
  and other separators; links, pipes, an empty sheet, and the report given back as a sheet.
- A million homes on 10,000 streets: 1.4 s when all is well, and 9 to 18 s when none of the 40,000
  route lines can be placed. A street with 5,000 homes, and 1,000 High Streets, took under 1 s.

Each case below starts from these files, and runs `check` on them.

    town        collect trash every week
                truck Big: 26 t
                street Mill Street
    addresses   number,street
                102,Mill Street
                104,Mill Street
    sheet       R1: trash, Monday, truck Big
                Mill Street

### Bugs
1. **An `owed … at` line that's indented with a wide space is lost, and the town passes.**
   - Input: add the line with `printf '\342\200\203owed no trash at 104\n' >> town`. That's an em
     space (U+2003), as pasted text may have. U+2002 and U+3000 do the same.
   - Right: `even 104 (1 home): NOT OWED, trash is collected` and exit code 1, as with plain or
     no-break spaces. README.md says that indentation doesn't matter.
   - Got: "No faults." and exit code 0. So does `owed trash twice a week at 104`, which hides a
     skipped home. With the same indent, `limit 7.5 t` is refused as a bad crossing, and the route
     line `even numbers on Mill Street` is raised as an unknown street.
2. **A street that's named for a direction can't be abbreviated.** This one is never silent.
   - Input: call the street Northwest Highway in the town file and the addresses, and `NW Hwy` in
     the sheet.
   - Right: "No faults." NOTES.md says that directions may be written either way, with no exception.
     A test keeps E Street apart from East Street, but NW isn't a letter that names a street.
   - Got: `there's no street called "NW Hwy"`, with no suggestion, and its homes are SKIPPED with
     "no trash line comes near". In the address list, `NW Hwy` stops the check with exit code 2.

### For the owner to decide
Most of these are known or deliberate. Each of 1 to 8 gave "No faults." and exit code 0.
1. **A mistyped line that ends in "at" and a number becomes a crossing.** `owe no trash at 104`,
   `owed recyling at 104` and `weight limit 7.5 t at 104` are each accepted, and do nothing.
2. **A street with no listed homes is never mentioned,** even if it has route lines and a limit. So
   an address list that has lost whole streets passes. A crossing `Street Road` that lacks its
   number begins such a street, and takes the `limit 7.5 t` below it away from Mill Street.
3. **A limit for both sides can miss one side.** With `the bridge at 111 odd, 100 even`,
   `limit 7.5 t from 100 to the bridge` covers only 100, so Big may serve 101 and 109. The owner has
   settled this before.
4. **A truck may drive through a limit.** With homes 102 to 106 and `limit 7.5 t from 104 to 104`,
   Big may serve `Mill Street except 104` while a small truck serves 104.
5. **A heading that starts with `#` is a comment.** The lines under `#2: trash, Monday, truck Big`
   join the route above, so they're judged by that route's truck, days and service.
6. **`except 1,204` leaves out 1 and 204,** so 1204 counts as served. In a range, 1,204 is refused.
7. **An assumed week is told only beside a fault.** `Mill Street, week B` and
   `Mill Street, every other week` pass as weekly service, though both may come in week B.
8. **A name that's missing from the town file may be taken for a longer one.** If the only such
   crossing is Elm Street Extension, a range "to Elm Street" ends there.
9. **A sheet that's named two ways counts twice,** as `routes.txt ./routes.txt` does. That's loud,
   since its homes are all SERVED TWICE.
10. **`--paired` departs from its ticket,** as the open question in NOTES.md says: `odd 1-9` and
    `even 4` stay apart where 2, 6 and 8 are served. Joining them would break SPEC.md's rule for
    runs, so I'd keep it as it is.
