# Notes

## Open questions
- **Which week is "every other week"?** The phrase doesn't say. It starts in the week that its
  route starts in, and otherwise in week 1.
- **Are the homes of an ambiguous line skipped?** The line serves nobody, so they're reported as
  skipped unless another line serves them, with the ambiguous line as one that may have been meant.
- **Is a second visit in one week ever wanted?** Here it's always a fault, even on another day, so
  a town that collects twice a week can't be described.
- **Does a lane's limit matter to a truck that only passes through?** Sheets don't give the path
  that's driven, so a limit counts only for the homes along it.

## Rules that must always hold
1. A home that waits longer than it's promised for trash or recycling is reported, and no other
   home is called skipped.
2. A home is served twice only when two visits for one service fall in the same week. Visits in
   alternating weeks never count as duplicates.
3. A home is reported whenever it's sent a truck that's over a limit of its lane, and only then.
4. The two sides of a street are judged separately: a line for one side does nothing for the other.
5. The reported runs contain every affected address and no unaffected one.
6. An ambiguous street name is raised, and its line is given no homes.
