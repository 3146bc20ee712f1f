# Notes

## Open questions about the spec
None.

## Rules that must always hold
1. In every state that my table lists, whatever its line ends, the image gives one of that state's
   acceptable actions, or the table is refused.
2. No readings within my ranges ever get an action that I've banned for them, listed or not.
3. If a listed state has no acceptable action, the build stops, and no image is written or replaced.
   Bans stop it exactly when they leave some state no action, and it never guesses or gives up on that.
4. If my table says `rows counted`, then wherever the file is cut off, the build either has every row
   whole or stops and leaves my old image alone.
5. A reading outside my table's ranges gets the fallback that I declared. If `lookup` gives it for that
   reason, it has warned me of that input in that run.
6. A reading that the graph tests anywhere is never guessed: if it's missing or garbled, I get an error
   and no action.
7. A lookup always ends with one of my actions, and never takes more tests than the build reported.
8. An explanation shows the tests that the image really makes, and the action that it really gives.
9. The report names exactly the inputs that no node tests.
10. `check` says `safe` exactly when the image has my inputs and fallback, and keeps every row and ban.
    It never guesses or gives up to save time.
11. A damaged image is refused, and never crashes or hangs the command.
12. The same table and effort always give the same image.

## Other rules
### A table's text
- A line ends at a line feed, with any number of carriage returns before it. A form feed, a vertical tab,
  U+0085, U+2028 or U+2029 doesn't end a line, so what follows one in a comment is comment.
- A `#` starts a comment. After a declaration it has to be a word by itself, so that `stage#1` or `#1`
  is refused and not taken for a comment.
- A name or a label can't be empty, or have a space, a control character, `..` or any of `, = # "`.
- A range has to end on a step, and its numbers have at most 18 digits. A state has to fit in 62 bits,
  with each input taking enough bits to number its values.
- The column names have to be the inputs in their declared order, and then `actions`. Cells aren't quoted.
- A row's numbers have to be exactly on a step, and a table with no rows is refused.
- `rows counted` may be anywhere among the declarations, but only once. The closing line's number is in
  plain digits, and doesn't count the bans.
- The message for a missing closing line says "cut short", and the one for a wrong count gives both
  numbers. A cut that leaves a bad row is reported as that bad row. So is a line such as `rows` or
  `rows 1,000`, and a closing line in a table that doesn't say `rows counted`.

### Bans
- A ban's words are spaced just as `rules` prints them, so `x<5`, `x is a,b or c`, `x is a, b` and
  `x is a or b or c` are malformed. So is `is` on numbers, or `<` on labels. A word's place says what it
  is, so `and`, `or`, `if` and `is` can still be names.
- The message for a bad ban gives its line. The one for a state with no action gives the line of every
  ban that covers it, even a ban on an action that its rows don't accept.
- Only a build that succeeds warns of bans on the fallback, and `check` never does.

### `build` and `check`
- A build refuses an image path that holds a table, which is any file whose first word, apart from
  comments, is `input`, `actions`, `fallback`, `never` or `rows`. A comment doesn't hide such a word if a
  carriage return comes just before it.
- If the image goes to standard output, as with `-o /dev/stdout`, the report goes to standard error.
- The longest lookup counts threshold tests, over all readings within the ranges, listed or not, and
  doesn't count the range checks. The search goes for size, and only settles ties by the longest path.
- Tests on labels follow their declared order, so similar labels compress best next to each other.
- For `check`, two ranges are the same if they have the same numbers, so `5..5` is `5.0..5.0 step 2`.
  Labels are never the same as a range, even `0 1` and `0..1`.
- `check` reads the table before the image, and writes a state with the table's decimal places.

### Readings
- A reading isn't rounded down into its range, so with `hour 0..23`, 23.5 gets the fallback.
- Labels are compared exactly, so `Idle` isn't `idle`, and `1.0` isn't `1`. A reading that isn't UTF-8 is
  garbled.
- A node makes its input a tested one even if no lookup can reach that node.
- The error for a missing or garbled reading names its input, and is given even if another reading is out
  of range.
- It's an error to name an unknown input, or any input twice. Each line of a log needs as many cells as
  the first.
- `lookup` ignores spaces around a cell, and stops at the first line that it can't read. If a warning
  can't be written, it carries on.
- `explain` takes a reading just as it's given. It doesn't warn, and names just the first input that's out
  of range.
