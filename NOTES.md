# Notes

## Open questions about the spec
None.

## Rules that must always hold
1. In every state that my table lists, the image gives one of that state's acceptable actions.
2. If a listed state has no acceptable action, the build stops, and no image is written or replaced.
3. A reading outside my table's ranges gets the fallback that I declared.
4. A lookup always ends with one of my actions, and never takes more tests than the build reported.
5. An explanation shows the tests that the image really makes, and the action that it really gives.
6. A damaged image is refused, and never crashes or hangs the command.
7. The same table and effort always give the same image.
8. If my table says `rows counted`, then wherever the file is cut off, the build either has every row
   whole or stops and leaves my old image alone.
9. Every state that my table lists gets one of its acceptable actions, whatever its line ends, or the
   table is refused.
10. No readings within my ranges ever get an action that I've banned for them, listed or not.
11. `check` says `safe` exactly when the image has my inputs and fallback, and keeps every row and ban.
12. The report names exactly the inputs that no node tests.
13. A reading that the graph tests anywhere is never guessed: if it's missing or garbled, I get an error
    and no action.
14. If `lookup` gives the fallback because a reading is out of range, it has warned me of that input in
    that run.
15. Bans stop a build exactly when they leave some state no action. Neither that nor `check` guesses or
    gives up to save time.

## Other rules
- A state that's left out may get any action that isn't banned for it. If its readings are within the
  ranges, it gets whichever of those compressed best, and not the fallback.
- A reading between two steps rounds down, and one above the high end gets the fallback. So with
  `hour 0..23`, 22.5 is hour 22 but 23.5 gets the fallback.
- A state that's listed twice keeps the actions that all of its rows accept. If there are none, the
  build stops.
- A table may declare `rows counted`, once, anywhere among its declarations. It then has to end with
  the closing line `rows N`, where N is its number of rows in plain digits. Rows count as they're
  written, even if they repeat a state. Only blank lines and comments may follow, and they never count.
- If the closing line is missing, the table is "cut short", and if its count is wrong, the message gives
  both numbers. A cut that leaves a bad row is reported as that bad row. So is a line such as `rows` or
  `rows 1,000`, and a closing line in a table that doesn't say `rows counted`.
- A ban's words are spaced just as `rules` prints them, so `x<5`, `x is a,b or c`, `x is a, b` and
  `x is a or b or c` are malformed. So is `is` on numbers, or `<` on labels. A word's place says what it
  is, so `and`, `or`, `if` and `is` can still be names.
- A ban is refused, with its line, if it's malformed, names anything undeclared or covers no state.
- If the bans leave a state no action, listed or not, the table is refused. The message has one such
  state, and the line of every ban that covers it, even one on an action that its rows don't accept.
- A reading outside the ranges gets the fallback even if that's banned. A build that succeeds warns of
  each ban on the fallback, and `check` doesn't.
- Bans aren't rows, and their order doesn't change the image.
- For `check`, two ranges are the same if they have the same numbers, so `5..5` is `5.0..5.0 step 2`.
  Labels are never the same as a range, even `0 1` and `0..1`. It writes a state with the table's
  decimal places, and reads the table before the image. It refuses inputs that are in another order.
- A label that could be declared but isn't, such as `Idle` or `1.0`, is a reading outside the ranges,
  and gets the fallback.
- A reading is garbled if it's a number that isn't a plain decimal, such as `nan` or `1e3`, or a label
  that no table could declare, such as an empty one or `"idle"` in quotes. So is one that isn't UTF-8.
- An input is untested if no node of the image tests it. A node counts even if no lookup can reach it.
- A missing or garbled reading for a tested input is an error that names that input, even if another
  is out of range or this lookup wouldn't test it. For an untested input, the output is what any reading
  within its range would give, with no warning.
- `lookup` prints a line's warnings before its action. If they can't be written, it carries on.
  `explain` doesn't warn, and names just the first input that's out of range.
- It's an error to name an unknown input, or any input twice. A log's first line has to name at least
  one input, and each later line needs as many cells as the first.
- `lookup` ignores spaces around a cell, and stops at the first line that it can't read. `explain` takes
  a reading just as it's given.
- A line ends at a line feed, with any number of carriage returns before it. A table is refused if a
  carriage return has anything but white space after it on its line, even in a comment. A form feed, a
  vertical tab, U+0085, U+2028 or U+2029 doesn't end a line, so what follows one in a comment is comment.
- A row's numbers have to be exactly on a step, and a range has to end on one.
- The column names have to be the inputs in their declared order, and then `actions`. Cells aren't quoted.
- A table with no rows is refused. So is an image path that holds a table, which is any file whose
  first word, apart from comments, is `input`, `actions`, `fallback`, `never` or `rows`. For that
  check, a comment doesn't hide such a word if a carriage return comes just before it.
- If the image goes to standard output, as with `-o /dev/stdout`, the report goes to standard error.
- A name or a label can't be empty, or have a space, a control character, `..` or any of `, = # "`.
- A `#` starts a comment. After a declaration it has to be a word by itself, so that `stage#1` or `#1`
  is refused and not taken for a comment.
- Tests on labels follow their declared order, so similar labels compress best next to each other.
- A range's numbers have at most 18 digits, and a state has to fit in 62 bits, with each input taking
  enough bits to number its values.
- The longest lookup is exact, however long it takes to find. It counts threshold tests, over all
  readings within the ranges, listed or not, and doesn't count the range checks. The search goes for
  size, and only settles ties by the longest path.
