# Notes

## Open questions about the spec
- **Is a state that the table leaves out one that can never occur?** We take it so. If such a state
  does occur, and its readings are within the ranges, it gets whichever action compressed best, and
  not the fallback. So a table that has lost rows still builds, and only the report's count of the
  states left out shows it. Cut off after 300,000 lines, as if its generator had died, the example
  thermostat's table gives `high` at 29 degrees, where the whole one says `off`. The alternative is
  for a table to declare its number of rows, or to end with a marker.
- **What does a reading between two steps get?** The action of the step below it, so that a test such
  as `temperature < 18.5` means just what it says. A reading above the last step is out of range, so
  with `hour 0..23`, 22.5 is hour 22 but 23.5 gets the fallback.
- **What if a state is listed twice?** Only the actions that all of its rows accept are acceptable.
  If there are none, the build stops.
- **Is a garbled label outside the ranges, or an error?** We take it as outside. So `lookup` gives the
  fallback, with no warning, for an empty cell, `"idle"` in quotes, `Idle`, or `1.0` where the label is
  `1`. A garbled number is an error, and these could be too.
- **Does the longest lookup have to be exact, however long that takes?** We take it so. With 60
  on-or-off inputs and 200,000 scattered rows, a build takes 3.5 minutes even at `--effort 0`, most of
  it for that number. The alternative is to stop early and report a safe limit, which there could be
  as high as 437 tests where the truth is 156.

## Rules that must always hold
1. In every state that my table lists, the image gives one of that state's acceptable actions.
2. If a listed state has no acceptable action, the build stops, and no image is written or replaced.
3. A reading outside my table's ranges gets the fallback that I declared.
4. A lookup always ends with one of my actions, and never takes more tests than the build reported.
5. An explanation shows the tests that the image really makes, and the action that it really gives.
6. A damaged image is refused, and never crashes or hangs the command.
7. The same table and effort always give the same image.

## Other rules
- A label that wasn't declared is a reading outside the ranges, and gets the fallback.
- A reading that isn't a plain decimal number, such as `nan` or `1e3`, is an error and gets no action.
  `lookup` stops at the first line that it can't read.
- A row's numbers have to be exactly on a step, and a range has to end on one.
- The column names have to be the inputs in their declared order, and then `actions`. Cells aren't quoted.
- A table with no rows is refused. So is an image path that holds a table, which is any file whose
  first word, apart from comments, is `input`, `actions` or `fallback`.
- If the image goes to standard output, as with `-o /dev/stdout`, the report goes to standard error.
- A name or a label can't have a space, a control character, `..` or any of `, = # "`.
- A `#` starts a comment. After a declaration it has to be a word by itself, so that `stage#1` or `#1`
  is refused and not taken for a comment.
- Tests on labels follow their declared order, so similar labels compress best next to each other.
- A range's numbers have at most 18 digits, and a state has to fit in 62 bits, with each input taking
  enough bits to number its values.
- The longest lookup counts threshold tests, over all readings within the ranges, listed or not. It
  doesn't count the range checks. The search goes for size, and only settles ties by the longest path.
