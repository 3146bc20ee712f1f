# Notes

## Open questions about the spec
- **Is a state that the table leaves out one that can never occur?** We take it so. If such a state
  does occur, and its readings are within the ranges, it gets whichever action compressed best, and
  not the fallback. So a table that has lost rows still builds. The report counts the states left out.
- **What does a reading between two steps get?** The action of the step below it, so that a test such
  as `temperature < 18.5` means just what it says. A reading above the last step is out of range.
- **What if a state is listed twice?** Only the actions that all of its rows accept are acceptable.
  If there are none, the build stops.

## Rules that must always hold
1. In every state that my table lists, the image gives one of that state's acceptable actions.
2. If a listed state has no acceptable action, the build stops, and no image is written or replaced.
3. A reading outside my table's ranges gets the fallback that I declared.
4. A lookup always ends with one of my actions, and never takes more tests than the build reported.
5. An explanation shows the tests that the image really makes, and the action that it really gives.
6. A damaged image is refused, and never crashes or hangs the command.
7. The same table always gives the same image.
