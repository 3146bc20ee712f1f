# safetable
Shrinks a thermostat's table of acceptable actions into a tiny decision graph. Where a state allows
several actions, it picks the one that lets the most branches be shared. Build it with
`stet build -o tmp/safetable`, and put that on your PATH.

## A table
This is examples/small.table. It declares its inputs, actions and fallback, names its columns, and
then has a row for each state that can occur, in any order.

    input temperature 17..19 step 0.5   # numbers; the step is 1 unless it's given
    input equipment idle heating        # labels
    actions off low high
    fallback off

    temperature,equipment,actions
    17,idle,low
    17,heating,high
    17.5,idle,low
    17.5,heating,low high               # either will do
    18,idle,off low
    18,heating,low
    18.5,idle,off
    18.5,heating,off low
    19,idle,off                         # 19,heating can never occur, so it's left out

A state that's left out gets whichever action compresses best, so list every one that can occur, and
ban what must never happen anywhere.

### Bans
A ban keeps an action out of every state that it covers, whether that's listed or left out, so one bad
sensor can't get round it. A table may have any number, anywhere among its declarations.

    never off if equipment is starting or high
    never boost if 18 <= temperature < 20 and trend >= 0.5
    never test_mode                     # without `if`, it covers every state

Conditions are written as `rules` prints them: `x < B`, `x >= A` and `A <= x < B` for numbers, and
`x is a`, `x is a or b` or `x is a, b or c` for labels. Each number has to be one of its input's values.
The build stops if a ban is malformed, names anything undeclared or covers no state. It also stops if
the bans leave some state no action, and then names such a state and the bans that cover it.

A reading outside the ranges still gets the fallback, so a build warns of each ban on that action.

### A generated table
Have any program that writes a table put `rows counted` among the declarations, and end with a closing
line that gives the number of rows that it wrote. For the table above, that's `rows 9`. A state that's
listed twice counts twice, and blank lines and comments don't count. The build then stops if the table
is cut short or the count is wrong, and leaves the old image alone.

Without those two lines, a table that has lost rows still builds, since the lost states look like ones
that can never occur, and they may get any action that isn't banned. Cut off after 300,000 lines, as
if its generator had died, the heat pump's table below would give `high` at 29 degrees, where the
whole one says `off`.

## Commands
    $ safetable build examples/small.table -o small.image
    States:          9 listed, 1 left out
    Graph:           3 nodes
    Image:           75 bytes
    Longest lookup:  2 tests, as for temperature=17.0 equipment=idle

    $ safetable explain small.image temperature=17.2 equipment=heating
    high, after 2 tests
      temperature < 18.0?  yes, it's 17.2
      equipment is idle?   no, it's heating

    $ safetable explain small.image temperature=25 equipment=idle
    off, the fallback, since temperature isn't from 17.0 to 19.0

    $ safetable rules small.image low
    temperature < 18.0 and equipment is idle
    18.0 <= temperature < 18.5

    $ printf 'temperature,equipment\n17,idle\n18.7,heating\n' | safetable lookup small.image
    low
    off

    $ safetable check examples/small.table small.image
    safe

    $ (echo 'never high if equipment is heating'; sed /17,heating/d examples/small.table) > new.table
    $ safetable check new.table small.image
    line 1: temperature=17.0 equipment=heating gets high

`check` tries an image that you've shipped against a table, and writes no file. The two need the same
inputs in the same order, with the same values, and the same fallback. Actions are matched by name. If
the image isn't safe, `check` prints the first state that breaks the rows, after `rows:`, and then the
first for each broken ban.

The exit code is 1 for a bad table, image, reading or action, or an image that `check` doesn't find
safe, and 2 for a wrong command line or a file that can't be read or written. If standard output can't
be written, it's 2 or 101. FORMAT.md says how a thermostat reads the image.

### Sensors that the graph doesn't need
An input is *untested* if no node of the image tests it. If there are any, a build's report ends with
a line that lists them.

    Untested inputs: humidity, fan

`explain` and `lookup` need no reading for such an input, whenever the image was built. You can leave
out its argument or its column, or give it empty or garbled, as in `humidity=nan`, and the output is
just what a good reading would give. A log's first line still has to name at least one input.

A well-formed reading that's out of range gets the fallback, even for an untested input. Any word that
could be a label counts as well formed, even `nan`, so leave a missing label empty. For an input that's
tested anywhere in the graph, a missing or garbled reading is an error.

### Readings that are out of range
The first time that an input is out of range on a line that gets an action, `lookup` warns of it on
standard error. Later lines get the fallback with no more warnings about that input.

    safetable: warning: line 4: fan=nan is out of range, so the fallback was given

If several inputs are out of range on one line, each gets its warning, in their declared order. There's
none for a line that's refused, or when the graph itself chooses the action that's also the fallback.
A warning doesn't change the exit code.

## At full size
examples/thermostat.py makes a heat pump's table from a model of a room. It counts its rows, and bans
what each state of the equipment can't do. Two of those bans are on the fallback, so the build warns.

    $ python3 examples/thermostat.py | safetable build - -o thermostat.image
    States:          1,337,760 listed, 144,144 left out
    Graph:           326 nodes
    Image:           1,233 bytes
    Longest lookup:  22 tests, as for temperature=14.8 trend=-2.0 hour=13 equipment=high

That build takes about 5 seconds on four cores, nearly all of it searching. With `--effort 0` it takes
0.2 seconds and gives 1,985 bytes, and with `--effort 5`, 17 seconds and 1,192 bytes. A finer table of
8.2 million rows (205 MB) takes 7 seconds and 200 MB of memory, and gives 1,658 bytes. The search is a
heuristic, so a smaller graph may exist. `check` takes 0.2 seconds, or 1 for the finer table.

The longest lookup is exact, and `--effort` doesn't limit the time that it takes to find. With 60
on-or-off inputs and 200,000 scattered rows, a build takes 3.5 minutes even at `--effort 0`, most of it
for that number. `rules` can print gigabytes for such a table, but answers at once for an action that's
rare or unused.

### How long bans take
Ramp limits on two devices with 21 speeds each, which come to 1,596 bans on 441 actions, take a tenth
of a second to check, or to build at `--effort 0`. Dozens of simple bans on 43 on-or-off inputs take
less. Interlocks on separate inputs, such as `never heat if window0 >= 1 and valve0 >= 1`, need one node
for each threshold at most, if the rows all accept that action and another is never banned.

Whether bans leave a state no action, and whether an image keeps one, are answered exactly, however long
that takes. These kinds are still slow:
- **Bans that only leave an action by a count,** as when 11 actions are each banned if any of 10 inputs
  has that action's number. `check` takes a minute on those, and each further input multiplies that by
  more than ten. Other bans that only work out when many inputs are taken together can be as slow.
- **Bans that need a large graph.** With 8 of those inputs, a build takes 20 seconds for 5,751 nodes.
  Scores of bans that share inputs in no pattern can also take thousands of nodes.
- **Thousands of bans on a million rows,** since each ban is tried on each row. On the heat pump's table,
  4,000 bans add 4 to 9 seconds.
- **Interlocks with very many scattered rows.** Twenty with 200,000 rows take 40 seconds to build.
- **Tens of thousands of banned actions.** A ramp limit on 30,000 speeds takes 20 seconds to check.

An image that's made to be hard can also keep `check` or `rules` busy for hours.

## How sure it is
**Checked on every build.** The image is read back from its bytes. It has to have the table's ranges
and fallback, give every row an acceptable action, and give no state a banned one. The search and the
packer aren't proved, so it's only tested that they always give an image that passes. If one didn't,
the build would crash and save nothing.

**Proved of a build:**
- An image is saved only if it has passed that check against the table that you name, and only at the
  path that you name.
- If a row's own values are given to the saved image as readings, they get one of the actions that the
  row names.
- No readings within the ranges get an action from the saved image that's banned for the state that they
  fall in, listed or not.
- A state that's listed twice keeps just the actions that all of its rows name. If a listed state has
  no acceptable action, the table is refused before the search starts.
- A table that says `rows counted` is refused unless it has a closing line with its number of rows, and
  only blank lines and comments after that. So if a good one is cut off, it has every row or is refused,
  provided that what's left of a cut row doesn't look like a closing line.
- A table is refused if a carriage return has anything but white space after it on its line.
- The image's fallback is the one that the table declares, and each of its inputs has the declared range
  or labels.
- No readings take more tests than the report's longest lookup, and some take just that many.
- The report's last line names exactly the inputs that no node of the saved image tests, in their
  declared order. If there are none, it ends with the longest lookup.

**Proved of `check`:**
- Whenever it gives a verdict, that's `safe` exactly when the image has the table's inputs, values and
  fallback, and keeps every row and ban as they're written.
- It writes no file.

**Proved of `lookup` and `explain`,** for every image that loads:
- Each reading goes to the input that it's named for. A number is compared exactly as it's written,
  whatever its sign and length.
- A number is garbled just when it isn't a plain decimal. A label is garbled just when it's neither
  declared nor a valid name. So `nan` is garbled as a number, but as a label it's only out of range.
- No action is chosen if a tested input's reading is missing or garbled. It's only tested that `lookup`
  prints nothing for such a line.
- If an untested input's reading is missing or garbled, the action and its steps are those that any
  reading within its range would give. It's only tested that such arguments and logs are accepted.
- Unless there's an error, a well-formed reading that's out of range gets the fallback, even for an
  untested input. If there's no such reading, the graph decides, with each number rounded down to a step.
- `lookup` prints no action for a line until each input that's out of range on it has had a warning that
  names it, or is on the list of those that have. Only a warning puts an input on that list. It's only
  tested that the list starts empty, that there are no other warnings, and what else a warning says.
- Choosing an action never hangs or crashes. The action is a declared one, and is the one that's printed.
- The steps behind an explanation are the lookup's own path, with their true outcomes, and end at the
  action that's given.

It's also proved that no file can crash or hang the code that loads an image.

**Where the proofs stop.** They start from the arguments and the lines that Stet's library hands over,
and take it that those are all of the input. What a table's text means is stated in src/row_text.stet,
src/ban_text.stet, src/declarations.stet and src/decimal.stet, and src/safety.stet has the rules about
listed states and bans. The proofs are about this command's lookups, and say nothing of a thermostat's
own reader.

**Only tested:**
- That a good table gets an image and a report, that a good log is accepted, and that a table with
  wrong column names is refused.
- That arguments and logs which name an unknown input, or one twice, are refused.
- That a cut row never looks like a closing line, by cutting tables off at every byte.
- That counting a table's rows changes neither its image nor its report.
- That the valid names are just those that a table can declare, so an empty or quoted label is garbled.
- That no declared input is lost, and that no part of a declared name is taken for a comment.
- That a table at the image's path is recognized. It's proved that a build looks before it saves.
- That a good ban is accepted and a bad one refused, and that `check` gives a verdict on a good table
  and an image that matches it.
- That bans stop a build just if they leave a state no action, against trying every state. It's proved
  that the search for a state in which every action is banned finds one just if there is one. What the
  build does with its answer, and what the bans leave of each row, aren't proved.
- The states and line numbers that `check` prints, against trying every state. It's proved that the
  search for a ban's first offending state finds it, but not that it's the one printed.
- That `check`, `lookup` and `explain` are handed the right parts of the command line.
- The list of rules, against trying every state.
- How long bans and `rules` take, and how many nodes interlocks need. slow/scattered.py, which the gate
  doesn't run, times `rules` at full size.
- The rest of the output: how an explanation words its steps, the report's other numbers, how its
  example is written, and the warnings, error messages and exit codes.
- That a damaged image is refused, and that a crash leaves the old image or the new one.
- That the bytes follow FORMAT.md, by a separate reader that tries all 1.3 million rows.
- That the image doesn't depend on the number of cores or the order of the rows and bans.
