# safetable
A thermostat's engineers have a huge table that lists the acceptable heating actions for every state,
which is a mix of readings such as temperature, trend, hour and equipment. `safetable` shrinks that table
into an *image*, a decision graph of a few kilobytes that a thermostat can hold. Where a state allows
several actions, it picks the one that lets the most branches be shared.

In every state that the table lists, the image gives one of that state's acceptable actions. A reading
outside the table's ranges gets the fallback that the table declares.

## Build an image and look up an action
Run these commands from the top of the project. The first two build the program and put it on your PATH.

    stet build -o tmp/safetable
    export PATH="$PWD/tmp:$PATH"

`build` turns a table into an image, and reports on it.

    $ safetable build examples/small.table -o tmp/small.image
    States:          9 listed, 1 left out
    Graph:           3 nodes
    Image:           75 bytes
    Longest lookup:  2 tests, as for temperature=17.0 equipment=idle

`lookup` reads a log whose first line names the inputs, and prints an action for each later line. A
number between two steps is rounded down.

    $ printf 'temperature,equipment\n17,idle\n18.7,heating\n' | safetable lookup tmp/small.image
    low
    off

`explain` looks up one state, and shows the tests behind its action.

    $ safetable explain tmp/small.image temperature=17.2 equipment=heating
    high, after 2 tests
      temperature < 18.0?  yes, it's 17.2
      equipment is idle?   no, it's heating

    $ safetable explain tmp/small.image temperature=25 equipment=idle
    off, the fallback, since temperature isn't from 17.0 to 19.0

`rules` lists the conditions that lead to an action.

    $ safetable rules tmp/small.image low
    temperature < 18.0 and equipment is idle
    18.0 <= temperature < 18.5

`check` tries an image that you've shipped against a table, and writes no file. A table's path can be
`-`, for standard input.

    $ safetable check examples/small.table tmp/small.image
    safe

    $ (echo 'never high if equipment is heating'; sed /17,heating/d examples/small.table) > tmp/new.table
    $ safetable check tmp/new.table tmp/small.image
    line 1: temperature=17.0 equipment=heating gets high

The table and the image need the same inputs in the same order, with the same values, and the same
fallback. Actions are matched by name. If the image isn't safe, `check` prints the first state that breaks
the rows, after `rows:`, and then the first for each broken ban.

The exit code is 1 for a bad table, image, reading or action, or an image that `check` doesn't find
safe, and 2 for a wrong command line or a file that can't be read or written. If standard output can't
be written, it's 2 or 101. FORMAT.md says how a thermostat reads the image.

## Writing a table
This is examples/small.table. It declares its inputs, actions and fallback, names its columns, and
then has a row for each state that can occur, in any order.

    input temperature 17..19 step 0.5   # numbers; the step is 1 unless it's given
    input equipment idle heating        # labels
    actions off low high
    fallback off

    temperature,equipment,actions
    17,idle,low
    17,heating,high
    17.5,idle,low
    17.5,heating,low high               # either will do
    18,idle,off low
    18,heating,low
    18.5,idle,off
    18.5,heating,off low
    19,idle,off                         # 19,heating can never occur, so it's left out

A state that's left out gets whichever action compresses best, so list every one that can occur, and
ban what must never happen anywhere. A state that's listed twice keeps the actions that all of its rows
accept. If a listed state has no acceptable action, the build stops. So does a carriage return with text
after it on its line, even in a comment, since an editor may show that text as a line of its own.

### Bans
A ban keeps an action out of every state that it covers, whether that's listed or left out, so one bad
sensor can't get round it. A table may have any number, anywhere among its declarations.

    never off if equipment is starting or high
    never boost if 18 <= temperature < 20 and trend >= 0.5
    never test_mode                     # without `if`, it covers every state

Conditions are written as `rules` prints them: `x < B`, `x >= A` and `A <= x < B` for numbers, and
`x is a`, `x is a or b` or `x is a, b or c` for labels. Each number has to be one of its input's values.
The build stops if a ban is malformed, names anything undeclared or covers no state. It also stops if
the bans leave some state no action, and then names such a state and the bans that cover it.

A reading outside the ranges still gets the fallback, so a build warns of each ban on that action.

### A generated table
Have any program that writes a table put `rows counted` among the declarations, and end with a closing
line that gives the number of rows that it wrote. For the table above, that's `rows 9`. A state that's
listed twice counts twice. Blank lines and comments don't count, and only they may follow the closing
line. The build then stops if the table is cut short or the count is wrong, and leaves the old image
alone.

Without those two lines, a table that has lost rows still builds, since the lost states look like ones
that can never occur, and they may get any action that isn't banned. Cut off after 300,000 lines, as
if its generator had died, the heat pump's table below would give `high` at 29 degrees, where the
whole one says `off`.

## Missing and bad readings
A reading is *garbled* if it's a number that isn't a plain decimal, such as `nan` or `1e3`, or a label
that no table could declare, such as an empty one or one in quotes. If the graph tests an input anywhere,
a missing or garbled reading for it is an error.

Any other reading that isn't within its input's range or among its labels is *out of range*, and gets the
fallback. That includes any word that could be a label, even `nan`, so leave a missing label empty.

### Sensors that the graph doesn't need
An input is *untested* if no node of the image tests it. If there are any, a build's report ends with
a line that lists them.

    Untested inputs: humidity, fan

`explain` and `lookup` need no reading for such an input. You can leave out its argument or its column,
or give it empty or garbled, as in `humidity=nan`, and the output is just what a good reading would give.
A reading that's out of range still gets the fallback, and a log still has to name at least one input.

### Warnings of readings that are out of range
The first time that an input is out of range on a line that gets an action, `lookup` warns of it on
standard error, before that action. Later lines get the fallback with no more warnings about that input.

    safetable: warning: line 4: fan=nan is out of range, so the fallback was given

If several inputs are out of range on one line, each gets its warning, in their declared order. There's
none for a line that's refused, or when the graph itself chooses the action that's also the fallback.
A warning doesn't change the exit code.

## Size, speed and limits
examples/thermostat.py makes a heat pump's table from a model of a room. It counts its rows, and bans
what each state of the equipment can't do. Two of those bans are on the fallback, so the build warns.

    $ python3 examples/thermostat.py | safetable build - -o tmp/thermostat.image
    States:          1,337,760 listed, 144,144 left out
    Graph:           326 nodes
    Image:           1,233 bytes
    Longest lookup:  22 tests, as for temperature=14.8 trend=-2.0 hour=13 equipment=high

That build takes about 5 seconds on four cores, nearly all of it searching. With `--effort 0` it takes
0.2 seconds and gives 1,985 bytes, and with `--effort 5`, 17 seconds and 1,192 bytes. A finer table of
8.2 million rows (205 MB) takes 7 seconds and 200 MB of memory, and gives 1,658 bytes. The search is a
heuristic, so a smaller graph may exist. `check` takes 0.2 seconds, or 1 for the finer table.

The longest lookup is exact, and `--effort` doesn't limit the time that it takes to find. With 60
on-or-off inputs and 200,000 scattered rows, a build takes 3.5 minutes even at `--effort 0`, most of it
for that number. `rules` can print gigabytes for such a table, but answers at once for an action that's
rare or unused.

### How long bans take
Ramp limits on two devices with 21 speeds each, which come to 1,596 bans on 441 actions, take a tenth
of a second to check, or to build at `--effort 0`. Dozens of simple bans on 43 on-or-off inputs take
less. Interlocks on separate inputs, such as `never heat if window0 >= 1 and valve0 >= 1`, need one node
for each threshold at most, if the rows all accept that action and another is never banned.

Whether bans leave a state no action, and whether an image keeps one, are answered exactly, however long
that takes. These kinds are still slow:
- **Bans that only leave an action by a count,** as when 11 actions are each banned if any of 10 inputs
  has that action's number. `check` takes a minute on those, and each further input multiplies that by
  more than ten. Other bans that only work out when many inputs are taken together can be as slow.
- **Bans that need a large graph.** With 8 of those inputs, a build takes 20 seconds for 5,751 nodes.
  Scores of bans that share inputs in no pattern can also take thousands of nodes.
- **Thousands of bans on a million rows,** since each ban is tried on each row. On the heat pump's table,
  4,000 bans add 4 to 9 seconds.
- **Interlocks with very many scattered rows.** Twenty with 200,000 rows take 40 seconds to build.
- **Tens of thousands of banned actions.** A ramp limit on 30,000 speeds takes 20 seconds to check.

An image that's made to be hard can also keep `check` or `rules` busy for hours.

## How sure it is
### Checked on every build
The search and the packer aren't proved. Instead, a build reads its image back from the bytes, and checks
it against the table. If that check failed, the build would crash and save nothing. The check itself is
proved, and so is that no image is saved without passing it. So these hold of every saved image:
- A row's own values, given as readings, get one of the actions that the row names.
- No readings within the ranges get an action that's banned for their state, whether or not it's listed.
- Its fallback is the declared one, and each of its inputs has the declared range or labels.

### Proved
- **Reading a table.** A repeated state keeps just the actions that all of its rows name. A table is
  refused if a listed state has no acceptable action, if a carriage return has text after it, or if it
  says `rows counted` and doesn't end with the right count. So a counted table that's cut off is refused
  or has every row, provided that what's left of a cut row doesn't look like a closing line.
- **`build`** saves only at the path that you name. The report's longest lookup is exact, and it names
  exactly the inputs that no node tests.
- **`check`** writes no file. When it gives a verdict, that's `safe` exactly if the image has the table's
  inputs, values and fallback, and keeps every row and ban as they're written.
- **Readings** go to the inputs that they're named for, and numbers are compared exactly as written. No
  action is chosen if a tested input's reading is missing or garbled. Otherwise one that's out of range
  gets the fallback, and if there's none, the graph decides. A garbled or empty reading for an untested
  input gives the same decision as a good one.
- **`lookup` and `explain`** print the action that was chosen, which is a declared one, and the steps
  behind an explanation are the lookup's own. Before `lookup` prints an action, it warns of each input
  that's out of range on that line, unless the input is on its record of earlier warnings.
- **No file** can crash or hang the code that loads an image, or the code that chooses an action from it.

The proofs start from the arguments and the lines that Stet's library hands over, and take those to be all
of the input. They rely on the definitions of what a table's text means, which are named under "Reading
the code". They're about this command's lookups, and say nothing of a thermostat's own reader.

### Only tested
- **Good input is accepted.** A good table gets an image or a verdict, and good readings get an action,
  even with untested inputs left out. No declared input is lost, or cut short by a comment.
- **Other bad input is refused.** That covers wrong column names, bad names, bad bans, unknown or repeated
  inputs and damaged images. A label is garbled just if no table could declare it, and `lookup` prints no
  action for a line that it refuses.
- **Bans stop a build just if they leave a state no action.** The tests compare that with trying every
  state, as they do the list of rules and the states that `check` prints.
- **A cut row never looks like a closing line.** The tests cut tables off at every byte.
- **Files are kept safe.** A table at the image's path is recognized, and a crash leaves the old image or
  the new one.
- **The bytes follow FORMAT.md.** A separate reader tries all of the heat pump's rows. The bytes don't
  depend on the number of cores, the order of the rows and bans, or whether the rows are counted.
- **The rest of the output is right.** That covers the report's other numbers, the wording of steps and
  messages, and the exit codes. `lookup` starts with no warnings on record, and gives no needless ones.
  `check`, `lookup` and `explain` are handed the right parts of the command line.
- **Bans and `rules` are quick, and interlocks are small,** on sample tables. slow/scattered.py, which is
  run by hand, times `rules` at full size.

## Reading the code
The commands are in src/main.stet, and their tests are in src/commands/. The scripts in test/ try the
built program at full size. To follow a build, read these files of src/ in order:
1. table_text.stet says how a table is laid out, and declarations.stet, ban_text.stet, row_text.stet and
   decimal.stet say what its lines mean.
2. table_reader.stet reads that text into the type that action_table.stet defines.
3. search.stet looks for a small graph, and image.stet packs it.
4. compile.stet checks the image against the rules about rows and bans, which are in safety.stet.
