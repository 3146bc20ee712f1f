# safetable
Shrinks a thermostat's table of acceptable actions into a tiny decision graph. Where a state allows
several actions, it picks the one that lets the most branches be shared. Build it with
`stet build -o tmp/safetable`, and put that on your PATH.

## A table
This is examples/small.table. It declares its inputs, actions and fallback, names its columns, and
then has a row for each state that can occur, in any order.

    input temperature 17..19 step 0.5   # numbers; the step is 1 unless it's given
    input equipment idle heating        # labels
    actions off low high
    fallback off

    temperature,equipment,actions
    17,idle,low
    17,heating,high
    17.5,idle,low
    17.5,heating,low high               # either will do
    18,idle,off low
    18,heating,low
    18.5,idle,off
    18.5,heating,off low
    19,idle,off                         # 19,heating can never occur, so it's left out

A state that's left out gets whichever action compresses best, so list every one that can occur.

## Commands
    $ safetable build examples/small.table -o small.image
    States:          9 listed, 1 left out
    Graph:           3 nodes
    Image:           75 bytes
    Longest lookup:  2 tests, as for temperature=17.0 equipment=idle

    $ safetable explain small.image temperature=17.2 equipment=heating
    high, after 2 tests
      temperature < 18.0?  yes, it's 17.2
      equipment is idle?   no, it's heating

    $ safetable explain small.image temperature=25 equipment=idle
    off, the fallback, since temperature isn't from 17.0 to 19.0

    $ safetable rules small.image low
    temperature < 18.0 and equipment is idle
    18.0 <= temperature < 18.5

    $ printf 'temperature,equipment\n17,idle\n18.7,heating\n' | safetable lookup small.image
    low
    off

The exit code is 1 for a bad table, image, reading or action, and 2 for a wrong command line or a file
that can't be read or written. FORMAT.md says how a thermostat reads the image.

## At full size
examples/thermostat.py makes a heat pump's table from a model of a room.

    $ python3 examples/thermostat.py | safetable build - -o thermostat.image
    States:          1,337,760 listed, 144,144 left out
    Graph:           326 nodes
    Image:           1,233 bytes
    Longest lookup:  22 tests, as for temperature=14.8 trend=-2.0 hour=13 equipment=high

That build takes about 5 seconds on four cores, nearly all of it searching. With `--effort 0` it takes
0.2 seconds and gives 1,985 bytes, and with `--effort 5`, 17 seconds and 1,192 bytes. A finer table of
8.2 million rows (205 MB) takes 7 seconds and 200 MB of memory, and gives 1,675 bytes. The search is a
heuristic, so a smaller graph may exist.

## How sure it is
**Checked on every build.** The image is read back from its bytes. It has to have the table's ranges
and fallback, and give every row an acceptable action. It's proved that nothing is saved but an image
that has passed this check. That the search always finds one is only tested.

**Proved,** for every image that loads:
- If the readings are well formed and any is outside its range, they get the fallback. Otherwise the
  graph decides, with each number taken as the step at or below it.
- A lookup ends, doesn't crash, and gives one of the declared actions.
- The steps behind an explanation are the lookup's own path, with their true outcomes, and end at the
  action that's given.

It's also proved that no file can crash or hang the code that loads an image.

**Only tested:**
- Turning text into numbers, readings and rows, on which all of the above relies. That includes
  stopping the build at a state with no acceptable action.
- The longest lookup and the list of rules, against trying every state, and the wording of all output.
- That a damaged image is refused, and that a crash leaves the old image or the new one.
- That the bytes follow FORMAT.md, by a separate reader that tries all 1.3 million rows.
- That the image doesn't depend on the number of cores or the order of the rows.
