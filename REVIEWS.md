# Reviews

## 2027-01-09, second review, at c40360f
**One bug,** which is one of speed. No wrong action, lost data or panic was found.

### Bug 1: ramp limits on two devices make `build` and `check` take minutes on a table of 225 rows
A compressor and a fan each have 15 speeds, and an action sets both. The bans say that neither may move
by more than one speed at a time. Every state is listed, and keeps the speeds that it has. This is ramp.py:

    import sys
    n = int(sys.argv[1]); states = [(c, f) for c in range(n) for f in range(n)]
    print(f"input compressor 0..{n-1}\ninput fan 0..{n-1}")
    print("actions", *(f"c{c}_f{f}" for c, f in states)); print("fallback c0_f0")
    for c, f in states:
        for name, to in ("compressor", c), ("fan", f):
            if to > 1: print(f"never c{c}_f{f} if {name} < {to-1}")
            if to + 2 < n: print(f"never c{c}_f{f} if {name} >= {to+2}")
    print("compressor,fan,actions")
    for c, f in states: print(f"{c},{f},c{c}_f{f}")

Run `python3 ramp.py 15 > ramp.table` and `safetable build ramp.table -o ramp.image --effort 0`.

**The right answer** is an image in about a second, and `safe` from `check` as fast. There are only 225
states and 780 bans of one condition each, so trying every ban on every state is 175,500 tries. No ban
rules out any row, and without its `never` lines the table builds in 0.13 seconds.

**What it did.** The build succeeded after 281 seconds, and printed nothing until then. `check` took
281 seconds too, to say `safe` of the image that was built without the bans.

| Speeds | States | Bans | Build at `--effort 0` |
|-|-|-|-|
| 11 | 121 | 396 | 0.5 seconds |
| 13 | 169 | 572 | 12 seconds |
| 15 | 225 | 780 | 281 seconds |
| 16 | 256 | 896 | stopped after 15 minutes |
| 21, as for 0 to 100% in fives | 441 | 1,596 | stopped after 15 minutes |

README.md warns of "scores of overlapping bans on many actions", and the first review's third gap is a
table that was made to be hard, with 2^43 states. This one counts as a bug because a ramp limit is an
ordinary interlock, the owner asked for "any number of bans", and the whole table is tiny.

### For the owner to decide
The first review's three gaps are still open. README.md names these two as well. Neither is unsafe.
1. **A dozen interlocks compress well, but twenty may not.** Take on-or-off inputs `window0`, `valve0`
   and so on, with `never heat if window0 >= 1 and valve0 >= 1` for each zone, and random rows that keep
   the bans and accept only `heat`. Two nodes for each zone are enough. With 100 rows, 12 zones got those
   24 nodes, but 16 zones got 291, and 20 got 491. With 1,000 rows, 20 zones got 1,610 nodes and 6,197
   bytes, where 40 nodes would do.
2. **`rules` can be slow even when it has nothing to print.** Take 60 on-or-off inputs, the actions
   `off heat test`, and 200,000 random rows that each accept `off` or `heat`. The build took 29 seconds at
   `--effort 0`, and `rules IMAGE test` took 30 seconds to print no rules.

### What was tried
- Images that are already shipped: 500 random tables without bans, built by this version and by three
  earlier ones (a41fd5c, a56699c, a5997ea). They had names in other scripts, keywords and signs as names,
  and up to 15 decimal places. The bytes were always the same. `lookup` agreed with the oldest version,
  and `rules` and `explain` with the last.
- For each of those, its `rules` fed back as bans on all the other actions. `check` said `safe`, and
  a build from those bans and one row gave the same action in every state.
- Shapes of table: a million rows with 101 and 256 actions, up to 200,000 scattered rows on 8 to 40
  inputs, and interlocks on up to 30 zones. Each built in under 20 seconds. Ramp limits on one to four
  devices gave bug 1.
- Two builds to one path at once, 100 times, with a reader beside them and a kill sent to one in half of
  the rounds. The image was always whole, and kept its mode. Also an image replaced under a running `lookup`,
  a hard link, a name of 255 bytes, and a full standard output.
- `lookup` answering a line at a time through a pipe, and on 20 million lines (1.5 seconds, 3 MB).
  Standard input closed, empty or a folder. NULs and stray carriage returns in a log. Arguments to
  `explain` that aren't UTF-8, for tested and untested inputs.
- With `-o /dev/stderr`, a warning lands in the image, which is then refused as damaged. That seems too
  unlikely to count.

## 2027-01-09, at 7dcc61c
**No bug found.** Three gaps that the project already names could hurt a user, and are below.

### For the owner to decide
1. **An untested input can still change the action, with no warning from `lookup`.** The ticket says
   to ignore it, even if it's `nan`. NOTES.md has this as its open question. This table reports
   `Untested inputs: humidity, fan`:

       input temperature 17..18
       input humidity 40..60 step 20
       input fan slow fast
       actions off heat
       fallback off
       temperature,humidity,fan,actions
       17,40,slow,heat
       18,40,slow,off

   At `temperature=17`, both `fan=` and `humidity=nan` give `heat`. But `fan=nan`, `fan=N/A` and
   `humidity=-999` give `off`, the fallback. So a log from a unit that writes `nan` for a label
   sensor that it lacks replays as all `off`, and exits with 0.
2. **`nan` for a tested label is no error.** On examples/small.table's image, `temperature=17
   equipment=nan` gives `off` and exits with 0, though the ticket wants an error and no action for a
   garbled reading. It follows the earlier rule that an undeclared label gets the fallback. So do
   `NULL`, `idle` with a no-break space after it, and a log whose last line is cut to `17,hea`. And if
   only labels are tested, the second header of two joined logs now prints an extra `off`.
3. **46 simple bans can take five minutes, for a graph of 3 nodes.** README.md warns of "scores of
   overlapping bans on many actions". Take 43 inputs `s0` to `s42`, each `0..1`, the actions `off`,
   `backup` and `zone0` to `zone19`, one row of zeros that accepts `off`, and these bans:
   - Two on each zone: `never zone0 if s0 >= 1`, `never zone0 if s1 >= 1`, and so on up to `s39`.
   - `never off if s40 >= 1`, and the same for `s41` and `s42`.
   - `never backup if s40 < 1 and s41 < 1 and s42 < 1 and s0 >= 1`, and the same for `s1` and `s2`.

   At `--effort 0`, a build took 3 seconds with 14 zones, 65 with 18 and 315 with 20. `check` is slow
   on such a table too.

A generated table that lacks `rows counted` and is cut short still builds an unsafe image, as README.md
says. The owner has already settled that, and that a form feed doesn't end a comment.

### What was tried
- About 8,900 random small tables, with bans, gaps, one-value inputs, keywords as names and mixed
  comments and line ends. A separate reader of FORMAT.md tried every state against the rows, bans,
  refusals, report, `lookup`, `explain` and `check`. Untested readings were left out, empty, garbled or
  not UTF-8. Shuffling the rows and reversing the bans never changed an image.
- About 20,000 tables with 40 inputs and a dozen bans, none of which took over 1.5 seconds, and 170 with
  up to 30 bans on scattered labels. None crashed.
- The heat pump at 1.3 and 8.2 million rows, and with its own `rules` fed back as 3,957 bans. A million
  alternating rows, 300,000 rows of noise, 5,000 labels, 1,024 actions and an 18-digit range. Each built
  in under 20 seconds.
- An image cut at every byte, an image twice over, and 3,000 changed images with good checksums.
- Byte-order marks, a table twice over, a counted table cut short, swapped arguments, names that start
  with `-`, and a build piped into `check` and `explain`. As the image's path: the table itself, a link
  to it, a link to an image, a dangling link, standard output, a named pipe, a folder and a full disk.

### What's called proved
Two sentences of README.md said more than their claims, and are corrected. The program does the right
thing in both cases, and tests cover them. In a scratch copy, each of these slips left the changed
function's claims proved:
- `lookup` printing the fallback for a line that it then refuses.
- `lookup` refusing `nan`, or bytes that aren't UTF-8, in an untested column.
