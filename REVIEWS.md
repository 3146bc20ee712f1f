# Reviews

## 2027-01-09, at 7dcc61c
**No bug found.** Three gaps that the project already names could hurt a user, and are below.

### For the owner to decide
1. **An untested input can still change the action, with no warning from `lookup`.** The ticket says
   to ignore it, even if it's `nan`. NOTES.md has this as its open question. This table reports
   `Untested inputs: humidity, fan`:

       input temperature 17..18
       input humidity 40..60 step 20
       input fan slow fast
       actions off heat
       fallback off
       temperature,humidity,fan,actions
       17,40,slow,heat
       18,40,slow,off

   At `temperature=17`, both `fan=` and `humidity=nan` give `heat`. But `fan=nan`, `fan=N/A` and
   `humidity=-999` give `off`, the fallback. So a log from a unit that writes `nan` for a label
   sensor that it lacks replays as all `off`, and exits with 0.
2. **`nan` for a tested label is no error.** On examples/small.table's image, `temperature=17
   equipment=nan` gives `off` and exits with 0, though the ticket wants an error and no action for a
   garbled reading. It follows the earlier rule that an undeclared label gets the fallback. So do
   `NULL`, `idle` with a no-break space after it, and a log whose last line is cut to `17,hea`. And if
   only labels are tested, the second header of two joined logs now prints an extra `off`.
3. **46 simple bans can take five minutes, for a graph of 3 nodes.** README.md warns of "scores of
   overlapping bans on many actions". Take 43 inputs `s0` to `s42`, each `0..1`, the actions `off`,
   `backup` and `zone0` to `zone19`, one row of zeros that accepts `off`, and these bans:
   - Two on each zone: `never zone0 if s0 >= 1`, `never zone0 if s1 >= 1`, and so on up to `s39`.
   - `never off if s40 >= 1`, and the same for `s41` and `s42`.
   - `never backup if s40 < 1 and s41 < 1 and s42 < 1 and s0 >= 1`, and the same for `s1` and `s2`.

   At `--effort 0`, a build took 3 seconds with 14 zones, 65 with 18 and 315 with 20. `check` is slow
   on such a table too.

A generated table that lacks `rows counted` and is cut short still builds an unsafe image, as README.md
says. The owner has already settled that, and that a form feed doesn't end a comment.

### What was tried
- About 8,900 random small tables, with bans, gaps, one-value inputs, keywords as names and mixed
  comments and line ends. A separate reader of FORMAT.md tried every state against the rows, bans,
  refusals, report, `lookup`, `explain` and `check`. Untested readings were left out, empty, garbled or
  not UTF-8. Shuffling the rows and reversing the bans never changed an image.
- About 20,000 tables with 40 inputs and a dozen bans, none of which took over 1.5 seconds, and 170 with
  up to 30 bans on scattered labels. None crashed.
- The heat pump at 1.3 and 8.2 million rows, and with its own `rules` fed back as 3,957 bans. A million
  alternating rows, 300,000 rows of noise, 5,000 labels, 1,024 actions and an 18-digit range. Each built
  in under 20 seconds.
- An image cut at every byte, an image twice over, and 3,000 changed images with good checksums.
- Byte-order marks, a table twice over, a counted table cut short, swapped arguments, names that start
  with `-`, and a build piped into `check` and `explain`. As the image's path: the table itself, a link
  to it, a link to an image, a dangling link, standard output, a named pipe, a folder and a full disk.

### What's called proved
Two sentences of README.md said more than their claims, and are corrected. The program does the right
thing in both cases, and tests cover them. In a scratch copy, each of these slips left the changed
function's claims proved:
- `lookup` printing the fallback for a line that it then refuses.
- `lookup` refusing `nan`, or bytes that aren't UTF-8, in an untested column.
