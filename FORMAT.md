# The image format
A *number* is an unsigned LEB128 varint. A *signed* number is zigzag-coded first, so that 0, -1, 1, -2
become 0, 1, 2, 3. A *name* is a number of bytes and then that much UTF-8. A *list* is a number of
items and then the items.

| Part | Contents |
|-|-|
| Magic | `SAFE`, and then the version, which is the byte 1 |
| Inputs | A list of inputs |
| Actions | A list of names |
| Fallback | A number, which is a position in the actions, from 0 |
| Node count | A number |
| Root | A number, which is the target where a lookup starts |
| Nodes | Bit-packed, and padded with zeros to a whole byte |
| Checksum | The CRC-32 (zlib's) of all that's before it, in four bytes, lowest first |

An input is a name and then one of these:
- The byte 0, a byte with its decimal places, and its low end (signed), high end (signed) and step.
  Those three count in units of its last place, so with one place 18.5 is 185. The ends have at most
  18 digits.
- The byte 1, and a list of names, which are its labels.

## Levels, tests and targets
An input's values are numbered from 0, and such a number is a *level*. A reading's level is
`(reading - low) / step`, rounded down, or its label's position.

An input with n levels has n - 1 *tests*: `level < 1`, `level < 2` and so on. All the tests are
numbered together from 0, starting with the first input's.

A *target* under the number of actions is that action. The targets after those are the nodes, in order.

## Nodes
A node is a test, the target to go to if the test holds, and the target if it doesn't. A test takes
just enough bits for the highest test number, and a target just enough for the highest target.
Bits are packed lowest first. So all nodes have one size, and can be read where they lie.

A node's targets are actions or earlier nodes, so every lookup ends.

## A lookup
1. If any reading is below its low end, above its high end or not one of its labels, give the fallback.
2. Start at the root. While the target is a node, make its test and go to the target that it gives.
