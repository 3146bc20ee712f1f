"""A reader of images that's written from FORMAT.md, as a thermostat's would be.

It shares nothing with the program.
"""
import itertools
import zlib
from decimal import Decimal


class Image:
    def __init__(self, data):
        assert data[:5] == b"SAFE\x01"
        assert zlib.crc32(data[:-4]) == int.from_bytes(data[-4:], "little")
        self.bytes = iter(data[5:-4])
        declared = {self.name(): self.read_values() for _ in range(self.number())}
        self.input_names, self.inputs = list(declared), list(declared.values())
        self.actions = self.names()
        self.fallback = self.actions[self.number()]
        node_count, self.root = self.number(), self.number()

        tests = [(i, level) for i, values in enumerate(self.inputs) for level in range(1, len(values))]
        test_bits = (len(tests) - 1).bit_length()
        target_bits = (len(self.actions) + node_count - 1).bit_length()
        bits = (byte >> i & 1 for byte in self.bytes for i in range(8))

        def take(width):
            return sum(next(bits) << i for i in range(width))

        self.nodes = [
            (*tests[take(test_bits)], take(target_bits), take(target_bits)) for _ in range(node_count)
        ]

    def number(self):
        byte = next(self.bytes)
        return byte if byte < 128 else byte - 128 + (self.number() << 7)

    def signed(self):
        number = self.number()
        return (number >> 1) ^ -(number & 1)

    def name(self):
        return bytes(itertools.islice(self.bytes, self.number())).decode()

    def names(self):
        return [self.name() for _ in range(self.number())]

    def read_values(self):
        """Returns the input's values in order, written as the tables here write them."""
        if next(self.bytes) == 1:
            return self.names()
        places, low, high, step = next(self.bytes), self.signed(), self.signed(), self.number()
        return [f"{Decimal(n).scaleb(-places).normalize():f}" for n in range(low, high + 1, step)]

    def look_up(self, levels):
        target, test_count = self.root, 0
        while target >= len(self.actions):
            which, threshold, below, at_least = self.nodes[target - len(self.actions)]
            target = below if levels[which] < threshold else at_least
            test_count += 1
        return self.actions[target], test_count

    def states(self):
        return itertools.product(*(range(len(values)) for values in self.inputs))


def verify_every_state(table, data, report):
    """Asserts that the image keeps each of the table's rows, and that the report is true of it."""
    image = Image(data)
    assert image.fallback == "off"
    level_of = [{value: level for level, value in enumerate(values)} for values in image.inputs]
    for row in table.rows:
        *values, acceptable = row.split(",")
        action, _ = image.look_up([levels[value] for levels, value in zip(level_of, values)])
        assert action in acceptable.split(), row

    states_line, _, image_line, longest_line, *rest = report.splitlines()
    longest = max(image.look_up(levels)[1] for levels in image.states())
    assert f" {len(table.rows):,} listed" in states_line and f" {len(data):,} bytes" in image_line, report
    assert longest_line.startswith(f"Longest lookup:  {longest} tests"), (longest, report)

    tested = {node[0] for node in image.nodes}
    untested = [name for i, name in enumerate(image.input_names) if i not in tested]
    assert rest == ([f"Untested inputs: {', '.join(untested)}"] if untested else []), report
