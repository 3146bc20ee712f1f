#!/usr/bin/env python3
"""Builds full-size tables with $PROGRAM, and tries every state with a reader of its own.

The reader is written from FORMAT.md, as a thermostat's would be, and shares nothing with the program.
"""
import itertools
import os
import runpy
import subprocess
import sys
import time
import zlib
from decimal import Decimal
from pathlib import Path

PROGRAM = os.environ["PROGRAM"]
MODEL = Path(__file__).resolve().parent.parent / "examples" / "thermostat.py"


class Image:
    def __init__(self, data):
        assert data[:5] == b"SAFE\x01"
        assert zlib.crc32(data[:-4]) == int.from_bytes(data[-4:], "little")
        self.bytes = iter(data[5:-4])
        declared = {self.name(): self.read_values() for _ in range(self.number())}
        self.input_names, self.inputs = list(declared), list(declared.values())
        self.actions = self.names()
        self.fallback = self.actions[self.number()]
        node_count, self.root = self.number(), self.number()

        tests = [(i, level) for i, values in enumerate(self.inputs) for level in range(1, len(values))]
        test_bits = (len(tests) - 1).bit_length()
        target_bits = (len(self.actions) + node_count - 1).bit_length()
        bits = (byte >> i & 1 for byte in self.bytes for i in range(8))

        def take(width):
            return sum(next(bits) << i for i in range(width))

        self.nodes = [
            (*tests[take(test_bits)], take(target_bits), take(target_bits)) for _ in range(node_count)
        ]

    def number(self):
        byte = next(self.bytes)
        return byte if byte < 128 else byte - 128 + (self.number() << 7)

    def signed(self):
        number = self.number()
        return (number >> 1) ^ -(number & 1)

    def name(self):
        return bytes(itertools.islice(self.bytes, self.number())).decode()

    def names(self):
        return [self.name() for _ in range(self.number())]

    def read_values(self):
        """Returns the input's values in order, written as the tables here write them."""
        if next(self.bytes) == 1:
            return self.names()
        places, low, high, step = next(self.bytes), self.signed(), self.signed(), self.number()
        return [f"{Decimal(n).scaleb(-places).normalize():f}" for n in range(low, high + 1, step)]

    def look_up(self, levels):
        target, test_count = self.root, 0
        while target >= len(self.actions):
            which, threshold, below, at_least = self.nodes[target - len(self.actions)]
            target = below if levels[which] < threshold else at_least
            test_count += 1
        return self.actions[target], test_count


def build(table, *options, **how):
    command = [PROGRAM, "build", table, "-o", "image", *options]
    report = subprocess.run(command, check=True, capture_output=True, text=True, **how).stdout
    return Path("image").read_bytes(), report


def check(table, data, report):
    image = Image(data)
    assert image.fallback == "off"
    level_of = [{value: level for level, value in enumerate(values)} for values in image.inputs]
    row_count = 0
    with open(table) as lines:
        for line in itertools.dropwhile(lambda line: not line.endswith(",actions\n"), lines):
            *values, acceptable = line.split(",")
            if values and acceptable != "actions\n":  # The closing line has no values.
                action, _ = image.look_up([levels[value] for levels, value in zip(level_of, values)])
                assert action in acceptable.split(), line
                row_count += 1

    states = itertools.product(*(range(len(values)) for values in image.inputs))
    longest = max(image.look_up(levels)[1] for levels in states)
    assert f" {row_count:,} listed" in report and f" {len(data):,} bytes" in report, report
    assert f"Longest lookup:  {longest} tests" in report, (longest, report)

    tested = {node[0] for node in image.nodes}
    untested = [name for i, name in enumerate(image.input_names) if i not in tested]
    assert report.splitlines()[4:] == ([f"Untested inputs: {', '.join(untested)}"] if untested else []), report


def write_model(table, fineness):
    with open(table, "w") as out:
        subprocess.run([sys.executable, MODEL, str(fineness)], check=True, stdout=out)


def run_check(table):
    result = subprocess.run([PROGRAM, "check", table, "image"], capture_output=True, text=True, timeout=60)
    return result.returncode, result.stdout


def broken_interlocks(data):
    """Returns the first state for each action that the model's equipment gets and can't do."""
    can_do = runpy.run_path(MODEL)["EQUIPMENT"]
    image = Image(data)
    first = {}
    for levels in itertools.product(*(range(len(values)) for values in image.inputs)):
        action, equipment = image.look_up(levels)[0], image.inputs[3][levels[3]]
        if action not in can_do[equipment] and (action, equipment) not in first:
            first[action, equipment] = [values[level] for values, level in zip(image.inputs, levels)]
    return first


def test_the_model_keeps_its_interlocks_in_under_1400_bytes():
    write_model("model", 10)
    data, report = build("model")
    check("model", data, report)
    assert len(data) < 1400, report
    assert broken_interlocks(data) == {}
    assert run_check("model") == (0, "safe\n")


def test_check_finds_the_interlock_that_a_model_without_bans_breaks():
    lines = Path("model").read_text().splitlines(keepends=True)
    Path("unbanned").write_text("".join(line for line in lines if not line.startswith("never ")))
    broken = broken_interlocks(build("unbanned", "--effort", "2")[0])
    assert ("off", "high") in broken, broken

    expected = {}
    for (action, equipment), (temperature, trend, hour, _) in broken.items():
        number = lines.index(f"never {action} if equipment is {equipment}\n") + 1
        state = f"temperature={Decimal(temperature):.1f} trend={Decimal(trend):.1f} hour={hour}"
        expected[number] = f"line {number}: {state} equipment={equipment} gets {action}\n"
    assert run_check("model") == (1, "".join(expected[number] for number in sorted(expected)))


def test_a_dozen_bans_on_40_inputs_take_seconds_at_most():
    def conditions(inputs, test):
        return " and ".join(f"s{i} {test}" for i in inputs)

    # In the first, no two bans share an input. In the second, every ban on one action clashes with
    # every ban on the other, each on an input of its own, and no action is safe everywhere.
    apart = [f"never heat if {conditions(range(3 * i, 3 * i + 3), '>= 1')}" for i in range(12)]
    clashing = [f"never heat if {conditions(range(6 * i, 6 * i + 6), '>= 1')}" for i in range(6)]
    clashing += [f"never off if {conditions(range(i, 36, 6), '< 1')}" for i in range(6)]
    names = [f"s{i}" for i in range(40)]
    rows = ["0," * 40 + "heat", "1," * 40 + "off", "0,1," * 20 + "heat", "0,1,1,0," * 10 + "heat"]
    for bans in [apart, clashing]:
        head = [f"input {name} 0..1" for name in names] + ["actions off heat", "fallback off"]
        Path("wide").write_text("\n".join(head + bans + [",".join(names + ["actions"])] + rows))
        start = time.monotonic()
        build("wide", timeout=60)
        assert run_check("wide") == (0, "safe\n")
        assert time.monotonic() - start < 10


def test_the_model_is_refused_if_its_generator_dies():
    with open("model") as lines:
        start = "".join(itertools.islice(lines, 300_000))
    before = Path("image").read_bytes()
    result = subprocess.run([PROGRAM, "build", "-", "-o", "image"], input=start, capture_output=True, text=True)
    assert (result.returncode, result.stdout) == (1, "") and "cut short" in result.stderr, result
    assert Path("image").read_bytes() == before


def test_the_image_depends_on_neither_the_cores_nor_the_order_of_the_rows_and_bans():
    write_model("coarse", 1)
    lines = Path("coarse").read_text().splitlines(keepends=True)
    counted = lines.index("rows counted\n")
    head = lines[:6] + lines[6:counted][::-1] + lines[counted : counted + 2]
    Path("reversed").write_text("".join(head + lines[counted + 2 : -1][::-1] + lines[-1:]))
    one_core = {min(os.sched_getaffinity(0))}
    assert build("coarse") == build("reversed", preexec_fn=lambda: os.sched_setaffinity(0, one_core))


if __name__ == "__main__":
    test_the_model_keeps_its_interlocks_in_under_1400_bytes()
    test_check_finds_the_interlock_that_a_model_without_bans_breaks()
    test_a_dozen_bans_on_40_inputs_take_seconds_at_most()
    test_the_model_is_refused_if_its_generator_dies()
    test_the_image_depends_on_neither_the_cores_nor_the_order_of_the_rows_and_bans()
