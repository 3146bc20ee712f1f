#!/usr/bin/env python3
"""More full-size tables. They're apart from full_size.py so that each script takes under a minute."""
import itertools
import random
import subprocess
from pathlib import Path

from full_size import PROGRAM, build, check, write_model


def test_the_model_needs_no_readings_for_a_humidity_that_makes_no_difference():
    write_model("model", 10)
    lines = Path("model").read_text().splitlines(keepends=True)
    counted = lines.index("rows counted\n")
    rows = lines[counted + 2 : -1]
    head = ["input humidity 40..60 step 20\n"] + lines[:counted] + ["humidity," + lines[counted + 1]]
    Path("humid").write_text("".join(head + [f"{humidity},{row}" for humidity in (40, 60) for row in rows]))
    _, report = build("humid", "--effort", "0")
    assert report.endswith("\nUntested inputs: humidity\n"), report

    def look_up(column, cell):
        log = f"{column}temperature,trend,hour,equipment\n"
        log += "".join(f"{cell}{row.rpartition(',')[0]}\n" for row in rows)
        result = subprocess.run([PROGRAM, "lookup", "image"], input=log, capture_output=True, text=True)
        assert (result.returncode, result.stderr) == (0, ""), result.stderr
        return result.stdout.split()

    actions = look_up("", "")
    assert len(actions) == len(rows)
    assert all(action in row.rpartition(",")[2].split() for action, row in zip(actions, rows))
    assert actions == look_up("humidity,", "nan,") == look_up("humidity,", "60,")


def test_a_table_with_no_structure_still_builds():
    rng = random.Random(1)
    with open("noise", "w") as out:
        out.write("input x 0..499\ninput y 0..399\nactions off low high\nfallback off\nx,y,actions\n")
        for x, y in itertools.product(range(500), range(400)):
            out.write(f"{x},{y},{rng.choice(['off', 'low', 'high', 'off low', 'low high'])}\n")
    check("noise", *build("noise", "--effort", "0"))


test_the_model_needs_no_readings_for_a_humidity_that_makes_no_difference()
test_a_table_with_no_structure_still_builds()
