#!/usr/bin/env python3
"""Gives the heat pump a sensor that makes no difference, and replays every row without it."""
from helpers.command import build, run
from helpers.tables import heat_pump


def test_the_model_needs_no_readings_for_a_humidity_that_makes_no_difference():
    rows = heat_pump().rows
    humid = heat_pump()._replace(
        inputs={"humidity": "40..60 step 20", **heat_pump().inputs},
        rows=[f"{humidity},{row}" for humidity in (40, 60) for row in rows],
        is_counted=False,
    )
    _, report = build(humid, effort=0)
    assert report.endswith("\nUntested inputs: humidity\n"), report

    def look_up(column, cell):
        log = f"{column}temperature,trend,hour,equipment\n"
        log += "".join(f"{cell}{row.rpartition(',')[0]}\n" for row in rows)
        code, output, error = run("lookup", "image", stdin=log)
        assert (code, error) == (0, ""), error
        return output.split()

    actions = look_up("", "")
    assert len(actions) == len(rows)
    assert all(action in row.rpartition(",")[2].split() for action, row in zip(actions, rows))
    assert actions == look_up("humidity,", "nan,") == look_up("humidity,", "60,")


test_the_model_needs_no_readings_for_a_humidity_that_makes_no_difference()
