#!/usr/bin/env python3
"""Builds the heat pump's table without its bans, and has `check` find those that the image breaks."""
from decimal import Decimal

from helpers.command import build, check
from helpers.interlocks import broken_interlocks
from helpers.tables import heat_pump


def test_check_finds_the_interlock_that_a_model_without_bans_breaks():
    data, _ = build(heat_pump()._replace(bans=[]), effort=2)
    broken = broken_interlocks(data)
    assert ("off", "high") in broken, broken

    expected = {}
    for (action, equipment), (temperature, trend, hour, _) in broken.items():
        number = heat_pump().line_number(f"never {action} if equipment is {equipment}")
        state = f"temperature={Decimal(temperature):.1f} trend={Decimal(trend):.1f} hour={hour}"
        expected[number] = f"line {number}: {state} equipment={equipment} gets {action}\n"
    assert check(heat_pump()) == (1, "".join(expected[number] for number in sorted(expected)), "")


test_check_finds_the_interlock_that_a_model_without_bans_breaks()
