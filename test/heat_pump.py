#!/usr/bin/env python3
"""Builds the heat pump's table of 1.3 million rows, and tries every state of its image."""
import os
from pathlib import Path

from helpers.command import build, check, run
from helpers.image import verify_every_state
from helpers.interlocks import broken_interlocks
from helpers.tables import heat_pump


def test_the_model_keeps_its_interlocks_in_under_1400_bytes():
    data, report = build(heat_pump())
    verify_every_state(heat_pump(), data, report)
    assert len(data) < 1400, report
    assert broken_interlocks(data) == {}
    assert check(heat_pump()) == (0, "safe\n", "")


def test_the_model_is_refused_if_its_generator_dies():
    before, _ = build(heat_pump(), effort=0)
    cut_short = "".join(heat_pump().text().splitlines(keepends=True)[:300_000])
    code, output, error = run("build", "-", "-o", "image", stdin=cut_short)
    assert (code, output) == (1, "") and "cut short" in error, error
    assert Path("image").read_bytes() == before


def test_the_image_depends_on_neither_the_cores_nor_the_order_of_the_rows_and_bans():
    coarse = heat_pump(fineness=1)
    backward = coarse._replace(bans=coarse.bans[::-1], rows=coarse.rows[::-1])
    one_core = {min(os.sched_getaffinity(0))}
    assert build(coarse) == build(backward, preexec_fn=lambda: os.sched_setaffinity(0, one_core))


test_the_model_keeps_its_interlocks_in_under_1400_bytes()
test_the_model_is_refused_if_its_generator_dies()
test_the_image_depends_on_neither_the_cores_nor_the_order_of_the_rows_and_bans()
