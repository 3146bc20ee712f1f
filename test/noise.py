#!/usr/bin/env python3
"""Builds 200,000 rows of random actions, and tries every state of the image."""
import itertools
import random

from helpers.command import build
from helpers.image import verify_every_state
from helpers.tables import Table


def test_a_table_with_no_structure_still_builds():
    rng = random.Random(1)
    cells = ["off", "low", "high", "off low", "low high"]
    rows = [f"{x},{y},{rng.choice(cells)}" for x, y in itertools.product(range(500), range(400))]
    noise = Table({"x": "0..499", "y": "0..399"}, ["off", "low", "high"], "off", bans=[], rows=rows)
    verify_every_state(noise, *build(noise, effort=0))


test_a_table_with_no_structure_still_builds()
