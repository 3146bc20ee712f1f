#!/usr/bin/env python3
"""Tables whose bans are easy to state, but easy to be slow or wasteful on."""
import itertools
import random
import time

from helpers.command import build, check, run
from helpers.image import Image
from helpers.tables import Table, on_or_off

# Each timed command takes under a second by itself. The limit leaves room for a busy machine.
SECONDS = 20

SAFE = (0, "safe\n", "")


def ramp_table(speeds):
    """An action sets the speeds of a compressor and a fan, and neither may move by more than one."""
    states = list(itertools.product(range(speeds), repeat=2))
    bans = []
    for c, f in states:
        for name, to in ("compressor", c), ("fan", f):
            if to > 1:
                bans.append(f"never c{c}_f{f} if {name} < {to - 1}")
            if to + 2 < speeds:
                bans.append(f"never c{c}_f{f} if {name} >= {to + 2}")
    inputs = {name: f"0..{speeds - 1}" for name in ("compressor", "fan")}
    actions = [f"c{c}_f{f}" for c, f in states]
    return Table(inputs, actions, "c0_f0", bans, rows=[f"{c},{f},c{c}_f{f}" for c, f in states])


def test_ramp_limits_give_the_same_image_as_their_rows_alone():
    for ramp in ramp_table(15), ramp_table(21):
        unbanned = build(ramp._replace(bans=[]), effort=0, timeout=SECONDS)
        assert build(ramp, effort=0, timeout=SECONDS) == unbanned
        assert check(ramp, timeout=SECONDS) == SAFE


def test_check_finds_a_broken_ban_among_ramp_limits():
    ramp = ramp_table(15)
    _, report = build(ramp, effort=0, timeout=SECONDS)
    assert report == (
        "States:          225 listed, 0 left out\n"
        "Graph:           224 nodes\n"
        "Image:           2,186 bytes\n"
        "Longest lookup:  8 tests, as for compressor=1 fan=1\n"
    )
    ban = "never c7_f9 if fan >= 9"
    rows = [f"{row} c7_f8" if row == "7,9,c7_f9" else row for row in ramp.rows]
    stricter = ramp._replace(bans=[ban, *ramp.bans], rows=rows)
    verdict = check(stricter, timeout=SECONDS)
    assert verdict == (1, f"line {stricter.line_number(ban)}: compressor=7 fan=9 gets c7_f9\n", ""), verdict


def test_ramp_limits_that_leave_an_unlisted_state_no_action_are_refused():
    there = "7 <= compressor < 8 and 9 <= fan < 10"
    bans = [f"never c{c}_f{f} if {there}" for c in (6, 7, 8) for f in (8, 9, 10)]
    for ramp in ramp_table(15), ramp_table(21):
        table = ramp._replace(bans=bans + ramp.bans, rows=[row for row in ramp.rows if row != "7,9,c7_f9"])
        built = run("build", "-", "-o", "image", "--effort", "0", stdin=table.text(), timeout=SECONDS)
        for code, output, error in built, check(table, timeout=SECONDS):
            assert (code, output) == (1, "") and "no action is left for compressor=7 fan=9 " in error, error


def test_a_dozen_bans_on_40_inputs_take_seconds_at_most():
    def conditions(inputs, test):
        return " and ".join(f"s{i} {test}" for i in inputs)

    # In the first, no two bans share an input. In the second, every ban on one action clashes with
    # every ban on the other, each on an input of its own, and no action is safe everywhere.
    apart = [f"never heat if {conditions(range(3 * i, 3 * i + 3), '>= 1')}" for i in range(12)]
    clashing = [f"never heat if {conditions(range(6 * i, 6 * i + 6), '>= 1')}" for i in range(6)]
    clashing += [f"never off if {conditions(range(i, 36, 6), '< 1')}" for i in range(6)]
    names = [f"s{i}" for i in range(40)]
    rows = ["0," * 40 + "heat", "1," * 40 + "off", "0,1," * 20 + "heat", "0,1,1,0," * 10 + "heat"]
    for bans in [apart, clashing]:
        table = on_or_off(names, bans, rows)
        start = time.monotonic()
        build(table, timeout=SECONDS)
        assert check(table, timeout=SECONDS) == SAFE
        assert time.monotonic() - start < 10


def test_bans_that_play_no_part_dont_slow_the_others():
    names = [f"s{i}" for i in range(43)]
    actions = ["off", "backup", *(f"room{i}" for i in range(20))]
    bans = [f"never room{i // 2} if s{i} >= 1" for i in range(40)]
    bans += [f"never off if s{i} >= 1" for i in (40, 41, 42)]
    bans += [f"never backup if s40 < 1 and s41 < 1 and s42 < 1 and s{i} >= 1" for i in range(3)]
    table = on_or_off(names, bans, ["0," * 43 + "off"], actions)
    _, report = build(table, effort=0, timeout=SECONDS)
    assert report == (
        "States:          1 listed, 8,796,093,022,207 left out\n"
        "Graph:           3 nodes\n"
        "Image:           538 bytes\n"
        f"Longest lookup:  3 tests, as for {' '.join(name + '=0' for name in names)}\n"
        f"Untested inputs: {', '.join(f's{i}' for i in range(40))}\n"
    )
    assert check(table, timeout=SECONDS) == SAFE


def test_interlocks_take_two_nodes_for_each_room():
    rng = random.Random(1)
    for rooms, row_count in (12, 100), (16, 100), (20, 1000), (31, 1000):
        names = [f"{name}{room}" for room in range(rooms) for name in ("window", "valve")]
        bans = [f"never heat if window{room} >= 1 and valve{room} >= 1" for room in range(rooms)]
        rows = ["".join(rng.choices(["0,0,", "0,1,", "1,0,"], k=rooms)) + "heat" for _ in range(row_count)]
        table = on_or_off(names, bans, rows)
        data, report = build(table)
        assert len(Image(data).nodes) <= 2 * rooms, report
        assert check(table, timeout=SECONDS) == SAFE


test_ramp_limits_give_the_same_image_as_their_rows_alone()
test_check_finds_a_broken_ban_among_ramp_limits()
test_ramp_limits_that_leave_an_unlisted_state_no_action_are_refused()
test_a_dozen_bans_on_40_inputs_take_seconds_at_most()
test_bans_that_play_no_part_dont_slow_the_others()
test_interlocks_take_two_nodes_for_each_room()
