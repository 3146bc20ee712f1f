#!/usr/bin/env python3
"""Tables whose bans are easy to state, but easy to be slow or wasteful on."""
import itertools
import random
import subprocess
from pathlib import Path

import full_size

# Each timed command takes under a second by itself. The limit leaves room for a busy machine.
SECONDS = 20


def run(*arguments, table=""):
    command = [full_size.PROGRAM, *arguments]
    result = subprocess.run(command, input=table, capture_output=True, text=True, timeout=SECONDS)
    return result.returncode, result.stdout, result.stderr


def build(table):
    return run("build", "-", "-o", "image", "--effort", "0", table=table)


def check(table):
    return run("check", "-", "image", table=table)


def ramp_table(speeds, has_bans=True):
    """An action sets the speeds of a compressor and a fan, and neither may move by more than one."""
    states = list(itertools.product(range(speeds), repeat=2))
    lines = [f"input {name} 0..{speeds - 1}" for name in ("compressor", "fan")]
    lines += ["actions " + " ".join(f"c{c}_f{f}" for c, f in states), "fallback c0_f0"]
    for c, f in states if has_bans else []:
        for name, to in ("compressor", c), ("fan", f):
            if to > 1:
                lines.append(f"never c{c}_f{f} if {name} < {to - 1}")
            if to + 2 < speeds:
                lines.append(f"never c{c}_f{f} if {name} >= {to + 2}")
    return "\n".join(lines + ["compressor,fan,actions"] + [f"{c},{f},c{c}_f{f}" for c, f in states]) + "\n"


def test_ramp_limits_give_the_same_image_as_their_rows_alone():
    for speeds in 15, 21:
        code, report, _ = build(ramp_table(speeds, has_bans=False))
        image = Path("image").read_bytes()
        assert code == 0 and build(ramp_table(speeds))[:2] == (0, report)
        assert Path("image").read_bytes() == image
        assert check(ramp_table(speeds)) == (0, "safe\n", "")


def test_check_finds_a_broken_ban_among_ramp_limits():
    assert build(ramp_table(15))[:2] == (
        0,
        "States:          225 listed, 0 left out\n"
        "Graph:           224 nodes\n"
        "Image:           2,186 bytes\n"
        "Longest lookup:  8 tests, as for compressor=1 fan=1\n",
    )
    verdict = check("never c7_f9 if fan >= 9\n" + ramp_table(15).replace("7,9,c7_f9", "7,9,c7_f9 c7_f8"))
    assert verdict == (1, "line 1: compressor=7 fan=9 gets c7_f9\n", ""), verdict


def test_ramp_limits_that_leave_an_unlisted_state_no_action_are_refused():
    there = "7 <= compressor < 8 and 9 <= fan < 10"
    bans = "".join(f"never c{c}_f{f} if {there}\n" for c in (6, 7, 8) for f in (8, 9, 10))
    for speeds in 15, 21:
        table = bans + ramp_table(speeds).replace("\n7,9,c7_f9\n", "\n")
        for code, output, error in build(table), check(table):
            assert (code, output) == (1, "") and "no action is left for compressor=7 fan=9 " in error, error


def test_bans_that_play_no_part_dont_slow_the_others():
    names = [f"s{i}" for i in range(43)]
    lines = [f"input {name} 0..1" for name in names]
    lines += ["actions off backup " + " ".join(f"zone{i}" for i in range(20)), "fallback off"]
    lines += [f"never zone{i // 2} if s{i} >= 1" for i in range(40)]
    lines += [f"never off if s{i} >= 1" for i in (40, 41, 42)]
    lines += [f"never backup if s40 < 1 and s41 < 1 and s42 < 1 and s{i} >= 1" for i in range(3)]
    table = "\n".join(lines + [",".join(names + ["actions"]), "0," * 43 + "off"])
    assert build(table)[:2] == (
        0,
        "States:          1 listed, 8,796,093,022,207 left out\n"
        "Graph:           3 nodes\n"
        "Image:           538 bytes\n"
        f"Longest lookup:  3 tests, as for {' '.join(name + '=0' for name in names)}\n"
        f"Untested inputs: {', '.join(names[:40])}\n",
    )
    assert check(table) == (0, "safe\n", "")


def test_interlocks_take_two_nodes_for_each_zone():
    rng = random.Random(1)
    for zones, row_count in (12, 100), (16, 100), (20, 1000), (31, 1000):
        names = [f"{name}{zone}" for zone in range(zones) for name in ("window", "valve")]
        lines = [f"input {name} 0..1" for name in names] + ["actions off heat", "fallback off"]
        lines += [f"never heat if window{zone} >= 1 and valve{zone} >= 1" for zone in range(zones)]
        lines += [",".join(names + ["actions"])]
        lines += ["".join(rng.choices(["0,0,", "0,1,", "1,0,"], k=zones)) + "heat" for _ in range(row_count)]
        Path("table").write_text("\n".join(lines))
        data, report = full_size.build("table")
        assert len(full_size.Image(data).nodes) <= 2 * zones, report
        assert check("\n".join(lines)) == (0, "safe\n", "")


test_ramp_limits_give_the_same_image_as_their_rows_alone()
test_check_finds_a_broken_ban_among_ramp_limits()
test_ramp_limits_that_leave_an_unlisted_state_no_action_are_refused()
test_bans_that_play_no_part_dont_slow_the_others()
test_interlocks_take_two_nodes_for_each_zone()
