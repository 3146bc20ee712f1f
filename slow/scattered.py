#!/usr/bin/env python3
"""Asks for the rules of an unused action in a huge graph. Its build is too slow for test/.

usage: PROGRAM=/path/to/safetable slow/scattered.py, in an empty folder
"""
import os
import random
import subprocess
from pathlib import Path

PROGRAM = os.environ["PROGRAM"]

rng = random.Random(1)
names = [f"s{i}" for i in range(60)]
lines = [f"input {name} 0..1" for name in names]
lines += ["actions off heat test", "fallback off", ",".join(names + ["actions"])]
lines += [",".join([*f"{rng.getrandbits(60):060b}", rng.choice(["off", "heat"])]) for _ in range(200_000)]
Path("table").write_text("\n".join(lines))
subprocess.run([PROGRAM, "build", "table", "-o", "image", "--effort", "0"], check=True, capture_output=True)

result = subprocess.run([PROGRAM, "rules", "image", "test"], capture_output=True, timeout=1)
assert (result.returncode, result.stdout, result.stderr) == (0, b"", b""), result
