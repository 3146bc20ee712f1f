"""Runs the built program, $PROGRAM. Each command works on the file `image` in the current folder."""
import os
import subprocess
from pathlib import Path


def run(*arguments, stdin="", **how):
    """Returns the exit code, the standard output and the standard error."""
    command = [os.environ["PROGRAM"], *arguments]
    result = subprocess.run(command, input=stdin, capture_output=True, text=True, **how)
    return result.returncode, result.stdout, result.stderr


def build(table, effort=1, **how):
    """Builds a table that has to be accepted, from a file. Returns the image and the report."""
    Path("table").write_text(table.text())
    code, report, error = run("build", "table", "-o", "image", "--effort", str(effort), **how)
    assert code == 0, error
    return Path("image").read_bytes(), report


def check(table, timeout=60):
    return run("check", "-", "image", stdin=table.text(), timeout=timeout)
