"""Tables that a test can change a part at a time."""
import functools
import subprocess
import sys
from pathlib import Path
from typing import NamedTuple

HEAT_PUMP_MODEL = Path(__file__).resolve().parents[2] / "examples" / "thermostat.py"


class Table(NamedTuple):
    inputs: dict  # Each input's name, and its values as they're declared.
    actions: list
    fallback: str
    bans: list
    rows: list
    is_counted: bool = False

    def declarations(self):
        lines = [f"input {name} {values}" for name, values in self.inputs.items()]
        lines += [f"actions {' '.join(self.actions)}", f"fallback {self.fallback}", *self.bans]
        return lines + (["rows counted"] if self.is_counted else [])

    def line_number(self, ban):
        return self.declarations().index(ban) + 1

    def text(self):
        column_names = ",".join([*self.inputs, "actions"])
        closing = [f"rows {len(self.rows)}"] if self.is_counted else []
        return "\n".join([*self.declarations(), column_names, *self.rows, *closing]) + "\n"


def on_or_off(names, bans, rows, actions=("off", "heat")):
    return Table({name: "0..1" for name in names}, list(actions), "off", bans, rows)


@functools.cache
def heat_pump(fineness=10):
    """Returns the table that examples/thermostat.py prints."""
    command = [sys.executable, HEAT_PUMP_MODEL, str(fineness)]
    text = subprocess.run(command, check=True, capture_output=True, text=True).stdout
    head, body = text.split(",actions\n")
    *rows, _closing_line = body.splitlines()

    def declared(keyword):
        return [line.removeprefix(keyword) for line in head.splitlines() if line.startswith(keyword)]

    inputs = dict(line.split(" ", 1) for line in declared("input "))
    [actions], [fallback] = declared("actions "), declared("fallback ")
    bans = [f"never {ban}" for ban in declared("never ")]
    table = Table(inputs, actions.split(), fallback, bans, rows, is_counted=True)
    assert table.text() == text, "the model's table has a part that Table lacks"
    return table
