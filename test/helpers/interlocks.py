"""Judges an image of the heat pump by the model's own list of what its equipment can do."""
import runpy

from .image import Image
from .tables import HEAT_PUMP_MODEL


def broken_interlocks(data):
    """Returns the first state for each action that the model's equipment gets and can't do."""
    can_do = runpy.run_path(HEAT_PUMP_MODEL)["EQUIPMENT"]
    image = Image(data)
    at = image.input_names.index("equipment")
    first = {}
    for levels in image.states():
        action, equipment = image.look_up(levels)[0], image.inputs[at][levels[at]]
        if action not in can_do[equipment] and (action, equipment) not in first:
            first[action, equipment] = [values[level] for values, level in zip(image.inputs, levels)]
    return first
