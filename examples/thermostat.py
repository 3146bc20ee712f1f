"""Prints a heat pump's table of acceptable actions, made from a simple model of a room.

usage: python3 thermostat.py [FINENESS]

FINENESS is how many steps make a degree, and divides 100. The default of 10 gives 1.3 million rows.
"""
import sys

# How many hundredths of a degree each action adds in the next hour.
ACTIONS = {"off": 0, "low": 60, "medium": 130, "high": 210, "boost": 330}

# What each state of the equipment may do next. The table bans the rest.
EQUIPMENT = {
    "idle": ["off", "low", "medium", "high"],
    "starting": ["low", "medium"],
    "low": ["off", "low", "medium", "high"],
    "high": ["low", "medium", "high", "boost"],
    "resting": ["off"],
    "defrost": ["off", "boost"],
}

# The comfortable band for each hour.
NIGHT, WARMING, HOME, AWAY = (1600, 1750), (1850, 2050), (2020, 2130), (1700, 1950)
BANDS = [NIGHT] * 5 + [WARMING] + [HOME] * 3 + [AWAY] * 7 + [WARMING] + [HOME] * 5 + [NIGHT] * 2
SUN = [max(0, 60 - 12 * abs(hour - 13)) for hour in range(24)]


def can_occur(temperature, trend, equipment):
    if equipment == "high":
        return temperature < 2800 and trend > -150
    return equipment != "defrost" or trend <= 50


def acceptable(temperature, trend, hour, equipment):
    """The actions that end the hour in the band, or else those that come nearest to it."""
    low, high = BANDS[hour]
    drift = temperature + trend * 3 // 4 + SUN[hour]
    misses = {
        action: max(low - drift - ACTIONS[action], drift + ACTIONS[action] - high, 0)
        for action in EQUIPMENT[equipment]
    }
    least = min(misses.values())
    return [action for action, miss in misses.items() if miss <= least + 10]


def main():
    step = 100 // int(sys.argv[1] if len(sys.argv) > 1 else 10)
    print(f"input temperature 5..30 step {step / 100:g}")
    print(f"input trend -2..2 step {step / 100:g}")
    print("input hour 0..23")
    print("input equipment", *EQUIPMENT)
    print("actions", *ACTIONS)
    print("fallback off")
    for equipment, allowed in EQUIPMENT.items():
        for action in ACTIONS:
            if action not in allowed:
                print(f"never {action} if equipment is {equipment}")
    print("rows counted")
    print("temperature,trend,hour,equipment,actions")
    row_count = 0
    for temperature in range(500, 3001, step):
        for trend in range(-200, 201, step):
            start = f"{temperature / 100:g},{trend / 100:g}"
            rows = [
                f"{start},{hour},{equipment},{' '.join(acceptable(temperature, trend, hour, equipment))}\n"
                for hour in range(24)
                for equipment in EQUIPMENT
                if can_occur(temperature, trend, equipment)
            ]
            sys.stdout.write("".join(rows))
            row_count += len(rows)
    print("rows", row_count)


if __name__ == "__main__":
    main()
