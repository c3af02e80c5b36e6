#!/usr/bin/env python3
"""Runs the built program, $PROGRAM, on the fullest and the most awkward days that there can be."""

import json
import os
import subprocess


def visit_type(name, minutes):
    return dict(name=name, count=1, slot_minutes=minutes, mean_minutes=minutes, spread_minutes=1)


def clock(minute):
    return f"{minute // 60:02}:{minute % 60:02}"


def run(visit_types, break_starts, **fields):
    breaks = [{"from": clock(start), "to": clock(start + 1)} for start in break_starts]
    clinic = dict(opens="00:00", closes="24:00", step_minutes=1, breaks=breaks)
    with open("clinic.json", "w") as file:
        json.dump({**clinic, "visit_types": visit_types, **fields}, file)
    options = ["--search-days", "20", "--test-days", "20", "--tries", "200"]
    command = [os.environ["PROGRAM"], "clinic.json", *options]
    return subprocess.run(command, capture_output=True, text=True)


def booked_starts(result, names):
    """Checks that each name is booked once, and returns the start times."""
    assert result.returncode == 0, result.stderr
    slots = [line.split() for line in result.stdout.splitlines() if "  type" in line]
    assert sorted(name for _, name in slots) == sorted(names)
    return [span[:5] for span, _ in slots]


def assert_gave_up(result, where):
    advice = "give a day that fits as current_template"
    message = f"spacing: gave up fitting the slots {where}: {advice}\n"
    assert (result.returncode, result.stdout, result.stderr) == (1, "", message), result


# Every minute is booked, and then every minute between 720 breaks.
for every in [1, 2]:
    names = [f"type{minute}" for minute in range(0, 1440, every)]
    result = run([visit_type(name, 1) for name in names], range(1, 1440, 2) if every == 2 else [])
    assert booked_starts(result, names) == [clock(minute) for minute in range(0, 1440, every)]

# Slots of 37 even lengths nearly fill sessions of 119 minutes. They can't fit, but there are too
# many orders to rule out, so the program has to give up instead of hanging.
lengths = [*range(2, 76, 2), 20]
result = run([visit_type(f"type{at}", each) for at, each in enumerate(lengths)], range(119, 1440, 120))
assert_gave_up(result, "between the breaks")

# With three such sessions, it takes about 336,000 dead ends to rule out every order. That's within
# the limit, so the program has to see it through.
lengths = [*range(2, 38, 2), 14]
visit_types = [visit_type(f"type{at}", each) for at, each in enumerate(lengths)]
result = run(visit_types, [119, 239, *range(359, 1440)])
assert result.returncode == 1 and "no order of the slots fits" in result.stderr, result


def with_window(visit, start, end):
    return {**visit, "windows": [{"from": clock(start), "to": clock(end)}]}


# Every minute has its own type, which a window or a fixed start puts in the opposite order.
names = [f"type{minute}" for minute in range(1440)]
visit_types = [with_window(visit_type(name, 1), at, at + 1) for at, name in enumerate(names)]
for at in range(0, 1440, 3):
    visit_types[at] = {**visit_type(names[at], 1), "fixed_starts": [clock(at)]}
result = run(visit_types[::-1], [])
assert [line.split()[1] for line in result.stdout.splitlines() if "  type" in line] == names, result

# Two types take turns all day.
result = run([{**visit_type(name, 1), "count": 720, "most_in_a_row": 1} for name in names[:2]], [])
order = [line.split()[1] for line in result.stdout.splitlines() if "  type" in line]
assert sorted(order[:2]) == names[:2] and order == order[:2] * 720, result

# A current template books every minute, in the opposite order to the file's. Every weight is 0, so
# it has to be kept. With each entry listed 100 times, it has to be refused.
visit_types = [visit_type(name, 1) for name in reversed(names)]
current = [{"start": clock(at), "type": name} for at, name in enumerate(names)][::-1]
result = run(visit_types, [], current_template=current, weights=dict(waiting=0, idle=0, overtime=0))
assert [line.split()[1] for line in result.stdout.splitlines() if "  type" in line] == names, result
result = run(visit_types, [], current_template=current * 100)
assert result.returncode == 1 and "at 00:00 overlaps" in result.stderr, result


def run_doomed(counts):
    """Nothing is wrong with this day until its last two slots, which are fixed, make a run."""
    last = {"count": 9, "most_in_a_row": 1, "fixed_starts": ["23:50", "23:55"]}
    others = [
        {**visit_type(names[at], 7 + 3 * at), "count": count, "most_in_a_row": 3}
        for at, count in enumerate(counts)
    ]
    return run([*others, {**visit_type("last", 5), **last}], range(50, 1400, 53))


# With 30 visits of four types, it has to rule out every order. With many more, it has to stop.
result = run_doomed([7, 7, 7])
assert result.returncode == 1 and "no template keeps the booking rules" in result.stderr, result
result = run_doomed([4] * 10)
assert_gave_up(result, "to the booking rules")
