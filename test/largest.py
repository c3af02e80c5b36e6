#!/usr/bin/env python3
"""Runs the built program, $PROGRAM, on the fullest and the most awkward days that there can be."""

import json
import os
import subprocess
import unittest

NAMES = [f"type{minute}" for minute in range(1440)]


def visit_type(name, minutes, count=1, **rules):
    lengths = dict(slot_minutes=minutes, mean_minutes=minutes, spread_minutes=1)
    return dict(name=name, count=count, **lengths, **rules)


def clock(minute):
    return f"{minute // 60:02}:{minute % 60:02}"


def minute_from(start):
    return {"from": clock(start), "to": clock(start + 1)}


def run(visit_types, break_starts=(), **fields):
    breaks = [minute_from(start) for start in break_starts]
    clinic = dict(opens="00:00", closes="24:00", step_minutes=1, breaks=breaks)
    with open("clinic.json", "w") as file:
        json.dump({**clinic, "visit_types": visit_types, **fields}, file)
    options = ["--search-days", "20", "--test-days", "20", "--tries", "200"]
    command = [os.environ["PROGRAM"], "clinic.json", *options]
    return subprocess.run(command, capture_output=True, text=True)


def one_type_each(lengths):
    return [visit_type(NAMES[at], minutes) for at, minutes in enumerate(lengths)]


def run_doomed(counts):
    """Nothing is wrong with this day until its last two slots, which are fixed, make a run."""
    last = visit_type("last", 5, count=9, most_in_a_row=1, fixed_starts=["23:50", "23:55"])
    others = [
        visit_type(NAMES[at], 7 + 3 * at, count=count, most_in_a_row=3)
        for at, count in enumerate(counts)
    ]
    return run([*others, last], range(50, 1400, 53))


def run_fully_listed(times, **fields):
    """The current template books every minute, in the opposite order to the file's."""
    visit_types = [visit_type(name, 1) for name in reversed(NAMES)]
    current = [{"start": clock(at), "type": name} for at, name in enumerate(NAMES)][::-1]
    return run(visit_types, current_template=current * times, **fields)


class LargestDays(unittest.TestCase):
    def booked_slots(self, result):
        """Checks that there's a report, and returns the start and the name of each slot."""
        self.assertEqual(result.returncode, 0, result.stderr)
        lines = [line.split() for line in result.stdout.splitlines() if "  type" in line]
        return [(span[:5], name) for span, name in lines]

    def booked_names(self, result):
        return [name for _, name in self.booked_slots(result)]

    def assert_refused(self, result, words):
        self.assertEqual(result.returncode, 1, result)
        self.assertIn(words, result.stderr)

    def assert_gave_up(self, result, where):
        advice = "give a day that fits as current_template"
        message = f"spacing: gave up fitting the slots {where}: {advice}\n"
        self.assertEqual((result.returncode, result.stdout, result.stderr), (1, "", message))

    def assert_books_every_free_minute(self, break_starts):
        free = [minute for minute in range(1440) if minute not in break_starts]
        names = [NAMES[minute] for minute in free]
        slots = self.booked_slots(run([visit_type(name, 1) for name in names], break_starts))
        self.assertCountEqual([name for _, name in slots], names)
        self.assertEqual([start for start, _ in slots], [clock(minute) for minute in free])

    def test_every_minute_of_the_day_is_booked(self):
        self.assert_books_every_free_minute([])

    def test_every_minute_between_720_breaks_is_booked(self):
        self.assert_books_every_free_minute(range(1, 1440, 2))

    def test_packing_gives_up_when_there_are_too_many_orders_to_rule_out(self):
        # Slots of 37 even lengths nearly fill sessions of 119 minutes, but can't fit.
        result = run(one_type_each([*range(2, 76, 2), 20]), range(119, 1440, 120))
        self.assert_gave_up(result, "between the breaks")

    def test_packing_rules_out_every_order_when_that_is_within_its_limit(self):
        # With three sessions of 119 minutes, that takes about 336,000 dead ends.
        result = run(one_type_each([*range(2, 38, 2), 14]), [119, 239, *range(359, 1440)])
        self.assert_refused(result, "no order of the slots fits")

    def test_windows_and_fixed_starts_reverse_the_order_of_1440_types(self):
        visit_types = [
            visit_type(name, 1, fixed_starts=[clock(at)])
            if at % 3 == 0
            else visit_type(name, 1, windows=[minute_from(at)])
            for at, name in enumerate(NAMES)
        ]
        self.assertEqual(self.booked_names(run(visit_types[::-1])), NAMES)

    def test_two_types_take_turns_all_day(self):
        visit_types = [visit_type(name, 1, count=720, most_in_a_row=1) for name in NAMES[:2]]
        order = self.booked_names(run(visit_types))
        self.assertCountEqual(order[:2], NAMES[:2])
        self.assertEqual(order, order[:2] * 720)

    def test_arranging_rules_out_every_order_of_30_visits_of_four_types(self):
        self.assert_refused(run_doomed([7, 7, 7]), "no template keeps the booking rules")

    def test_arranging_gives_up_on_many_more_visits(self):
        self.assert_gave_up(run_doomed([4] * 10), "to the booking rules")

    def test_a_current_template_of_1440_slots_is_kept_when_every_weight_is_0(self):
        result = run_fully_listed(times=1, weights=dict(waiting=0, idle=0, overtime=0))
        self.assertEqual(self.booked_names(result), NAMES)

    def test_a_current_template_that_lists_each_slot_100_times_is_refused(self):
        self.assert_refused(run_fully_listed(times=100), "at 00:00 overlaps")


if __name__ == "__main__":
    unittest.main()
