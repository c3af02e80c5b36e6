#!/usr/bin/env python3
"""Tests the old Python module by itself."""

import math
import pathlib
import random
import statistics
import sys
import unittest

sys.path.insert(0, str(pathlib.Path(__file__).resolve().parent.parent / "legacy"))

import telehealth
from telehealth import Clinic, Totals, VisitType, Weights


def visits(count, slot_minutes):
    return VisitType(count, slot_minutes, slot_minutes, 0, 0)


def play_minutes(clinic, template, lengths):
    """Plays one day whose visit lengths are in minutes, and returns its totals in minutes."""
    day = [None if length is None else length * 60 for length in lengths]
    return Totals(*(seconds / 60 for seconds in telehealth.play(clinic, template, [day])))


def watch_the_clock(clinic, template, lengths):
    """A slow model of one day, which looks at what the clinician is doing in each minute."""
    unused = iter(lengths)
    by_kind = [[next(unused) for _ in range(each.count)] for each in clinic.visit_types]
    callers = [(start, by_kind[kind].pop(0)) for kind, start in template]
    last_start = callers[-1][0]
    on_hold, call_left, minute = [], 0, 0
    waiting = idle = overtime = 0

    while minute <= last_start or on_hold or call_left:
        on_hold += [length for start, length in callers if start == minute and length is not None]
        if not call_left and on_hold:
            call_left = on_hold.pop(0)
        is_working_time = any(start <= minute < end for start, end in clinic.sessions)
        waiting += len(on_hold)
        if call_left:
            call_left -= 1
            overtime += not is_working_time
        elif is_working_time and minute < last_start:
            idle += 1
        minute += 1
    return Totals(waiting, idle, overtime)


class DayPlayer(unittest.TestCase):
    clinic = Clinic([(0, 60), (90, 120)], [visits(3, 20)])
    template = [(0, 0), (0, 30), (0, 90)]

    def test_short_visits_leave_the_clinician_idle_until_the_last_slot(self):
        self.assertEqual(play_minutes(self.clinic, self.template, [20, 20, 20]), (0, 20, 0))

    def test_a_long_visit_keeps_a_caller_on_hold_and_eats_into_the_break(self):
        self.assertEqual(play_minutes(self.clinic, self.template, [45, 20, 40]), (15, 0, 15))

    def test_a_visit_can_outlast_the_break(self):
        self.assertEqual(play_minutes(self.clinic, self.template, [30, 70, 20]), (10, 0, 30))

    def test_nobody_waits_in_the_slot_of_a_no_show(self):
        self.assertEqual(play_minutes(self.clinic, self.template, [45, None, 20]), (0, 15, 0))

    def test_matches_a_model_that_watches_the_clock(self):
        rng = random.Random(1)
        for _ in range(3000):
            edges = sorted(rng.sample(range(100), 2 * rng.randint(1, 4)))
            sessions = list(zip(edges[::2], edges[1::2]))
            minutes = [minute for start, end in sessions for minute in range(start, end)]
            starts = sorted(rng.sample(minutes, rng.randint(1, min(6, len(minutes)))))
            template = [(rng.randrange(3), start) for start in starts]
            kinds = [kind for kind, _ in template]
            clinic = Clinic(sessions, [visits(kinds.count(kind), 1) for kind in range(3)])
            lengths = [rng.choice([None, rng.randint(1, 9), rng.randint(1, 60)]) for _ in starts]
            self.assertEqual(
                play_minutes(clinic, template, lengths),
                watch_the_clock(clinic, template, lengths),
                (clinic, template, lengths),
            )

    def test_days_add_up_and_dont_affect_each_other(self):
        days = [[9000, 60, 4000], [60, None, 60], [2700, 1200, 2400]]
        each = [telehealth.play(self.clinic, self.template, [day]) for day in days]
        self.assertEqual(
            telehealth.play(self.clinic, self.template, days), tuple(map(sum, zip(*each)))
        )


class InventedDays(unittest.TestCase):
    clinic = Clinic([(0, 600)], [VisitType(10, 20, 18, 9, 25)])

    def test_a_day_depends_on_its_seed_and_number(self):
        day = telehealth.invent_day(self.clinic, 1, 12)
        self.assertEqual(telehealth.invent_day(self.clinic, 1, 12), day)
        for seed, number in [(1, 13), (2, 12), (-1, 12), (11, 2), (12, 1)]:
            self.assertNotEqual(telehealth.invent_day(self.clinic, seed, number), day)

    def test_no_search_day_has_a_run_of_callers_from_a_test_day(self):
        clinic = Clinic([(0, 600)], [VisitType(10, 20, 1440, 1440, 0)])
        days = [telehealth.invent_day(clinic, 1, number) for number in range(-5000, 5000)]
        runs = [tuple(day[at : at + 3]) for day in days for at in range(8)]
        self.assertEqual(len(set(runs)), len(runs))

    def test_visits_have_the_mean_spread_and_no_shows_that_were_asked_for(self):
        lengths = [each for n in range(5000) for each in telehealth.invent_day(self.clinic, 1, n)]
        minutes = [length / 60 for length in lengths if length is not None]
        self.assertAlmostEqual(len(minutes) / len(lengths), 0.75, delta=0.01)
        self.assertAlmostEqual(statistics.fmean(minutes), 18, delta=0.2)
        self.assertAlmostEqual(statistics.pstdev(minutes), 9, delta=0.2)

    def test_lengths_are_log_normal_and_independent(self):
        clinic = Clinic([(0, 600)], [VisitType(2, 20, 18, 9, 0), VisitType(1, 20, 18, 9, 0)])
        days = [telehealth.invent_day(clinic, 1, number) for number in range(10_000)]
        first, second, third = ([math.log(length) for length in each] for each in zip(*days))
        for other in [second, third]:
            self.assertAlmostEqual(statistics.correlation(first, other), 0, delta=0.04)

        normal = statistics.NormalDist.from_samples(first)
        for found, expected in zip(statistics.quantiles(first, n=50), normal.quantiles(50)):
            self.assertAlmostEqual(found, expected, delta=0.04)


class UniformGaps(unittest.TestCase):
    clinic = Clinic([(0, 60), (90, 150)], [visits(3, 20), visits(1, 10)])
    order = [0, 0, 0, 1]

    def best_gap(self, weights, lengths):
        days = [[length * 60 for length in lengths]]
        return telehealth.best_uniform_gap(self.clinic, self.order, 5, weights, days)

    def test_a_slot_may_end_as_a_break_starts(self):
        self.assertEqual(
            telehealth.space_uniformly(self.clinic, self.order, 0),
            [(0, 0), (0, 20), (0, 40), (1, 90)],
        )

    def test_a_slot_that_would_cross_a_break_goes_after_it(self):
        self.assertEqual(
            telehealth.space_uniformly(self.clinic, self.order, 5),
            [(0, 0), (0, 25), (0, 90), (1, 115)],
        )

    def test_a_gap_can_be_too_wide_for_the_day(self):
        self.assertIsNone(telehealth.space_uniformly(self.clinic, self.order, 25))

    def test_the_smallest_gap_that_absorbs_long_visits_wins(self):
        self.assertEqual(
            self.best_gap(Weights(1, 0, 0), [30, 30, 30, 10]),
            (10, [(0, 0), (0, 30), (0, 90), (1, 120)]),
        )

    def test_no_gap_wins_if_only_idle_time_counts(self):
        self.assertEqual(self.best_gap(Weights(0, 1, 0), [20, 20, 20, 10])[0], 0)

    def test_an_order_that_cant_fit_is_refused(self):
        clinic = Clinic([(0, 30)], [visits(2, 20)])
        with self.assertRaisesRegex(ValueError, "don't fit"):
            telehealth.best_uniform_gap(clinic, [0, 0], 5, Weights(1, 1, 1), [])


if __name__ == "__main__":
    unittest.main()
