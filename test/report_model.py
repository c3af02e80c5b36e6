"""Runs the built program, $PROGRAM, at full size, and works out its report's figures another way.

The model shares only invent_day with the program. It reads the clinic's file, finds the old
template and plays the days by itself.
"""

import itertools
import json
import os
import pathlib
import re
import subprocess
import sys
import textwrap
import unittest

PROJECT = pathlib.Path(__file__).resolve().parent.parent
sys.path.insert(0, str(PROJECT / "legacy"))

import telehealth


def minute_at(clock):
    hours, minutes = clock.split(":")
    return int(hours) * 60 + int(minutes)


def minutes_in(periods):
    return {m for each in periods for m in range(minute_at(each["from"]), minute_at(each["to"]))}


class Model:
    """A clinic, as its file describes it. A template is a list of (start, name)."""

    def __init__(self, clinic):
        self.step = clinic.get("step_minutes", 5)
        self.weights = {"waiting": 1, "idle": 1, "overtime": 2, **clinic.get("weights", {})}
        self.visits = [each for each in clinic["visit_types"] for _ in range(each["count"])]
        self.working = set(range(minute_at(clinic["opens"]), minute_at(clinic["closes"])))
        self.working -= minutes_in(clinic["breaks"])
        self.types = {each["name"]: each for each in clinic["visit_types"]}
        self.fixed = [
            (minute_at(start), name)
            for name, each in self.types.items()
            for start in each.get("fixed_starts", [])
        ]
        self.current = sorted(
            (minute_at(each["start"]), each["type"]) for each in clinic.get("current_template", [])
        )
        is_working = (second // 60 in self.working for second in range(86400))
        self.running_total = list(itertools.accumulate(is_working, initial=0))

    def working_seconds_before(self, second):
        return self.running_total[min(second, 86400)]

    def invent(self, seed, numbers):
        """Returns each day as a list of (name, seconds), with None for a no-show's seconds."""
        fields = ["slot_minutes", "mean_minutes", "spread_minutes", "no_show_percent"]
        types = [telehealth.VisitType(1, *(each.get(f, 0) for f in fields)) for each in self.visits]
        clinic = telehealth.Clinic([], types)
        names = [each["name"] for each in self.visits]
        return [list(zip(names, telehealth.invent_day(clinic, seed, n))) for n in numbers]

    def play(self, template, days):
        """Returns the seconds for each row of the report, by measuring each call against the hours."""
        before = self.working_seconds_before
        last_start = template[-1][0] * 60
        totals = dict(waiting=0, idle=before(last_start) * len(days), overtime=0)
        for day in days:
            callers, ended = {}, 0
            for name, length in day:
                callers.setdefault(name, []).append(length)
            for start, name in template:
                length = callers[name].pop(0)
                if length is None:
                    continue
                began = max(ended, start * 60)
                ended = began + length
                totals["waiting"] += began - start * 60
                totals["idle"] -= before(min(ended, last_start)) - before(min(began, last_start))
                totals["overtime"] += length - (before(ended) - before(began))
        return {**totals, "score": sum(self.weights[row] * totals[row] for row in totals)}

    def minutes_of(self, start, name):
        return set(range(start, start + self.types[name]["slot_minutes"]))

    def allowed_minutes(self, name):
        visit = self.types[name]
        return self.working & minutes_in(visit["windows"]) if "windows" in visit else self.working

    def keeps_booking_rules(self, template):
        run = []
        for start, name in template:
            goes_on = run and run[0][1] == name and self.working.issuperset(range(run[0][0], start))
            run = [*run, (start, name)] if goes_on else [(start, name)]
            if len(run) > self.types[name].get("most_in_a_row", len(template)):
                return False
            if not self.minutes_of(start, name) <= self.allowed_minutes(name):
                return False
        return set(self.fixed) <= set(template)

    def uniform(self, gap):
        """Returns the visits in the file's order with this gap, or None if it's passed over."""
        template, start = list(self.fixed), 0
        taken = {minute for slot in self.fixed for minute in self.minutes_of(*slot)}
        for name, visit in self.types.items():
            free = self.allowed_minutes(name) - taken
            for _ in range(visit["count"] - len(visit.get("fixed_starts", []))):
                while not self.minutes_of(start, name) <= free:
                    start += 1
                    if start >= 1440:
                        return None
                template.append((start, name))
                start += visit["slot_minutes"] + gap
        template.sort()
        return template if self.keeps_booking_rules(template) else None

    def old_template(self, days):
        """Returns its column's heading too."""
        if self.current:
            return self.current, "Old (current)"
        gaps = [gap for gap in range(0, 1440, self.step) if self.uniform(gap)]
        gap = min(gaps, key=lambda gap: self.play(self.uniform(gap), days)["score"])
        return self.uniform(gap), f"Old ({gap}-minute gaps)" if gap else "Old (no gaps)"


def template_in(report):
    entries = [(minute_at(line[:5]), line[13:]) for line in report.split("\n\n")[1].splitlines()]
    return [(start, name) for start, name in entries if name != "(break)"]


class ReportTest(unittest.TestCase):
    def checked_report(self, clinic, **options):
        """Runs the program, checks its report against the model, and returns it."""
        pathlib.Path("clinic.json").write_text(json.dumps(clinic))
        flags = [f"--{name.replace('_', '-')}={value}" for name, value in options.items()]
        report = subprocess.check_output([os.environ["PROGRAM"], "clinic.json", *flags], text=True)
        verdict, _, table, _ = report.split("\n\n")
        shown = template_in(report)
        heading, *rows = [re.split("  +", line) for line in table.splitlines()]

        plan = {"seed": 1, "search_days": 400, "test_days": 5000, **options}
        model = Model(clinic)
        self.assertCountEqual([name for _, name in shown], [each["name"] for each in model.visits])
        self.assertTrue(model.keeps_booking_rules(shown), report)
        search_days = model.invent(plan["seed"], range(-plan["search_days"], 0))
        old_template, old_heading = model.old_template(search_days)
        test_days = model.invent(plan["seed"], range(plan["test_days"]))

        def check_column(column, totals):
            self.assertEqual(
                {row[0].lower(): row[column] for row in rows},
                {row: f"{seconds / 60 / len(test_days):.1f}" for row, seconds in totals.items()},
            )

        self.assertIn(f" on {len(test_days):,} test days ", verdict)
        self.assertEqual(heading[1], old_heading)
        old = model.play(old_template, test_days)
        check_column(1, old)
        if verdict.startswith("Use the new template."):
            new = model.play(shown, test_days)
            check_column(2, new)
            self.assertGreaterEqual(old["score"] - new["score"], 60 * len(test_days))
        else:
            self.assertEqual(shown, old_template)
        return report
