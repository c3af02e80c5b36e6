#!/usr/bin/env python3
"""Runs the built program, $PROGRAM, at full size, and works out its report's figures another way.

The model shares only invent_day with the program. It reads the clinic's file, finds the old
template and plays the days by itself.
"""

import itertools
import json
import os
import pathlib
import re
import subprocess
import sys
import textwrap
import unittest

PROJECT = pathlib.Path(__file__).resolve().parent.parent
sys.path.insert(0, str(PROJECT / "legacy"))

import telehealth


def minute_at(clock):
    hours, minutes = clock.split(":")
    return int(hours) * 60 + int(minutes)


def minutes_in(periods):
    return {m for each in periods for m in range(minute_at(each["from"]), minute_at(each["to"]))}


class Model:
    """A clinic, as its file describes it. A template is a list of (start, name)."""

    def __init__(self, clinic):
        self.step = clinic.get("step_minutes", 5)
        self.weights = {"waiting": 1, "idle": 1, "overtime": 2, **clinic.get("weights", {})}
        self.visits = [each for each in clinic["visit_types"] for _ in range(each["count"])]
        self.working = set(range(minute_at(clinic["opens"]), minute_at(clinic["closes"])))
        self.working -= minutes_in(clinic["breaks"])
        self.types = {each["name"]: each for each in clinic["visit_types"]}
        self.fixed = [
            (minute_at(start), name)
            for name, each in self.types.items()
            for start in each.get("fixed_starts", [])
        ]
        self.current = sorted(
            (minute_at(each["start"]), each["type"]) for each in clinic.get("current_template", [])
        )
        is_working = (second // 60 in self.working for second in range(86400))
        self.running_total = list(itertools.accumulate(is_working, initial=0))

    def working_seconds_before(self, second):
        return self.running_total[min(second, 86400)]

    def invent(self, seed, numbers):
        """Returns each day as a list of (name, seconds), with None for a no-show's seconds."""
        fields = ["slot_minutes", "mean_minutes", "spread_minutes", "no_show_percent"]
        types = [telehealth.VisitType(1, *(each.get(f, 0) for f in fields)) for each in self.visits]
        clinic = telehealth.Clinic([], types)
        names = [each["name"] for each in self.visits]
        return [list(zip(names, telehealth.invent_day(clinic, seed, n))) for n in numbers]

    def play(self, template, days):
        """Returns the seconds for each row of the report, by measuring each call against the hours."""
        before = self.working_seconds_before
        last_start = template[-1][0] * 60
        totals = dict(waiting=0, idle=before(last_start) * len(days), overtime=0)
        for day in days:
            callers, ended = {}, 0
            for name, length in day:
                callers.setdefault(name, []).append(length)
            for start, name in template:
                length = callers[name].pop(0)
                if length is None:
                    continue
                began = max(ended, start * 60)
                ended = began + length
                totals["waiting"] += began - start * 60
                totals["idle"] -= before(min(ended, last_start)) - before(min(began, last_start))
                totals["overtime"] += length - (before(ended) - before(began))
        return {**totals, "score": sum(self.weights[row] * totals[row] for row in totals)}

    def minutes_of(self, start, name):
        return set(range(start, start + self.types[name]["slot_minutes"]))

    def allowed_minutes(self, name):
        visit = self.types[name]
        return self.working & minutes_in(visit["windows"]) if "windows" in visit else self.working

    def keeps_booking_rules(self, template):
        run = []
        for start, name in template:
            goes_on = run and run[0][1] == name and self.working.issuperset(range(run[0][0], start))
            run = [*run, (start, name)] if goes_on else [(start, name)]
            if len(run) > self.types[name].get("most_in_a_row", len(template)):
                return False
            if not self.minutes_of(start, name) <= self.allowed_minutes(name):
                return False
        return set(self.fixed) <= set(template)

    def uniform(self, gap):
        """Returns the visits in the file's order with this gap, or None if it's passed over."""
        template, start = list(self.fixed), 0
        taken = {minute for slot in self.fixed for minute in self.minutes_of(*slot)}
        for name, visit in self.types.items():
            free = self.allowed_minutes(name) - taken
            for _ in range(visit["count"] - len(visit.get("fixed_starts", []))):
                while not self.minutes_of(start, name) <= free:
                    start += 1
                    if start >= 1440:
                        return None
                template.append((start, name))
                start += visit["slot_minutes"] + gap
        template.sort()
        return template if self.keeps_booking_rules(template) else None

    def old_template(self, days):
        """Returns its column's heading too."""
        if self.current:
            return self.current, "Old (current)"
        gaps = [gap for gap in range(0, 1440, self.step) if self.uniform(gap)]
        gap = min(gaps, key=lambda gap: self.play(self.uniform(gap), days)["score"])
        return self.uniform(gap), f"Old ({gap}-minute gaps)" if gap else "Old (no gaps)"


def visit_type(name, count, slot, mean, spread, no_shows):
    lengths = dict(slot_minutes=slot, mean_minutes=mean, spread_minutes=spread)
    return dict(name=name, count=count, no_show_percent=no_shows, **lengths)


# No number here is round or a default. The breaks are out of order, overlap, and end the day.
AWKWARD = {
    "opens": "07:53",
    "closes": "13:11",
    "step_minutes": 1,
    "breaks": [
        {"from": "10:09", "to": "10:31"},
        {"from": "13:02", "to": "13:11"},
        {"from": "09:58", "to": "10:14"},
    ],
    "weights": {"waiting": 7, "idle": 3, "overtime": 5},
    "visit_types": [
        visit_type("Long visit", 3, 27, 29.5, 13.75, 12.5),
        visit_type("Unbooked", 0, 9, 9, 1, 0),
        visit_type("Short", 9, 11, 13.25, 4.5, 3.5),
    ],
}


def template_in(report):
    entries = [(minute_at(line[:5]), line[13:]) for line in report.split("\n\n")[1].splitlines()]
    return [(start, name) for start, name in entries if name != "(break)"]


class Reports(unittest.TestCase):
    def checked_report(self, clinic, **options):
        """Runs the program, checks its report against the model, and returns it."""
        pathlib.Path("clinic.json").write_text(json.dumps(clinic))
        flags = [f"--{name.replace('_', '-')}={value}" for name, value in options.items()]
        report = subprocess.check_output([os.environ["PROGRAM"], "clinic.json", *flags], text=True)
        verdict, _, table, _ = report.split("\n\n")
        shown = template_in(report)
        heading, *rows = [re.split("  +", line) for line in table.splitlines()]

        plan = {"seed": 1, "search_days": 400, "test_days": 5000, **options}
        model = Model(clinic)
        self.assertCountEqual([name for _, name in shown], [each["name"] for each in model.visits])
        self.assertTrue(model.keeps_booking_rules(shown), report)
        search_days = model.invent(plan["seed"], range(-plan["search_days"], 0))
        old_template, old_heading = model.old_template(search_days)
        test_days = model.invent(plan["seed"], range(plan["test_days"]))

        def check_column(column, totals):
            self.assertEqual(
                {row[0].lower(): row[column] for row in rows},
                {row: f"{seconds / 60 / len(test_days):.1f}" for row, seconds in totals.items()},
            )

        self.assertIn(f" on {len(test_days):,} test days ", verdict)
        self.assertEqual(heading[1], old_heading)
        old = model.play(old_template, test_days)
        check_column(1, old)
        if verdict.startswith("Use the new template."):
            new = model.play(shown, test_days)
            check_column(2, new)
            self.assertGreaterEqual(old["score"] - new["score"], 60 * len(test_days))
        else:
            self.assertEqual(shown, old_template)
        return report

    def test_the_example_prints_what_the_readme_shows(self):
        report = self.checked_report(json.loads((PROJECT / "examples/clinic.json").read_text()))
        self.assertTrue(report.startswith("Use the new template."), report)
        self.assertIn(textwrap.indent(report, "    "), (PROJECT / "README.md").read_text())

    def test_an_awkward_clinic_with_more_days_than_the_defaults(self):
        report = self.checked_report(AWKWARD, seed=-7, search_days=1201, test_days=12345, tries=500)
        self.assertTrue(report.startswith("Use the new template."), report)

    def test_a_template_that_only_suits_its_search_day_isnt_shown(self):
        report = self.checked_report(AWKWARD, seed=2, search_days=1)
        self.assertTrue(report.startswith("Keep the old template."), report)

    def test_an_awkward_clinic_with_booking_rules(self):
        long, unbooked, short = AWKWARD["visit_types"]
        windows = [{"from": "11:03", "to": "13:11"}, {"from": "08:41", "to": "11:03"}]
        long = {**long, "fixed_starts": ["11:17"], "most_in_a_row": 2}
        visit_types = [long, unbooked, {**short, "windows": windows, "most_in_a_row": 4}]
        report = self.checked_report({**AWKWARD, "visit_types": visit_types}, tries=2000)
        self.assertTrue(report.startswith("Use the new template."), report)

    def test_the_example_with_booking_rules_keeps_them_and_scores_what_the_readme_says(self):
        path = PROJECT / "examples/booking_rules.json"
        shown = template_in(subprocess.check_output([os.environ["PROGRAM"], path], text=True))
        model = Model(json.loads(path.read_text()))
        self.assertTrue(model.keeps_booking_rules(shown), shown)
        score = model.play(shown, model.invent(1, range(5000)))["score"] / 60 / 5000
        self.assertIn(f"scores {score:.1f}", (PROJECT / "README.md").read_text())

    def test_the_example_with_a_current_template_scores_what_the_readme_says(self):
        clinic = json.loads((PROJECT / "examples/current_template.json").read_text())
        old, new = re.search(r"Score +(\S+) +(\S+)\n", self.checked_report(clinic)).groups()
        readme = (PROJECT / "README.md").read_text()
        self.assertIn(f"scores {old}, and the new template {new}.", readme)

    def test_an_awkward_current_template_beats_one_that_only_suits_its_search_day(self):
        starts = {
            "Short": "10:31 07:54 09:11 08:06 10:44 08:19 08:32 10:57 08:45".split(),
            "Long visit": "12:21 09:26 11:31".split(),
        }
        current = [{"start": start, "type": name} for name in starts for start in starts[name]]
        clinic = {**AWKWARD, "current_template": current}
        report = self.checked_report(clinic, seed=2, search_days=1)
        self.assertTrue(report.startswith("Keep the old template."), report)


if __name__ == "__main__":
    unittest.main()
