#!/usr/bin/env python3
"""Checks the figures that the built program, $PROGRAM, reports for an awkward clinic."""

import unittest

from report_model import ReportTest


def visit_type(name, count, slot, mean, spread, no_shows):
    lengths = dict(slot_minutes=slot, mean_minutes=mean, spread_minutes=spread)
    return dict(name=name, count=count, no_show_percent=no_shows, **lengths)


# No number here is round or a default. The breaks are out of order, overlap, and end the day.
AWKWARD = {
    "opens": "07:53",
    "closes": "13:11",
    "step_minutes": 1,
    "breaks": [
        {"from": "10:09", "to": "10:31"},
        {"from": "13:02", "to": "13:11"},
        {"from": "09:58", "to": "10:14"},
    ],
    "weights": {"waiting": 7, "idle": 3, "overtime": 5},
    "visit_types": [
        visit_type("Long visit", 3, 27, 29.5, 13.75, 12.5),
        visit_type("Unbooked", 0, 9, 9, 1, 0),
        visit_type("Short", 9, 11, 13.25, 4.5, 3.5),
    ],
}


class AwkwardClinic(ReportTest):
    def test_an_awkward_clinic_with_more_days_than_the_defaults(self):
        report = self.checked_report(AWKWARD, seed=-7, search_days=1201, test_days=12345, tries=500)
        self.assertTrue(report.startswith("Use the new template."), report)

    def test_a_template_that_only_suits_its_search_day_isnt_shown(self):
        report = self.checked_report(AWKWARD, seed=2, search_days=1)
        self.assertTrue(report.startswith("Keep the old template."), report)

    def test_an_awkward_clinic_with_booking_rules(self):
        long, unbooked, short = AWKWARD["visit_types"]
        windows = [{"from": "11:03", "to": "13:11"}, {"from": "08:41", "to": "11:03"}]
        long = {**long, "fixed_starts": ["11:17"], "most_in_a_row": 2}
        visit_types = [long, unbooked, {**short, "windows": windows, "most_in_a_row": 4}]
        report = self.checked_report({**AWKWARD, "visit_types": visit_types}, tries=2000)
        self.assertTrue(report.startswith("Use the new template."), report)

    def test_an_awkward_current_template_beats_one_that_only_suits_its_search_day(self):
        starts = {
            "Short": "10:31 07:54 09:11 08:06 10:44 08:19 08:32 10:57 08:45".split(),
            "Long visit": "12:21 09:26 11:31".split(),
        }
        current = [{"start": start, "type": name} for name in starts for start in starts[name]]
        clinic = {**AWKWARD, "current_template": current}
        report = self.checked_report(clinic, seed=2, search_days=1)
        self.assertTrue(report.startswith("Keep the old template."), report)


if __name__ == "__main__":
    unittest.main()
