#!/usr/bin/env python3
"""Checks what the built program, $PROGRAM, reports for each example, and that README.md says so."""

import json
import os
import re
import subprocess
import textwrap
import unittest

from report_model import PROJECT, Model, ReportTest, template_in


class Examples(ReportTest):
    def test_the_example_prints_what_the_readme_shows(self):
        report = self.checked_report(json.loads((PROJECT / "examples/clinic.json").read_text()))
        self.assertTrue(report.startswith("Use the new template."), report)
        self.assertIn(textwrap.indent(report, "    "), (PROJECT / "README.md").read_text())

    def test_the_example_with_booking_rules_keeps_them_and_scores_what_the_readme_says(self):
        path = PROJECT / "examples/booking_rules.json"
        shown = template_in(subprocess.check_output([os.environ["PROGRAM"], path], text=True))
        model = Model(json.loads(path.read_text()))
        self.assertTrue(model.keeps_booking_rules(shown), shown)
        score = model.play(shown, model.invent(1, range(5000)))["score"] / 60 / 5000
        self.assertIn(f"scores {score:.1f}", (PROJECT / "README.md").read_text())

    def test_the_example_with_a_current_template_scores_what_the_readme_says(self):
        clinic = json.loads((PROJECT / "examples/current_template.json").read_text())
        old, new = re.search(r"Score +(\S+) +(\S+)\n", self.checked_report(clinic)).groups()
        readme = (PROJECT / "README.md").read_text()
        self.assertIn(f"scores {old}, and the new template {new}.", readme)


if __name__ == "__main__":
    unittest.main()
