"""The Python side of old_module.stet. It only converts between Stet's types and the module's."""

import telehealth
from stet import Slot, Spacing, Totals


class Days:
    def __init__(self, clinic, days):
        self.clinic = clinic
        self.days = days

    @staticmethod
    def invent(sessions, visit_types, seed, first, count):
        clinic = telehealth.Clinic(
            sessions=[(span.start, span.end) for span in sessions],
            visit_types=[
                telehealth.VisitType(
                    count=visit.count,
                    slot_minutes=visit.slot_minutes,
                    mean_minutes=visit.mean_minutes,
                    spread_minutes=visit.spread_minutes,
                    no_show_percent=visit.no_show_percent,
                )
                for visit in visit_types
            ],
        )
        numbers = range(first, first + count)
        return Days(clinic, [telehealth.invent_day(clinic, seed, number) for number in numbers])

    def play(self, slots):
        template = [(slot.kind, slot.start) for slot in slots]
        totals = telehealth.play(self.clinic, template, self.days)
        return Totals(waiting=totals.waiting, idle=totals.idle, overtime=totals.overtime)

    def best_uniform_gap(self, order, step, weights):
        gap, template = telehealth.best_uniform_gap(
            self.clinic,
            order,
            step,
            telehealth.Weights(weights.waiting, weights.idle, weights.overtime),
            self.days,
        )
        return Spacing(gap=gap, slots=[Slot(kind=kind, start=start) for kind, start in template])
