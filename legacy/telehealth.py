"""The telehealth clinic's old scheduling module.

It invents days, plays a template through them, and tries uniform gaps between slots. A template is
a list of (kind, start) pairs in order of start, where kind is a position in Clinic.visit_types.

The clinic and its templates are in minutes, and times of day count from midnight. Invented days
and their totals are in whole seconds, so that sums are exact.
"""

import math
import random
from typing import NamedTuple


class VisitType(NamedTuple):
    count: int
    slot_minutes: int
    mean_minutes: float
    spread_minutes: float  # the standard deviation
    no_show_percent: float


class Clinic(NamedTuple):
    sessions: list  # the (start, end) of each stretch of work, in order, with breaks between them
    visit_types: list


class Totals(NamedTuple):
    waiting: int
    idle: int
    overtime: int


class Weights(NamedTuple):
    waiting: int
    idle: int
    overtime: int


def invent_visit(visit_type, rng):
    """Returns a visit's length in seconds, or None if the caller doesn't turn up.

    Lengths are log-normal: most are a little under the mean, and a few are far over it.
    """
    variance = math.log1p((visit_type.spread_minutes / visit_type.mean_minutes) ** 2)
    stretch = rng.lognormvariate(-variance / 2, math.sqrt(variance))
    if rng.random() * 100 < visit_type.no_show_percent:
        return None
    return round(visit_type.mean_minutes * 60 * stretch)


def invent_day(clinic, seed, number):
    """Returns the length of each of a day's visits, grouped by kind.

    A day depends on its seed and number alone, so it's the same whichever others are invented.
    """
    rng = random.Random(f"{seed}/{number}")
    return [
        invent_visit(visit_type, rng)
        for visit_type in clinic.visit_types
        for _ in range(visit_type.count)
    ]


def bookings_by_session(clinic, template):
    """Returns (start, end, bookings) for each session, in seconds.

    A booking is a slot's start and the position of its visit in a day. The nth slot of a kind gets
    the day's nth visit of that kind, so every template meets the same callers.
    """
    next_visit, position = [], 0
    for visit_type in clinic.visit_types:
        next_visit.append(position)
        position += visit_type.count

    sessions = [(start * 60, end * 60, []) for start, end in clinic.sessions]
    session = 0
    for kind, start in template:
        while start >= clinic.sessions[session][1]:
            session += 1
        sessions[session][2].append((start * 60, next_visit[kind]))
        next_visit[kind] += 1
    return sessions


def play(clinic, template, days):
    """Plays a template through some days, and returns their Totals.

    Callers ring on time, and one clinician sees them in the order that they're booked.
    - Waiting is the time that callers spend on hold.
    - Idle time is working time with no call, from opening until the last slot starts.
    - Overtime is time on a call during a break or after closing.
    """
    sessions = bookings_by_session(clinic, template)
    last_start = template[-1][1] * 60
    waiting = idle = overtime = 0

    for day in days:
        free_at = previous_end = sessions[0][0]
        for start, end, bookings in sessions:
            # A call that ran over has used up some or all of the break before this session.
            if free_at > previous_end:
                overtime += min(free_at, start) - previous_end
            if free_at < start:
                free_at = start

            for booked_at, visit in bookings:
                if free_at < booked_at:
                    idle += booked_at - free_at
                    free_at = booked_at
                length = day[visit]
                if length is not None:
                    waiting += free_at - booked_at
                    free_at += length

            if free_at < end <= last_start:
                idle += end - free_at
            previous_end = end

        if free_at > previous_end:
            overtime += free_at - previous_end

    return Totals(waiting, idle, overtime)


def space_uniformly(clinic, order, gap):
    """Books the kinds in order from opening time, with the same gap after every slot.

    A slot that would cross a break goes after it. Returns None if the day is too short.
    """
    template, earliest = [], 0
    for kind in order:
        length = clinic.visit_types[kind].slot_minutes
        for session_start, session_end in clinic.sessions:
            start = max(earliest, session_start)
            if start + length <= session_end:
                break
        else:
            return None
        template.append((kind, start))
        earliest = start + length + gap
    return template


def best_uniform_gap(clinic, order, step, weights, days):
    """Tries each gap that's a multiple of step, and returns the cheapest and its template.

    The smaller gap wins a tie. Raises ValueError if the order doesn't fit even with no gaps.
    """
    tried = {}
    for gap in range(0, clinic.sessions[-1][1] - clinic.sessions[0][0], step):
        template = space_uniformly(clinic, order, gap)
        if template is None:
            break
        tried.setdefault(tuple(template), gap)
    if not tried:
        raise ValueError("the visits don't fit in this order")

    def cost(template):
        return sum(weight * total for weight, total in zip(weights, play(clinic, template, days)))

    best = min(tried, key=cost)
    return tried[best], list(best)
