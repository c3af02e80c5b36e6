# Spacing Video Appointments

Shapes a telehealth clinic's daily appointment template against invented days.

The clinic's old Python module, legacy/telehealth.py, plays a template through a day and picks the
best uniform gap between slots. This command keeps that day player, starts from the old module's
template, and searches for a better one by shifting and reordering whole blocks of slots. Then it
plays both templates through the same fresh days, and prints the new one if it gains at least 1
point a day, or else the old one. A clinic can give
[the template that it uses today](#the-current-template), and then that's the old one.

## Running it
Building needs Python 3.11 or later and a C compiler. The program needs the folder main.foreign,
which is built beside it.

    stet build
    tmp/main examples/clinic.json

After about eight seconds, that prints:

    Use the new template. It scored better on 5,000 test days that the search never saw.

    08:30-08:40  Refill
    08:40-08:50  Refill
    08:50-09:00  Refill
    09:00-09:10  Refill
    09:10-09:20  Refill
    09:20-09:35  Follow-up
    09:35-09:50  Follow-up
    09:50-10:05  Follow-up
    10:10-10:25  Follow-up
    10:30-10:45  (break)
    10:45-11:00  Follow-up
    11:00-11:15  Follow-up
    11:20-11:35  Follow-up
    11:40-11:55  Follow-up
    11:55-12:25  New patient
    12:30-13:15  (break)
    13:15-13:25  Refill
    13:25-13:40  Follow-up
    13:40-13:55  Follow-up
    13:55-14:25  New patient
    14:30-15:00  New patient
    15:00-15:30  New patient

    Minutes per day  Old (no gaps)    New
    Waiting                  183.5   59.9
    Idle                      40.1   61.8
    Overtime                  26.5   14.8
    Score                    276.7  151.3

    Score = 1 x waiting + 1 x idle + 2 x overtime. Lower is better.

- **Waiting** is the time on hold, added up over all of a day's callers.
- **Idle** is working time with no call, from opening until the last slot starts.
- **Overtime** is time on a call during a break or after closing.

The new template is recommended when its score, averaged over the test days and before rounding, is
at least 1 point lower. Otherwise the report says "Keep the old template", prints that one, and says
whether the new one "gained less than 1 point a day" or "scored no better".

| Option | Default | |
|-|-|-|
| `--search-days N` | 400 | Days to shape the templates on. With too few, the new one only suits those days. |
| `--test-days N` | 5000 | Other days to test them on. |
| `--tries N` | 10000 | Changes that the search tries. It doesn't promise the best possible template. |
| `--seed N` | 1 | Chooses the days. The same seed gives the same answer. |

The time taken grows with slots x search days x tries. All days are kept in memory, at about 100
bytes for each day and 40 more for each of its visits. The numbers of days have no limit, so millions
of them can use up the machine's memory.

It exits with 0 whichever template wins, 1 if the clinic's file is wrong or its slots can't be
fitted to its breaks and booking rules, 2 for a wrong option, a file that can't be read or a report
that can't be written, and 3 if the Python module raises an error or returns a template that breaks
a rule. If Python's process is killed, as it may be when memory runs out, the command prints no
report and exits with 101.

## The clinic's file
Start from [examples/clinic.json](examples/clinic.json).

| Field | Default | |
|-|-|-|
| `opens`, `closes` | | Times from `"00:00"` to `"24:00"`. |
| `breaks` | none | Each has a `from` and a `to`, within the opening hours. |
| `step_minutes` | 5 | Slots start at multiples of this. The hours, breaks and slot lengths have to be multiples too. |
| `weights` | `{"waiting": 1, "idle": 1, "overtime": 2}` | Whole numbers: what a minute of each adds to the score. |
| `current_template` | none | The slots that the clinic books today. See [below](#the-current-template). |
| `visit_types` | | A list with the fields below. |
| `name`, `count` | | What it's called, and how many to book. |
| `slot_minutes` | | How long its slot is. Slots never overlap, so to book more tightly, make this less than the visit's average. |
| `mean_minutes`, `spread_minutes` | | The average and the standard deviation of how long it really takes. |
| `no_show_percent` | 0 | How often the caller doesn't turn up. |

Extra spaces and invisible characters don't make a name different, but capitals do. The direction
marks U+202A to U+202E and U+2066 to U+2069 count as invisible, and the timetable leaves them out. A
tab, carriage return, newline or blank braille cell (U+2800) counts as a space, and prints as one.

### Booking rules
A visit type may also have any of these fields, and both templates keep them. They govern booked
slots, and not how long calls really run.

| Field, with an example | |
|-|-|
| `"windows": [{"from": "09:00", "to": "12:00"}]` | Every minute of each of its slots lies in a window. Windows may come in any order, touch, overlap or span a break, and a slot may straddle two that touch. |
| `"fixed_starts": ["09:35"]` | One of its slots starts at each of these times. They're part of its count, and obey every other rule. |
| `"most_in_a_row": 2` | No more of its slots than this follow one another. Only a break or another type's slot ends a run. Free time doesn't. |

[examples/booking_rules.json](examples/booking_rules.json) is the clinic above with these three
rules, for its refills, follow-ups and new patients in turn. Its new template scores 159.0.

The old module doesn't know these rules, so unless there's a current template, the command spaces
the old one itself. Fixed slots go first, and the others go around them in the file's order, as
early as the gap and their windows allow. If no gap keeps the rules in that order, the slots are
reordered or delayed first. The search can move a slot past a fixed one, and into any of its
windows.

These are refused, with the visit type's name:
- an empty list of windows, or a window that's outside the hours, is off the step or doesn't end
  after it starts
- more fixed starts than the count
- a fixed slot that's off the step, is outside the hours or its windows, or overlaps a break or
  another fixed slot
- a `most_in_a_row` below 1

If the day has enough minutes but the rules can't all be kept, the command says "no template keeps
the booking rules". With over 30 visits or over four types, it may say that it gave up, and then
there may or may not be a template. If you know a day that fits, give it as `current_template`.
Giving up can take a few seconds and about 450 MB of memory.

### The current template
To see what you'd gain over your own day, list its slots:

    "current_template": [
      {"start": "09:00", "type": "New patient"},
      {"start": "09:35", "type": "Follow-up"}
    ]

Each entry is one slot, as long as its type's `slot_minutes`, and they may come in any order. `type`
is a visit type's name. A null is the same as leaving the field out.

This is then the old template, at just these times, and no gaps are tried on it. The search starts
from it, its column is headed `Old (current)`, and "Keep the old template" prints it in order of
time, with the visit types' own names.

[examples/current_template.json](examples/current_template.json) is the first clinic with a day of
its own. That day scores 207.9, and the new template 152.8.

The list is never mended. These exit with 1, and say what's wrong:
- a `type` that names no visit type
- a slot that's off the step, is outside the hours, or overlaps a break or another slot
- more or fewer slots of a type than its `count`, as in an empty list
- a broken booking rule: a slot outside its windows, a fixed start that isn't listed, or a run
  that's too long

## What's proved
The proofs start once your file and options have been decoded, and end before the answer is turned
into lines of text. So the printed figures, the messages and the exit codes are only tested. The
proofs cover what Python is asked and what's done with its answers, but not the answers themselves.
Nor do they say that a run succeeds.

- A template has exactly the requested number of each visit type. No slot takes a minute of a
  break or of closed time, no minute is booked twice, and every booking rule is kept. These rules
  are checked at run time, on every template that you, Python or the search proposes. It's proved
  that the check can't be skipped, and passes just the templates that keep them.
- If you have booking rules, no template is scored or printed until it has passed that check.
  Noticing that you have any is only tested, but a printed template has passed either way.
- You're only told "no template keeps the booking rules" if none would pass that check, in any order
  and at any times, however large the day. Without booking rules, the refusal is "no order of the
  slots fits between the breaks", and that one is only tested.
- The command searches and compares at most once, so it can't try again until the new template
  wins. It uses your hours, breaks, step, visit types, booking rules and weights, and just the seed,
  numbers of days and tries that the options give.
- Your current template is the old template. None of its slots is moved, added or dropped, each has
  the type that you named, and no gaps are tried on it. Which spellings count as the same name is
  only tested.
- A current template that breaks a rule is refused. One that keeps them all passes the check, but
  finding a type for each name and putting the entries in order first are only tested.
- The command never gives up on fitting the slots if you've given a current template.
- Python is given your visit types, and when it chooses the gap, your step and weights. The working
  time that it's given is exactly the open minutes that no break covers.
- The search starts from the old template, and returns one that scored at least as well on the
  search days as any that it played, including the old one.
- Both templates are compared on the same test days. Python is asked for each day by the seed and a
  number. No test day has the number of a search day, and none is invented until the search has
  finished. That different numbers give different days is only tested.
- The report says to use the new template, and has its timetable, if its weighted score, averaged
  over the test days, is at least 1 point lower. Otherwise it says to keep the old one, and has that
  timetable. Which reason it gives for that is only tested.
- The timetable's entries are in order of time. Every slot and every break has one, with the right
  times and name, and nothing else does. How a name's characters print is only tested.

## What's only tested
- Inventing days: lengths are log-normal and independent, with the mean, spread and no-shows that
  were asked for, and no two of a default run's 5,400 days are alike when visits vary widely.
- The day player, which is compared with a minute-by-minute model, and that it plays every day once.
- The old template's gap and the report's figures. test/figures.py works them out again for six
  full-sized runs, including the one above, one with booking rules and two with a current template,
  with a model that shares only the invented days. On tiny days with rules, every gap's template is
  compared with a model too.
- Decoding the clinic's file and the options, their defaults, the refusals and exit codes, and the
  rest of the report's words.
- That the search shifts blocks of every size both ways by the clinic's step, and reorders them, and
  that a block with room to move disturbs no other slot.
- That a day which can be booked is booked, and that the search finds good templates. On small
  days, both are compared with trying every possibility. Booking is also tested on 100 large days
  with no minute to spare, but it may still give up on such a day.
- That the same holds with booking rules, on tiny days and, for booking, on 100 days of 45 visits,
  and that the search reaches far windows and passes fixed slots.
- That a `most_in_a_row` or a window that rules out no start or order leaves the new template as it
  is without that rule, given the same old template.
- That the command doesn't give up on a day with at most 30 visits and four types.
