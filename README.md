# Spacing Video Appointments

Video visits often run long, which leaves callers on hold and clinicians finishing late. This
command looks for a better way to lay out a telehealth clinic's day. You describe your hours, your
breaks and the visits that you book. It suggests a daily template, which is a start time for each
visit, and shows how much waiting, idle time and overtime to expect from it.

It compares two templates. The **old** one is [the one that you use today](#the-current-template),
or an evenly spaced one if you don't give yours. The command invents some sample days, and searches
on them for a **new** one by shifting and reordering the visits. Then it tests both on other
invented days, and only tells you to change if the new one gains enough there.

## Running it
To build the command, you need Stet, Python 3.11 or later and a C compiler. Run these two lines in
the project's folder to build it and try it on an example clinic.

    stet build
    tmp/main examples/clinic.json

The second line has taken between 8 and 20 seconds, depending on the machine and how busy it is. It
prints this report:

    Use the new template. It scored better on 5,000 test days that the search never saw.

    08:30-08:40  Refill
    08:40-08:50  Refill
    08:50-09:00  Refill
    09:00-09:10  Refill
    09:10-09:20  Refill
    09:20-09:35  Follow-up
    09:35-09:50  Follow-up
    09:50-10:05  Follow-up
    10:10-10:25  Follow-up
    10:30-10:45  (break)
    10:45-11:00  Follow-up
    11:00-11:15  Follow-up
    11:20-11:35  Follow-up
    11:40-11:55  Follow-up
    11:55-12:25  New patient
    12:30-13:15  (break)
    13:15-13:25  Refill
    13:25-13:40  Follow-up
    13:40-13:55  Follow-up
    13:55-14:25  New patient
    14:30-15:00  New patient
    15:00-15:30  New patient

    Minutes per day  Old (no gaps)    New
    Waiting                  183.5   59.9
    Idle                      40.1   61.8
    Overtime                  26.5   14.8
    Score                    276.7  151.3

    Score = 1 x waiting + 1 x idle + 2 x overtime. Lower is better.

- **Waiting** is the time on hold, added up over all of a day's callers.
- **Idle** is working time with no call, from opening until the last slot starts, so finishing
  early is rewarded.
- **Overtime** is time on a call during a break or after closing.
- **Score** adds up those three, in points, with weights that you can choose.

The new template is recommended when its score, averaged over the test days and before rounding, is
at least 1 point lower. Otherwise the report says "Keep the old template", prints that one, and says
whether the new one "gained less than 1 point a day" or "scored no better".

To try your own clinic, copy the example, edit it as [described below](#the-clinics-file), and give
the command that file. You can add any of these options.

| Option | Default | |
|-|-|-|
| `--search-days N` | 400 | Days to shape the templates on. With too few, the new one only suits those days. |
| `--test-days N` | 5000 | Other days to test them on. |
| `--tries N` | 10000 | Changes that the search tries. It doesn't promise the best possible template. |
| `--seed N` | 1 | Chooses the days. The same seed gives the same answer. |

The time taken grows with slots x search days x tries. All days are kept in memory, at about 100
bytes for each day and 40 more for each of its visits. The numbers of days have no limit, so
millions of them can use up the machine's memory.

The clinic's old Python module, legacy/telehealth.py, invents the days and plays each template
through them.

The command exits with 0 whichever template wins, 1 if the clinic's file is wrong or its slots
can't be fitted to its breaks and booking rules, 2 for a wrong option, a file that can't be read or
a report that can't be written, and 3 if the Python module raises an error or returns a template
that breaks a rule. If Python's process is killed, as it may be when memory runs out, the command
prints no report and exits with 101.

If you move the program, take along the folder main.foreign, which is built beside it.

## The clinic's file
Start from [examples/clinic.json](examples/clinic.json).

| Field | Default | |
|-|-|-|
| `opens`, `closes` | | Times from `"00:00"` to `"24:00"`. |
| `breaks` | none | Each has a `from` and a `to`, within the opening hours. |
| `step_minutes` | 5 | Slots start at multiples of this. The hours, breaks and slot lengths have to be multiples too. |
| `weights` | `{"waiting": 1, "idle": 1, "overtime": 2}` | Whole numbers: what a minute of each adds to the score. |
| `current_template` | none | The slots that the clinic books today. See [below](#the-current-template). |
| `visit_types` | | A list with the fields below. |
| `name`, `count` | | What it's called, and how many to book. |
| `slot_minutes` | | How long its slot is. Slots never overlap, so to book more tightly, make this less than the visit's average. |
| `mean_minutes`, `spread_minutes` | | The average and the standard deviation of how long it really takes. |
| `no_show_percent` | 0 | How often the caller doesn't turn up. |

Extra spaces and invisible characters don't make a name different, but capitals do. The direction
marks U+202A to U+202E and U+2066 to U+2069 count as invisible, and the timetable leaves them out. A
tab, carriage return, newline or blank braille cell (U+2800) counts as a space, and prints as one.

### Booking rules
A visit type may also have any of these fields, and both templates keep them. They govern booked
slots, and not how long calls really run.

| Field, with an example | |
|-|-|
| `"windows": [{"from": "09:00", "to": "12:00"}]` | Every minute of each of its slots lies in a window. Windows may come in any order, touch, overlap or span a break, and a slot may straddle two that touch. |
| `"fixed_starts": ["09:35"]` | One of its slots starts at each of these times. They're part of its count, and obey every other rule. |
| `"most_in_a_row": 2` | No more of its slots than this follow one another. Only a break or another type's slot ends a run. Free time doesn't. |

[examples/booking_rules.json](examples/booking_rules.json) is the clinic above with these three
rules, for its refills, follow-ups and new patients in turn. Its new template scores 159.0.

The old module doesn't know these rules, so unless there's a current template, the command spaces
the old one itself. Fixed slots go first, and the others go around them in the file's order, as
early as the gap and their windows allow. If no gap keeps the rules in that order, the slots are
reordered or delayed first. The search can move a slot past a fixed one, and into any of its
windows.

These are refused, with the visit type's name:
- an empty list of windows, or a window that's outside the hours, is off the step or doesn't end
  after it starts
- more fixed starts than the count
- a fixed slot that's off the step, is outside the hours or its windows, or overlaps a break or
  another fixed slot
- a `most_in_a_row` below 1

If the day has enough minutes but the rules can't all be kept, the command says "no template keeps
the booking rules". With over 30 visits or over four types, it may say that it gave up, and then
there may or may not be a template. If you know a day that fits, give it as `current_template`.
Giving up can take a few seconds and about 450 MB of memory.

### The current template
To see what you'd gain over your own day, list its slots:

    "current_template": [
      {"start": "09:00", "type": "New patient"},
      {"start": "09:35", "type": "Follow-up"}
    ]

Each entry is one slot, as long as its type's `slot_minutes`, and they may come in any order. `type`
is a visit type's name. A null is the same as leaving the field out.

This is then the old template, at just these times, and no gaps are tried on it. The search starts
from it, its column is headed `Old (current)`, and "Keep the old template" prints it in order of
time, with the visit types' own names.

[examples/current_template.json](examples/current_template.json) is the first clinic with a day of
its own. That day scores 207.9, and the new template 152.8.

The list is never mended. These exit with 1, and say what's wrong:
- a `type` that names no visit type
- a slot that's off the step, is outside the hours, or overlaps a break or another slot
- more or fewer slots of a type than its `count`, as in an empty list
- a broken booking rule: a slot outside its windows, a fixed start that isn't listed, or a run
  that's too long

## What's proved
Stet's prover has shown that these statements hold for every clinic. The proofs start once your file
and options have been read, and end before the timetable and figures are turned into text. They
cover what the Python module is asked and what's done with its answers, but not whether those
answers are right. Nor do they promise that a run ends with a report.

**Your day is respected.**
- The template that you're given has exactly the number of each visit type that you asked for. No
  slot takes a minute of a break or of closed time, no minute is booked twice, and every booking
  rule is kept. The command checks this on every run. It's proved that the check can't be skipped,
  and that it passes just the templates that keep these rules.
- Once the command has noticed that you have booking rules, it doesn't even score a template that
  hasn't passed that check.
- You're only told "no template keeps the booking rules" if there really is none, in any order and
  at any times, however large the day.
- The timetable lists every slot and every break, and nothing else, in order of time and with the
  right times and visit types.

**Your current template is taken as it is.**
- It's the old template. None of its slots is moved, added or dropped, and each has the visit type
  whose name matches the one that you wrote.
- It's refused if it breaks a rule. Once its entries have been matched to visit types and put in
  order, it's accepted if it keeps them all.
- If you give one, the command never gives up on fitting your slots into the day.

**The comparison is fair.**
- It uses your hours, breaks, step, visit types, booking rules and weights, and just the seed, days
  and tries that the options give. The Python module is told that your working time is exactly the
  open minutes that no break covers.
- The search starts from the old template. On the search days, the new one scored at least as well
  as every other that the search played, including the old one.
- Both templates face the same test days. Days are numbered, no test day has a search day's number,
  and none is invented until the search is over.
- The command searches and compares at most once, so it can't keep trying until the new one wins.
- You're told to use the new template, and shown it, if it scores at least 1 point a day lower on
  the test days. Otherwise you're told to keep the old one, and shown that.

## What's only tested
These have been tried on many examples, but aren't proved for every clinic.

**Reading what you wrote**
- Your file and options are read correctly, with the defaults above, and mistakes are refused.
- The command notices whether you have booking rules.
- The right spellings count as one name, and your current template's entries are matched to their
  visit types and put in order.

**Inventing and playing the days**
- Visits have the average, spread and no-shows that you gave. Their lengths don't depend on each
  other, and are log-normal, so most are a little short and a few are very long.
- Days with different numbers really differ. When visits vary widely, no two of a default run's
  5,400 days are alike.
- Each day is played once, and its waiting, idle time and overtime match a minute-by-minute count.

**Fitting and searching**
- A day that can be booked is booked. Small days, with and without booking rules, are compared with
  trying every possibility. Another 200 large, tight days are booked too, though the command may
  give up on days like those.
- The command doesn't give up on a day with at most 30 visits and four types.
- If you have no booking rules, you're only told "no order of the slots fits between the breaks"
  when that's true.
- An evenly spaced old template has the best gap.
- The search shifts blocks of any size both ways, reorders them, passes fixed slots and reaches
  distant windows. A block with room to move disturbs no other slot.
- The search finds good templates. On the small days that were tried, it found the best of all.
- A `most_in_a_row` or a window that rules out no start or order leaves the new template as it is
  without that rule, given the same old template.

**The report**
- The printed figures are right. A separate model works them out again for six full-sized runs,
  including the one above, one with booking rules and two with a current template.
- The report gives the right reason for keeping the old template, and names print as described.
- The other messages and the exit codes are as described.
