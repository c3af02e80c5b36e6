# Spacing Video Appointments

Shapes a telehealth clinic's daily appointment template against invented days.

The clinic's old Python module, legacy/telehealth.py, plays a template through a day and picks the
best uniform gap between slots. This command keeps that day player, starts from the old module's
template, and searches for a better one by shifting and reordering whole blocks of slots. Then it
plays both templates through the same fresh days, and prints the better one.

## Running it
Building needs Python 3.11 or later and a C compiler. The program needs the folder main.foreign,
which is built beside it.

    stet build
    tmp/main examples/clinic.json

After about eight seconds, that prints:

    Use the new template. It scored better on 5,000 test days that the search never saw.

    08:30-08:40  Refill
    08:40-08:50  Refill
    08:50-09:00  Refill
    09:00-09:15  Follow-up
    09:15-09:30  Follow-up
    09:35-09:50  Follow-up
    09:50-10:05  Follow-up
    10:10-10:25  Follow-up
    10:30-10:45  (break)
    10:45-11:00  Follow-up
    11:05-11:15  Refill
    11:15-11:25  Refill
    11:25-11:35  Refill
    11:35-11:50  Follow-up
    11:50-12:20  New patient
    12:30-13:15  (break)
    13:15-13:30  Follow-up
    13:30-13:45  Follow-up
    13:50-14:05  Follow-up
    14:05-14:35  New patient
    14:35-15:05  New patient
    15:05-15:35  New patient

    Minutes per day  Old (no gaps)    New
    Waiting                  183.5   62.4
    Idle                      40.1   65.8
    Overtime                  26.5   13.8
    Score                    276.7  155.7

    Score = 1 x waiting + 1 x idle + 2 x overtime. Lower is better.

- **Waiting** is the time on hold, added up over all of a day's callers.
- **Idle** is working time with no call, from opening until the last slot starts.
- **Overtime** is time on a call during a break or after closing.

| Option | Default | |
|-|-|-|
| `--search-days N` | 400 | Days to shape the templates on. With too few, the new one only suits those days. |
| `--test-days N` | 5000 | Other days to test them on. |
| `--tries N` | 10000 | Changes that the search tries. It doesn't promise the best possible template. |
| `--seed N` | 1 | Chooses the days. The same seed gives the same answer. |

The time taken grows with slots x search days x tries. All days are kept in memory, at about 50
bytes for each visit.

It exits with 0 whichever template wins, 1 if the clinic's file is wrong or its slots can't be
fitted, 2 for a wrong option or a file that can't be read, and 3 if the Python module fails.

## The clinic's file
Start from [examples/clinic.json](examples/clinic.json).

| Field | Default | |
|-|-|-|
| `opens`, `closes` | | Times from `"00:00"` to `"24:00"`. |
| `breaks` | none | Each has a `from` and a `to`, within the opening hours. |
| `step_minutes` | 5 | Slots start at multiples of this. The hours, breaks and slot lengths have to be multiples too. |
| `weights` | `{"waiting": 1, "idle": 1, "overtime": 2}` | Whole numbers: what a minute of each adds to the score. |
| `visit_types` | | A list with the fields below. |
| `name`, `count` | | What it's called, and how many to book. |
| `slot_minutes` | | How long its slot is in the template. |
| `mean_minutes`, `spread_minutes` | | The average and the standard deviation of how long it really takes. |
| `no_show_percent` | 0 | How often the caller doesn't turn up. |

## What's proved
- A template has exactly the requested number of each visit type. No slot takes a minute of a
  break or of closed time, and no minute is booked twice. These rules are checked on every template
  that Python or the search proposes, and it's proved that the check is exact and can't be skipped.
- The totals that are compared come from playing both templates on test days with the same seed and
  day numbers. No test day has the number of a search day, and none is invented until the search
  has finished.
- The timetable that goes into the report is the new one if its weighted score on the test days is
  strictly lower, and otherwise the old one.

## What's only tested
- All of the Python: inventing a day from its seed and number, the uniform gaps, and the day player,
  which is compared with a minute-by-minute model. So is what's passed to it about the clinic.
- Reading the clinic's file, and the report's words, times and figures.
- That a day which can be booked is booked, and that the search finds good templates. On small
  days, both are compared with trying every possibility.
