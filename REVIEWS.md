# Reviews

## 2027-01-08, at 9a6397b
One small bug was found. The first question for the owner may matter more to a clinic.

### Bug: some invisible characters make a name different
TICKET.md, README.md and NOTES.md all say that extra spaces and invisible characters don't. But the
text direction marks U+202A to U+202E and U+2066 to U+2069 do. They're invisible, and can come along
with pasted text. So does a trailing tab, carriage return or newline.

    {"opens": "09:00", "closes": "10:00",
     "visit_types": [{"name": "\u202aRefill\u202c", "count": 1, "slot_minutes": 10,
                      "mean_minutes": 10, "spread_minutes": 0}],
     "current_template": [{"start": "09:00", "type": "Refill"}]}

- **Right answer:** a report on that template, and exit 0, as with U+200B or U+200E in a name.
- **What it did:** exit 1, with `current_template: no visit type is named "Refill"`. It also refuses
  a type named `"Refill"` when the entry has `"\u2068Refill\u2069"`, `"Refill\t"` or `"Refill\r"`.
- **The other way round,** two visit types named `"Refill"` and `"Refill\u202c"` should be refused
  as one name. It exits with 0, and books them as `Refill` and `Refill�`.

### For the owner to decide
README.md or NOTES.md names each of these gaps, so they aren't counted as bugs.

1. **Should a clinic be told to keep a day that's far worse than one the command can find?** This
   one gets "Keep the old template" at 67.9, with seeds 1 to 6 and with 200,000 tries. Without
   `current_template`, even the made-up old template scores 30.9, and the new one 6.2. It also
   reaches 6.2 if A has `"most_in_a_row": 99`, which rules nothing out. The report gives no warning.
   Of 300 drawn clinics, six ended over 10% worse for giving their current template.

       {"opens": "09:00", "closes": "14:00",
        "breaks": [{"from": "10:00", "to": "10:15"}, {"from": "11:30", "to": "12:00"}],
        "visit_types": [
          {"name": "A", "count": 2, "slot_minutes": 30, "mean_minutes": 35, "spread_minutes": 1},
          {"name": "B", "count": 2, "slot_minutes": 20, "mean_minutes": 26, "spread_minutes": 3}],
        "current_template": [{"start": "10:15", "type": "A"}, {"start": "10:50", "type": "A"},
                             {"start": "12:00", "type": "B"}, {"start": "12:25", "type": "B"}]}

2. **Should any margin be enough to change a real day?** One clinic was told "Use the new template.
   It scored better" above scores of 74.6 and 74.6, and another above 0.0 and 0.0.
3. **Should a current template that breaks a rule be scored?** With 15-minute slots at 09:00 and
   09:10 it exits with 1, so a clinic that overbooks can't compare its day. NOTES.md asks this too.
4. **Should the numbers of days have a limit?** On the first example, `--test-days 1000000` took
   880 MB and 28 s, so two more zeros would use up most machines' memory.

### What was tried, and held
- 3,000 drawn clinics, with and without booking rules and a current template, against a separate
  rule check and day player. They had steps of 1 to 15, overlapping breaks, days that touch
  midnight, weights of 0 and shuffled lists. Every timetable kept the rules and matched its figures.
  Every current template's figures and verdict matched, and all 756 broken lists were refused.
- 1,280 tightly booked days, each built from a known template. All were booked, and it never gave
  up. Forty impossible days of 30 visits were each refused within a second.
- Each example's answer, fed back as its current template, scored just what had been printed.
- Files that were empty, cut short, doubled, deeply nested, not UTF-8, linked or piped in, or had a
  byte-order mark or a repeated field. Odd entries, 24:00, and extreme weights, spreads and seeds.
- Killing Python during the search gave no report and exit 101, as README.md says.
- Current templates of 96 and 288 slots took 11 s and 32 s. One of 1,440 took 28 s for 1,000 tries.

## 2027-01-08, at 4a131bc
This review looked where the one above didn't, and found no new bug. The name bug is still there.

### More cases of the name bug
Each of these is a clinic like the bug's above, with other names.

- **The blank braille cell, U+2800,** shows as a space. Types named `"A"` and `"A\u2800"` are both
  accepted and print alike, and so do `"(break)\u2800"` and a break. A type named just `"\u2800"`
  prints as nothing. NOTES.md rules out all three, so each should exit with 1, but exits with 0.
- **A tab or newline between words** isn't taken as a space. For a type named `"A B"`, the entry
  `"A\tB"` exits with 1, though it's accepted with a no-break space.

### For the owner to decide
README.md or NOTES.md names both gaps, so they aren't counted as bugs.

1. **Should the search make long moves for a clinic with no booking rules?** This is question 1
   above, but it also happens with no current template. At the default options this clinic is told
   "Keep the old template" at 18.2, with A at 08:00 running into the break. A day that starts after
   that break scores 0.0, and is found with `--seed 3`, `--tries 100000` or `"most_in_a_row": 99`.
   Of 482 lightly booked clinics, on 60 search days, 20 ended over 10% and a point worse than with
   that empty rule. Of four run again at the defaults, the two with an idle weight of 0 stayed
   worse. A cure would change the answers that rules 9 and 11 in NOTES.md hold still.

       {"opens": "08:00", "closes": "14:00", "weights": {"idle": 0},
        "breaks": [{"from": "08:45", "to": "09:15"}, {"from": "10:45", "to": "11:00"}],
        "visit_types": [
          {"name": "A", "count": 2, "slot_minutes": 45, "mean_minutes": 54, "spread_minutes": 7}]}

2. **Should giving up point to `current_template`?** It says "list them in an order that fits", and
   there may be no such order. Take 08:00 to 18:00, with breaks 09:10-09:20 and 12:00-12:30, and:
   - 14 types, each with two 15-minute slots
   - one 10-minute Refill
   - two 30-minute Therapy slots, fixed at 16:50 and 17:30, with `"most_in_a_row": 1`

   The command gives up wherever Refill is listed among the 14. Yet the day can be booked with 70
   minutes to spare, with Refill at 17:20, and that's accepted as a `current_template`. This day
   was built to be hard, and no drawn one was given up on.

### What was tried, and held
- Rules 9 and 11, against builds of 3c433a7 and 4d12f05. 400 drawn clinics printed the same bytes
  as before current templates, and the 200 with no booking rules the same as before those too. The
  two older examples took as long as before, within a noise of about 15%.
- 730 full days with booking rules, against a separate model of the ticket's old template. The gap,
  the times and the score all matched.
- 1,488 tight days with no booking rules, four types and at most 30 visits, against a separate
  packer. It said "no order of the slots fits" for just the 797 that had none, and never gave up.
- 3,900 days with booking rules and 2 to 30 types, each built from a known template. All were
  booked. Impossible days with up to 150 types, or 500 unused ones, each ended within 3 s.
- 400 full days whose visits take just their slots. The search matched what it reached from the
  known template on all but three, and was within 10 points on those.
- 96 types, each with its own window and a step of 1, took 20 s at the default options.
- Names in Persian, Hebrew and Japanese, and with emoji, combining accents, quotes, escape codes or
  the report's own words. Nulls, extreme run limits, a repeated break, and malformed options.
- An empty or hostile environment, a folder with its own random.py and telehealth.py, and the
  program linked, or moved with main.foreign. A closed or full output exited with 2.
- Three runs at once, with the file replaced under them and one paused for 40 s, printed the same
  report. Interrupting or killing the command printed nothing, and ended Python too.
