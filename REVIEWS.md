# Reviews

## 2027-01-08, at 9a6397b
One small bug was found. The first question for the owner may matter more to a clinic.

### Bug: some invisible characters make a name different
TICKET.md, README.md and NOTES.md all say that extra spaces and invisible characters don't. But the
text direction marks U+202A to U+202E and U+2066 to U+2069 do. They're invisible, and can come along
with pasted text. So does a trailing tab, carriage return or newline.

    {"opens": "09:00", "closes": "10:00",
     "visit_types": [{"name": "\u202aRefill\u202c", "count": 1, "slot_minutes": 10,
                      "mean_minutes": 10, "spread_minutes": 0}],
     "current_template": [{"start": "09:00", "type": "Refill"}]}

- **Right answer:** a report on that template, and exit 0, as with U+200B or U+200E in a name.
- **What it did:** exit 1, with `current_template: no visit type is named "Refill"`. It also refuses
  a type named `"Refill"` when the entry has `"\u2068Refill\u2069"`, `"Refill\t"` or `"Refill\r"`.
- **The other way round,** two visit types named `"Refill"` and `"Refill\u202c"` should be refused
  as one name. It exits with 0, and books them as `Refill` and `Refill�`.

### For the owner to decide
README.md or NOTES.md names each of these gaps, so they aren't counted as bugs.

1. **Should a clinic be told to keep a day that's far worse than one the command can find?** This
   one gets "Keep the old template" at 67.9, with seeds 1 to 6 and with 200,000 tries. Without
   `current_template`, even the made-up old template scores 30.9, and the new one 6.2. It also
   reaches 6.2 if A has `"most_in_a_row": 99`, which rules nothing out. The report gives no warning.
   Of 300 drawn clinics, six ended over 10% worse for giving their current template.

       {"opens": "09:00", "closes": "14:00",
        "breaks": [{"from": "10:00", "to": "10:15"}, {"from": "11:30", "to": "12:00"}],
        "visit_types": [
          {"name": "A", "count": 2, "slot_minutes": 30, "mean_minutes": 35, "spread_minutes": 1},
          {"name": "B", "count": 2, "slot_minutes": 20, "mean_minutes": 26, "spread_minutes": 3}],
        "current_template": [{"start": "10:15", "type": "A"}, {"start": "10:50", "type": "A"},
                             {"start": "12:00", "type": "B"}, {"start": "12:25", "type": "B"}]}

2. **Should any margin be enough to change a real day?** One clinic was told "Use the new template.
   It scored better" above scores of 74.6 and 74.6, and another above 0.0 and 0.0.
3. **Should a current template that breaks a rule be scored?** With 15-minute slots at 09:00 and
   09:10 it exits with 1, so a clinic that overbooks can't compare its day. NOTES.md asks this too.
4. **Should the numbers of days have a limit?** On the first example, `--test-days 1000000` took
   880 MB and 28 s, so two more zeros would use up most machines' memory.

### What was tried, and held
- 3,000 drawn clinics, with and without booking rules and a current template, against a separate
  rule check and day player. They had steps of 1 to 15, overlapping breaks, days that touch
  midnight, weights of 0 and shuffled lists. Every timetable kept the rules and matched its figures.
  Every current template's figures and verdict matched, and all 756 broken lists were refused.
- 1,280 tightly booked days, each built from a known template. All were booked, and it never gave
  up. Forty impossible days of 30 visits were each refused within a second.
- Each example's answer, fed back as its current template, scored just what had been printed.
- Files that were empty, cut short, doubled, deeply nested, not UTF-8, linked or piped in, or had a
  byte-order mark or a repeated field. Odd entries, 24:00, and extreme weights, spreads and seeds.
- Killing Python during the search gave no report and exit 101, as README.md says.
- Current templates of 96 and 288 slots took 11 s and 32 s. One of 1,440 took 28 s for 1,000 tries.
