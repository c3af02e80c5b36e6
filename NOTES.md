# Notes

## Rules that must always hold
1. I get exactly as many visits of each type as I asked for.
2. No slot is booked across a break, or outside my opening hours.
3. No two callers are booked for the same minute.
4. Both templates face the very same test days.
5. The search never sees a test day.
6. I'm told to change templates just when the new one gains at least 1 point a day on the test days.
7. Every template that's scored or printed, old or new, keeps all of my booking rules.
8. I'm never told that no template keeps my rules when one does.
9. From the same old template, a booking rule that rules nothing out never changes the new one. That
   means a `most_in_a_row` that no template exceeds, or windows that allow every start at which the
   slot fits between the breaks. A rule that only says what the day already forces, such as fixing a
   slot at the one time where it fits, isn't an empty rule, and may change the new template.
10. If I give my current template, the old figures are for that very template. None of its slots is
    moved, added or dropped.
11. Names that differ only by extra spaces or invisible characters are one name, wherever I write
    them.

## Other rules that a user would notice
### The clinic's file
- Breaks may overlap and be in any order.
- A visit type may have a count of 0, but the day needs at least one visit.
- A visit's mean is 1 to 1,440 minutes, and its spread 0 to 1,440.
- An unknown field is refused.
- A type's name can't print as another's, as "(break)" or as nothing. A control character other than
  a tab, carriage return or newline prints as "�", and so isn't invisible. Nor is a line or
  paragraph separator.
- A clinic has booking rules if any type has windows, a fixed start or a `most_in_a_row`, even one
  that rules nothing out. An empty `fixed_starts` is no rule, and nor is a null for the other two.
- Only the first mistake is reported. One in a type's booking rules, even if its count is 0, comes
  before too many minutes. The current template's come last: an unknown type, then the earliest slot
  that can't be booked, then a wrong count, then a missing fixed slot, then a run that's too long.

### The invented days
- Both templates meet the same callers: a type's nth slot gets that day's nth caller of that type.
- Callers ring on time, and one clinician sees them in the order booked, never before their slot.
- A no-show is known as its slot starts, and adds no waiting.
- If visits run into a break, the clinician first sees everyone who was booked before it. The break
  still ends on time.
- Changing the number of test days changes neither template, and changing the number of search days
  doesn't change the test days.

### The old template, for a clinic that gives no current one
- It books the visit types in the file's order from opening time, even if another would score
  better. With no booking rules, if that order can't fit between the breaks, it gets one that does,
  with the longest slots tried first.
- Its gap runs from one unfixed slot to the next, and is the multiple of the step that scores best
  on the search days, or the smaller in a tie. A gap that doesn't fit or breaks a rule is passed
  over. Slots that had to be reordered or delayed count as having no gaps, and a larger gap keeps
  their order and starts none of them earlier.
- With no booking rules, the command gives up on finding an order after 500,000 dead ends, and as
  many again in short attempts with the lengths in other orders.
- A clinic with booking rules and enough minutes that can't be booked is told "no template keeps the
  booking rules", even if its breaks alone are the cause. Types with a count of 0 aren't among the
  four beyond which the command may give up instead.

### The new template
- Every clinic's search has the same moves, which can take a slot to any time that its rules allow.
