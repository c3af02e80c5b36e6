# Notes

## Open questions about the spec
- **Does a rule "rule nothing out" if it only says what the day already forces?** It might fix a
  slot at the one time where it fits, or close a stretch that another visit has to fill. Such a rule
  changes which moves the search draws, and so can change the new template. It isn't taken as an
  empty rule under rule 9, since clinics with booking rules were to keep their new templates. An
  empty rule is a `most_in_a_row` that no template exceeds, or windows that allow every start at
  which the slot fits between the breaks.

## Rules that must always hold
1. I get exactly as many visits of each type as I asked for.
2. No slot is booked across a break, or outside my opening hours.
3. No two callers are booked for the same minute.
4. Both templates face the very same test days.
5. The search never sees a test day.
6. I'm told to change templates just when the new one gains at least 1 point a day on the test days.
7. Every template that's scored or printed, old or new, keeps all of my booking rules.
8. I'm never told that no template keeps my rules when one does.
9. From the same old template, a booking rule that rules nothing out never changes the new one.
10. If I give my current template, the old figures are for that very template. None of its slots is
    moved, added or dropped.
11. Names that differ only by extra spaces or invisible characters are one name, wherever I write
    them.

## Other rules that a user would notice
- Slots never overlap. To book more tightly, give a slot fewer minutes than the visit's average.
- If visits run into a break, the clinician first sees everyone who was booked before it. The break
  still ends on time, and the part that was lost is overtime.
- The numbers of days have no limit, so millions of them can use up the machine's memory.
- The new template is the best that the search's moves reach. Every clinic gets the same moves,
  and they can take a slot to any time of day that its rules allow.
- Visit lengths are log-normal and independent of each other. Both templates meet the same callers:
  the nth slot of a type gets that day's nth caller of that type.
- Callers ring on time, and one clinician sees them in the order booked, never before their slot.
- A no-show is known as its slot starts, and adds no waiting.
- Time after the last slot has started isn't idle, so finishing early is rewarded.
- A current template that breaks the clinic's own rules is refused, even if it's only overbooked.
- An empty current template is a mistake, and isn't the same as none. Only the first mistake is
  reported: one in the rest of the file, then an unknown type, then the earliest slot that can't be
  booked, then a wrong count or a missing fixed slot, then a run that's too long.
- A current template is never spaced, packed or rearranged, so the command can't give up on it.
  Without one, the command makes the old template up, as the lines below say.
- The file's order is the clinic's old order, even if another would score better. The old template
  books the visit types in it, from opening time. With no booking rules, if that order can't fit
  between the breaks, it gets one that does, with the longest slots tried first.
- After 500,000 dead ends, it spends as many again on short attempts with the lengths in other
  orders. If none fits, the command says that it gave up, and exits with 1.
- Each gap that's a multiple of the step is tried for the old template, on the search days. The
  smaller gap wins a tie.
- A clinic has booking rules if any type has windows, a fixed start or a `most_in_a_row`, even one
  that rules nothing out. An empty `fixed_starts` is no rule, and nor is a null for the other two.
- With booking rules, the old template's fixed slots are placed first. The others go around them as
  around breaks, each as early as the gap and its windows allow. The gap runs from one unfixed slot
  to the next. A gap whose template doesn't fit or breaks a rule is passed over. If every gap is,
  the slots are reordered or delayed, which counts as no gaps, and larger gaps are tried on that.
- A rearranged old template keeps its order and its delays when larger gaps are tried. No slot
  starts earlier than it did with no gaps, so one that was delayed past a break stays there.
- A mistake in a type's booking rules is refused by the type's name, even if its count is 0, and
  before the day's minutes are added up. The same fixed start twice is an overlap.
- A clinic with booking rules and enough minutes that can't be booked is told "no template keeps the
  booking rules", even if its breaks alone are the cause. The command may give up instead, but only
  with over 30 visits or over four types. Types with a count of 0 don't count.
- Changing the number of test days changes neither template, and changing the number of search days
  doesn't change the test days.
- Breaks may overlap and be in any order. A day can't run past midnight.
- A visit type may have a count of 0, but the day needs at least one visit. An unknown field is
  refused.
- A type's name can't print as another's, as "(break)" or as nothing. A control character other than
  a tab, carriage return or newline prints as "�", and so isn't invisible. Nor is a line or
  paragraph separator.
- A visit's mean is 1 to 1,440 minutes, and its spread 0 to 1,440.
