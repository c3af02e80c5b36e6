# Notes

## Open questions about the spec
- **What does "scores better" mean?** Taken as a strictly lower weighted sum of waiting, idle time
  and overtime, over all the test days. Any margin counts, and a tie keeps the old template.
- **May slots overlap?** Taken as no. A clinic that wants to book more tightly than its visits last
  can give a slot fewer minutes than the visit's average.
- **What if visits run into a break?** Taken as: the clinician first sees everyone who was booked
  before it, the break still ends on time, and the part that was lost is overtime.

## Rules that must always hold
1. I get exactly as many visits of each type as I asked for.
2. No slot is booked across a break, or outside my opening hours.
3. No two callers are booked for the same minute.
4. Both templates face the very same test days.
5. The search never sees a test day.
6. I'm only told to change templates if the new one scored better on the test days.
