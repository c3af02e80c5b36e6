# Notes

## Open questions about the spec
- **What does "scores better" mean?** Taken as a strictly lower weighted sum of waiting, idle time
  and overtime, over all the test days. Any margin counts, and a tie keeps the old template. So
  the report can advise a change while both scores print as 5.3. The alternative is a least margin.
- **May slots overlap?** Taken as no. A clinic that wants to book more tightly than its visits last
  can give a slot fewer minutes than the visit's average.
- **What if visits run into a break?** Taken as: the clinician first sees everyone who was booked
  before it, the break still ends on time, and the part that was lost is overtime.
- **Is the file's order the clinic's old order?** Taken as yes, and the gain depends on it. The
  example's old template scores 276.7, or 177.5 with its types listed in reverse, against about 156
  for the new one. The alternative is to give the old module its best order of types.
- **Should the numbers of days have a limit?** Taken as no, so millions of days can use up the
  machine's memory. The alternatives are a limit, or inventing days again each time they're played.
- **How good must the new template be?** Taken as the best that small moves reach. A shift is at
  most six steps, so with 1-minute steps the search can miss a far better start beyond a break. The
  alternative is longer shifts, which would change today's templates.

## Rules that must always hold
1. I get exactly as many visits of each type as I asked for.
2. No slot is booked across a break, or outside my opening hours.
3. No two callers are booked for the same minute.
4. Both templates face the very same test days.
5. The search never sees a test day.
6. I'm only told to change templates if the new one scored better on the test days.

## Other rules that a user would notice
- Visit lengths are log-normal and independent of each other. Both templates meet the same callers:
  the nth slot of a type gets that day's nth caller of that type.
- Callers ring on time, and one clinician sees them in the order booked, never before their slot.
- A no-show is known as its slot starts, and adds no waiting.
- Time after the last slot has started isn't idle, so finishing early is rewarded.
- The old template books the visit types in the file's order, from opening time. If that order can't
  fit between the breaks, it gets one that does, with the longest slots tried first.
- After 500,000 dead ends, it spends as many again on short attempts with the lengths in other
  orders. If none fits, the command says that it gave up, and exits with 1.
- The old module tries each gap that's a multiple of the step, on the search days. The smaller gap
  wins a tie.
- Changing the number of test days changes neither template, and changing the number of search days
  doesn't change the test days.
- Breaks may overlap and be in any order. A day can't run past midnight.
- A visit type may have a count of 0, but the day needs at least one visit. An unknown field is
  refused.
- A type's name can't print as another's, as "(break)" or as nothing. Extra spaces and invisible
  characters don't make a name different, but capitals do.
- A visit's mean is 1 to 1,440 minutes, and its spread 0 to 1,440.
