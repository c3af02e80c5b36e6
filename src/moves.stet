// The changes that the search can make to a template.
//
// A move first puts slots where it wants them. Then whatever is in the way is pushed along, and a
// slot that would cross a break jumps over it.

import random
import ./clinic { Minute, Span, first_fit, last_fit, minutes_per_day }
import ./template { Slot, Template }

// The slots at the positions from `first` to `last`, inclusive.
pub data Block { first: Size, last: Size } where first <= last

pub type Move =
  | shift(Block, minutes: Int)  // starts the whole block later, or earlier if it's negative
  | swap_ends(Block)            // exchanges the block's first and last visits
  | rotate(Block, count: Size)  // moves this many visits from the block's front to its back

// A slot during a move, when it may overlap others or lie outside the day. It takes its `gap`, the
// free time that follows it, along to a new place in the order.
data Draft { kind: Size, start: Int, length: Int, gap: Int }

// Returns none if the move leaves the visits in an order that can't fit in the day.
pub fn apply(template: Template, move: Move) -> Template? {
  claim if result is some(moved) { identical(moved.clinic, template.clinic) }

  sessions = template.clinic.sessions()
  var drafts = drafts_of(template, sessions)
  match move {
    :shift(block, minutes) => {
      for edit draft in drafts[block.first..=block.last] { draft.start += minutes }
      if minutes < 0 { push_earlier(edit drafts, sessions) }
    }
    :swap_ends(block) => reorder(edit drafts[block.first..=block.last], sessions, part => {
      part.swap(0, part.size - 1)
    })
    :rotate(block, count) => reorder(edit drafts[block.first..=block.last], sessions, part => {
      part[..count].reverse()
      part[count..].reverse()
      part.reverse()
    })
  }

  // The second push brings back any slots that the first has pushed past closing time.
  push_later(edit drafts, sessions)
  push_earlier(edit drafts, sessions)

  var slots = List<Slot>()
  for draft in drafts {
    slots.push(Slot { kind: draft.kind, start: try Minute.of(draft.start) })
  }

  Template.of(template.clinic, slots)
}

fn drafts_of(template: Template, sessions: [Span]) -> List<Draft> {
  var drafts = List<Draft>()
  for at, slot in template.slots {
    end = slot.end(template.clinic)
    session = sessions.first_where(span => end <= span.end) else panic("a slot is in a session")
    next = template.slots.get(at + 1)?.start else end
    drafts.push(Draft {
      kind: slot.kind,
      start: slot.start,
      length: slot.length(template.clinic),
      gap: min(next, session.end) - end,
    })
  }

  drafts
}

// Changes the order of a block, and books it again from the time at which it started.
fn reorder(edit block: [Draft], sessions: [Span], change: fn(edit [Draft])) {
  var earliest = block[0].start
  change(edit block)
  for edit draft in block {
    draft.start = first_fit(sessions, earliest, draft.length) else earliest
    earliest = draft.start + draft.length + draft.gap
  }
}

fn push_later(edit drafts: [Draft], sessions: [Span]) {
  var free_from = 0
  for edit draft in drafts {
    earliest = max(draft.start, free_from)
    draft.start = first_fit(sessions, earliest, draft.length) else earliest
    free_from = draft.start + draft.length
  }
}

fn push_earlier(edit drafts: [Draft], sessions: [Span]) {
  var free_until = minutes_per_day
  for edit draft in reverse drafts {
    latest = min(draft.start, free_until - draft.length)
    draft.start = last_fit(sessions, latest, draft.length) else latest
    free_until = draft.start
  }
}

pub fn random_move(template: Template, edit rng: random.Rng) -> Move {
  size = template.slots.size
  one = rng.below(size)
  other = rng.below(size)
  block = Block { first: min(one, other), last: max(one, other) }
  match rng.below(4) {
    0 => :swap_ends(block)
    1 => :rotate(block, rng.between(1, max(block.last - block.first, 1)))
    else => {
      steps = if rng.chance(0.7) { 1 } else { rng.between(2, 6) }
      :shift(block, steps * template.clinic.step * if rng.chance(0.5) { 1 } else { -1 })
    }
  }
}
