// The changes that the search can make to a template.
//
// A move first puts slots where it wants them. Then whatever is in the way is pushed along, and a
// slot jumps over a break, a fixed slot or time outside its windows. Fixed slots never move, so
// positions here count only the others.

import random
import ./clinic { Clinic, Slot }
import ./template { Template, with_fixed }
import ./time_of_day { Length, Minute, Span, first_fit, last_fit, minutes_per_day }

// The slots at the positions from `first` to `last`, inclusive.
pub data Block { first: Size, last: Size } where first <= last

pub type Move =
  | stay                        // changes nothing, for a template whose slots are all fixed
  | shift(Block, minutes: Int)  // starts the whole block later, or earlier if it's negative
  | swap_ends(Block)            // exchanges the block's first and last visits
  | rotate(Block, count: Size)  // moves this many visits from the block's front to its back
  | jump(at: Size, to: Minute)  // takes one visit out, and books it among the others at this time
  | trade(Block)                // gives the block's first and last visits each other's times
  | series(List<Move>)          // makes each in turn, and a run may be too long in between

// A slot during a move, when it may overlap others or lie outside the day. It takes its `gap`, the
// free time that follows it, along to a new place in the order.
data Draft { kind: Size, start: Int, length: Int, gap: Int, openings: [Span] }

fn Draft.middle(self) -> Int { @start + @length / 2 }

// With no booking rules, every kind's openings are the sessions. They're needed for each try, so
// they aren't worked out again for each kind.
type Openings = same_for_all(List<Span>) | by_kind(List<List<Span>>)

fn Openings.of(clinic: Clinic) -> Openings {
  if clinic.has_booking_rules() {
    :by_kind(clinic.openings())
  } else {
    :same_for_all(clinic.sessions())
  }
}

fn Openings.for_kind(self, kind: Size) -> [Span] {
  match self {
    :same_for_all(sessions) => sessions
    :by_kind(openings) => openings[kind]
  }
}

// Returns none if the move leaves the visits in an order that can't fit in the day, or makes a run
// too long.
pub fn apply(template: Template, move: Move) -> Template? {
  claim if result is some(moved) { identical(moved.clinic, template.clinic) }

  openings = Openings.of(template.clinic)
  var drafts = drafts_of(template, openings)
  make(move, edit drafts)

  var slots = List<Slot>()
  for draft in drafts {
    slots.push(Slot { kind: draft.kind, start: try Minute.of(draft.start) })
  }

  Template.of(template.clinic, with_fixed(template.clinic, slots))
}

fn make(move: Move, edit drafts: List<Draft>) {
  match move {
    :stay => {}
    :shift(block, minutes) => {
      for edit draft in drafts[block.first..=block.last] { draft.start += minutes }
      if minutes < 0 { push_earlier(edit drafts) }
    }
    :swap_ends(block) =>
      reorder(edit drafts[block.first..=block.last], part => { part.swap(0, part.size - 1) })
    :rotate(block, count) =>
      reorder(edit drafts[block.first..=block.last], part => { part.rotate_left(count) })
    :jump(at, to) => {
      jumper = Draft { ..drafts.remove(at), start: to }
      place = drafts.count(draft => draft.middle() < jumper.middle())
      drafts.insert(place, jumper)
      push_earlier(edit drafts[..=place])
    }
    :trade(block) => {
      shift = drafts[block.last].start - drafts[block.first].start
      drafts[block.first].start += shift
      drafts[block.last].start -= shift
      drafts.swap(block.first, block.last)
    }
    :series(moves) => for each in moves { make(each, edit drafts) }
  }

  // The second push brings back any slots that the first has pushed past closing time.
  push_later(edit drafts)
  push_earlier(edit drafts)
}

fn drafts_of(template: Template, all_openings: Openings) -> List<Draft> {
  var drafts = List<Draft>()
  for at, slot in template.slots {
    if slot.is_fixed(template.clinic) { continue }
    openings = all_openings.for_kind(slot.kind)
    end = slot.end(template.clinic)
    opening = openings.first_where(span => end <= span.end) else panic("a slot is in an opening")
    next = template.slots.get(at + 1)?.start else end
    drafts.push(Draft {
      kind: slot.kind,
      start: slot.start,
      length: slot.length(template.clinic),
      gap: min(next, opening.end) - end,
      openings,
    })
  }

  drafts
}

// Changes the order of a block, and books it again from the time at which it started.
fn reorder(edit block: [Draft], change: fn(edit [Draft])) {
  var earliest = block[0].start
  change(edit block)
  for edit draft in block {
    draft.start = first_fit(draft.openings, earliest, draft.length) else earliest
    earliest = draft.start + draft.length + draft.gap
  }
}

fn push_later(edit drafts: [Draft]) {
  var free_from = 0
  for edit draft in drafts {
    earliest = max(draft.start, free_from)
    draft.start = first_fit(draft.openings, earliest, draft.length) else earliest
    free_from = draft.start + draft.length
  }
}

fn push_earlier(edit drafts: [Draft]) {
  var free_until = minutes_per_day
  for edit draft in reverse drafts {
    latest = min(draft.start, free_until - draft.length)
    draft.start = last_fit(draft.openings, latest, draft.length) else latest
    free_until = draft.start
  }
}

// A seed's answer depends on every draw from here on, so changing the odds, or even the order of
// the draws, changes what users are told.
pub fn random_move(template: Template, edit rng: random.Rng) -> Move {
  clinic = template.clinic
  unfixed = template.slots.filter(slot => not slot.is_fixed(clinic))
  if unfixed.is_empty() { return :stay }

  // Most tries are one move. The rest are two or three that are judged together, since the way to a
  // better template may lead through one that scores far worse or breaks a rule.
  count = if rng.chance(0.6) { 1 } else { rng.between(2, 3) }
  :series(List.filled_by(count, _ => random_single_move(clinic, unfixed, edit rng)))
}

// Of every 32 moves, about 8 are jumps, 4 are trades, 5 swap a block's ends, 5 rotate a block and
// 10 shift one. Shifts tune the gaps, jumps reach distant parts of the day, and the rest reorder.
fn random_single_move(clinic: Clinic, unfixed: [Slot], edit rng: random.Rng) -> Move {
  roll = rng.below(8)
  if roll is 1 | 2 { return random_jump(clinic, unfixed, edit rng) }

  block = random_block(unfixed.size, edit rng)
  if roll == 0 { return :trade(block) }
  match rng.below(4) {
    0 => :swap_ends(block)
    1 => :rotate(block, rng.between(1, max(block.last - block.first, 1)))
    else => :shift(block, random_shift_minutes(clinic.step, edit rng))
  }
}

// Every opening that can hold the slot is as likely, so a narrow window isn't overlooked. The
// opening's first minute is favored, since it's often the best and a small step makes it rare.
fn random_jump(clinic: Clinic, unfixed: [Slot], edit rng: random.Rng) -> Move {
  at = rng.below(unfixed.size)
  length = unfixed[at].length(clinic)
  wide_enough = clinic.openings()[unfixed[at].kind].filter(span => span.end - span.start >= length)
  opening = rng.choice(wide_enough) else panic("a slot is in an opening")
  most_steps = (opening.end - length - opening.start) / clinic.step
  steps = if rng.chance(0.3) { 0 } else { rng.between(0, most_steps) }
  :jump(at, opening.start + steps * clinic.step)
}

fn random_block(size: Size, edit rng: random.Rng) -> Block {
  one = rng.below(size)
  other = rng.below(size)
  Block { first: min(one, other), last: max(one, other) }
}

// Most shifts are a single step, since a good template is usually close to a better one.
fn random_shift_minutes(step: Length, edit rng: random.Rng) -> Int {
  steps = if rng.chance(0.7) { 1 } else { rng.between(2, 6) }
  steps * step * if rng.chance(0.5) { 1 } else { -1 }
}
