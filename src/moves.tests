import ./clinic { VisitType }
import ./fixtures { slots_at, small_clinic, spans, template_at, visits }
import ./packing

// The day runs from 60 to 240, with a break from 120 to 150. Kinds 0 and 1 take 20 and 10 minutes.
fn starting_template() -> Template {
  clinic = small_clinic([visits(2, 20), visits(2, 10)])
  template_at(clinic, [(0, 65), (1, 90), (0, 160), (1, 200)])
}

fn after(move: Move) -> List<Slot> {
  moved = apply(starting_template(), move) else panic("the move was refused")
  moved.slots
}

fn block(first: Size, last: Size) -> Block { Block { first, last } }

test "a block shifts as a whole, and the rest stays" {
  expect after(:shift(block(1, 2), 10)) == slots_at([(0, 65), (1, 100), (0, 170), (1, 200)])
  expect after(:shift(block(2, 3), -5)) == slots_at([(0, 65), (1, 90), (0, 155), (1, 195)])
}

test "a block pushes its neighbors" {
  expect after(:shift(block(0, 0), 15)) == slots_at([(0, 80), (1, 100), (0, 160), (1, 200)])
  expect after(:shift(block(3, 3), -25)) == slots_at([(0, 65), (1, 90), (0, 155), (1, 175)])
}

test "a slot jumps over a break, in either direction" {
  expect after(:shift(block(1, 1), 25)) == slots_at([(0, 65), (1, 150), (0, 160), (1, 200)])
  expect after(:shift(block(2, 2), -15)) == slots_at([(0, 65), (1, 90), (0, 100), (1, 200)])
}

test "a block stops at the ends of the day" {
  expect after(:shift(block(0, 1), -500)) == slots_at([(0, 60), (1, 80), (0, 160), (1, 200)])
  expect after(:shift(block(2, 3), 500)) == slots_at([(0, 65), (1, 90), (0, 210), (1, 230)])
}

test "a visit takes its gap to its new place" {
  expect after(:swap_ends(block(0, 1))) == slots_at([(1, 65), (0, 95), (0, 160), (1, 200)])
  expect after(:rotate(block(0, 2), 2)) == slots_at([(0, 65), (0, 150), (1, 175), (1, 200)])
}

// Returns the moves that make up the next try.
fn random_series(template: Template, edit rng: random.Rng) -> List<Move> {
  :series(moves) = random_move(template, edit rng) else panic("each try is a series")
  moves
}

// Returns the order of the kinds that a single move asks for.
fn order_after(template: Template, move: Move) -> List<Size> {
  clinic = template.clinic
  var slots = copy template.slots
  match move {
    :stay | :shift(_, _) => {}
    :swap_ends(ends) | :trade(ends) => slots.swap(ends.first, ends.last)
    :rotate(part, count) => for _ in 0..count { slots.insert(part.last, slots.remove(part.first)) }
    :jump(at, start) => {
      slots.insert(0, Slot { ..slots.remove(at), start })
      slots.sort_by(slot => slot.start + slot.length(clinic) / 2)
    }
    :series(_) => panic("a series holds single moves")
  }

  slots.map(slot => slot.kind)
}

test "a move is only refused if its order can't fit" (seed: u8) {
  clinic = small_clinic([visits(1, 45), visits(2, 25), visits(3, 15)])
  var template = template_at(clinic, [(0, 60), (2, 105), (1, 150), (1, 175), (2, 200), (2, 215)])
  var rng = random.new(seed)
  for _ in 0..50 {
    for move in random_series(template, edit rng) {
      order = order_after(template, move)
      moved = apply(template, move)
      expect (moved is not none) == packing.fits(clinic, order)
      template = moved else continue
      expect template.slots.map(slot => slot.kind) == order
    }
  }
}

// Twelve slots of one step each, on both sides of the break.
fn long_template(step: Length) -> Template {
  clinic = Frozen.of(Clinic { ..small_clinic([visits(12, step)]).value, step })
  template_at(clinic, List.filled_by(12, at => (0, at * 10 + if at < 5 { 70 } else { 110 })))
}

test "any block that has room moves by just its shift, and nothing else moves" (seed: u8) {
  var template = long_template(1), rng = random.new(seed)
  for _ in 0..10 {
    template = apply(template, random_move(template, edit rng)) else template
  }

  for last in 0..12 {
    for first in 0..=last {
      for minutes in [-45, -7, -1, 1, 7, 45] {
        var slots = copy template.slots
        for edit slot in slots[first..=last] { slot.start += minutes }
        if Template.of(template.clinic, slots) is none { continue }
        expect apply(template, :shift(block(first, last), minutes))?.slots == slots
      }
    }
  }
}

test "every block is shifted both ways by the clinic's step, and reordered" {
  step: Length = each(1, 5, 10)
  template = long_template(step)
  var rng = random.new(1)

  // In a longer series, the other moves would disturb the rest of the day.
  tries = List.filled_by(10_000, _ => random_series(template, edit rng))
  drawn = tries.filter(moves => moves.size == 1).map(moves => moves[0])
  for last in 0..12 {
    for first in 0..=last {
      whole = block(first, last)
      expect drawn.has(:shift(whole, step)) and drawn.has(:shift(whole, -step))
      if first == last { continue }
      expect drawn.has(:swap_ends(whole))
      expect drawn.any(move => move is :rotate(part, _) and part == whole)
    }
  }

  shifts = drawn.filter_map(move => if move is :shift(_, minutes) { minutes } else { none })
  expect shifts.all(minutes => minutes != 0 and minutes % step == 0)
  expect shifts.any(minutes => minutes > step) and shifts.any(minutes => minutes < -step)
}

test "a visit that jumps takes its time from the slots on both sides" {
  expect after(:jump(0, 220)) == slots_at([(1, 90), (0, 160), (1, 200), (0, 220)])
  expect after(:jump(2, 80)) == slots_at([(0, 60), (0, 80), (1, 100), (1, 200)])
}

test "two visits trade times, and the ones between stay" {
  expect after(:trade(block(0, 3))) == slots_at([(1, 65), (1, 90), (0, 160), (0, 200)])
}

// Kind 0 has a fixed slot at 80, and can't follow itself. Kind 1 has a window at each end of the
// day.
fn ruled_template() -> Template {
  clinic = small_clinic([
    VisitType { ..visits(2, 10), fixed_starts: [80], most_in_a_row: 1 },
    VisitType { ..visits(1, 10), windows: spans([(225, 240), (60, 100), (180, 185)]) },
  ])

  template_at(clinic, [(0, 60), (1, 70), (0, 80)])
}

test "a shift passes a fixed slot and the time between windows, and runs are checked at the end" {
  template = ruled_template()
  (minutes, start) = each((5, 90), (25, 225))
  shift: Move = :shift(block(1, 1), minutes)
  expect apply(template, shift) is none
  expect apply(template, :series([shift, :jump(0, 150)]))?.slots
    == slots_at([(0, 80), (1, start), (0, 150)]).sorted_by(slot => slot.start)
}

test "a jump is drawn to every start in a type's windows, and to no other" {
  template = ruled_template()
  var rng = random.new(1), starts = Set<Minute>()
  for _ in 0..1000 {
    if random_move(template, edit rng) is :series([:jump(1, to)]) { starts.add(to) }
  }

  expect starts.keys().sorted() == [60, 65, 70, 90, 225, 230]
}

test "nothing moves if every slot is fixed" (seed: u8) {
  clinic = small_clinic([VisitType { ..visits(2, 10), fixed_starts: [200, 80] }])
  template = template_at(clinic, [(0, 80), (0, 200)])
  var rng = random.new(seed)
  expect apply(template, random_move(template, edit rng))?.slots == template.slots
}
