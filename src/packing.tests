import ./fixtures { small_clinic, visits }

test "the file's order is kept if it fits" {
  expect fitting_order(small_clinic([visits(2, 10), visits(0, 5), visits(2, 40)])) == [0, 0, 2, 2]
}

test "a full day is reordered to leave nothing over before the break" {
  expect fitting_order(small_clinic([visits(3, 20), visits(2, 45)])) == [0, 0, 0, 1, 1]
  expect fitting_order(small_clinic([visits(2, 45), visits(3, 20)])) == [1, 1, 1, 0, 0]
}

test "a day can have enough minutes and still no room" {
  expect fitting_order(small_clinic([visits(3, 50)])) fails PackingError.impossible
  expect fitting_order(small_clinic([visits(1, 95)])) fails PackingError.impossible
}

test "giving up isn't reported as impossible" {
  expect fitting_order(
    small_clinic([visits(2, 45), visits(3, 20)]),
    max_dead_ends: 0,
  ) fails PackingError.gave_up
}

type Steps = Int where 1 <= it <= 12

test "an order is found just when the slots can be split between the sessions" (steps: [Steps; 5]) {
  minutes = steps.map(each => each * 5)
  clinic = small_clinic(minutes.map(length => visits(1, length)))
  var can_split = false
  for mask in 0..32 {
    var before_break = 0
    for at, length in minutes { before_break += ((mask >> at) & 1) * length }
    if before_break <= 60 and minutes.sum() - before_break <= 90 { can_split = true }
  }

  if can_split {
    order = fitting_order(clinic)
    expect order.sorted() == [0, 1, 2, 3, 4] and fits(clinic, order)
  } else {
    expect fitting_order(clinic) fails PackingError.impossible
  }
}
