import ./fixtures { slots_at, small_clinic, visits }

fn is_accepted(pairs: [(Size, Minute)]) -> Bool {
  Template.of(small_clinic([visits(2, 30), visits(1, 10)]), slots_at(pairs)) is not none
}

test "slots may touch each other, a break and the ends of the day" {
  expect is_accepted([(0, 60), (0, 90), (1, 150)])
  expect is_accepted([(1, 110), (0, 150), (0, 210)])
}

test "a missing, extra, changed or unknown visit is refused" {
  expect not is_accepted([])
  expect not is_accepted([(0, 60), (0, 90)])
  expect not is_accepted([(0, 60), (0, 90), (1, 150), (1, 160)])
  expect not is_accepted([(0, 60), (1, 90), (1, 150)])
  expect not is_accepted([(0, 60), (0, 90), (1, 150), (2, 160)])
}

test "a slot that runs into, over or out of a break is refused" {
  expect not is_accepted([(1, 60), (0, each(95, 120, 145)), (0, 200)])
  expect not is_accepted([(0, 60), (1, 130), (0, 200)])
  expect Template.of(small_clinic([visits(1, 60)]), slots_at([(0, 105)])) is none
}

test "a slot outside the hours or off the step is refused" {
  expect not is_accepted([(0, 55), (0, 90), (1, 150)])
  expect not is_accepted([(0, 60), (0, 90), (1, 235)])
  expect not is_accepted([(0, 60), (0, 90), (1, 151)])
}

test "slots that overlap or are out of order are refused" {
  expect not is_accepted([(0, 60), (0, each(60, 85)), (1, 150)])
  expect not is_accepted([(0, 90), (0, 60), (1, 150)])
}
