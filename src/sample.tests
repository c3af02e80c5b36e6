import ./clinic { VisitType }
import ./fixtures { play_at, sample_of, small_clinic, visits }
import ./time_of_day { Minute }

test "Python plays a template through every day" {
  // Visits of 40 minutes start at 01:00, 01:40 (10 late, and 20 into the break) and 02:35.
  sample = sample_of(small_clinic([VisitType { ..visits(3, 30), mean_minutes: 40.0 }]), count: 2)
  expect play_at(sample, [60, 90, 155]) == Totals { waiting: 1200, idle: 600, overtime: 2400 }
}

test "callers who never turn up leave the clinician idle" {
  sample = sample_of(small_clinic([VisitType { ..visits(2, 30), no_show_percent: 100.0 }]))
  expect play_at(sample, [60, 90]) == Totals { waiting: 0, idle: 1800, overtime: 0 }
}

test "a day is chosen by its seed and number, and stays the same however often it's played" {
  clinic = small_clinic([VisitType { ..visits(3, 30), spread_minutes: 20.0 }])
  starts: List<Minute> = [60, 90, 150]
  both = sample_of(clinic, count: 40, first: -20)
  earlier = play_at(sample_of(clinic, count: 20, first: -20), starts)
  later = play_at(sample_of(clinic, count: 20), starts)
  expect earlier != later and play_at(sample_of(clinic, count: 20, seed: 2), starts) != later
  for _ in 0..2 {
    expect play_at(both, starts).waiting == earlier.waiting + later.waiting
  }
}
