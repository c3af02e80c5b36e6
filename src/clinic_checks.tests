import ./clinic_file { parse }
import ./file_fixtures { example, refusal, window }

test "hours and breaks have to make sense" {
  expect refusal("16:00", "08:30") == "the day has to end after it starts, but is 08:30-08:30"
  expect refusal("13:15", "01:15") == "a break has to end after it starts, but is 12:30-01:15"
  expect refusal("10:30", "08:00") == "the break 08:00-10:45 is outside the hours 08:30-16:00"
  expect refusal("13:15", "16:05") == "the break 12:30-16:05 is outside the hours 08:30-16:00"
  expect refusal("16:00", "5pm") == `"closes": must be a time from 00:00 to 24:00`
}

test "times and lengths have to be on the step" {
  expect refusal("08:30", "08:32") == "08:32-16:00 doesn't fit step_minutes, which is 5"
  expect refusal("10:45", "10:44") == "10:30-10:44 doesn't fit step_minutes, which is 5"
  expect refusal(`"slot_minutes": 10`, `"slot_minutes": 12`)
    == "a slot of 12 minutes doesn't fit step_minutes, which is 5"
  expect refusal(`"08:30"`, `"08:32", "step_minutes": 1`) == "accepted"
}

test "the visits have to fit in the day" {
  expect refusal(`"count": 4`, `"count": 6`) == "accepted"
  expect refusal(`"count": 4`, `"count": 7`) == "the slots take 420 minutes, but the day has 390"
  expect parse(`{"opens": "9:00", "closes": "10:00", "visit_types": []}`) fails InvalidClinic {
    message: "there are no visits to book",
  }
}

// Returns what's said of the example once its four 30-minute new patients have these fields.
fn refusal_of(fields: Str) -> Text { refusal(`"count": 4`, `"count": 4, ` + fields) }

test "a window may span breaks, and fixed slots may touch them, each other and the day's ends" {
  fixed = `"fixed_starts": ["15:30", "08:30", "10:00", "09:30"], "most_in_a_row": 1`
  expect refusal_of("{window("08:30", "16:00")}, {fixed}") == "accepted"
  expect refusal_of(`"fixed_starts": ["10:45"]`) == "accepted"
}

test "a mistake in a booking rule is refused by its type's name" {
  (fields, problem): (Text, Text) = each(
    (`"windows": []`, "the list of windows is empty"),
    (window("08:25", "10:00"), "the window 08:25-10:00 is outside the hours 08:30-16:00"),
    (window("09:00", "16:05"), "the window 09:00-16:05 is outside the hours 08:30-16:00"),
    (window("09:01", "10:00"), "the window 09:01-10:00 doesn't fit step_minutes, which is 5"),
    (window("09:00", "10:01"), "the window 09:00-10:01 doesn't fit step_minutes, which is 5"),
    (window("09:00", "09:00"), "a window has to end after it starts, but is 09:00-09:00"),
    (window("10:00", "09:00"), "a window has to end after it starts, but is 10:00-09:00"),
    (`"most_in_a_row": 0`, "most_in_a_row has to be at least 1, but is 0"),
    (`"most_in_a_row": -3`, "most_in_a_row has to be at least 1, but is -3"),
    (
      `"fixed_starts": ["8:30", "9:00", "9:30", "10:00", "11:00"]`,
      "it has more fixed starts than its count of 4",
    ),
  )

  expect refusal_of(fields) == `"New patient": ` + problem
}

test "a fixed slot that can't be booked is refused by its type's name" {
  (starts, problem) = each(
    (`["09:02"]`, "09:02 doesn't fit step_minutes, which is 5"),
    (`["08:25"]`, "08:25 is outside the hours 08:30-16:00"),
    (`["15:35"]`, "15:35 is outside the hours 08:30-16:00"),
    (`["24:00"]`, "24:00 is outside the hours 08:30-16:00"),
    (`["14:35"]`, "14:35 is outside its windows"),
    (`["10:05"]`, "10:05 overlaps the break 10:30-10:45"),
    (`["10:25"]`, "10:25 overlaps the break 10:30-10:45"),
    (`["13:10"]`, "13:10 overlaps the break 12:30-13:15"),
    (`["09:00", "09:00"]`, `09:00 overlaps the one for "New patient" at 09:00`),
    (`["09:25", "14:00", "09:00"]`, `09:00 overlaps the one for "New patient" at 09:25`),
  )

  expect refusal_of("{window("08:30", "15:00")}, \"fixed_starts\": {starts}")
    == `"New patient": the fixed slot at ` + problem
}

test "fixed slots of two types that overlap are refused by both names" {
  clinic = example
    .replace(`"count": 4`, `"count": 4, "fixed_starts": ["09:05"]`)
    .replace(`"count": 6`, `"count": 6, "fixed_starts": ["09:00"]`)
  expect parse(clinic) fails InvalidClinic {
    message: `"Refill": the fixed slot at 09:00 overlaps the one for "New patient" at 09:05`,
  }
}
