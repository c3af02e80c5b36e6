// Which days are booked, which are refused, and when the command gives up.
import json
import server/scenarios { CommandResult }
import ../file_fixtures { with_current, with_visit_json, with_visit_types }
import ../main { overrunning, run_on, run_on_one_day }
import ../time_of_day { clock }

test "slots that can't fit between the breaks exit with 1" with scenarios {
  breaks = `"breaks": [{"from": "9:35", "to": "10:25"}], "visit_types"`
  expect run_on(overrunning.replace(`"visit_types"`, breaks)) == CommandResult {
    exit_code: 1,
    stderr: "spacing: no order of the slots fits between the breaks\n",
  }
}

test "with any booking rule, a day that its breaks rule out is blamed on the rules" with scenarios {
  clinic = `
    {"opens": "09:00", "closes": "12:00", "breaks": [{"from": "10:00", "to": "10:30"}],
     "visit_types": [
      {"name": "Therapy", "count": 3, "slot_minutes": 50, "mean_minutes": 50,
       "spread_minutes": 0}]}
    `

  expect run_on_one_day(clinic, tries: 0) == CommandResult {
    exit_code: 1,
    stderr: "spacing: no order of the slots fits between the breaks\n",
  }

  ruled = clinic.replace(`"count": 3`, `"count": 3, "most_in_a_row": 99`)
  expect run_on_one_day(ruled, tries: 0)
    == CommandResult { exit_code: 1, stderr: "spacing: no template keeps the booking rules\n" }
}

test "rules that no template keeps exit with 1" with scenarios {
  clinic = `
    {"opens": "09:00", "closes": "17:00", "breaks": [],
     "visit_types": [
      {"name": "New patient", "count": 3, "slot_minutes": 30, "mean_minutes": 30,
       "spread_minutes": 0, "most_in_a_row": 2}]}
    `

  expect run_on_one_day(clinic, tries: 0)
    == CommandResult { exit_code: 1, stderr: "spacing: no template keeps the booking rules\n" }
}

// Only the refill fits between the two fixed slots, and the other 14 types have too many orders.
fn hard_day() -> Text {
  day = `
    {"opens": "08:00", "closes": "18:00", "current_template": null,
     "breaks": [{"from": "09:10", "to": "09:20"}, {"from": "12:00", "to": "12:30"}],
     "visit_types": [
      {"name": "Refill", "count": 1, "slot_minutes": 10, "mean_minutes": 10, "spread_minutes": 0}]}
    `

  therapy = `
    {"name": "Therapy", "count": 2, "slot_minutes": 30, "mean_minutes": 30, "spread_minutes": 0,
     "fixed_starts": ["16:50", "17:30"], "most_in_a_row": 1}
    `

  others = List.filled_by(14, at => "T{at + 1}")
  with_visit_json(with_visit_types(day, others, count: 2, minutes: 15), therapy)
}

test "giving up asks for a current template, and one that fits is accepted" with scenarios {
  set_time_limit(120s)
  problem = "gave up fitting the slots to the booking rules"
  expect run_on_one_day(hard_day(), tries: 0) == CommandResult {
    exit_code: 1,
    stderr: "spacing: {problem}: give a day that fits as current_template\n",
  }

  var slots: List<(Text, Text)> = [("16:50", "Therapy"), ("17:20", "Refill"), ("17:30", "Therapy")]
  for at in 0..28 {
    start = 480 + 15 * at + if at < 4 { 0 } else if at < 14 { 20 } else { 60 }
    slots.push((clock(start), "T{at / 2 + 1}"))
  }

  expect run_on_one_day(with_current(hard_day(), slots), tries: 0).exit_code == 0
}

// These count steps of 10 minutes, in a day that runs from 00:00 to 04:00.
type Tick = Int where 0 <= it <= 21
type Few = Int where 0 <= it <= 3

fn clock_at(ticks: Int) -> Text { "0{ticks / 6}:{ticks % 6}0" }

fn ticks_at(time: Str) -> Int { Int(time[1] - '0') * 6 + Int(time[3] - '0') }

// Each pause is a start and a length, and each visit type is a count and a length. Lengths are one
// step more than they say, and the breaks may overlap.
fn clinic_with(pauses: [(Tick, Few)], visit_types: [(Few, Few)]) -> Text {
  var breaks = List<Text>(), visits = List<Text>()
  for (start, length) in pauses {
    end = min(start + length + 1, 24)
    breaks.push(json.object().put("from", clock_at(start)).put("to", clock_at(end)).finish())
  }

  for kind, (count, length) in visit_types {
    minutes = (length + 1) * 10
    visit = json.object().put("name", "kind{kind}").put("count", count).put("slot_minutes", minutes)
    visits.push(visit.put("mean_minutes", minutes).put("spread_minutes", 10).finish())
  }

  hours = `"opens": "00:00", "closes": "04:00", "step_minutes": 10`
  "\{{hours}, \"breaks\": [{breaks.join(",")}], \"visit_types\": [{visits.join(",")}]}"
}

// Tries every way to book the remaining lengths in the free steps from `from` on.
fn can_book(is_free: [Bool], from: Int, lengths: [Int]) -> Bool {
  if lengths.is_empty() { return true }
  if lengths.sum() > is_free[from..].count(free => free) { return false }
  for at, length in lengths {
    if lengths[..at].has(length) { continue }
    var start = from
    while start + length <= 24 and is_free[start..start + length].has(false) { start += 1 }
    if start + length <= 24
        and can_book(is_free, start + length, lengths[..at] + lengths[at + 1..]) {
      return true
    }
  }

  false
}

test "any day that can be booked is printed with the right visits, and clear of its breaks" (
  pauses: [(Tick, Few); 3],
  visit_types: [(Few, Few); 3],
) with scenarios {
  var is_free = List.filled(24, true), lengths = List<Int>()
  for (start, length) in pauses {
    for tick in start..min(start + length + 1, 24) { is_free[tick] = false }
  }

  for (count, length) in visit_types { lengths.grow_by(count, length + 1) }
  run = run_on(clinic_with(pauses, visit_types), "--search-days 10 --test-days 10 --tries 60")
  if lengths.is_empty() or not can_book(is_free, 0, lengths) {
    expect run.exit_code == 1 and run.stdout == ""
    return
  }

  expect run.exit_code == 0
  var booked = Set<Int>()
  for kind, (count, length) in visit_types {
    lines = run.stdout.lines().filter(line => line.ends_with("  kind{kind}"))
    expect lines.size == count
    for line in lines {
      start = ticks_at(line)
      expect ticks_at(line[6..]) == start + length + 1
      for tick in start..=start + length { expect is_free[tick] and booked.add(tick) }
    }
  }
}
