// Clinics' files, ways to add to them and what's said of them, for the tests of other modules.
import json
import ./clinic_file { parse }

fn tree_of(source: Str) -> json.Tree {
  json.Tree.read_json(source) else panic("the test's text isn't JSON")
}

// The value is any JSON, so that a test can give a null or a malformed list.
pub fn with_current_json(clinic: Str, value: Str) -> Text {
  var file = tree_of(clinic)
  expect file.put("current_template", tree_of(value))
  file.json()
}

// Each entry is a start and a type's name.
pub fn with_current(clinic: Str, entries: [(Text, Text)]) -> Text {
  listed =
    entries.map(((start, name)) => json.object().put("start", start).put("type", name).finish())
  with_current_json(clinic, "[{listed.join(",")}]")
}

// Adds a visit type for each name. Its visits always last just as long as their slots.
pub fn with_visit_types(clinic: Str, names: [Text], count: Int, minutes: Int) -> Text {
  var file: Text = clinic
  for name in names {
    visit = json.object().put("name", name).put("count", count).put("slot_minutes", minutes)
    file =
      with_visit_json(file, visit.put("mean_minutes", minutes).put("spread_minutes", 0).finish())
  }

  file
}

pub fn with_visit_json(clinic: Str, visit: Str) -> Text {
  var file = tree_of(clinic)
  expect file.push_at(["visit_types"], tree_of(visit))
  file.json()
}

pub const empty_hour: Str = `{"opens": "09:00", "closes": "10:00", "visit_types": []}`

pub const example: Str = embed "../examples/clinic.json"

pub const short_day: Str = `
  {"opens": "09:00", "closes": "10:30",
   "visit_types": [
    {"name": "New patient", "count": 1, "slot_minutes": 30, "mean_minutes": 40,
     "spread_minutes": 0},
    {"name": "Follow-up", "count": 2, "slot_minutes": 15, "mean_minutes": 20,
     "spread_minutes": 0}]}
  `

pub const morning: Str = `
  {"opens": "09:00", "closes": "12:00", "breaks": [{"from": "10:00", "to": "10:15"}],
   "current_template": null,
   "visit_types": [
    {"name": "New patient", "count": 2, "slot_minutes": 30, "mean_minutes": 30,
     "spread_minutes": 0, "most_in_a_row": 1},
    {"name": "Refill", "count": 2, "slot_minutes": 10, "mean_minutes": 8, "spread_minutes": 0,
     "windows": [{"from": "09:30", "to": "11:30"}], "fixed_starts": ["09:50"]},
    {"name": "Suivi référé", "count": 0, "slot_minutes": 5, "mean_minutes": 5,
     "spread_minutes": 0}]}
  `

// A current template that keeps the morning's rules.
pub fn usual_entries() -> List<(Text, Text)> {
  [("11:30", "New patient"), ("09:50", "Refill"), ("9:00", "New patient"), ("10:15", "Refill")]
}

pub fn window(from: Str, to: Str) -> Text {
  "\"windows\": [\{\"from\": \"{from}\", \"to\": \"{to}\"}]"
}

pub fn refusal_of_file(source: Str) -> Text {
  _ = parse(source) catch e { return e.message }
  "accepted"
}

// Returns what's said of the example once a part of it is replaced.
pub fn refusal(part: Str, replacement: Str) -> Text {
  expect example.contains(part)
  refusal_of_file(example.replace(part, replacement))
}
