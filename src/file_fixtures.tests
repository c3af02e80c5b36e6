// Adds to the text of a clinic's file, for the tests that read one.
import json

fn tree_of(source: Str) -> json.Tree {
  json.Tree.read_json(source) else panic("the test's text isn't JSON")
}

// The value is any JSON, so that a test can give a null or a malformed list.
pub fn with_current_json(clinic: Str, value: Str) -> Text {
  var file = tree_of(clinic)
  expect file.put("current_template", tree_of(value))
  file.json()
}

// Each entry is a start and a type's name.
pub fn with_current(clinic: Str, entries: [(Text, Text)]) -> Text {
  listed =
    entries.map(((start, name)) => json.object().put("start", start).put("type", name).finish())
  with_current_json(clinic, "[{listed.join(",")}]")
}

// Adds a visit type for each name. Its visits always last just as long as their slots.
pub fn with_visit_types(clinic: Str, names: [Text], count: Int, minutes: Int) -> Text {
  var file: Text = clinic
  for name in names {
    visit = json.object().put("name", name).put("count", count).put("slot_minutes", minutes)
    file =
      with_visit_json(file, visit.put("mean_minutes", minutes).put("spread_minutes", 0).finish())
  }

  file
}

pub fn with_visit_json(clinic: Str, visit: Str) -> Text {
  var file = tree_of(clinic)
  expect file.push_at(["visit_types"], tree_of(visit))
  file.json()
}

pub const empty_hour: Str = `{"opens": "09:00", "closes": "10:00", "visit_types": []}`
