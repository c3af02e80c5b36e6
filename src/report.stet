// Words what the command prints.

import unicode
import ./clinic { Span }
import ./template { Template }

// Returns a line for each slot and each break, in order of time.
pub fn timetable(template: Template) -> Text {
  clinic = template.clinic
  var entries = clinic.breaks.map(pause => (pause, "(break)"))
  for slot in template.slots {
    span = Span { start: slot.start, end: slot.end(clinic) }
    entries.push((span, clinic.visit_types[slot.kind].name))
  }

  entries.sort_by(((span, _)) => span.start)
  unicode.format_table(entries.map(((span, label)) => ["{span}", label]), [])
}
