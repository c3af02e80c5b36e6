// Words what the command prints.

import unicode
import ./clinic { Clinic, Slot }
import ./sample { score }
import ./template { Template }
import ./time_of_day { Span }
import ./trial { Trial }
import ./visit_name { break_label, for_printing }

// The totals are seconds over all the test days, and a point is a weighted minute.
spec fn gains_a_point_a_day(trial: Trial) -> Bool {
  weights = trial.clinic.weights
  score(trial.new.totals, weights) + 60 * trial.test_days <= score(trial.old.totals, weights)
}

// Says which template to use, shows it, and compares the two.
pub fn recommendation(trial: Trial) -> Text {
  // The one timetable that's shown is the new one just when that gains enough on the test days.
  claim timetable.calls.size == 1
  claim before timetable(shown) {
    if gains_a_point_a_day(trial) {
      shown.slots == trial.new.template.slots
    } else {
      shown.slots == trial.old.template.slots
    }
  }

  // The advice that the report opens with agrees with that timetable.
  claim if gains_a_point_a_day(trial) {
    result.starts_with("Use the new template.")
  } else {
    result.starts_with("Keep the old template.")
  }

  claim any timetable(_) returned lines { result.contains(lines) }

  days = "{trial.test_days.with_noun("test day", "test days")} that the search never saw"
  (advice, shown) = match trial.verdict() {
    :worth_changing => ("Use the new template. It scored better", trial.new)
    :gained_too_little =>
      ("Keep the old template. The new one gained less than 1 point a day", trial.old)
    :no_better => ("Keep the old template. The new one scored no better", trial.old)
  }

  "{advice} on {days}.\n\n{timetable(shown.template)}\n{comparison(trial)}"
}

fn comparison(trial: Trial) -> Text {
  weights = trial.clinic.weights
  origin = match trial.old_origin {
    :current => "current"
    :uniform_gap(0) => "no gaps"
    :uniform_gap(gap) => "{gap}-minute gaps"
  }

  columns = unicode.format_table(
    [
      ["Minutes per day", "Old ({origin})", "New"],
      row(trial, "Waiting", trial.old.totals.waiting, trial.new.totals.waiting),
      row(trial, "Idle", trial.old.totals.idle, trial.new.totals.idle),
      row(trial, "Overtime", trial.old.totals.overtime, trial.new.totals.overtime),
      row(trial, "Score", trial.score_of(trial.old), trial.score_of(trial.new)),
    ],
    [:left, :right, :right],
  )

  formula = "{weights.waiting} x waiting + {weights.idle} x idle + {weights.overtime} x overtime"
  "{columns}\nScore = {formula}. Lower is better.\n"
}

fn row(trial: Trial, label: Str, old_seconds: i128, new_seconds: i128) -> List<Text> {
  averages = [old_seconds, new_seconds].map(seconds => F64(seconds) / 60.0 / F64(trial.test_days))
  [label, averages[0].to_fixed(1), averages[1].to_fixed(1)]
}

// A line of the timetable.
data Entry { span: Span, label: Text }

spec fn shows(entry: Entry, clinic: Clinic, slot: Slot) -> Bool {
  clinic.visit_types.get(slot.kind) is some(visit)
    and entry.span.start == slot.start
    and entry.span.end == slot.start + visit.slot_minutes
    and entry.label == visit.name
}

// Returns an entry for each slot and each break, in order of time.
fn entries_of(template: Template) -> List<Entry> {
  claim result.size == template.slots.size + template.clinic.breaks.size
  claim every slot in template.slots {
    any entry in result { shows(entry, template.clinic, slot) }
  }

  claim every span in template.clinic.breaks { result.has(Entry { span, label: break_label }) }
  claim every entry in result {
    (entry.label == break_label and template.clinic.breaks.has(entry.span))
      or any slot in template.slots { shows(entry, template.clinic, slot) }
  }

  claim every at in 1..result.size { result[at - 1].span.start <= result[at].span.start }

  clinic = template.clinic
  var entries = clinic.breaks.map(span => Entry { span, label: break_label })
  for slot in template.slots {
    span = Span { start: slot.start, end: slot.end(clinic) }
    entries.push(Entry { span, label: clinic.visit_types[slot.kind].name })
  }

  entries.sort_by(entry => entry.span.start)
  entries
}

fn timetable(template: Template) -> Text {
  claim before entries_of(shown) { identical(shown, template) }

  entries = entries_of(template)
  unicode.format_table(entries.map(entry => ["{entry.span}", for_printing(entry.label)]), [])
}
