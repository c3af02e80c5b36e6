import ./clinic { VisitType }
import ./fixtures { every_char, small_clinic, template_at, visits }

test "a timetable lists the slots and the breaks in order" {
  clinic = small_clinic([visits(2, 30), visits(1, 10)])
  expect timetable(template_at(clinic, [(1, 65), (0, 90), (0, 210)])) == """
    01:05-01:15  10 minutes
    01:30-02:00  30 minutes
    02:00-02:30  (break)
    03:30-04:00  30 minutes

    """
}

test "a name can't add a line to the timetable" {
  clinic = small_clinic([VisitType { ..visits(1, 30), name: "a\n03:00-03:30  b" }])
  expect timetable(template_at(clinic, [(0, 60)])).count("\n") == 2
}

test "a name prints as it was typed, apart from marks, blanks and control characters" {
  set_time_limit(120s)
  for chars in every_char().chunks(64) {
    var name = "A", printed = "A"
    for c in chars {
      name.push_char(c)
      match c {
        '\u{202a}'..='\u{202e}' | '\u{2066}'..='\u{2069}' | '\u{200e}' | '\u{200f}'
          | '\u{61c}' => {}
        '\t' | '\r' | '\n' | '\u{2800}' => printed.push_char(' ')
        else => printed.push_char(if c.is_unsafe_to_print() { '\u{fffd}' } else { c })
      }
    }

    clinic = small_clinic([VisitType { ..visits(1, 30), name }])
    expect timetable(template_at(clinic, [(0, 60)]))
      == "01:00-01:30  {printed}\n02:00-02:30  (break)\n"
  }
}

test "each blank in a name prints as a space of its own, even at either end" {
  clinic = small_clinic([VisitType { ..visits(1, 30), name: "\tA \u{2800}B\r\n" }])
  expect timetable(template_at(clinic, [(0, 60)])).lines()[0] == "01:00-01:30   A  B  "
}
