import ./clinic { VisitType }
import ./fixtures { small_clinic, template_at, visits }

test "a timetable lists the slots and the breaks in order" {
  clinic = small_clinic([visits(2, 30), visits(1, 10)])
  expect timetable(template_at(clinic, [(1, 65), (0, 90), (0, 210)])) == """
    01:05-01:15  10 minutes
    01:30-02:00  30 minutes
    02:00-02:30  (break)
    03:30-04:00  30 minutes

    """
}

test "a name can't add a line to the timetable" {
  clinic = small_clinic([VisitType { ..visits(1, 30), name: "a\n03:00-03:30  b" }])
  expect timetable(template_at(clinic, [(0, 60)])).count("\n") == 2
}
