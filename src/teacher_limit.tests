import ./samples { hour_with, session_of }

test "a teacher's load counts the sessions that run at once, and not all that touch the span" {
  var school = State {}
  for (teacher, start) in [("tia", 0), ("tia", 60), ("tia", 100), ("tom", 30)] {
    school.sessions.put("{start}", session_of(hour_with(teacher, start)))
  }

  school.teachers.put("tia", state.Teacher { max_students: 1 })
  expect not is_exceeded_in(school, "tia", Span { start: 30, end: 100 })
  expect is_exceeded_in(school, "tia", Span { start: 30, end: 101 })
  expect is_exceeded_in(school, "tia", Span { start: 110, end: 115 })

  school.teachers.put("tia", state.Teacher { max_students: 2 })
  expect not is_exceeded_in(school, "tia", Span { start: 0, end: 200 })
}
