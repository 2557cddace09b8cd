import ./samples { hour_from, hour_with }

const all_day: List<Span> = [Span { start: 0, end: 600 }]

fn student(id: Str, minutes: Size, days_left: need.Days) -> Candidate {
  Candidate { id, need: Need { minutes, days_left }, graduates_at: 600, available: all_day }
}

const small_school = School {
  students: [student("sam", 600, 30), student("sue", 100, 2)],
  teachers: [Supervisor { id: "tia", max_students: 2, available: all_day }],
  mats: ["mat 0", "door"],
}

// Plans an hour that starts from minute 0 to minute `latest`, and describes it.
fn chosen(school: School, booked: [Booking], latest: Minute, client: Str = "ann") -> Text {
  found = plan(school, booked, client, List.filled_by(latest + 1, hour_from)) else return "nothing"
  "{found.student.id} with {found.teacher.id} on {found.mat} at {found.slot.span.start}"
}

test "the greatest need per day wins, and not the greatest need" {
  expect chosen(small_school, [], 60) == "sue with tia on mat 0 at 0"
}

test "a start is staggered past another session's opening" {
  expect chosen(small_school, [hour_with("tia", 0)], 60) == "sue with tia on door at 10"
  expect chosen(small_school, [hour_with("tia", 0)], 9) == "nothing"
}

test "a teacher at their limit takes no more until a session ends" {
  booked = [hour_with("tia", 0), hour_with("tia", 10)]
  expect chosen(small_school, booked, 120) == "sue with tia on mat 0 at 70"

  var school = copy small_school
  school.teachers[0].max_students = 3
  expect chosen(school, booked, 120) == "sue with tia on door at 20"
}

test "a second teacher can open a session at the same time" {
  var school = copy small_school
  school.teachers.push(Supervisor { id: "tom", max_students: 1, available: all_day })
  expect chosen(school, [hour_with("tia", 0)], 60) == "sue with tom on door at 0"
}

test "the session waits for the neediest student, but only within the client's window" {
  var school = copy small_school
  school.students[1].available = [Span { start: 30, end: 90 }]
  expect chosen(school, [], 30) == "sue with tia on mat 0 at 30"
  expect chosen(school, [], 29) == "sam with tia on mat 0 at 0"
}

test "a covered student gets the session only if nobody else can start anywhere in the window" {
  var school = copy small_school
  school.students[0].available = [Span { start: 30, end: 90 }]
  school.students[1].need.is_covered = true
  expect chosen(school, [], 30) == "sam with tia on mat 0 at 30"
  expect chosen(school, [], 29) == "sue with tia on mat 0 at 0"

  school.students[0].need.is_covered = true
  expect chosen(school, [], 30) == "sue with tia on mat 0 at 0"
}

test "a tie goes to the earlier start, and then to the student who is listed first" {
  var school = School { ..small_school, students: [student("sam", 50, 1), student("sue", 100, 2)] }
  expect chosen(school, [], 60) == "sam with tia on mat 0 at 0"
  school.students[0].available = [Span { start: 1, end: 600 }]
  expect chosen(school, [], 60) == "sue with tia on mat 0 at 0"
}

test "a session ends by the student's graduation" {
  var school = copy small_school
  school.students[1].graduates_at = 60
  expect chosen(school, [], 0) == "sue with tia on mat 0 at 0"
  school.students[1].graduates_at = 59
  expect chosen(school, [], 0) == "sam with tia on mat 0 at 0"
}

test "nobody gives or supervises their own massage" {
  expect chosen(small_school, [], 60, client: "sue") == "sam with tia on mat 0 at 0"
  expect chosen(small_school, [], 60, client: "tia") == "nothing"
}

test "nothing is planned without a student, a teacher and a mat" {
  expect chosen(School { ..small_school, students: [] }, [], 60) == "nothing"
  expect chosen(School { ..small_school, teachers: [] }, [], 60) == "nothing"
  expect chosen(School { ..small_school, mats: [] }, [], 60) == "nothing"
}
