import server/scenarios
import ./scenes {
  School, add_student, add_teacher, between, log_in_as_admin, open_one_mat_school, periods, sign_up,
  with_server, workdays,
}

with scenarios

test "the admin makes members students and teachers, and takes that back" {
  with_server(() => {
    admin = log_in_as_admin()
    (sam, tia) = (add_student(admin, "sam", "2027-04-01"), add_teacher(admin, "tia", 2))
    expect sam.api.get("/me").text_at("graduates_at") == "2027-04-01T00:00:00.000Z"
    expect tia.api.get("/me").int_at("max_students") == 2

    for path in ["/students/{sam.id}", "/teachers/{tia.id}"] {
      expect admin.delete(path).status() == 204
      expect admin.delete(path).status() == 404
    }

    expect not sam.api.get("/me").contains("graduates_at")
    expect not tia.api.get("/me").contains("max_students")
  })
}

test "a new teacher isn't booked at the times that they offered as a student" {
  with_server(() => {
    (school, ann) = (open_one_mat_school(workdays([1])), sign_up("ann"))
    School { admin, tia, sam, sue } = school
    school.take_on(sue, 500, workdays([1]))
    expect tia.set_available([]).status() == 200

    expect admin.delete("/students/{sam.id}").status() == 204
    expect admin.put("/teachers/{sam.id}", `{"max_students":2}`).status() == 200
    refused = ann.book("10:00", "10:30")
    expect refused.status() == 409 and refused.text_at("error") == "no_opening"
    expect sam.api.get("/members/{sam.id}/availability").body == periods([])

    expect school.enroll(sue, 450).status() == 200
    expect sue.api.get("/members/{sue.id}/availability").body == periods(between("09:00", "17:00"))

    expect sam.set_available(workdays([1])).status() == 200
    booked = ann.book("10:00", "10:30")
    expect booked.text_at("student.name") == "sue" and booked.text_at("teacher.name") == "sam"
  })
}

test "a teacher's availability outlasts a change of limit, but not leaving and coming back" {
  with_server(() => {
    School { admin, tia, .. } = open_one_mat_school(workdays([1]))
    (role, times) = ("/teachers/{tia.id}", "/members/{tia.id}/availability")
    expect admin.put(role, `{"max_students":3}`).status() == 200
    expect tia.api.get(times).body == periods(between("09:00", "17:00"))

    expect admin.delete(role).status() == 204
    expect admin.put(role, `{"max_students":3}`).status() == 200
    expect tia.api.get(times).body == periods([])
  })
}

test "the admin finds members a page at a time" {
  with_server(() => {
    admin = log_in_as_admin()
    sam = add_student(admin, "sam", "2027-04-01")
    first = admin.get("/members?limit=1")
    second = admin.get("/members?limit=1&cursor={first.text_at("next")}")
    expect first.text_at("members.0.name") == "head" and first.json_at("members.0.admin") == "true"
    expect second.text_at("members.0.id") == sam.id and second.json_at("next") == "null"
    for (limit, status) in [(200, 200), (0, 400), (201, 400)] {
      expect admin.get("/members?limit={limit}").status() == status
    }
  })
}

test "an unknown member, a limit of nobody and an odd time are refused" {
  with_server(() => {
    (admin, sam) = (log_in_as_admin(), sign_up("sam"))
    expect admin.put("/teachers/nobody", `{"max_students":2}`).status() == 404
    expect admin.put("/students/nobody", `{"graduates_at":"2027-04-01T00:00:00Z"}`).status() == 404
    expect admin.put("/teachers/{sam.id}", `{"max_students":0}`).status() == 400

    for time in ["2027-04-01T00:00:01Z", "9999-12-31T23:59:00-10:00", "1969-12-31T23:59:00Z"] {
      expect admin.put("/students/{sam.id}", "\{\"graduates_at\":\"{time}\"}").status() == 400
    }
  })
}
