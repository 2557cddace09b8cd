import server/scenarios
import ./scenes { add_student, add_teacher, log_in_as_admin, sign_up, with_server }

with scenarios

test "the admin makes members students and teachers, and takes that back" {
  with_server(() => {
    admin = log_in_as_admin()
    (sam, tia) = (add_student(admin, "sam", "2027-04-01"), add_teacher(admin, "tia", 2))
    expect sam.api.get("/me").text_at("graduates_at") == "2027-04-01T00:00:00.000Z"
    expect tia.api.get("/me").int_at("max_students") == 2

    for path in ["/students/{sam.id}", "/teachers/{tia.id}"] {
      expect admin.delete(path).status() == 204
      expect admin.delete(path).status() == 404
    }

    expect not sam.api.get("/me").contains("graduates_at")
    expect not tia.api.get("/me").contains("max_students")
  })
}

test "the admin finds members a page at a time" {
  with_server(() => {
    admin = log_in_as_admin()
    sam = add_student(admin, "sam", "2027-04-01")
    first = admin.get("/members?limit=1")
    second = admin.get("/members?limit=1&cursor={first.text_at("next")}")
    expect first.text_at("members.0.name") == "head" and first.json_at("members.0.admin") == "true"
    expect second.text_at("members.0.id") == sam.id and second.json_at("next") == "null"
  })
}

test "an unknown member, a limit of nobody and an odd time are refused" {
  with_server(() => {
    (admin, sam) = (log_in_as_admin(), sign_up("sam"))
    expect admin.put("/teachers/nobody", `{"max_students":2}`).status() == 404
    expect admin.put("/students/nobody", `{"graduates_at":"2027-04-01T00:00:00Z"}`).status() == 404
    expect admin.put("/teachers/{sam.id}", `{"max_students":0}`).status() == 400

    for time in ["2027-04-01T00:00:01Z", "9999-12-31T23:59:00-10:00", "1969-12-31T23:59:00Z"] {
      expect admin.put("/students/{sam.id}", "\{\"graduates_at\":\"{time}\"}").status() == 400
    }
  })
}
