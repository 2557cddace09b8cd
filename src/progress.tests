import tasks
import server/scenarios { Reply, anonymous, kill, start }
import ./scenes {
  Person, School, add_teacher, cancel_as, on_day, open_one_mat_school, open_two_mat_school,
  people_of, record_as, require_minutes, sign_off_as, sign_up, wait_until, with_server, workdays,
}

with scenarios

test "a session is upcoming until it ends, and counts only once it's signed off" {
  with_server(() => {
    School { admin, tia, sue, .. } = open_two_mat_school()
    ann = sign_up("ann")
    expect cancel_as(ann.api, ann.book("12:00", "12:00")).status() == 200
    booked = ann.book("10:00", "10:00")
    expect sue.book("15:00", "15:00").status() == 201  // As a client, she isn't practicing.

    wait_until("10:59")
    expect sue.progress_of(sue).json_at("upcoming_sessions") == "[{booked.body}]"
    expect sue.progress_of(sue).int_at("requirements.0.upcoming_minutes") == 60

    wait_until("11:00")
    expect sue.progress_of(sue).int_at("upcoming_sessions.size") == 0
    expect sue.progress_of(sue).json_at("remaining_hours") == "2.00"

    for _ in 0..2 { expect sign_off_as(tia.api, booked, [45]).status() == 200 }

    expect sue.progress_of(sue).json_at("remaining_hours") == "1.25"
  })
}

test "each minute counts toward its own portion's technique, and a surplus goes nowhere else" {
  with_server(() => {
    School { admin, tia, sue, .. } = open_two_mat_school()
    require_minutes(admin, "back", 15)
    mixed =
      `{"opening_minutes":5,"closing_minutes":5,"portions":[{"technique":"back","minutes":20},`
        + `{"technique":"foot","minutes":30},{"technique":"back","minutes":10,"assessed":true}]}`
    expect admin.put("/treatments/mixed", mixed).status() == 200
    booked = sign_up("ann").book("10:00", "10:00", "mixed")

    // The session keeps the portions that it was booked with.
    expect admin.delete("/treatments/mixed").status() == 204
    wait_until("11:00")
    expect sign_off_as(tia.api, booked, [20, 25, 10]).status() == 200

    shown = sue.progress_of(sue)
    expect shown.text_at("requirements.0.technique") == "back"
    expect shown.int_at("requirements.0.signed_off_minutes") == 30
    expect shown.int_at("requirements.0.remaining_minutes") == 0
    expect shown.int_at("requirements.1.signed_off_minutes") == 25
    expect shown.int_at("remaining_minutes") == 95
  })
}

data TwoTeachers { school: School, tom: Person, ann: Person }

// There's one mat, and Tia joined before Tom. Sam graduates in 400 days and Sue in 500, and they
// need ten hours of "foot". Ann has no role.
fn open_with_two_teachers() -> TwoTeachers {
  school = open_one_mat_school(workdays([1]))
  tom = add_teacher(school.admin, "tom", 2)
  expect tom.set_available(workdays([1])).status() == 200
  school.take_on(school.sue, 500, workdays([1]))
  TwoTeachers { school, tom, ann: sign_up("ann") }
}

test "any teacher gets a student's progress, also after a restart" {
  with_server(() => {
    TwoTeachers { school, tom, .. } = open_with_two_teachers()
    for _ in 0..2 {
      for teacher in [school.tia, tom] {
        shown = teacher.progress_of(school.sam)
        expect shown.status() == 200 and shown.text_at("graduates_at") == "{on_day(400, "09:00")}"
        expect shown.int_at("remaining_minutes") == 600
        expect shown.json_at("remaining_hours") == "10.00"
        expect shown.json_at("upcoming_sessions") == "[]"
      }

      kill()
      start([])
    }
  })
}

test "the teacher of all of a student's sessions gets the same reply as the student" {
  with_server(() => {
    TwoTeachers { school, ann, .. } = open_with_two_teachers()
    School { tia, sam, .. } = school
    (late, early) = (ann.book_with("12:00", "sam tia door"), ann.book_with("10:00", "sam tia door"))
    shown = tia.progress_of(sam)
    expect shown.body == sam.progress_of(sam).body
    expect shown.int_at("requirements.0.upcoming_minutes") == 120
    expect shown.int_at("remaining_minutes") == 600
    expect shown.json_at("upcoming_sessions") == "[{early.body},{late.body}]"

    expect cancel_as(ann.api, late).status() == 200
    expect tia.progress_of(sam).int_at("requirements.0.upcoming_minutes") == 60
    expect tia.progress_of(sam).json_at("upcoming_sessions") == "[{early.body}]"
  })
}

test "every teacher is shown the minutes that were signed off, as the student and the admin are" {
  with_server(() => {
    TwoTeachers { school, tom, ann } = open_with_two_teachers()
    School { admin, tia, sam, .. } = school
    booked = ann.book_with("10:00", "sam tia door")
    wait_until("11:00")
    expect tia.progress_of(sam).int_at("requirements.0.upcoming_minutes") == 0
    expect tia.progress_of(sam).int_at("requirements.0.awaiting_minutes") == 60

    expect sign_off_as(tia.api, booked, [45]).status() == 200
    for api in [sam.api, tia.api, tom.api, admin] {
      shown = api.get("/students/{sam.id}/progress")
      expect shown.int_at("requirements.0.signed_off_minutes") == 45
      expect shown.int_at("requirements.0.awaiting_minutes") == 0
      expect shown.int_at("remaining_minutes") == 555 and shown.json_at("remaining_hours") == "9.25"
    }
  })
}

test "a stand-in is shown the session in the student's progress, and the absent teacher isn't" {
  with_server(() => {
    TwoTeachers { school, tom, ann } = open_with_two_teachers()
    School { tia, sam, .. } = school
    booked = ann.book_with("10:00", "sam tia door")
    expect tia.be_absent("09:00", "12:00").text_at("sessions.0.outcome") == "handed_over"

    shown = tom.progress_of(sam)
    expect shown.body == sam.progress_of(sam).body
    expect shown.text_at("upcoming_sessions.0.id") == booked.text_at("id")
    expect tia.progress_of(sam).json_at("upcoming_sessions") == "[]"
  })
}

test "a look-up that races a hand-over shows the session only to its teacher of that moment" {
  with_server(() => {
    TwoTeachers { school, tom, ann } = open_with_two_teachers()
    School { tia, sam, .. } = school
    booked = ann.book_with("10:00", "sam tia door")
    before = sam.progress_of(sam).body
    replies = simulate(only: [], () => tasks.map_index(3, i => match i {
      0 => tia.be_absent("09:00", "12:00")
      1 => tia.progress_of(sam)
      else => tom.progress_of(sam)
    }))

    (after, unlisted) = (sam.progress_of(sam).body, before.replace(booked.body, ""))
    expect replies[0].status() == 201
    expect replies[1].body == before or replies[1].body == unlisted
    expect replies[2].body == unlisted or replies[2].body == after
  })
}

test "a teacher gets all of a student's minutes, but only the sessions that they have a part in" {
  with_server(() => {
    TwoTeachers { school, tom, ann } = open_with_two_teachers()
    School { admin, tia, sam, .. } = school
    (anns, toms) = (ann.book_with("10:00", "sam tia door"), tom.book_with("12:00", "sam tia door"))
    tias = tia.book("14:00", "14:00")
    expect people_of(tias) == "sam tom door"

    own = sam.progress_of(sam)
    expect own.int_at("requirements.0.upcoming_minutes") == 180
    expect own.json_at("upcoming_sessions") == "[{anns.body},{toms.body},{tias.body}]"
    for api in [tia.api, admin] {
      expect api.get("/students/{sam.id}/progress").body == own.body
    }

    expect tom.progress_of(sam).body == own.body.replace("{anns.body},", "")
  })
}

test "it goes by who is a teacher now, whatever their availability and absences" {
  with_server(() => {
    TwoTeachers { school, tom, .. } = open_with_two_teachers()
    expect tom.set_available([]).status() == 200
    expect record_as(tom.api, tom, on_day(0, "09:00"), on_day(2, "09:00")).status() == 201
    expect tom.progress_of(school.sam).status() == 200

    expect school.admin.delete("/teachers/{tom.id}").status() == 204
    expect tom.progress_of(school.sam).status() == 404
    expect school.admin.put("/teachers/{tom.id}", `{"max_students":2}`).status() == 200
    expect tom.progress_of(school.sam).status() == 200
  })
}

test "a client or another student is refused as if there were no such student" {
  with_server(() => {
    TwoTeachers { school, ann, .. } = open_with_two_teachers()
    _ = ann.book_with("10:00", "sam tia door")
    for other in [ann, school.sue] {
      refused = other.progress_of(school.sam)
      expect refused.status() == 404
      expect refused.body == other.api.get("/students/nobody/progress").body
    }

    expect anonymous().get("/students/{school.sam.id}/progress").status() == 401
  })
}

test "a teacher gets 404 for anyone who isn't a student now" {
  with_server(() => {
    TwoTeachers { school, tom, ann } = open_with_two_teachers()
    School { admin, tia, sue, .. } = school
    for id in [ann.id, tom.id, tia.id, "nobody"] {
      expect tia.api.get("/students/{id}/progress").status() == 404
    }

    expect tia.progress_of(sue).status() == 200
    expect admin.delete("/students/{sue.id}").status() == 204
    expect tia.progress_of(sue).status() == 404
  })
}

test "a teacher still can't see a student's availability or absences, or the members" {
  with_server(() => {
    School { tia, sam, .. } = open_with_two_teachers().school
    expect tia.api.get("/members/{sam.id}/availability").status() == 404
    expect tia.api.get(sam.absences_path()).status() == 404
    expect tia.api.get("/members").status() == 403
  })
}

test "a former student and the admin get the hours, and nobody else does" {
  with_server(() => {
    (school, ann) = (open_one_mat_school(workdays([1, 2])), sign_up("ann"))
    School { admin, tia, sam, sue } = school
    booked = ann.book("10:00", "10:00")
    wait_until("11:00")
    expect sign_off_as(tia.api, booked, [45]).status() == 200
    expect admin.delete("/students/{sam.id}").status() == 204
    for api in [sam.api, admin] {
      shown = api.get("/students/{sam.id}/progress")
      expect shown.status() == 200 and shown.int_at("requirements.0.signed_off_minutes") == 45
      expect shown.int_at("remaining_minutes") == 555 and shown.json_at("remaining_hours") == "9.25"
      expect shown.json_at("upcoming_sessions") == "[]" and not shown.contains("graduates_at")
    }

    for other in [tia, ann] {
      refused = other.progress_of(sam)
      expect refused.status() == 404
      expect refused.body == other.api.get("/students/nobody/progress").body
    }

    refused = ann.book("10:00", "10:30", day: 2)
    expect refused.status() == 409 and refused.text_at("error") == "no_opening"

    expect school.enroll(sue, 500).status() == 200
    expect admin.delete("/students/{sue.id}").status() == 204
    for api in [sue.api, admin] {
      expect api.get("/students/{sue.id}/progress").status() == 404
    }

    expect school.enroll(sam, 300).status() == 200
    again = tia.progress_of(sam)
    expect again.int_at("requirements.0.signed_off_minutes") == 45
    expect again.text_at("graduates_at") == "{on_day(300, "09:00")}"
  })
}

test "one signed-off minute makes a former student, even after they've left, and none doesn't" {
  with_server(() => {
    School { admin, tia, sam, .. } = open_one_mat_school(workdays([1]))
    booked = sign_up("ann").book("10:00", "10:00")
    wait_until("11:00")
    expect admin.delete("/students/{sam.id}").status() == 204
    expect sam.progress_of(sam).status() == 404
    for (minutes, status) in [(0, 404), (1, 200), (0, 404), (1, 200)] {
      expect sign_off_as(tia.api, booked, [minutes]).status() == 200
      expect sam.progress_of(sam).status() == status
    }

    // It goes by today's requirements, and a retired technique's minutes are still theirs.
    require_minutes(admin, "foot", 0)
    require_minutes(admin, "back", 90)
    expect admin.put("/teachers/{sam.id}", `{"max_students":1}`).status() == 200
    expect sam.progress_of(sam).int_at("remaining_minutes") == 90
    expect sam.progress_of(sam).int_at("requirements.1.signed_off_minutes") == 1
    expect tia.progress_of(sam).status() == 404
  })
}
