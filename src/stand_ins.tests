import tasks
import server/scenarios { Reply, kill, start }
import ./scenes {
  StandInSchool, at, between, cancel_as, on_day, open_stand_in_school, people_of, periods,
  record_as, require_minutes, sign_off_as, sign_up, wait_until, with_server,
}

with scenarios

fn path_of(booked: Reply) -> Text { "/sessions/{booked.text_at("id")}" }

// The session as it is now, as in "booked sam tia a".
fn StandInSchool.shows(self, booked: Reply) -> Text {
  shown = @admin.get(path_of(booked))
  "{shown.text_at("status")} {people_of(shown)}"
}

fn expect_settled(recorded: Reply, outcomes: [(Reply, Str)]) {
  expect recorded.status() == 201 and recorded.int_at("sessions.size") == outcomes.size
  for index, (booked, outcome) in outcomes {
    expected = json.object().put("id", booked.text_at("id")).put("start", booked.text_at("start"))
    expect recorded.json_at("sessions.{index}") == expected.put("outcome", outcome).finish()
  }
}

fn expect_no_stand_in(refused: Reply, clock: Str) {
  expect refused.status() == 409 and refused.text_at("error") == "no_stand_in"
  expect refused.text_at("message").contains(at(clock))
}

test "a teacher's sessions go to a colleague, and are otherwise as they were" {
  with_server(() => {
    school = open_stand_in_school()
    StandInSchool { admin, tia, tom, ann, bob, .. } = school
    (anns, bobs) = (ann.book_with("10:00", "sam tia a"), bob.book_with("10:05", "sue tia b"))
    expect_settled(tia.be_absent("09:00", "12:00"), [(anns, "handed_over"), (bobs, "handed_over")])

    for _ in 0..2 {
      for booked in [anns, bobs] {
        expect tom.api.get(path_of(booked)).body
          == booked.body.replace(tia.id, tom.id).replace(`"tia"`, `"tom"`)
        expect tia.api.get(path_of(booked)).status() == 404
        expect cancel_as(tia.api, booked).status() == 404
      }

      kill()
      start([])
    }

    expect tia.api.get("/sessions").int_at("sessions.size") == 0
    expect admin.get("/members/{tia.id}/availability").body == periods(between("09:00", "17:00"))
    expect tia.set_available(between("09:00", "17:00")).status() == 200
    _ = (sign_up("cat").book_with("11:30", "sam tom a"), ann.book_with("12:00", "sue tia b"))
    expect cancel_as(tom.api, anns).status() == 200
  })
}

test "a session with no stand-in refuses the whole absence, unless it may be canceled" {
  with_server(() => {
    school = open_stand_in_school()
    StandInSchool { admin, tia, ann, bob, .. } = school
    (anns, _) = (ann.book_with("10:00", "sam tia a"), bob.book_with("10:00", "sue tom b"))
    cats = sign_up("cat").book_with("09:00", "sam tia a")
    before = admin.get("/sessions").body

    expect_no_stand_in(tia.be_absent("09:00", "17:00"), "10:00")
    expect tia.api.get(tia.absences_path()).int_at("absences.size") == 0
    expect admin.get("/sessions").body == before

    recorded = tia.be_absent("09:00", "17:00", or_cancel: true)
    expect_settled(recorded, [(cats, "handed_over"), (anns, "canceled")])
    expect school.shows(cats) == "booked sam tom a" and school.shows(anns) == "canceled sam tia a"
  })
}

test "sessions are settled earliest first, and not in the order that they were booked" {
  with_server(() => {
    school = open_stand_in_school()
    expect school.admin.put("/teachers/{school.tom.id}", `{"max_students":1}`).status() == 200
    (bobs, anns) =
      (school.bob.book_with("10:05", "sam tia a"), school.ann.book_with("10:00", "sue tia b"))
    recorded = school.tia.be_absent("09:00", "12:00", or_cancel: true)
    expect_settled(recorded, [(anns, "handed_over"), (bobs, "canceled")])
    expect school.shows(anns) == "booked sue tom b" and school.shows(bobs) == "canceled sam tia a"
  })
}

test "a session that covers its stand-in sends the next one to another student" {
  with_server(() => {
    school = open_stand_in_school()
    StandInSchool { admin, sam, sue, sid, ann, .. } = school
    require_minutes(admin, "foot", 120)
    (first, second) = (ann.book_with("10:00", "sam tia a"), ann.book_with("12:00", "sam tia a"))
    _ = ann.book_with("14:00", "sue tia a")

    expect_settled(sam.be_absent("09:00", "17:00"), [
      (first, "handed_over"),
      (second, "handed_over"),
    ])
    expect school.shows(first) == "booked sue tia a" and school.shows(second) == "booked sid tia a"
    for (student, upcoming) in [(sam, 0), (sue, 120), (sid, 60)] {
      progress = admin.get("/students/{student.id}/progress")
      expect progress.int_at("requirements.0.upcoming_minutes") == upcoming
      expect progress.int_at("remaining_minutes") == 120
    }
  })
}

test "a session is handed over again and again, even once its treatment has gone" {
  with_server(() => {
    school = open_stand_in_school()
    StandInSchool { admin, sam, sue, sid, ann, .. } = school
    anns = ann.book_with("10:00", "sam tia a")
    expect admin.delete("/treatments/feet").status() == 204

    sams = sam.be_absent("09:00", "17:00")
    expect ann.api.get(path_of(anns)).body
      == anns.body.replace(sam.id, sue.id).replace(`"sam"`, `"sue"`)
    expect_settled(sue.be_absent("09:00", "17:00"), [(anns, "handed_over")])
    expect_no_stand_in(sid.be_absent("09:00", "17:00"), "10:00")

    expect sam.delete_absence(sams).status() == 204
    expect school.shows(anns) == "booked sid tia a"
    expect_settled(sid.be_absent("09:00", "17:00"), [(anns, "handed_over")])
    expect school.shows(anns) == "booked sam tia a"
  })
}

test "an absence affects a session that it overlaps at all, unless that person is the client" {
  with_server(() => {
    school = open_stand_in_school()
    StandInSchool { tia, tom, ann, .. } = school
    anns = ann.book_with("10:00", "sam tia a")
    expect_settled(tia.be_absent("09:00", "10:00"), [])
    expect_settled(tia.be_absent("11:00", "12:00"), [])
    expect_settled(tia.be_absent("10:30", "10:31"), [(anns, "handed_over")])
    expect school.shows(anns) == "booked sam tom a"

    toms = tom.book_with("14:00", "sam tia a")
    expect_no_stand_in(tia.be_absent("14:00", "15:00"), "14:00")
    expect_settled(tom.be_absent("14:00", "15:00"), [])
    expect school.shows(toms) == "booked sam tia a"
  })
}

test "a session that's under way stays, and the stand-in signs off the one that's handed over" {
  with_server(() => {
    school = open_stand_in_school()
    StandInSchool { admin, tia, tom, sam, ann, bob, .. } = school
    (anns, bobs) = (ann.book_with("10:00", "sam tia a"), bob.book_with("12:00", "sam tia a"))
    wait_until("10:00")
    recorded = record_as(admin, tia, on_day(1, "09:00"), on_day(2, "17:00"))
    expect_settled(recorded, [(bobs, "handed_over")])

    // The absence doesn't make her availability undercut the session that she still has.
    expect tia.set_available(between("09:00", "11:00")).status() == 200
    wait_until("11:00")
    expect sign_off_as(tia.api, anns, [60]).status() == 200
    wait_until("13:00")
    expect sign_off_as(tia.api, bobs, [60]).status() == 404
    expect sign_off_as(tom.api, bobs, [60]).status() == 200
    expect sam.progress_of(sam).int_at("remaining_minutes") == 480
  })
}

test "a session that nobody needs any more gets a stand-in teacher, but no student" {
  with_server(() => {
    school = open_stand_in_school()
    anns = school.ann.book_with("10:00", "sam tia a")
    require_minutes(school.admin, "foot", 0)
    expect_settled(school.tia.be_absent("09:00", "17:00"), [(anns, "handed_over")])
    expect_no_stand_in(school.sam.be_absent("09:00", "17:00"), "10:00")
  })
}

test "a booking that races an absence doesn't stay with the absent person" {
  is_teacher = each(true, false)
  with_server(() => {
    school = open_stand_in_school()
    absent = if is_teacher { school.tia } else { school.sam }
    replies = simulate(only: [], () => tasks.map_index(3, i => match i {
      0 => school.ann.book("10:00", "10:00")
      1 => school.bob.book("12:00", "12:00")
      else => absent.be_absent("09:00", "17:00")
    }))

    expect replies.all(reply => reply.status() == 201)
    for booked in replies[..2] {
      expect school.shows(booked)
        == if is_teacher { "booked sam tom a" } else { "booked sue tia a" }
    }
  })
}

test "of two teachers who would stand in for each other, just one gets to be absent" {
  with_server(() => {
    school = open_stand_in_school()
    (anns, teachers) = (school.ann.book_with("10:00", "sam tia a"), [school.tia, school.tom])
    replies =
      simulate(only: [], () => tasks.map_index(2, i => teachers[i].be_absent("09:00", "17:00")))
    expect (replies[0].status(), replies[1].status(), school.shows(anns)[..]) is (
      201,
      409,
      "booked sam tom a",
    ) | (409, 201, "booked sam tia a")
  })
}

test "whatever fails, an absence is recorded just when all of its sessions are settled" {
  with_server(() => {
    school = open_stand_in_school()
    StandInSchool { tia, ann, bob, .. } = school
    (early, late) = (ann.book_with("09:00", "sam tia a"), ann.book_with("10:00", "sam tia a"))
    _ = bob.book_with("10:00", "sue tom b")
    reply = simulate(() => tia.be_absent("09:00", "17:00", or_cancel: true))

    recorded = tia.api.get(tia.absences_path()).int_at("absences.size")
    outcome = (recorded, "{school.shows(early)}, {school.shows(late)}")
    expect outcome == (1, "booked sam tom a, canceled sam tia a")
      or (outcome == (0, "booked sam tia a, booked sam tia a") and reply.end is not :status(201))
  })
}
