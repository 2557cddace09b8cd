// Each test plays a scene in two worlds that differ only in other people's sessions, and fails if
// an outsider is sent anything different, in a reply, a cursor or a refusal.
//
// A teacher is given every current student's minutes. So a scene whose worlds differ in those has
// two tests: that nothing tells the other outsiders, and that nothing else tells a teacher.
import server/scenarios { Reply, TestClient, anonymous }
import server/two_worlds { Worlds }
import ./scenes {
  StandInSchool, Person, School, add_teacher, at, between, cancel_as, foot_treatment,
  open_stand_in_school, open_two_mat_school, require_minutes, sign_off_as, sign_up, wait_until,
  with_server,
}

with scenarios

// Bo, Sam and Tom have sessions of their own at 08:00, 09:00 and 19:00, when Sue and Tia are away.
// So their lists have pages on both sides of the hidden sessions.
data Outsiders { bo: Person, sam: Person, tom: Person }

fn add_outsiders(school: School) -> Outsiders {
  (bo, sam, tom) = (sign_up("bo"), school.sam, add_teacher(school.admin, "tom", 2))
  require_minutes(school.admin, "foot", 600)
  times = between("08:00", "10:00") + between("19:00", "20:00")
  for person in [sam, tom] { expect person.set_available(times).status() == 200 }

  for start in ["08:00", "09:00", "19:00"] { expect bo.book(start, start).status() == 201 }
  Outsiders { bo, sam, tom }
}

fn Outsiders.everyone(self) -> List<TestClient> { [@bo.api, @sam.api, @tom.api, anonymous()] }
fn Outsiders.all_but_teacher(self) -> List<TestClient> { [@bo.api, @sam.api, anonymous()] }

// The worlds compare the replies to all of these.
fn Outsiders.pry(self, school: School, hidden: Reply) {
  for person in [@bo, @sam, @tom] {
    var page = person.api.get("/sessions?limit=1")
    for _ in 0..2 {
      page = person.api.get("/sessions?limit=1&cursor={page.text_at("next")}")
    }

    expect page.text_at("sessions.0.start") == at("19:00") and page.json_at("next") == "null"
    expect person.api.get("/sessions?from={at("10:00")}").int_at("sessions.size") == 1

    expect person.api.get("/sessions/{hidden.text_at("id")}").status() == 404
    expect cancel_as(person.api, hidden).status() == 404
    for minutes in [60, 61] {
      expect sign_off_as(person.api, hidden, [minutes]).status() == 404
    }

    // The admin would be told whether these two have sessions.
    expect person.api.delete("/students/{school.sue.id}").status() == 403
    expect person.api.delete("/teachers/{school.tia.id}").status() == 403
  }

  for person in [@bo, @sam] { expect person.progress_of(school.sue).status() == 404 }
}

// A teacher isn't given the progress of a student who has left. The outsiders try every route when
// a scene ends, so one that ends with this compares all that a teacher gets but those minutes.
fn hide_minutes_from_teachers(admin: TestClient, student: Person) {
  wait_until("13:00")
  expect admin.delete("/students/{student.id}").status() == 204
}

fn book_in_secret(edit worlds: Worlds, school: School, others: Outsiders, unaware: [TestClient]) {
  ann = sign_up("ann")
  others.pry(school, worlds.secretly(ann.api, unaware, () => ann.book("10:00", "10:00")))

  // Not even the id of a session that's booked next tells.
  expect others.bo.book("12:00", "12:00").status() == 201
}

test "a client or a student can't tell that a session was booked, except by asking for its time" {
  set_time_limit(120s)
  two_worlds.run(
    with_server,
    worlds => {
      school = open_two_mat_school()
      others = add_outsiders(school)
      book_in_secret(edit worlds, school, others, others.all_but_teacher())
    },
    except: ["POST /sessions"],
  )
}

test "a teacher can tell that a session was booked only by its time or its student's minutes" {
  set_time_limit(120s)
  two_worlds.run(
    with_server,
    worlds => {
      school = open_two_mat_school()
      others = add_outsiders(school)
      book_in_secret(edit worlds, school, others, others.everyone())
      hide_minutes_from_teachers(school.admin, school.sue)
    },
    except: ["POST /sessions"],
  )
}

test "asking for a time that's taken doesn't tell who took it, or for which treatment" {
  set_time_limit(120s)
  two_worlds.run(with_server, worlds => {
    school = open_two_mat_school()
    (others, ann, cy) = (add_outsiders(school), sign_up("ann"), sign_up("cy"))
    expect school.admin.put("/treatments/soles", foot_treatment([60], open_and_close: 10)).status()
      == 200
    hidden = worlds.secretly_either(
      school.admin,
      others.everyone(),
      () => ann.book("10:00", "10:00", "feet"),
      () => cy.book("10:00", "10:00", "soles"),
    )

    others.pry(school, hidden)
    expect others.bo.book("10:00", "10:59").text_at("error") == "no_opening"
    expect others.bo.book("10:00", "12:00").status() == 201
  })
}

fn end_in_secret(edit worlds: Worlds, school: School, others: Outsiders, unaware: [TestClient]) {
  ann = sign_up("ann")
  hidden = ann.book("10:00", "10:00")
  wait_until("11:00")
  _ = worlds.secretly_either(
    ann.api,
    unaware,
    () => cancel_as(school.admin, hidden),
    () => sign_off_as(school.tia.api, hidden, [45]),
  )

  others.pry(school, hidden)
}

test "a client or a student can't tell whether a session was canceled or signed off" {
  set_time_limit(120s)
  two_worlds.run(with_server, worlds => {
    school = open_two_mat_school()
    others = add_outsiders(school)
    end_in_secret(edit worlds, school, others, others.all_but_teacher())
  })
}

test "a teacher can tell a canceled session from a signed-off one only by its student's minutes" {
  set_time_limit(120s)
  two_worlds.run(with_server, worlds => {
    school = open_two_mat_school()
    others = add_outsiders(school)
    end_in_secret(edit worlds, school, others, others.everyone())
    hide_minutes_from_teachers(school.admin, school.sue)
  })
}

test "a student's progress doesn't tell another teacher who is coming, when or for which treatment" {
  set_time_limit(120s)
  two_worlds.run(
    with_server,
    worlds => {
      school = open_two_mat_school()
      (others, ann, cy) = (add_outsiders(school), sign_up("ann"), sign_up("cy"))
      expect school.admin.put("/treatments/soles", foot_treatment([60], open_and_close: 10))
          .status()
        == 200
      hidden = worlds.secretly_either(
        school.sue.api,
        [others.tom.api],
        () => ann.book("10:00", "10:00", "feet"),
        () => cy.book("14:00", "14:00", "soles"),
      )

      expect others.tom.progress_of(school.sue).int_at("requirements.0.upcoming_minutes") == 60
      expect sign_off_as(others.tom.api, hidden, [60]).status() == 404
    },
    except: ["POST /sessions"],
  )
}

// A cursor isn't signed, so anyone can send one that was made for someone else's list.
test "someone else's cursor shows only the caller's own sessions" {
  with_server(() => {
    school = open_two_mat_school()
    (others, ann) = (add_outsiders(school), sign_up("ann"))
    for start in ["10:00", "11:00"] { expect ann.book(start, start).status() == 201 }
    for api in [ann.api, school.sue.api, school.tia.api, school.admin] {
      cursor = api.get("/sessions?limit=1").text_at("next")
      for outsider in [others.bo.api, others.sam.api, others.tom.api] {
        expect outsider.get("/sessions?cursor={cursor}").body == outsider.get("/sessions").body
      }
    }
  })
}

// Tom and Sue stand in for Tia and Sam, and then the session is canceled in one world.
fn cancel_after_hand_over(edit worlds: Worlds, school: StandInSchool, unaware: [TestClient]) {
  StandInSchool { admin, tia, sam, ann, .. } = school
  hidden = ann.book("10:00", "10:00")
  for person in [tia, sam] {
    expect person.be_absent("09:00", "17:00").int_at("sessions.size") == 1
  }

  _ = worlds.secretly(admin, unaware, () => cancel_as(admin, hidden))
  for person in [tia, sam] {
    expect person.api.get("/sessions").int_at("sessions.size") == 0
    expect person.api.get("/sessions/{hidden.text_at("id")}").status() == 404
    expect cancel_as(person.api, hidden).status() == 404
    expect person.api.get(person.absences_path()).status() == 200
  }

  expect sam.progress_of(sam).int_at("upcoming_sessions.size") == 0
}

test "a student who was replaced can't tell what becomes of the session" {
  set_time_limit(120s)
  two_worlds.run(
    with_server,
    worlds => {
      school = open_stand_in_school()
      cancel_after_hand_over(edit worlds, school, [school.sam.api])
    },
    except: ["POST /sessions"],
  )
}

test "a teacher who was replaced can tell what becomes of it only by its student's minutes" {
  set_time_limit(120s)
  two_worlds.run(
    with_server,
    worlds => {
      school = open_stand_in_school()
      cancel_after_hand_over(edit worlds, school, [school.tia.api, school.sam.api])
      hide_minutes_from_teachers(school.admin, school.sue)
    },
    except: ["POST /sessions"],
  )
}
