import json
import tasks
import server/scenarios { Reply }
import ./scenes {
  School, at, between, cancel_as, foot_treatment, log_in, open_one_mat_school, open_two_mat_school,
  refusal_of, sign_off_as, sign_up, wait_until, whole_days, with_server,
}

with scenarios

type Change =
  | remove_mat
  | remove_student
  | graduate_early
  | student_away
  | teacher_away
  | lower_limit

// Each of these undercuts Sue's session at 10:10, which runs beside Sam's.
fn make(school: School, change: Change) -> Reply {
  School { admin, sue, tia, .. } = school
  match change {
    :remove_mat => admin.delete("/mats/door")
    :remove_student => admin.delete("/students/{sue.id}")
    :graduate_early =>
      admin.put("/students/{sue.id}", json.object().put("graduates_at", at("11:09")).finish())
    :student_away => sue.set_available(between("10:11", "18:00"))
    :teacher_away => tia.set_available(between("10:00", "11:09"))
    :lower_limit => admin.put("/teachers/{tia.id}", `{"max_students":1}`)
  }
}

test "a change that would undercut a session is refused until it's canceled or over" {
  (change, is_canceled) = (each(Change.all), each(true, false))
  with_server(() => {
    school = open_two_mat_school()
    sues = sign_up("ann").book("10:10", "10:10")
    expect sign_up("bo").book("10:00", "10:00").status() == 201
    wait_until("11:09")
    refused = make(school, change)
    expect refused.status() == 409 and refused.contains("Cancel")

    if is_canceled {
      expect cancel_as(school.admin, sues).status() == 200
    } else {
      wait_until("11:10")
    }

    expect make(school, change).status()
      == if change is :remove_mat | :remove_student { 204 } else { 200 }
  })
}

test "of a booking and a change that would undercut it, sent at once, just one goes through" {
  change = each(Change.all)
  with_server(() => {
    school = open_two_mat_school()
    expect school.sam.set_available(between("10:00", "11:00")).status() == 200
    expect school.admin.put("/mats/alcove", "").status() == 200
    expect school.admin.delete("/mats/window").status() == 204
    (ann, bo) = (sign_up("ann"), sign_up("bo"))

    // Sam gives Bo's session, which leaves only Sue and the mat by the door for Ann's.
    expect school.sue.set_available(between("10:10", "18:00")).status() == 200
    expect bo.book("10:00", "10:00").text_at("student.name") == "sam"
    replies = simulate(only: [], () => tasks.map_index(2, i => {
      if i == 0 { ann.book("10:10", "10:10") } else { make(school, change) }
    }))

    expect replies.count(reply => reply.status() == 409) == 1
    expect replies.count(reply => reply.status() < 300) == 1
    expect ann.api.get("/sessions").int_at("sessions.size")
      == if replies[0].status() == 201 { 1 } else { 0 }
  })
}

test "a change that leaves room for the sessions goes through" {
  with_server(() => {
    school = open_two_mat_school()
    expect sign_up("ann").book("10:00", "10:00").status() == 201
    expect school.admin.delete("/mats/window").status() == 204
    expect school.admin.put("/teachers/{school.tia.id}", `{"max_students":1}`).status() == 200
    for person in [school.sue, school.tia] {
      expect person.set_available(between("10:00", "11:00")).status() == 200
    }
  })
}

test "a teacher leaves only after signing off, and then can't change the minutes" {
  with_server(() => {
    school = open_two_mat_school()
    booked = sign_up("ann").book("10:00", "10:00")
    wait_until("12:00")
    expect school.admin.delete("/teachers/{school.tia.id}").status() == 409
    expect sign_off_as(school.tia.api, booked, [60]).status() == 200
    expect school.admin.delete("/teachers/{school.tia.id}").status() == 204
    expect sign_off_as(school.tia.api, booked, [0]).status() == 403
  })
}

test "nobody is both a student and a teacher" {
  with_server(() => {
    School { admin, sue, tia, .. } = open_two_mat_school()
    expect admin.put("/teachers/{sue.id}", `{"max_students":1}`).status() == 409
    expect admin.put("/students/{tia.id}", `{"graduates_at":"2027-04-01T00:00:00Z"}`).status()
      == 409
    expect admin.delete("/students/{sue.id}").status() == 204
    expect admin.put("/teachers/{sue.id}", `{"max_students":1}`).status() == 200
  })
}

test "a limit has to allow for the minutes that have passed of a session that's under way" {
  with_server(() => {
    School { admin, tia, .. } = open_two_mat_school()
    whole_day = foot_treatment([480], open_and_close: 10)
    expect admin.put("/treatments/day", whole_day).status() == 200
    for person in [tia, log_in("sam"), log_in("sue")] {
      expect person.set_available(between("00:00", "23:00")).status() == 200
    }

    // They overlap for half an hour, and the first began nearly 16 hours before the second ends.
    for (client, start) in [("ann", "00:00"), ("bo", "07:30")] {
      expect sign_up(client).book(start, start, "day").status() == 201
    }

    for (clock, status) in [("15:29", 409), ("15:30", 200)] {
      wait_until(clock)
      expect admin.put("/teachers/{tia.id}", `{"max_students":1}`).status() == status
    }
  })
}

test "a refused change gets the message of the first rule that it breaks" {
  with_server(() => {
    (School { admin, tia, sam, .. }, ann) = (open_one_mat_school(whole_days(3)), sign_up("ann"))
    booked = ann.book("10:00", "10:00")

    // She would also leave the session unsigned.
    removed = admin.delete("/teachers/{tia.id}")
    expect refusal_of(removed) == "409 conflict"
    expect removed.text_at("message") == "An upcoming session relies on this. Cancel it first."

    expect cancel_as(ann.api, booked).status() == 200
    hired = admin.put("/teachers/{sam.id}", `{"max_students":1}`)
    expect refusal_of(hired) == "409 conflict"
    expect hired.text_at("message") == "A member can't be both a student and a teacher."
  })
}
