import tasks
import server/scenarios { Reply, TestClient, as_user, kill, start }
import ./scenes {
  School, lift_as, log_in, open_one_mat_school, sign_off_as, sign_up, suspend_as, try_login,
  wait_until, with_server, workdays,
}

with scenarios

fn statuses(api: TestClient) -> List<Text> {
  listed = api.get("/sessions?limit=200")
  List.filled_by(listed.int_at("sessions.size"), i => listed.text_at("sessions.{i}.status"))
}

test "a suspension shuts a member out, and cancels their sessions that haven't started" {
  with_server(() => {
    School { admin, tia, .. } = open_one_mat_school(workdays([1, 2]))
    (ann, bob) = (sign_up("ann"), sign_up("bob"))
    under_way = bob.book("10:00", "10:30")
    for clock in ["10:00", "12:00"] { expect bob.book(clock, clock, day: 2).status() == 201 }
    wait_until("10:30")

    for _ in 0..2 { expect suspend_as(admin, bob.id).status() == 204 }
    expect statuses(admin) == ["booked", "canceled", "canceled"]
    for clock in ["10:00", "12:00"] {
      expect ann.book(clock, clock, day: 2).text_at("start") == "{scenes.on_day(2, clock)}"
    }

    wait_until("11:00")
    expect sign_off_as(tia.api, under_way, [60]).status() == 200
    for _ in 0..2 {
      expect bob.api.get("/me").status() == 401 and try_login("bob", "bob password").status() == 403
      kill()
      start([])
    }

    for _ in 0..2 { expect lift_as(admin, bob.id).status() == 204 }
    expect statuses(log_in("bob").api) == ["signed_off", "canceled", "canceled"]
    expect bob.api.get("/me").status() == 401
  })
}

test "a suspension cancels a session until the minute that it starts, and nobody else's" {
  (clock, status) = each(("09:59", "canceled"), ("10:00", "booked"))
  with_server(() => {
    admin = open_one_mat_school(workdays([1])).admin
    (ann, bob, cy) = (sign_up("ann"), sign_up("bob"), sign_up("cy"))
    for (client, first) in [(bob, "10:00"), (ann, "11:00"), (cy, "12:00")] {
      expect client.book(first, first).status() == 201
    }

    wait_until(clock)
    expect suspend_as(admin, bob.id).status() == 204
    expect statuses(admin) == [status, "booked", "booked"]
  })
}

test "a member is shown as suspended or not, and lifting no suspension changes nothing" {
  with_server(() => {
    (admin, bob) = (scenes.log_in_as_admin(), sign_up("bob"))
    expect lift_as(admin, bob.id).status() == 204
    expect bob.api.get("/me").json_at("suspended") == "false"

    expect suspend_as(admin, bob.id).status() == 204
    listed = admin.get("/members")
    expect listed.json_at("members.0.suspended") == "false"
    expect listed.json_at("members.1.suspended") == "true"

    expect lift_as(admin, bob.id).status() == 204
    expect admin.get("/members").json_at("members.1.suspended") == "false"
  })
}

test "only the admin suspends, never a student, a teacher or themselves, and a refusal changes nothing" {
  with_server(() => {
    school = open_one_mat_school(workdays([1]))
    School { admin, tia, sam, sue } = school
    (ann, bob, head) = (sign_up("ann"), sign_up("bob"), log_in("head"))
    school.take_on(sue, 500, workdays([1]))
    for client in [ann, sam, head] { expect client.book("10:00", "16:00").status() == 201 }
    expect suspend_as(admin, bob.id).status() == 204
    before = (admin.get("/members").body, admin.get("/sessions").body)

    for id in [ann.id, bob.id, "nobody"] {
      expect suspend_as(ann.api, id).status() == 403 and lift_as(ann.api, id).status() == 403
    }

    expect suspend_as(admin, "nobody").status() == 404 and lift_as(admin, "nobody").status() == 404
    for person in [tia, sam, head] { expect suspend_as(admin, person.id).status() == 409 }
    expect lift_as(admin, head.id).status() == 409
    expect school.enroll(bob, 500).status() == 409
    expect admin.put("/teachers/{bob.id}", `{"max_students":1}`).status() == 409

    expect (admin.get("/members").body, admin.get("/sessions").body) == before
    for person in [ann, tia, sam, head] { expect person.api.get("/me").status() == 200 }
  })
}

test "a booking or a login that races a suspension doesn't outlast it" {
  with_server(() => {
    (admin, bob) = (open_one_mat_school(workdays([1])).admin, sign_up("bob"))
    replies = simulate(only: [], () => tasks.map_index(4, i => match i {
      0 => suspend_as(admin, bob.id)
      1 => try_login("bob", "bob password")
      else => bob.book("10:00", "16:00")
    }))

    expect replies[0].status() == 204
    booked = replies.count(reply => reply.status() == 201)
    expect statuses(admin) == List<Text>.filled(booked, "canceled")

    expect lift_as(admin, bob.id).status() == 204
    if replies[1].status() == 200 {
      expect as_user("bob").with_login(replies[1]).get("/me").status() == 401
    }
  })
}

test "of a suspension and a role, sent at once, just one goes through" {
  with_server(() => {
    (school, bob) = (open_one_mat_school(workdays([1])), sign_up("bob"))
    replies = simulate(only: [], () => tasks.map_index(2, i => {
      if i == 0 { suspend_as(school.admin, bob.id) } else { school.enroll(bob, 500) }
    }))

    expect (replies[0].status(), replies[1].status()) is (204, 409) | (409, 200)
  })
}

test "whatever fails, a member is shut out just when their bookings are canceled" {
  with_server(() => {
    (admin, bob) = (open_one_mat_school(workdays([1])).admin, sign_up("bob"))
    for clock in ["10:00", "12:00"] { expect bob.book(clock, clock).status() == 201 }
    reply = simulate(() => suspend_as(admin, bob.id))

    outcome = (bob.api.get("/me").status(), statuses(admin).join(" "))
    expect outcome == (401, "canceled canceled")
      or (outcome == (200, "booked booked") and reply.end is not :status(204))
  })
}
