import tasks
import server/scenarios { Reply }
import ./scenes {
  Person, add_teacher, at, between, cancel_as, on_day, open_one_mat_school, open_two_mat_school,
  periods, require_minutes, sign_up, wait_until, whole_days, with_server,
}

with scenarios

test "a booking gets a student, a mat and a teacher, and the next start is staggered" {
  with_server(() => {
    school = open_two_mat_school()
    first = sign_up("ann").book("10:00", "11:00")
    expect first.status() == 201
    expect first.text_at("start") == at("10:00") and first.text_at("end") == at("11:00")
    expect first.text_at("student.id") == school.sue.id and first.text_at("teacher.name") == "tia"
    expect first.text_at("observations.1.start") == at("10:50")

    second = sign_up("bo").book("10:00", "10:30")
    expect second.text_at("start") == at("10:10") and second.text_at("student.name") == "sam"
    expect first.text_at("mat") == "door" and second.text_at("mat") == "window"

    refused = sign_up("cy").book("10:00", "10:30")
    expect refused.status() == 409 and refused.text_at("error") == "no_opening"
  })
}

test "a session shows its treatment, its portions and each time that the teacher has to be there" {
  with_server(() => {
    school = open_two_mat_school()
    require_minutes(school.admin, "back", 60)
    portions = `[{"technique":"back","minutes":20,"assessed":false},`
      + `{"technique":"foot","minutes":15,"assessed":true},`
      + `{"technique":"back","minutes":25,"assessed":false}]`
    mixed = `{"opening_minutes":5,"closing_minutes":3,"portions":` + portions + "}"
    expect school.admin.put("/treatments/mixed", mixed).status() == 200

    booked = sign_up("ann").book("10:00", "10:00", "mixed")
    expect booked.text_at("treatment") == "mixed" and booked.json_at("portions") == portions
    expect "\{\"periods\":{booked.json_at("observations")}}"
      == periods(between("10:00", "10:05") + between("10:20", "10:35") + between("10:57", "11:00"))
  })
}

test "the neediest student keeps getting sessions until those would finish the requirement" {
  with_server(() => {
    _ = open_two_mat_school()
    ann = sign_up("ann")
    students = ["10:00", "11:00", "12:00", "13:00"].map(
      start => ann.book(start, start).text_at("student.name")
    )
    expect students == ["sue", "sue", "sam", "sam"]
    expect ann.book("14:00", "14:00").text_at("student.name") == "sue"
  })
}

test "students with equal needs take turns" {
  with_server(() => {
    school = open_two_mat_school()
    school.take_on(sign_up("sid"), 10, between("10:00", "18:00"))
    ann = sign_up("ann")
    students =
      ["10:00", "11:00", "12:00"].map(start => ann.book(start, start).text_at("student.name"))
    expect students == ["sue", "sid", "sue"]
  })
}

test "a window that's backward, too long or past is refused, and one that has begun is cut" {
  with_server(() => {
    _ = open_two_mat_school()
    ann = sign_up("ann")
    expect ann.book("11:00", "10:59").text_at("error") == "bad_window"
    expect ann.book("10:00", "22:01").text_at("error") == "bad_window"

    wait_until("10:15")
    expect ann.book("10:00", "10:15").text_at("error") == "in_the_past"
    expect ann.book("10:00", "22:00").text_at("start") == at("10:16")
  })
}

test "without a latest start, a client waits up to half an hour" {
  with_server(() => {
    _ = open_two_mat_school()
    ann = sign_up("ann").api
    body = json.object().put("treatment", "feet").put("earliest_start", at("09:30")).finish()
    expect ann.post("/sessions", body.replace("09:30", "09:29")).status() == 409
    expect ann.post("/sessions", body.replace("feet", "oil")).text_at("error")
      == "unknown_treatment"
    expect ann.post("/sessions", body).text_at("start") == at("10:00")
  })
}

test "a start may have any offset, but has to be a whole minute" {
  with_server(() => {
    _ = open_one_mat_school(whole_days(3))
    ann = sign_up("ann").api
    refused =
      ann.post("/sessions", `{"treatment":"feet","earliest_start":"2027-03-02T17:00:30+07:00"}`)
    expect refused.status() == 400 and refused.text_at("error") == "bad_request"
    expect refused.text_at("field") == "earliest_start"

    booked =
      ann.post("/sessions", `{"treatment":"feet","earliest_start":"2027-03-02T17:00:00+07:00"}`)
    expect booked.text_at("start") == at("10:00") and booked.text_at("end") == at("11:00")
  })
}

test "clients who book at the same moment get different starts" {
  with_server(() => {
    _ = open_two_mat_school()
    clients = [sign_up("ann"), sign_up("bo"), sign_up("cy")]
    replies = simulate(only: [], () => tasks.map_index(3, i => clients[i].book("10:00", "10:30")))
    starts = replies.filter(reply => reply.status() == 201).map(reply => reply.text_at("start"))
    expect starts.sorted() == [at("10:00"), at("10:10")]
    expect replies.count(reply => reply.status() == 409) == 1
  })
}

test "only a session's three people and the admin see it" {
  with_server(() => {
    school = open_two_mat_school()
    (ann, bo, tom) = (sign_up("ann"), sign_up("bo"), add_teacher(school.admin, "tom", 2))
    booked = ann.book("10:00", "10:00")
    path = "/sessions/{booked.text_at("id")}"
    for api in [ann.api, school.sue.api, school.tia.api, school.admin] {
      expect api.get(path).body == booked.body
      expect api.get("/sessions").json_at("sessions") == "[{booked.body}]"
    }

    for outsider in [bo, school.sam, tom] {
      expect outsider.api.get(path).status() == 404
      expect outsider.api.get("/sessions").int_at("sessions.size") == 0
    }
  })
}

test "sessions are listed in order of their starts, a page at a time" {
  with_server(() => {
    school = open_two_mat_school()
    ann = sign_up("ann")
    for start in ["14:00", "10:00", "12:00"] { expect ann.book(start, start).status() == 201 }

    for api in [ann.api, school.admin] {
      path = "/sessions?from={at("12:00")}&limit=1"
      first = api.get(path)
      second = api.get("{path}&cursor={first.text_at("next")}")
      expect first.text_at("sessions.0.start") == at("12:00")
      expect second.text_at("sessions.0.start") == at("14:00") and second.json_at("next") == "null"
    }
  })
}

test "a page has 50 sessions, unless the caller asks for 1 to 200" {
  with_server(() => {
    _ = open_one_mat_school(whole_days(3))
    ann = sign_up("ann")
    for hour in 0..51 {
      clock = "{(hour % 24).zero_pad(2)}:00"
      expect ann.book(clock, clock, day: 1 + hour / 24).status() == 201
    }

    first = ann.api.get("/sessions")
    last = ann.api.get("/sessions?cursor={first.text_at("next")}")
    expect first.int_at("sessions.size") == 50
    expect last.int_at("sessions.size") == 1 and last.json_at("next") == "null"
    expect last.text_at("sessions.0.start") == "{on_day(3, "02:00")}"
    for (limit, status) in [(200, 200), (0, 400), (201, 400)] {
      expect ann.api.get("/sessions?limit={limit}").status() == status
    }
  })
}

fn book_once(client: Person, key: Int) -> Reply {
  Person { ..client, api: client.api.with_header("idempotency-key", "key-{key}") }.book(
    "10:00",
    "17:00",
  )
}

test "whatever fails, a confirmed booking is kept and a retry doesn't book twice" {
  with_server(() => {
    _ = open_two_mat_school()
    ann = sign_up("ann")
    replies = simulate(() => tasks.map_index(2, key => book_once(ann, key)))

    saved = ann.api.get("/sessions")
    for reply in replies {
      if reply.end is :status(201) { expect saved.body.contains(reply.body) }
    }

    for key in 0..2 { expect book_once(ann, key).status() == 201 }
    expect ann.api.get("/sessions").int_at("sessions.size") == 2
  })
}

test "any of a session's people can cancel it, which frees its place" {
  with_server(() => {
    school = open_two_mat_school()
    ann = sign_up("ann")
    for api in [ann.api, school.sue.api, school.tia.api, school.admin] {
      booked = ann.book("10:00", "10:00")
      expect booked.text_at("student.name") == "sue"
      expect cancel_as(school.sam.api, booked).status() == 404
      expect cancel_as(api, booked).text_at("status") == "canceled"
      expect cancel_as(api, booked).status() == 409
    }

    for api in [ann.api, school.admin] { expect api.get("/sessions").int_at("sessions.size") == 4 }
  })
}

test "only the admin can cancel a session that has begun" {
  with_server(() => {
    school = open_two_mat_school()
    ann = sign_up("ann")
    booked = ann.book("10:00", "10:00")
    wait_until("10:00")
    for person in [ann, school.sue, school.tia] {
      expect cancel_as(person.api, booked).status() == 403
    }

    expect cancel_as(school.admin, booked).status() == 200
  })
}
