import tasks
import server/scenarios
import ./scenes {
  add_teacher, cancel_as, open_one_mat_school, open_two_mat_school, refusal_of, sign_off_as,
  sign_up, wait_until, whole_days, with_server,
}

with scenarios

test "only its own teacher signs off a session, once it has ended" {
  with_server(() => {
    school = open_two_mat_school()
    (ann, tom) = (sign_up("ann"), add_teacher(school.admin, "tom", 2))
    booked = ann.book("10:00", "10:00")
    wait_until("10:59")
    expect sign_off_as(school.tia.api, booked, [60]).text_at("error") == "not_ended"

    wait_until("11:00")
    for api in [ann.api, school.sue.api, school.admin] {
      expect sign_off_as(api, booked, [60]).status() == 403
    }

    expect sign_off_as(tom.api, booked, [60]).status() == 404

    signed = sign_off_as(school.tia.api, booked, [45])
    expect signed.text_at("status") == "signed_off"
    expect signed.int_at("portions.0.signed_off_minutes") == 45
    expect cancel_as(school.admin, booked).status() == 409
  })
}

test "each portion gets one number, from 0 to its length" {
  with_server(() => {
    school = open_two_mat_school()
    booked = sign_up("ann").book("10:00", "10:00")
    wait_until("11:00")
    refused: List<List<Int>> = [[], [61], [-1], [30, 30]]
    for minutes in refused {
      expect sign_off_as(school.tia.api, booked, minutes).status() == 400
    }

    expect sign_off_as(school.tia.api, booked, [0]).status() == 200
  })
}

test "a sign-off changes who is neediest" {
  with_server(() => {
    school = open_two_mat_school()
    ann = sign_up("ann")
    booked = [ann.book("10:00", "10:00"), ann.book("11:00", "11:00")]
    wait_until("12:00")

    // Sam needs 120 minutes in 30 days. Sue has 9 days, so 37 minutes is more a day and 35 is less.
    expect sign_off_as(school.tia.api, booked[0], [60]).status() == 200
    for (minutes, neediest) in [(23, "sue"), (25, "sam"), (23, "sue")] {
      expect sign_off_as(school.tia.api, booked[1], [minutes]).status() == 200
      next = ann.book("15:00", "15:00")
      expect next.text_at("student.name") == neediest
      expect cancel_as(ann.api, next).status() == 200
    }
  })
}

test "a session that's canceled and signed off at once ends just one way" {
  with_server(() => {
    school = open_two_mat_school()
    booked = sign_up("ann").book("10:00", "10:00")
    wait_until("11:00")
    replies = simulate(only: [], () => tasks.map_index(2, i => {
      if i == 0 {
        cancel_as(school.admin, booked)
      } else {
        sign_off_as(school.tia.api, booked, [60])
      }
    }))

    expect replies.map(reply => reply.status()).sorted() == [200, 409]
    saved = school.admin.get("/sessions")
    expect saved.contains("signed_off_minutes") == (replies[1].status() == 200)
  })
}

test "a sign-off is refused for its sender first, then for the session's state, then for its minutes" {
  with_server(() => {
    (school, ann) = (open_one_mat_school(whole_days(3)), sign_up("ann"))
    booked = ann.book("10:00", "10:00")
    expect refusal_of(sign_off_as(school.sam.api, booked, [60])) == "403 not_its_teacher"
    expect refusal_of(sign_off_as(school.tia.api, booked, [61])) == "409 not_ended"

    expect cancel_as(ann.api, booked).status() == 200
    expect refusal_of(cancel_as(ann.api, booked)) == "409 not_booked"
    expect refusal_of(sign_off_as(school.tia.api, booked, [60])) == "409 canceled"
  })
}
