// Who gets a session when students already have some.
import server/scenarios { wait }
import ./scenes {
  at, between, cancel_as, open_one_mat_school, sign_off_as, sign_up, wait_until, with_server,
  workdays,
}

with scenarios

test "a student whose need is booked up still takes a client, but only if no classmate can" {
  with_server(() => {
    school = open_one_mat_school(workdays([1, 300]), required_minutes: 120)
    (ann, bob) = (sign_up("ann"), sign_up("bob"))
    for start in ["10:00", "12:00"] {
      expect bob.book(start, start, day: 300).text_at("student.name") == "sam"
    }

    first = ann.book("10:00", "10:30")
    expect first.status() == 201
    expect first.text_at("student.name") == "sam" and first.text_at("start") == at("10:00")

    // Sam is needier, and is free at 12:00.
    school.take_on(school.sue, 500, between("14:00", "17:00"))
    second = ann.book("12:00", "14:00")
    expect second.text_at("student.name") == "sue" and second.text_at("start") == at("14:00")
    expect ann.book("15:00", "15:30").text_at("student.name") == "sue"

    // Now both are covered.
    expect ann.book("16:00", "16:30").text_at("student.name") == "sam"
  })
}

test "a session that awaits sign-off holds its student's place, until it's signed off short" {
  with_server(() => {
    (school, ann) = (open_one_mat_school(workdays([1, 2]), required_minutes: 60), sign_up("ann"))
    school.take_on(school.sue, 500, workdays([1, 2]))
    ended = ann.book("10:00", "10:30")
    expect ended.text_at("student.name") == "sam"
    wait_until("11:00")

    next = ann.book("10:00", "10:30", day: 2)
    expect next.text_at("student.name") == "sue"
    expect cancel_as(ann.api, next).status() == 200

    sam = school.sam
    progress = sam.progress_of(sam)
    expect progress.int_at("requirements.0.awaiting_minutes") == 60
    expect progress.int_at("requirements.0.upcoming_minutes") == 0
    expect progress.int_at("requirements.0.remaining_minutes") == 60

    expect sign_off_as(school.tia.api, ended, [0]).status() == 200
    expect sam.progress_of(sam).int_at("requirements.0.awaiting_minutes") == 0
    expect ann.book("10:00", "10:30", day: 2).text_at("student.name") == "sam"
  })
}

test "students with equal needs take turns, however long ago the unsigned session was" {
  with_server(() => {
    (school, ann) = (open_one_mat_school(workdays([1, 9])), sign_up("ann"))
    school.take_on(school.sue, 400, workdays([1, 9]))
    expect ann.book("10:00", "10:30").text_at("student.name") == "sam"
    wait(7 * 24h)
    expect ann.book("10:00", "10:30", day: 9).text_at("student.name") == "sue"
  })
}

test "a student with nothing remaining gets no session" {
  with_server(() => {
    (school, ann) = (open_one_mat_school(workdays([1]), required_minutes: 60), sign_up("ann"))
    booked = ann.book("10:00", "10:30")
    wait_until("11:00")
    expect sign_off_as(school.tia.api, booked, [60]).status() == 200

    refused = ann.book("12:00", "12:30")
    expect refused.status() == 409 and refused.text_at("error") == "no_opening"
  })
}
