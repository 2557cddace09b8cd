// These tests break the rules in `State.rules` on purpose. The routes never break most of them, so
// nothing else would notice if one were weakened or removed. commitments.tests breaks the rest.
import server/members
import ./samples { hour_with, session_of }

// Returns the name or the message of the rule that this edit breaks, or "" if it's allowed.
fn broken_rule(before: State, user_id: Str, now: Minute = 0, make_edit: fn(edit State)) -> Text {
  rank = if user_id == "head" { access.first_admin_rank } else { 0 }
  var after = copy before, tx = saved_state.fake_tx(user_id, spans.moment(now), rank)
  make_edit(edit after)
  saved_state.run_rules(before, after, edit tx)
  if tx.broken_rule is some(broken) { "{broken.text()}" } else { "" }
}

const feet = Treatment {
  opening_minutes: 10,
  closing_minutes: 10,
  portions: [treatment.Portion { technique: "foot", minutes: 60 }],
}

fn expect_only_for_admin(make_edit: fn(edit State)) {
  expect broken_rule(State {}, "head", make_edit) == ""
  expect broken_rule(State {}, "ann", make_edit) == "only the admin sets up the school"
}

test "only the admin sets up the school" {
  expect_only_for_admin(state => state.techniques.put("oil", Technique { required_minutes: 60 }))
  expect_only_for_admin(state => state.treatments.put("feet", feet))
  expect_only_for_admin(state => state.mats.put("door", Mat {}))
  expect_only_for_admin(state => state.students.put("ann", Student { graduates_at: 9_000 }))
  expect_only_for_admin(state => state.teachers.put("ann", Teacher { max_students: 2 }))
}

fn clear_sams_times(edit state: State) { state.availability.put("sam", Availability { spans: [] }) }

test "people set only their own availability" {
  expect broken_rule(State {}, each("sam", "head"), clear_sams_times) == ""
  expect broken_rule(State {}, "ann", clear_sams_times) == "people set only their own availability"
}

fn record_absence(edit state: State, person: Str, start: Minute, end: Minute) {
  absence = Absence { id: "away", span: Span { start, end } }
  state.absences.put(person, Absences { list: [absence] })
}

test "people record only their own absences" {
  (user_id, broken) =
    each(("sam", ""), ("head", ""), ("ann", "people record only their own absences"))
  expect broken_rule(State {}, user_id, state => record_absence(edit state, "sam", 0, 60)) == broken
}

fn give_sam_a_role(edit state: State, is_student: Bool, number: MaxStudents) {
  if is_student {
    state.students.put("sam", Student { graduates_at: number })
  } else {
    state.teachers.put("sam", Teacher { max_students: number })
  }
}

test "a new student or teacher has no availability or absences" {
  is_student = each(true, false)
  var before = State {}
  if each(true, false) {
    before.availability.put("sam", all_day)
  } else {
    record_absence(edit before, "sam", 0, 60)
  }

  expect broken_rule(before, "head", state => give_sam_a_role(edit state, is_student, 1))
    == "a new student or teacher has no availability or absences"

  give_sam_a_role(edit before, is_student, 1)
  expect broken_rule(before, "head", state => give_sam_a_role(edit state, is_student, 2)) == ""
}

// Has Tia's session "a", for the hour from minute 1000, and a student and a mat for each start that
// the tests use.
fn with_one_session() -> State {
  var state = State {}
  state.teachers.put("tia", Teacher { max_students: 2 })
  state.availability.put("tia", all_day)
  for start in [945, 1000, 1009, 1010, 1020, 1059, 1070, 2000, 2941] {
    new = hour_with("tia", start)
    state.students.put(new.student, Student { graduates_at: 3000 })
    state.availability.put(new.student, all_day)
    state.mats.put(new.mat, Mat {})
  }

  add_session(edit state, "a", 1000)
  state
}

const all_day = Availability { spans: [Span { start: 0, end: 3000 }] }

fn add_session(edit state: State, id: Str, start: Minute) {
  state.sessions.put(id, session_of(hour_with("tia", start)))
}

test "no mat or person is needed twice at once" {
  before = with_one_session()
  expect broken_rule(before, "head", state => add_session(edit state, "b", 1010)) == ""
  expect broken_rule(
    before,
    "head",
    state => add_session(edit state, "b", each(945, 1000, 1009, 1059)),
  ) == "no mat or person is needed twice at once"
}

test "a new session has a mat, a student and a teacher who can take it" {
  var before = with_one_session()
  add_session(edit before, "b", 1010)
  expect broken_rule(before, "head", state => add_session(edit state, "c", 1070)) == ""

  // The first is over Tia's limit, and the second is past her day.
  expect broken_rule(before, "head", state => add_session(edit state, "c", each(1020, 2941)))
    == "a new session has a mat, a student and a teacher who can take it"
}

const absent_rule = "nobody gives a session during their absence"

test "nobody is given a session during their absence" {
  var before = with_one_session()
  record_absence(edit before, each("tia", "student 2000"), 2059, 2060)
  expect broken_rule(before, "head", state => add_session(edit state, "b", 2000)) == absent_rule
  expect broken_rule(before, "head", state => add_session(edit state, "b", 1070)) == ""
}

test "an absence leaves its person no session that hasn't started" {
  (before, person) = (with_one_session(), each("tia", "student 1000"))
  (start, now, broken) = each((1059, 999, absent_rule), (1060, 999, ""), (1059, 1000, ""))
  expect broken_rule(before, person, now, state => record_absence(edit state, person, start, 1100))
    == broken
}

test "a suspended member gets no role and no session" {
  var tx = saved_state.fake_tx("head", spans.moment(0), access.first_admin_rank)
  bob = members.add_account(edit tx, "bob", members.no_password(), database).id
  members.disable(edit tx, bob, members.allowed_by_app(), database)

  before = with_one_session()
  var after = copy before
  match each(0..3) {
    0 => after.students.put(bob, Student { graduates_at: 3000 })
    1 => after.teachers.put(bob, Teacher { max_students: 1 })
    else => after.sessions.put("b", session_of(Booking { ..hour_with("tia", 1070), client: bob }))
  }

  saved_state.run_rules(before, after, edit tx)
  expect tx.broken_rule is some(broken) and "{broken.text()}" == "This member is suspended."
}

test "a session stays as it was booked" {
  before = with_one_session()
  expect broken_rule(before, "head", state => add_session(edit state, "a", 2000))
    == "a session stays as it was booked, and ends only once"
  expect broken_rule(before, "head", state => state.sessions.remove("a"))
    == "a session stays as it was booked, and ends only once"
}

// Records this person's absence, and changes session "a".
fn broken_by_hand_over(absent: Str, now: Minute, change: fn(edit Session)) -> Text {
  var before = with_one_session()
  before.teachers.put("tom", Teacher { max_students: 2 })
  before.availability.put("tom", all_day)
  broken_rule(before, "head", now, state => {
    record_absence(edit state, absent, 1000, 1001)
    expect state.sessions.update("a", found => change(edit found))
  })
}

fn replace_person(edit found: Session, person: Str) {
  if person == "tia" {
    found.booking.teacher = "tom"
  } else {
    found.booking.student = "student 945"
  }
}

test "only an absent person is replaced, before the start, and nothing else changes" {
  (person, other) = each(("tia", "student 1000"), ("student 1000", "tia"))
  expect broken_by_hand_over(person, 999, found => replace_person(edit found, person)) == ""

  fault = each(0..6)
  (absent, now) = (if fault == 0 { "ann" } else { person }, if fault == 1 { 1000 } else { 999 })
  broken = broken_by_hand_over(absent, now, found => {
    replace_person(edit found, person)
    match fault {
      2 => replace_person(edit found, other)
      3 => found.booking.mat = "mat 945"
      4 => found.portions[0].technique = "oil"
      5 => found.status = :signed_off
      else => {}
    }
  })

  expect broken == "a session stays as it was booked, and ends only once"
}

test "the longest session is found until its last minute" {
  var state = State {}
  long = Booking {
    ..hour_with("tia", 0),
    slot: booking.Slot { span: Span { start: 0, end: 480 }, observations: [] },
  }

  state.sessions.put("a", session_of(long))
  expect state.bookings_overlapping(Span { start: 479, end: 500 }) == [long]
  expect state.upcoming_sessions(:teacher, "tia", 479).size == 1
  expect state.upcoming_sessions(:teacher, "tia", 480).is_empty()
  expect state.upcoming_sessions(:teacher, "ti", 0).is_empty()
  expect state.upcoming_sessions(:student, "student 0", 479).size == 1
  expect state.upcoming_sessions(:student, "student 0", 480).is_empty()
  expect state.upcoming_sessions(:student, "student", 0).is_empty()
}

fn set_status(edit state: State, status: session.Status) {
  expect state.sessions.update("a", found => { found.status = status })
}

test "a canceled session doesn't come back" {
  var before = with_one_session()
  set_status(edit before, :canceled)
  expect broken_rule(before, "head", state => set_status(edit state, :booked))
    == "a session stays as it was booked, and ends only once"
}

fn cancel_as_school(edit state: State) {
  expect state.sessions.update("a", found => { found = found.canceled_by_school() })
}

test "an outsider can't cancel a session" {
  before = with_one_session()
  expect broken_rule(before, each("tia", "head"), cancel_as_school) == ""
  expect broken_rule(before, "ann", cancel_as_school)
    == "a session is canceled or signed off only by those who may"
}

test "only a client's own cancellation counts against them" {
  (before, other) = (with_one_session(), each("tia", "student 1000", "head"))
  expect broken_rule(before, "client 1000", state => set_status(edit state, :canceled)) == ""
  expect broken_rule(before, other, state => set_status(edit state, :canceled))
    == "only a client's own cancellation counts against them"
}

test "a client's cancellation can't be turned into the school's" {
  var before = with_one_session()
  set_status(edit before, :canceled)
  expect broken_rule(before, "head", cancel_as_school)
    == "a session stays as it was booked, and ends only once"
}

test "only its teacher signs off a session" {
  before = with_one_session()
  expect broken_rule(before, "tia", state => set_status(edit state, :signed_off)) == ""
  expect broken_rule(
    before,
    each("student 1000", "head"),
    state => set_status(edit state, :signed_off),
  ) == "a session is canceled or signed off only by those who may"
}

fn allows_credit(before: State, user_id: Str, now: Minute, index: Int, credit: Credit) -> Bool {
  broken_rule(before, user_id, now, state => state.credits.put(("a", index), credit)) == ""
}

test "minutes count only as the teacher signs off finished work" {
  credit = Credit { student: "student 1000", technique: "foot", minutes: 60 }
  var before = with_one_session()
  expect not allows_credit(before, "tia", 1060, 0, credit)

  set_status(edit before, :signed_off)
  expect allows_credit(before, "tia", 1060, 0, credit)
  expect not allows_credit(before, "head", 1060, 0, credit)
  expect not allows_credit(before, "tia", 1059, 0, credit)
  expect not allows_credit(before, "tia", 1060, 1, credit)
  expect not allows_credit(before, "tia", 1060, 0, Credit { ..credit, student: "sam" })
  expect not allows_credit(before, "tia", 1060, 0, Credit { ..credit, technique: "oil" })
  expect not allows_credit(before, "tia", 1060, 0, Credit { ..credit, minutes: 61 })
}

// The admin teaches this session, so no other rule stops them.
test "enrolling or leaving changes no minutes" {
  var before = State {}
  before.students.put("student 1000", Student { graduates_at: 3000 })
  before.sessions.put("a", Session { ..session_of(hour_with("head", 1000)), status: :signed_off })
  before.credits.put(("a", 0), Credit { student: "student 1000", technique: "foot", minutes: 60 })
  (minutes, broken) = each((60, ""), (0, "enrolling or leaving changes no minutes"))
  expect broken == broken_rule(before, "head", 1060, state => {
    state.students.remove("student 1000")
    if minutes != 60 {
      expect state.credits.update(("a", 0), row => { row.minutes = minutes })
    }
  })
}

type Pupil = sam | samantha
type Skill = foot | back
type Few = Int where 0 <= it <= 3

// The proofs take this as given, as `has_true_totals`.
test "the store's totals are the sums of the credits, however those are replaced" (
  puts: List<(Few, Few, Pupil, Skill, treatment.Length)>,
) {
  var state = State {}
  for (session_number, index, student, technique, minutes) in puts {
    credit = Credit { student: student.name, technique: technique.name, minutes }
    state.credits.put(("{session_number}", index), credit)
    for pupil in Pupil.all {
      for skill in Skill.all {
        rows = state.credits.all().values()
        theirs = rows.filter(row => row.student == pupil.name and row.technique == skill.name)
        expect state.credits.sum_by(it => it.total, (pupil.name, skill.name))
          == theirs.sum(row => row.minutes)
      }
    }
  }
}
