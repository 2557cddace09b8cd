// A change to someone's role or availability rechecks their upcoming sessions, and the server gives
// up on it after a second. These tests allow half of that, counted in steps. Up to 100 ms of it
// goes on comparing the sessions, which a test's tables have all just been given.
import tasks
import server/saved_state
import ./access
import ./booking { Booking, Slot }
import ./session { Session }
import ./spans { Minute, Span }
import ./state { Availability, Mat, State, Student, Teacher }
import ./treatment { Portion }

const day = 24 * 60
const session_count = 10_080

type AtOnce = Int where 2 <= it <= treatment.max_minutes / 2
type PeriodCount = Int where 1 <= it <= 500
type PortionCount = Int where 1 <= it <= 20

// From tomorrow, Tia has a session starting every two minutes, so they last twice `at_once`. There
// are just enough students, who take turns.
data Busy { at_once: AtOnce, periods: PeriodCount = 1, portions: PortionCount = 1 }

// The period that has the sessions comes last.
fn Busy.available_until(self, end: Minute) -> Availability {
  earlier = List.filled_by(@periods - 1, index => Span { start: 2 * index, end: 2 * index + 1 })
  Availability { spans: earlier + [Span { start: day, end }] }
}

fn Busy.span_of(self, index: Int) -> Span {
  Span { start: day + 2 * index, end: day + 2 * (index + @at_once) }
}

fn Busy.school(self) -> State {
  var state = State {}
  state.teachers.put("tia", Teacher { max_students: @at_once })
  state.availability.put("tia", @available_until(401 * day))
  for index in 0..@at_once {
    state.mats.put("mat {index}", Mat {})
    state.students.put("student {index}", Student { graduates_at: 401 * day })
    state.availability.put("student {index}", @available_until(401 * day))
  }

  portions = List.filled(@portions, Portion { technique: "foot", minutes: 1 })
  for index in 0..session_count {
    Span { start, end } = @span_of(index)
    observations: List<Span> = [Span { start, end: start + 1 }, Span { start: end - 1, end }]
    held = Booking {
      client: "client {index}",
      student: "student {(session_count - 1 - index) % @at_once}",
      teacher: "tia",
      mat: "mat {index % @at_once}",
      slot: Slot { span: Span { start, end }, observations },
    }

    state.sessions.insert("{index}", Session { booking: held, treatment: "feet", portions })
  }

  state
}

// Makes the change as the admin, unless the rules refuse it.
fn saves(edit state: State, make_edit: fn(edit State)) -> Bool {
  before = copy state
  var after = copy state
  make_edit(edit after)
  is_allowed = tasks.isolated(limits: tasks.Limits { cpu: :total(500ms) }, () => {
    var tx = saved_state.fake_tx("head", spans.moment(0), access.first_admin_rank)
    saved_state.run_rules(before, after, edit tx)
    tx.broken_rule is none
  })

  if is_allowed { state = after }
  is_allowed
}

test "a very busy teacher's limit and availability change in time, unless that undercuts a session" {
  set_time_limit(120s)
  busy = Busy { at_once: 30 }
  var school = busy.school()
  for limit in [31, 30, 29] {
    expect saves(edit school, state => state.teachers.put("tia", Teacher { max_students: limit }))
      == (limit >= 30)
  }

  for days in [401, 20, 13] {
    times = busy.available_until(day + days * day)
    expect saves(edit school, state => state.availability.put("tia", times)) == (days > 14)
  }
}

// Each change leaves one less than the sessions need, then just enough, and then one more. The
// last session is student 0's.
fn try_every_change(busy: Busy) {
  var school = busy.school()
  for spare in -1..=1 {
    (limit, end) = (busy.at_once + spare, busy.span_of(session_count - 1).end + spare)
    expect saves(edit school, state => state.teachers.put("tia", Teacher { max_students: limit }))
      == (spare >= 0)
    expect saves(edit school, state => state.students.put("student 0", Student {
      graduates_at: end,
    })) == (spare >= 0)

    for person in ["tia", "student 0"] {
      expect saves(edit school, state => state.availability.put(person, busy.available_until(end)))
        == (spare >= 0)
    }
  }
}

test "however a teacher's sessions overlap, anyone's recheck ends in time and is exact" (
  busy: Busy,
) {
  set_time_limit(120s)
  try_every_change(busy)
}

// Generated schools are seldom extreme in every way at once.
test "a recheck ends in time with the most periods and portions" {
  set_time_limit(120s)
  try_every_change(Busy { at_once: each(2, 30, 240), periods: 500, portions: 20 })
}
