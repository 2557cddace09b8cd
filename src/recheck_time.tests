// A change to someone's role or availability rechecks their upcoming sessions, and the server gives
// up on it after a second. These tests allow a quarter of that, as search_time.tests does.
import tasks
import server/saved_state
import ./access
import ./booking { Booking, Slot }
import ./samples { session_of }
import ./spans { Span }
import ./state { Availability, Mat, State, Student, Teacher }

const day = 24 * 60
const session_count = 10_080

fn days_from_tomorrow(count: Int) -> Availability {
  Availability { spans: [Span { start: day, end: day + count * day }] }
}

// From tomorrow, Tia has an hour-long session starting every two minutes, so 30 at once.
fn busy_school() -> State {
  var state = State {}
  state.teachers.put("tia", Teacher { max_students: 30 })
  state.availability.put("tia", days_from_tomorrow(400))
  for index in 0..40 {
    state.mats.put("mat {index}", Mat {})
    state.students.put("student {index}", Student { graduates_at: 401 * day })
    state.availability.put("student {index}", days_from_tomorrow(400))
  }

  for index in 0..session_count {
    (start, end) = (day + 2 * index, day + 2 * index + 60)
    observations: List<Span> = [Span { start, end: start + 1 }, Span { start: end - 1, end }]
    held = Booking {
      client: "client {index % 120}",
      student: "student {index % 40}",
      teacher: "tia",
      mat: "mat {index % 30}",
      slot: Slot { span: Span { start, end }, observations },
    }

    state.sessions.insert("{index}", session_of(held))
  }

  state
}

// Makes the change as the admin, unless the rules refuse it.
fn saves(edit state: State, make_edit: fn(edit State)) -> Bool {
  before = copy state
  var after = copy state
  make_edit(edit after)
  is_allowed = tasks.isolated(limits: tasks.Limits { cpu: :total(250ms) }, () => {
    var tx = saved_state.fake_tx("head", spans.moment(0), access.admin_role)
    saved_state.run_rules(before, after, edit tx)
    tx.broken_rule is none
  })

  if is_allowed { state = after }
  is_allowed
}

test "a very busy teacher's limit and availability change in time, unless that undercuts a session" {
  set_time_limit(120s)
  var school = busy_school()
  for limit in [31, 30, 29] {
    expect saves(edit school, state => state.teachers.put("tia", Teacher { max_students: limit }))
      == (limit >= 30)
  }

  for days in [401, 20, 13] {
    expect saves(edit school, state => state.availability.put("tia", days_from_tomorrow(days)))
      == (days > 14)
  }
}
