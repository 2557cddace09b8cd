// A booking is searched for inside its change, so other writes wait for it, and the server gives up
// on it after a second. These tests allow a quarter of that. A test counts CPU time in steps, so
// the machine's speed doesn't matter.
import tasks
import ./booking { Booking, Slot }
import ./samples { hour_with, session_of }
import ./scheduling { Wish }
import ./session { Session }
import ./spans { Span }
import ./stand_ins
import ./state { Absence, Absences, Availability, Mat, State, Student, Teacher, Technique }
import ./treatment { Length, Portion, Treatment }

const day = 24 * 60
const mat_count = 40

type StudentCount = Int where mat_count < it <= 1_000
type BusyMats = Int where 0 <= it <= mat_count
type MatsPerTeacher = Int where 1 <= it <= 6
type ShortLength = Int where 15 <= it <= 120
type NeedOrder = rising | falling | mixed

// The busy mats have one session after another all day, on each of the days. The last teacher has
// none.
data Day {
  students: StudentCount,
  needs: NeedOrder,
  busy_mats: BusyMats,
  mats_per_teacher: MatsPerTeacher,
  session_minutes: ShortLength,
}

fn treatment_of(minutes: Length) -> Treatment {
  Treatment {
    opening_minutes: 1,
    closing_minutes: 1,
    portions: [Portion { technique: "foot", minutes }],
  }
}

fn Day.days_left(self, student: Int) -> Int {
  match @needs {
    :rising => 2_000 - student
    :falling => 1_000 + student
    :mixed => 1_000 + student * 389 % 1_009
  }
}

fn Day.school(self, days: Int = 1) -> State {
  var state = State {}
  all_day = Availability { spans: [Span { start: 0, end: (days + 1) * day }] }
  state.techniques.put("foot", Technique { required_minutes: 60_000 })
  for mat in 0..mat_count { state.mats.put("mat {mat.zero_pad(2)}", Mat {}) }
  for index in 0..@students {
    id = "student {index.zero_pad(4)}"
    state.students.put(id, Student { graduates_at: @days_left(index) * day })
    state.availability.put(id, all_day)
  }

  for index in 0..=mat_count.ceil_div(@mats_per_teacher) {
    id = "teacher {index.zero_pad(2)}"
    state.teachers.put(id, Teacher { max_students: @mats_per_teacher })
    state.availability.put(id, all_day)
  }

  short = treatment_of(@session_minutes)
  for mat in 0..@busy_mats {
    for round in 0..days * day / @session_minutes {
      start = round * @session_minutes + 2 * (mat % @mats_per_teacher)
      held = Booking {
        client: "client {mat}",
        student: "student {(@students - 1 - mat).zero_pad(4)}",
        teacher: "teacher {(mat / @mats_per_teacher).zero_pad(2)}",
        mat: "mat {mat.zero_pad(2)}",
        slot: Slot { span: short.span(start), observations: short.observations(start) },
      }

      session = Session { booking: held, treatment: "short", portions: short.portions }
      state.sessions.insert("{mat} {round}", session)
    }
  }

  state
}

// Asks for a treatment of this length in the widest window, and returns whether it was booked.
fn books(take given: State, minutes: Length) -> Bool {
  var school = given
  school.treatments.put("wanted", treatment_of(minutes))
  wish = Wish { client: "ann", treatment: "wanted", starts: Span { start: 20, end: 741 } }
  tasks.isolated(limits: tasks.Limits { cpu: :total(250ms) }, () => {
    var state = copy school
    _ = scheduling.book(edit state, "new", wish, 0) catch _ { return false }
    true
  })
}

type WantedLength = Int where 2 <= it <= treatment.max_minutes

test "however busy the day is, a search ends in time, and finds a spare mat" (
  busy: Day,
  minutes: WantedLength,
) {
  expect books(busy.school(), minutes) == (busy.busy_mats < mat_count)
}

// Generated days are seldom extreme in every way at once.
test "a search ends in time on the busiest days" {
  busy = Day {
    students: 1_000,
    needs: :rising,
    busy_mats: each(mat_count - 1, mat_count),
    mats_per_teacher: each(1, 6),
    session_minutes: 15,
  }

  expect books(busy.school(), each(2, 480)) == (busy.busy_mats < mat_count)
}

test "a search ends in time when 20,000 sessions await sign-off" {
  quiet = Day {
    students: 300,
    needs: :rising,
    busy_mats: 0,
    mats_per_teacher: 3,
    session_minutes: 60,
  }

  var school = quiet.school()
  for index in 0..20_000 {
    ended = hour_with("teacher 00", -60 * (index + 1))
    student = "student {(index % quiet.students).zero_pad(4)}"
    school.sessions.insert("ended {index}", session_of(Booking { ..ended, student }))
  }

  expect books(school, 60)
}

// Its route allows 20 seconds, but other writes wait for it too.
test "a week's absence in a school that's full day and night is settled within a second" {
  set_time_limit(120s)
  full = Day {
    students: 300,
    needs: :rising,
    busy_mats: mat_count,
    mats_per_teacher: 3,
    session_minutes: 60,
  }

  (person, count) = each(("student 0299", 7 * 24), ("teacher 00", 7 * 24 * 3))
  week = Span { start: 0, end: 7 * day }
  var school = full.school(days: 7)
  school.absences.put(person, Absences { list: [Absence { id: "ill", span: week }] })

  settled = tasks.isolated(limits: tasks.Limits { cpu: :total(1s) }, () => {
    var state = copy school
    stand_ins.settle_all(edit state, person, week, false, -1)
  })

  expect settled.size == count
}
