// Books the built server's school day and night for a week, and then has its busiest student and
// teacher miss all of it. Filling the week takes over a minute, so the gate doesn't run this:
//
//     stet build
//     DATA=$(mktemp -d) PROGRAM=$PWD/tmp/main PORT=8099 URL=http://127.0.0.1:8099 \
//       stet run slow/absent_week.stet
import exec
import json
import time
import /test/built_server { Person, enter, start, timed, treatment }

const mat_count = 40
const teacher_count = 20
const student_count = 300
const hours = 7 * 24

// That's as many as openings and closes of five minutes allow.
const max_students = 6

// The first student is the neediest, and the rest all tie.
fn open_school(admin: Person, day: Moment) -> List<Person> {
  admin.put("/techniques/t0", `{"required_minutes":60000}`)
  admin.put("/treatments/hour", treatment(1, 60))
  for index in 0..mat_count { admin.put("/mats/m{index}", "") }

  period = json.object().put("start", day).put("end", day + 8 * 24h).finish()
  people = List.filled_by(teacher_count + student_count, index => enter("/join", "member{index}"))
  for index, person in people {
    if index < teacher_count {
      admin.put("/teachers/{person.id}", json.object().put("max_students", max_students).finish())
    } else {
      graduation = day + 24h * (if index == teacher_count { 100 } else { 400 })
      admin.put("/students/{person.id}", json.object().put("graduates_at", graduation).finish())
    }

    person.put("/members/{person.id}/availability", "\{\"periods\":[{period}]}")
  }

  people
}

fn main() {
  server = start()
  (admin, day) = (enter("/login", "head"), time.date(Clock.now() + 48h).start_of_day())
  people = open_school(admin, day)

  // Each mat has two clients, since one can't have that many bookings.
  clients = List.filled_by(2 * mat_count, index => enter("/join", "client{index}"))
  for hour in 0..hours {
    for mat in 0..mat_count {
      first = day + 1h * hour + 10m * (mat % max_students)
      if not clients[2 * mat + hour % 2].book("hour", first, 0m) { panic("a mat was left empty") }
    }
  }

  timed("a student's week", () => {
    if people[teacher_count].be_absent(day, 1h * hours) != hours { panic("a session was lost") }
  })

  timed("a teacher's week", () => {
    if people[0].be_absent(day, 1h * hours) != hours * max_students { panic("a session was lost") }
  })

  if exec.stop(server, :term, 10s) is not :exited(0) { panic("the server didn't stop cleanly") }
}
