// Asks the built server for the longest treatment, in the widest window of a day that's nearly
// full. A full day is quick to refuse, but one with a few mats to spare has to be searched.
import exec
import json
import tasks
import time
import ./built_server { Person, enter, start, timed, treatment }

const mat_count = 40
const teacher_count = 20
const student_count = 450
const client_count = 38

// Returns them in the order that they joined. Most of the script's time goes on their passwords.
fn join_all(name: Str, count: Int) -> List<Person> {
  var people = tasks.map_index(count, max_tasks: 4, index => enter("/join", "{name}{index}"))
  people.sort_by(person => person.id[..])
  people
}

// Each student is needier than those who joined before them.
fn open_school(admin: Person, day: Moment) {
  admin.put("/techniques/t0", `{"required_minutes":60000}`)
  admin.put("/treatments/short", treatment(1, 30))
  admin.put("/treatments/longest", treatment(1, 480))
  for index in 0..mat_count { admin.put("/mats/m{index}", "") }

  all_day = json.object().put("start", day).put("end", day + 24h).finish()
  for index, person in join_all("member", teacher_count + student_count) {
    if index < teacher_count {
      admin.put("/teachers/{person.id}", `{"max_students":3}`)
    } else {
      graduation = day + 24h * (600 - index)
      admin.put("/students/{person.id}", json.object().put("graduates_at", graduation).finish())
    }

    person.put("/members/{person.id}/availability", "\{\"periods\":[{all_day}]}")
  }
}

fn main() {
  server = start()
  (admin, day) = (enter("/login", "head"), time.date(Clock.now() + 48h).start_of_day())
  open_school(admin, day)

  clients = join_all("client", client_count)
  var booked = 0
  for half_hour in 0..48 {
    for client in clients {
      if client.book("short", day + 30m * half_hour, 10m) { booked += 1 }
    }
  }

  if booked < 1_700 { panic("the day didn't get busy") }
  last = enter("/join", "last")
  timed("the longest treatment, in the widest window", () => {
    if not last.book("longest", day, 12h) { panic("a mat is free") }
  })

  if exec.stop(server, :term, 10s) is not :exited(0) { panic("the server didn't stop cleanly") }
}
