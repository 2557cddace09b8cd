// Runs the built server as a very large school, sends it the largest requests that it allows, and
// checks that its sessions are really on the disk.
import exec
import json
import time
import ./built_server { Person, enter, start, timed, treatment }

const mat_count = 40
const teacher_count = 20
const student_count = 300
const client_count = 60

// The most periods that are allowed, with the one that has the day's sessions last.
fn availability(day: Moment) -> Text {
  periods = List.filled_by(500, index => {
    first = day - 48h * (499 - index)
    json.object().put("start", first).put("end", first + 24h).finish()
  })

  "\{\"periods\":[{periods.join(",")}]}"
}

fn open_school(admin: Person, day: Moment) -> List<Person> {
  for index in 0..20 {
    admin.put("/techniques/t{index}", `{"required_minutes":1000000}`)
  }

  for index in 0..mat_count { admin.put("/mats/m{index}", "") }
  admin.put("/treatments/hour", treatment(1, 60))
  admin.put("/treatments/longest", treatment(20, 24))

  var people = List<Person>()
  for index in 0..teacher_count + student_count {
    person = enter("/join", "member{index}")
    if index < teacher_count {
      admin.put("/teachers/{person.id}", `{"max_students":3}`)
    } else {
      admin.put(
        "/students/{person.id}",
        json.object().put("graduates_at", day + 24h * (400 - index)).finish(),
      )
    }

    person.put("/members/{person.id}/availability", availability(day))
    people.push(person)
  }

  people
}

// They have the most bookings that a client can, and then get the longest password.
fn suspend_a_greedy_client(admin: Person, day: Moment) {
  admin.put("/treatments/brief", treatment(1, 10))
  greedy = enter("/join", "greedy")
  for index in 0..100 {
    if not greedy.book("brief", day + 10m * index, 0m) { panic("the day is empty") }
  }

  timed("a suspension", () => admin.put("/members/{greedy.id}/suspension", ""))
  listed = admin.api.get("/sessions?limit=200").body.utf8_lossy()
  if listed.count(`"status":"canceled"`) != 100 { panic("a booking wasn't canceled") }

  longest = json.object().put("password", "kj4 x9qz".repeat(512)).finish()
  timed("a new password", () => admin.put("/members/{greedy.id}/password", longest))
}

fn booked_count(person: Person) -> Int {
  person.api.get("/sessions?limit=200").body.utf8_lossy().count(`"status":"booked"`)
}

// Their last absence is the longest that's allowed, and leaves them with the most that they can
// have.
fn fall_ill(person: Person, day: Moment) {
  for index in 0..99 { _ = person.be_absent(day - 1m * (index + 1), 1m) }
  if booked_count(person) < 16 { panic("they should work every hour") }
  timed("the longest absence", () => { _ = person.be_absent(day, 31 * 24h) })
  if booked_count(person) > 0 { panic("they kept a session") }
}

// Between them, the teachers are shown each of the student's sessions once.
fn look_up(student: Person, teachers: [Person]) {
  var listed = 0
  timed(
    "every teacher's look at a student's progress",
    () => for teacher in teachers {
      listed += teacher.api.get("/students/{student.id}/progress").body
        .utf8_lossy()
        .count(`"status":"booked"`)
    },
  )

  if listed != booked_count(student) { panic("a session was left out, or shown to an outsider") }
}

fn main() {
  var server = start()
  (admin, day) = (enter("/login", "head"), time.date(Clock.now() + 48h).start_of_day())
  people = open_school(admin, day)
  clients = List.filled_by(client_count, index => enter("/join", "client{index}"))

  suspend_a_greedy_client(admin, day)

  var booked = 0
  timed(
    "filling a day",
    () => for hour in 0..16 {
      for client in clients {
        if client.book("hour", day + 1h * hour, 55m) { booked += 1 }
      }
    },
  )

  if booked < 500 { panic("the day didn't fill") }
  last = enter("/join", "last")
  timed("the longest treatment, in the widest window", () => { _ = last.book("longest", day, 12h) })
  timed("an hour, in the widest window", () => {
    if not last.book("hour", day + 8h, 12h) { panic("the evening is free") }
  })

  timed(
    "a teacher's availability",
    () => people[0].put("/members/{people[0].id}/availability", availability(day)),
  )

  look_up(people[people.size - 1], people[..teacher_count])

  // The neediest student goes first, since the first teacher's absence would cancel their sessions.
  for person in [people[people.size - 1], people[0]] { fall_ill(person, day) }
  before = admin.api.get("/sessions?limit=200").body

  _ = exec.stop(server, :kill, 0s)
  server = start()
  if admin.api.get("/sessions?limit=200").body != before { panic("sessions were lost") }
  if exec.stop(server, :term, 10s) is not :exited(0) { panic("the server didn't stop cleanly") }
}
