// Runs the built server as a very large school, sends it the largest requests that it allows, and
// checks that its sessions are really on the disk.
import exec
import json
import ./built_server { Person, enter, start, stop, timed }
import ./schools { School, Setup, availability, days_ahead, join_all, open_school, treatment }

// The most periods that are allowed, with the one that has the day's sessions last.
fn most_periods(day: Moment) -> Text {
  availability(List.filled_by(500, index => day - 48h * (499 - index)), 24h)
}

// They have the most bookings that a client can, and then get the longest password.
fn suspend_a_greedy_client(admin: Person, day: Moment) {
  admin.put("/treatments/brief", treatment(1, 10))
  greedy = enter("/join", "greedy")
  for index in 0..100 {
    if not greedy.book("brief", day + 10m * index, 0m) { panic("the day is empty") }
  }

  timed("a suspension", () => admin.put("/members/{greedy.id}/suspension", ""))
  listed = admin.api.get("/sessions?limit=200").body.utf8_lossy()
  if listed.count(`"status":"canceled"`) != 100 { panic("a booking wasn't canceled") }

  longest = json.object().put("password", "kj4 x9qz".repeat(512)).finish()
  timed("a new password", () => admin.put("/members/{greedy.id}/password", longest))
}

fn booked_count(person: Person) -> Int {
  person.api.get("/sessions?limit=200").body.utf8_lossy().count(`"status":"booked"`)
}

// Their last absence is the longest that's allowed, and leaves them with the most that they can
// have.
fn fall_ill(person: Person, day: Moment) {
  for index in 0..99 { _ = person.be_absent(day - 1m * (index + 1), 1m) }
  if booked_count(person) < 16 { panic("they should work every hour") }
  timed("the longest absence", () => { _ = person.be_absent(day, 31 * 24h) })
  if booked_count(person) > 0 { panic("they kept a session") }
}

// Between them, the teachers are shown each of the student's sessions once.
fn look_up(student: Person, teachers: [Person]) {
  var listed = 0
  timed(
    "every teacher's look at a student's progress",
    () => for teacher in teachers {
      listed += teacher.api.get("/students/{student.id}/progress").body
        .utf8_lossy()
        .count(`"status":"booked"`)
    },
  )

  if listed != booked_count(student) { panic("a session was left out, or shown to an outsider") }
}

fn main() {
  var server = start()
  day = days_ahead(2)
  School { admin, teachers, students } = open_school(Setup {
    technique_count: 20,
    required_minutes: 1_000_000,
    treatments: [("hour", treatment(1, 60)), ("longest", treatment(20, 24))],
    mat_count: 40,
    teacher_count: 20,
    max_students: 3,
    graduations: List.filled_by(300, index => day + 24h * (380 - index)),
    availability: most_periods(day),
  })

  (first_teacher, neediest) = (teachers[0], students[students.size - 1])
  clients = join_all("client", 60)
  suspend_a_greedy_client(admin, day)

  var booked = 0
  timed(
    "filling a day",
    () => for hour in 0..16 {
      for client in clients {
        if client.book("hour", day + 1h * hour, 55m) { booked += 1 }
      }
    },
  )

  if booked < 500 { panic("the day didn't fill") }
  last = enter("/join", "last")
  timed("the longest treatment, in the widest window", () => { _ = last.book("longest", day, 12h) })
  timed("an hour, in the widest window", () => {
    if not last.book("hour", day + 8h, 12h) { panic("the evening is free") }
  })

  timed("a teacher's availability", () => first_teacher.set_available(most_periods(day)))

  look_up(neediest, teachers)

  // The neediest student goes first, since the first teacher's absence would cancel their sessions.
  for person in [neediest, first_teacher] { fall_ill(person, day) }
  before = admin.api.get("/sessions?limit=200").body

  _ = exec.stop(server, :kill, 0s)
  server = start()
  if admin.api.get("/sessions?limit=200").body != before { panic("sessions were lost") }
  stop(server)
}
