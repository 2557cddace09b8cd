// Books the built server's school day and night for a week, and then has its busiest student and
// teacher miss all of it. Filling the week takes over a minute, so the gate doesn't run this:
//
//     stet build
//     DATA=$(mktemp -d) PROGRAM=$PWD/tmp/main PORT=8099 URL=http://127.0.0.1:8099 \
//       stet run slow/absent_week.stet
import /test/built_server { start, stop, timed }
import /test/schools { School, Setup, availability, days_ahead, join_all, open_school, treatment }

const mat_count = 40
const hours = 7 * 24

// That's as many as openings and closes of five minutes allow.
const max_students = 6

fn main() {
  server = start()
  day = days_ahead(2)
  School { teachers, students, .. } = open_school(Setup {
    required_minutes: 60_000,
    treatments: [("hour", treatment(1, 60))],
    mat_count,
    teacher_count: 20,
    max_students,

    // The first student is the neediest, and the rest all tie.
    graduations: List.filled_by(300, index => day + 24h * (if index == 0 { 100 } else { 400 })),
    availability: availability([day], 8 * 24h),
  })

  // Each mat has two clients, since one can't have that many bookings.
  clients = join_all("client", 2 * mat_count)
  for hour in 0..hours {
    for mat in 0..mat_count {
      first = day + 1h * hour + 10m * (mat % max_students)
      if not clients[2 * mat + hour % 2].book("hour", first, 0m) { panic("a mat was left empty") }
    }
  }

  timed("a student's week", () => {
    if students[0].be_absent(day, 1h * hours) != hours { panic("a session was lost") }
  })

  timed("a teacher's week", () => {
    if teachers[0].be_absent(day, 1h * hours) != hours * max_students {
      panic("a session was lost")
    }
  })

  stop(server)
}
