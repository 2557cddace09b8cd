// Asks the built server for the longest treatment, in the widest window of a day that's nearly
// full. A full day is quick to refuse, but one with a few mats to spare has to be searched.
import tasks
import ./built_server { enter, start, stop, timed }
import ./schools { Setup, availability, days_ahead, join_all, open_school, treatment }

fn main() {
  server = start()
  day = days_ahead(2)
  _ = open_school(Setup {
    required_minutes: 60_000,
    treatments: [("short", treatment(1, 30)), ("longest", treatment(1, 480))],
    mat_count: 40,
    teacher_count: 20,
    max_students: 3,

    // Each student is needier than those who joined before them.
    graduations: List.filled_by(450, index => day + 24h * (580 - index)),
    availability: availability([day], 24h),
  })

  clients = join_all("client", 38)
  var booked = 0
  for half_hour in 0..48 {
    for client in clients {
      if client.book("short", day + 30m * half_hour, 10m) { booked += 1 }
    }
  }

  if booked < 1_700 { panic("the day didn't get busy") }
  last = enter("/join", "last")
  timed("the longest treatment, in the widest window", () => {
    if not last.book("longest", day, 12h) { panic("a mat is free") }
  })

  stop(server)
}
