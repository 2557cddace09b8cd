// Gives one teacher 30 sessions at once for two weeks, and then changes her limit and availability.
// Booking them takes about a minute, so the gate only runs src/recheck_time.tests. To run this:
//
//     stet build
//     DATA=$(mktemp -d) PROGRAM=$PWD/tmp/main PORT=8099 URL=http://127.0.0.1:8099 \
//       stet run slow/busy_teacher.stet
import /test/built_server { expect_answer, start, stop, timed }
import /test/schools { School, Setup, availability, days_ahead, join_all, open_school, treatment }

const client_count = 120
const session_count = 10_080

fn main() {
  server = start()
  day = days_ahead(1)
  School { admin, teachers, .. } = open_school(Setup {
    required_minutes: 600,
    treatments: [("hour", treatment(1, 60, open_and_close: 1))],
    mat_count: 30,
    teacher_count: 1,
    max_students: 30,
    graduations: List.filled(40, day + 400 * 24h),
    availability: availability([day], 400 * 24h),
  })

  tia = teachers[0]
  clients = join_all("client", client_count)
  for index in 0..session_count {
    if not clients[index % client_count].book("hour", day + 2m * index, 0m) {
      panic("a start was refused")
    }
  }

  for limit in [31, 30, 29] {
    timed("a limit of {limit}", () => {
      answer = admin.answer("PUT", "/teachers/{tia.id}", "\{\"max_students\":{limit}}")
      if limit == 29 { expect_answer(answer, "409 conflict") } else { expect_answer(answer, "200") }
    })
  }

  for days in [401, 20, 13] {
    timed("{days} days of availability", () => {
      answer = tia.answer("PUT", "/members/{tia.id}/availability", availability([day], days * 24h))
      if days == 13 { expect_answer(answer, "409 conflict") } else { expect_answer(answer, "200") }
    })
  }

  if tia.api.get("/members/{tia.id}/availability").body.utf8_lossy()
      != availability([day], 20 * 24h) {
    panic("a refused change was saved")
  }

  stop(server)
}
