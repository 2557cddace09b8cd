// Gives one teacher 30 sessions at once for two weeks, and then changes her limit and availability.
// Booking them takes about a minute, so the gate only runs src/recheck_time.tests. To run this:
//
//     stet build
//     DATA=$(mktemp -d) PROGRAM=$PWD/tmp/main PORT=8099 URL=http://127.0.0.1:8099 \
//       stet run slow/busy_teacher.stet
import exec
import json
import time
import /test/built_server { Person, enter, expect_answer, start, timed }

const mat_count = 30
const student_count = 40
const client_count = 120
const session_count = 10_080

const hour =
  `{"opening_minutes":1,"closing_minutes":1,"portions":[{"technique":"foot","minutes":60}]}`

fn availability(day: Moment, days: Int) -> Text {
  "\{\"periods\":[{json.object().put("start", day).put("end", day + 24h * days).finish()}]}"
}

fn open_school(admin: Person, tia: Person, day: Moment) {
  admin.put("/techniques/foot", `{"required_minutes":600}`)
  admin.put("/treatments/hour", hour)
  for index in 0..mat_count { admin.put("/mats/m{index}", "") }
  admin.put("/teachers/{tia.id}", `{"max_students":30}`)
  tia.put("/members/{tia.id}/availability", availability(day, 400))
  graduation = json.object().put("graduates_at", day + 24h * 400).finish()
  for index in 0..student_count {
    student = enter("/join", "student{index}")
    admin.put("/students/{student.id}", graduation)
    student.put("/members/{student.id}/availability", availability(day, 400))
  }
}

fn main() {
  server = start()
  (admin, tia) = (enter("/login", "head"), enter("/join", "tia"))
  day = time.date(Clock.now() + 24h).start_of_day()
  open_school(admin, tia, day)

  clients = List.filled_by(client_count, index => enter("/join", "client{index}"))
  for index in 0..session_count {
    if not clients[index % client_count].book("hour", day + 2m * index, 0m) {
      panic("a start was refused")
    }
  }

  for limit in [31, 30, 29] {
    timed("a limit of {limit}", () => {
      answer = admin.answer("PUT", "/teachers/{tia.id}", "\{\"max_students\":{limit}}")
      if limit == 29 { expect_answer(answer, "409 conflict") } else { expect_answer(answer, "200") }
    })
  }

  for days in [401, 20, 13] {
    timed("{days} days of availability", () => {
      answer = tia.answer("PUT", "/members/{tia.id}/availability", availability(day, days))
      if days == 13 { expect_answer(answer, "409 conflict") } else { expect_answer(answer, "200") }
    })
  }

  if tia.api.get("/members/{tia.id}/availability").body.utf8_lossy() != availability(day, 20) {
    panic("a refused change was saved")
  }

  if exec.stop(server, :term, 10s) is not :exited(0) { panic("the server didn't stop cleanly") }
}
