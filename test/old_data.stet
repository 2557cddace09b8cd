// Starts the built server on data from before admins had ranks, or sessions said who canceled them.
// A scene can't do that, since it can't check a real password's hash.
import io
import json
import ./built_server { enter, expect_answer, start, stop }

// This is data/state.0 as commit 811a2c3 wrote it, without the zeros at its end. It has the admins
// head and boss, and Ann has 100 bookings from 2127-03-02 on, of which Sam canceled the first 10.
const journal: [u8] = embed "old_data.bin"

const noon = `{"treatment":"feet","earliest_start":"2127-03-02T12:00:00Z"}`

fn main() {
  io.make_folders("data")
  io.save("data/state.0", journal)
  var server = start()
  (head, boss, ann) = (enter("/login", "head"), enter("/login", "boss"), enter("/login", "ann"))
  expect_answer(head.answer("PUT", "/members/{boss.id}/suspension"), "409 is_admin")
  expect_answer(boss.answer("PUT", "/members/{head.id}/suspension"), "409 is_admin")
  expect_answer(ann.answer("POST", "/sessions", noon), "409 too_many_bookings")

  // A session that was booked then, but is canceled now, goes by the new rule.
  listed = json.parse(ann.api.get("/sessions").body)
  id = listed.at("sessions").item(10).at("id").text()
  expect_answer(head.answer("POST", "/sessions/{id}/cancel"), "200")
  expect_answer(ann.answer("POST", "/sessions", noon), "201")
  expect_answer(
    ann.answer("POST", "/sessions", noon.replace("T12", "T14")),
    "409 too_many_bookings",
  )

  stop(server)
  server = start("chief", "chief password")
  chief = enter("/login", "chief")
  for other in [head, boss] {
    expect_answer(chief.answer("PUT", "/members/{other.id}/suspension"), "204")
  }

  stop(server)
}
