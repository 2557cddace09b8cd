// Helpers for the tests that run the real server on a simulated network, disk and clock. A scene
// begins on Monday 2027-03-01, just after 09:00 UTC.
import json
import server/scenarios { Reply, TestClient, anonymous, as_user }
import ./main as server

pub fn with_server(scene: fn()) {
  scenarios.run(server.main, settings: ["ADMIN_NAME=head", "ADMIN_PASSWORD=head password"], scene)
}

pub data Person { id: Text, api: TestClient }

fn enter(path: Str, name: Str) -> Person {
  reply = anonymous().post(path, "name={name}&password={name}+password", :form)
  Person { id: reply.text_at("id"), api: as_user(name).with_login(reply) }
}

pub fn sign_up(name: Str) -> Person { enter("/join", name) }
pub fn log_in(name: Str) -> Person { enter("/login", name) }
pub fn log_in_as_admin() -> TestClient { log_in("head").api }

pub fn require_minutes(admin: TestClient, technique: Str, minutes: Int) {
  expect admin.put("/techniques/{technique}", "\{\"required_minutes\":{minutes}}").status() == 200
}

// An hour of one technique, with the teacher there for the first and last ten minutes.
pub const foot_treatment =
  `{"opening_minutes":10,"closing_minutes":10,"portions":[{"technique":"foot","minutes":60}]}`

pub fn add_mat(admin: TestClient, mat: Str) { expect admin.put("/mats/{mat}", "").status() == 200 }

pub fn add_student(admin: TestClient, name: Str, graduation_day: Str) -> Person {
  student = sign_up(name)
  body = json.object().put("graduates_at", "{graduation_day}T00:00:00Z").finish()
  expect admin.put("/students/{student.id}", body).status() == 200
  student
}

pub fn add_teacher(admin: TestClient, name: Str, max_students: Int) -> Person {
  teacher = sign_up(name)
  body = json.object().put("max_students", max_students).finish()
  expect admin.put("/teachers/{teacher.id}", body).status() == 200
  teacher
}

// A time such as "10:30" on the scene's second day, as the server writes it.
pub fn at(clock: Str) -> Text { "2027-03-02T{clock}:00.000Z" }

pub fn periods(times: [(Str, Str)]) -> Text {
  items =
    times.map(((start, end)) => json.object().put("start", at(start)).put("end", at(end)).finish())
  "\{\"periods\":[{items.join(",")}]}"
}

pub fn Person.set_available(self, start: Str, end: Str) -> Reply {
  @api.put("/members/{@id}/availability", periods([(start, end)]))
}
