// Helpers for the tests that run the real server on a simulated network, disk and clock. A scene
// begins on Monday 2027-03-01, just after 09:00 UTC.
import json
import time
import server/scenarios { Reply, TestClient, anonymous, as_user, wait }
import ./main as server

pub fn with_server(scene: fn()) {
  scenarios.run(server.main, settings: ["ADMIN_NAME=head", "ADMIN_PASSWORD=head password"], scene)
}

// A reply's status and its error's code, as in "409 no_opening".
pub fn refusal_of(reply: Reply) -> Text { "{reply.status()} {reply.text_at("error")}" }

pub data Person { id: Text, api: TestClient }

fn enter(path: Str, name: Str) -> Person {
  reply = anonymous().post(path, "name={name}&password={name}+password", :form)
  Person { id: reply.text_at("id"), api: as_user(name).with_login(reply) }
}

pub fn sign_up(name: Str) -> Person { enter("/join", name) }
pub fn log_in(name: Str) -> Person { enter("/login", name) }
pub fn log_in_as_admin() -> TestClient { log_in("head").api }

fn try_enter(path: Str, name: Str, password: Str) -> Reply {
  anonymous().post(path, json.object().put("name", name).put("password", password).finish())
}

pub fn try_join(name: Str, password: Str) -> Reply { try_enter("/join", name, password) }
pub fn try_login(name: Str, password: Str) -> Reply { try_enter("/login", name, password) }

// This adds an admin, unless the name is in use.
pub fn restart_with_admin(name: Str) {
  scenarios.start(["ADMIN_NAME={name}", "ADMIN_PASSWORD={name} password"])
}

pub fn suspend_as(api: TestClient, id: Str) -> Reply { api.put("/members/{id}/suspension", "") }
pub fn lift_as(api: TestClient, id: Str) -> Reply { api.delete("/members/{id}/suspension") }

pub fn set_password_as(api: TestClient, id: Str, password: Str) -> Reply {
  api.put("/members/{id}/password", json.object().put("password", password).finish())
}

pub fn require_minutes(admin: TestClient, technique: Str, minutes: Int) {
  expect admin.put("/techniques/{technique}", "\{\"required_minutes\":{minutes}}").status() == 200
}

// A treatment with portions of these lengths, all in "foot" and none assessed.
pub fn foot_treatment(lengths: [Int], open_and_close: Int = 5) -> Text {
  portions = lengths.map(minutes => "\{\"technique\":\"foot\",\"minutes\":{minutes}}")
  "\{\"opening_minutes\":{open_and_close},\"closing_minutes\":{open_and_close},"
    + "\"portions\":[{portions.join(",")}]}"
}

pub fn add_mat(admin: TestClient, mat: Str) { expect admin.put("/mats/{mat}", "").status() == 200 }

pub fn add_student(admin: TestClient, name: Str, graduation_day: Str) -> Person {
  student = sign_up(name)
  body = json.object().put("graduates_at", "{graduation_day}T00:00:00Z").finish()
  expect admin.put("/students/{student.id}", body).status() == 200
  student
}

pub fn add_teacher(admin: TestClient, name: Str, max_students: Int) -> Person {
  teacher = sign_up(name)
  body = json.object().put("max_students", max_students).finish()
  expect admin.put("/teachers/{teacher.id}", body).status() == 200
  teacher
}

// A time such as "10:30" on the scene's second day, as the server writes it.
pub fn at(clock: Str) -> Text { "2027-03-02T{clock}:00.000Z" }

// A time such as "10:30", this many days after the scene's first. So `at` is for day 1.
pub fn on_day(day: Int, clock: Str) -> Moment {
  (time.parse(at(clock)) else panic("that isn't a time")) + 24h * (day - 1)
}

// Waits until the middle of that minute.
pub fn wait_until(clock: Str) { wait(on_day(1, clock) + 30s - Clock.now()) }

// Periods, each with its start and its end.
pub type Times = List<(Moment, Moment)>

pub fn between(start: Str, end: Str, days: [Int] = [1]) -> Times {
  days.map(day => (on_day(day, start), on_day(day, end)))
}

pub fn workdays(days: [Int]) -> Times { between("09:00", "17:00", days) }

// Day and night, from the start of day 1.
pub fn whole_days(count: Int) -> Times { [(on_day(1, "00:00"), on_day(1 + count, "00:00"))] }

// Someone's availability, as it's sent and received.
pub fn periods(times: Times) -> Text {
  items = times.map(((start, end)) => json.object().put("start", start).put("end", end).finish())
  "\{\"periods\":[{items.join(",")}]}"
}

pub fn Person.set_available(self, times: Times) -> Reply {
  @api.put("/members/{@id}/availability", periods(times))
}

pub fn Person.book(
  self,
  earliest: Str,
  latest: Str,
  treatment: Str = "feet",
  day: Int = 1,
) -> Reply {
  body = json.object().put("treatment", treatment).put("earliest_start", on_day(day, earliest))
  @api.post("/sessions", body.put("latest_start", on_day(day, latest)).finish())
}

// A session's student, teacher and mat, as in "sam tia a".
pub fn people_of(shown: Reply) -> Text {
  ["student.name", "teacher.name", "mat"].map(field => shown.text_at(field)).join(" ")
}

// Books one exact start, which has to go to this student, teacher and mat.
pub fn Person.book_with(self, clock: Str, people: Str) -> Reply {
  booked = @book(clock, clock)
  expect people_of(booked) == people
  booked
}

pub fn cancel_as(api: TestClient, booked: Reply) -> Reply {
  api.post("/sessions/{booked.text_at("id")}/cancel", "")
}

pub fn sign_off_as(api: TestClient, booked: Reply, minutes: [Int]) -> Reply {
  api.put(
    "/sessions/{booked.text_at("id")}/sign-off",
    json.object().put("minutes", minutes).finish(),
  )
}

pub fn Person.progress_of(self, student: Person) -> Reply {
  @api.get("/students/{student.id}/progress")
}

pub fn Person.absences_path(self) -> Text { "/members/{@id}/absences" }

pub fn record_as(
  api: TestClient,
  absent: Person,
  start: Moment,
  end: Moment,
  or_cancel: Bool = false,
) -> Reply {
  var body = json.object().put("start", start).put("end", end)
  if or_cancel { body = body.put("or_cancel", true) }
  api.post(absent.absences_path(), body.finish())
}

pub fn Person.be_absent(self, start: Str, end: Str, or_cancel: Bool = false) -> Reply {
  record_as(@api, self, on_day(1, start), on_day(1, end), or_cancel)
}

pub fn Person.delete_absence(self, recorded: Reply) -> Reply {
  @api.delete("{@absences_path()}/{recorded.text_at("id")}")
}

pub data School { admin: TestClient, tia: Person, sam: Person, sue: Person }

pub fn School.enroll(self, student: Person, graduation_day: Int) -> Reply {
  body = json.object().put("graduates_at", on_day(graduation_day, "09:00")).finish()
  @admin.put("/students/{student.id}", body)
}

// Makes them a student who can be booked at these times.
pub fn School.take_on(self, student: Person, graduation_day: Int, times: Times) {
  expect @enroll(student, graduation_day).status() == 200
  expect student.set_available(times).status() == 200
}

// Every school requires "foot" and offers "feet", which is an hour of it. Tia can take two
// students, Sam is a student, and both are available at `times`. Sue has joined, but has no role.
data Setup {
  mats: List<Text>,
  times: Times,
  required_minutes: Int = 600,
  open_and_close: Int = 5,
  sams_graduation_day: Int = 400,
}

fn open(setup: Setup) -> School {
  admin = log_in_as_admin()
  require_minutes(admin, "foot", setup.required_minutes)
  expect admin.put("/treatments/feet", foot_treatment([60], setup.open_and_close)).status() == 200
  for mat in setup.mats { add_mat(admin, mat) }

  tia = add_teacher(admin, "tia", 2)
  expect tia.set_available(setup.times).status() == 200
  school = School { admin, tia, sam: sign_up("sam"), sue: sign_up("sue") }
  school.take_on(school.sam, setup.sams_graduation_day, setup.times)
  school
}

// Sam is the only student.
pub fn open_one_mat_school(times: Times, required_minutes: Int = 600) -> School {
  open(Setup { mats: ["door"], times, required_minutes })
}

// It's open from 10:00 to 18:00, and "feet" has ten minutes to open and ten to close. Sam and Sue
// each need two hours, and Sue graduates first.
pub fn open_two_mat_school() -> School {
  times = between("10:00", "18:00")
  school = open(Setup {
    mats: ["door", "window"],
    times,
    required_minutes: 120,
    open_and_close: 10,
    sams_graduation_day: 31,
  })

  school.take_on(school.sue, 10, times)
  school
}

pub data StandInSchool {
  admin: TestClient,
  tia: Person,
  tom: Person,
  sam: Person,
  sue: Person,
  sid: Person,
  ann: Person,
  bob: Person,
}

// It has people to spare, from 09:00 to 17:00. Tom joined after Tia, and can also take two
// students. Sam graduates in 400 days, Sue in 500 and Sid in 600. Ann and Bob are clients.
pub fn open_stand_in_school() -> StandInSchool {
  times = workdays([1])
  school = open(Setup { mats: ["a", "b", "c"], times })
  School { admin, tia, sam, sue } = school
  (tom, sid) = (add_teacher(admin, "tom", 2), sign_up("sid"))
  expect tom.set_available(times).status() == 200
  school.take_on(sue, 500, times)
  school.take_on(sid, 600, times)
  StandInSchool { admin, tia, tom, sam, sue, sid, ann: sign_up("ann"), bob: sign_up("bob") }
}
