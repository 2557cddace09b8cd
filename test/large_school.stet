// Runs the built server as a very large school, sends it the largest requests that it allows, and
// checks that its sessions are really on the disk.
import exec
import json
import settings
import time
import web

const mat_count = 40
const teacher_count = 20
const student_count = 300
const client_count = 60

fn start() -> exec.Child {
  program = settings.program("PROGRAM") else panic("PROGRAM isn't set")
  admin: List<exec.EnvVar> = [
    exec.EnvVar { name: "ADMIN_NAME", value: "head" },
    exec.EnvVar { name: "ADMIN_PASSWORD", value: "head password" },
  ]

  options = exec.Start { output: :pipe, settings: admin, overrides: exec.any_environment() }
  :started(server) = exec.start(program, options) else panic("the server didn't start")
  if Exec.stream(server, :output)?.next() is none { panic("the server didn't start") }
  server
}

data Person { id: Text, api: web.Client }

fn enter(path: Url, name: Str) -> Person {
  url = settings.url("URL") else panic("URL isn't set")
  var api = web.Client { site: web.site(url) }
  login = json.object().put("name", name).put("password", "{name} password").finish()
  reply = json.parse(api.post(path, :json(login)).body)
  api.auth = web.bearer_from_secret(reply.at("token").text(), url)
  Person { id: reply.at("id").text(), api }
}

fn Person.put(self, path: Url, body: Str) {
  _ = @api.request(path, web.Request { method: "PUT", body: :bytes("application/json", body) })
}

// Returns false if there's no opening.
fn Person.book(self, treatment_name: Str, earliest: Moment, wait: Duration) -> Bool {
  body = json.object()
    .put("treatment", treatment_name)
    .put("earliest_start", earliest)
    .put("latest_start", earliest + wait)
    .finish()
  reply = @api.send("/sessions", web.Request { method: "POST", body: :json(body) })
  match reply {
    :response(web.Response { status: 201, .. }) => true
    :response(web.Response { status: 409, .. }) => false
    else => panic("a booking failed")
  }
}

fn treatment(portion_count: Int, minutes: Int) -> Text {
  portions = List.filled_by(portion_count, index => {
    json.object()
      .put("technique", "t{index}")
      .put("minutes", minutes)
      .put("assessed", index % 2 == 1)
      .finish()
  })

  "\{\"opening_minutes\":5,\"closing_minutes\":5,\"portions\":[{portions.join(",")}]}"
}

// The most periods that are allowed, with the one that has the day's sessions last.
fn availability(day: Moment) -> Text {
  periods = List.filled_by(500, index => {
    first = day - 48h * (499 - index)
    json.object().put("start", first).put("end", first + 24h).finish()
  })

  "\{\"periods\":[{periods.join(",")}]}"
}

fn open_school(admin: Person, day: Moment) -> List<Person> {
  for index in 0..20 {
    admin.put("/techniques/t{index}", `{"required_minutes":1000000}`)
  }

  for index in 0..mat_count { admin.put("/mats/m{index}", "") }
  admin.put("/treatments/hour", treatment(1, 60))
  admin.put("/treatments/longest", treatment(20, 24))

  var people = List<Person>()
  for index in 0..teacher_count + student_count {
    person = enter("/join", "member{index}")
    if index < teacher_count {
      admin.put("/teachers/{person.id}", `{"max_students":3}`)
    } else {
      admin.put(
        "/students/{person.id}",
        json.object().put("graduates_at", day + 24h * (400 - index)).finish(),
      )
    }

    person.put("/members/{person.id}/availability", availability(day))
    people.push(person)
  }

  people
}

fn timed<E>(what: Str, step: fn() fails E) {
  began = Clock.monotonic()
  step()
  Console.print("{what}: {Clock.monotonic() - began}")
}

fn main() {
  var server = start()
  (admin, day) = (enter("/login", "head"), time.date(Clock.now() + 48h).start_of_day())
  people = open_school(admin, day)
  clients = List.filled_by(client_count, index => enter("/join", "client{index}"))

  var booked = 0
  timed(
    "filling a day",
    () => for hour in 0..16 {
      for client in clients {
        if client.book("hour", day + 1h * hour, 55m) { booked += 1 }
      }
    },
  )

  if booked < 500 { panic("the day didn't fill") }
  last = enter("/join", "last")
  timed("the longest treatment, in the widest window", () => { _ = last.book("longest", day, 12h) })
  timed("an hour, in the widest window", () => {
    if not last.book("hour", day + 8h, 12h) { panic("the evening is free") }
  })

  timed(
    "a teacher's availability",
    () => people[0].put("/members/{people[0].id}/availability", availability(day)),
  )
  before = admin.api.get("/sessions?limit=200").body

  _ = exec.stop(server, :kill, 0s)
  server = start()
  if admin.api.get("/sessions?limit=200").body != before { panic("sessions were lost") }
  if exec.stop(server, :term, 10s) is not :exited(0) { panic("the server didn't stop cleanly") }
}
