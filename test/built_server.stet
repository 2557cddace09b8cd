// Helpers for the scripts that run the built server.
import exec
import json
import settings
import web

pub fn start(admin_name: Setting = "head", password: Setting = "head password") -> exec.Child {
  program = settings.program("PROGRAM") else panic("PROGRAM isn't set")
  admin: List<exec.EnvVar> = [
    exec.EnvVar { name: "ADMIN_NAME", value: admin_name },
    exec.EnvVar { name: "ADMIN_PASSWORD", value: password },
  ]

  options = exec.Start { output: :pipe, settings: admin, overrides: exec.any_environment() }
  :started(server) = exec.start(program, options) else panic("the server didn't start")
  if Exec.stream(server, :output)?.next() is none { panic("the server didn't start") }
  server
}

pub fn stop(server: exec.Child) {
  if exec.stop(server, :term, 10s) is not :exited(0) { panic("the server didn't stop cleanly") }
}

pub data Person { id: Text, api: web.Client }

pub fn enter(path: Url, name: Str) -> Person {
  url = settings.url("URL") else panic("URL isn't set")
  var api = web.Client { site: web.site(url) }
  login = json.object().put("name", name).put("password", "{name} password").finish()
  reply = json.parse(api.post(path, :json(login)).body)
  api.auth = web.bearer_from_secret(reply.at("token").text(), url)
  Person { id: reply.at("id").text(), api }
}

pub fn Person.put(self, path: Url, body: Str) {
  _ = @api.request(path, web.Request { method: "PUT", body: :bytes("application/json", body) })
}

pub fn Person.set_available(self, body: Str) { @put("/members/{@id}/availability", body) }

// Returns the reply's status, followed by its error's code if it has one.
pub fn Person.answer(self, method: Literal, path: Url, body: Str = "") -> Text {
  request = web.Request { method, body: :bytes("application/json", body) }
  :response(reply) = @api.send(path, request) else panic("a request got no reply")
  if reply.status < 400 { return "{reply.status}" }
  "{reply.status} {json.parse(reply.body).at("error").text()}"
}

pub fn expect_answer(answer: Str, expected: Literal) {
  if answer != expected { panic("the answer was {answer}, and not {expected}") }
}

// Returns false if there's no opening.
pub fn Person.book(self, treatment_name: Str, earliest: Moment, wait: Duration) -> Bool {
  body = json.object()
    .put("treatment", treatment_name)
    .put("earliest_start", earliest)
    .put("latest_start", earliest + wait)
    .finish()
  reply = @api.send("/sessions", web.Request { method: "POST", body: :json(body) })
  match reply {
    :response(web.Response { status: 201, .. }) => true
    :response(web.Response { status: 409, .. }) => false
    :response(other) => panic("a booking got {other.status}")
    else => panic("a booking got no reply")
  }
}

// Returns how many of their sessions were handed over. Any others are canceled.
pub fn Person.be_absent(self, from: Moment, length: Duration) -> Int {
  body = json.object().put("start", from).put("end", from + length).put("or_cancel", true).finish()
  @api.post("/members/{@id}/absences", :json(body)).body.utf8_lossy().count("handed_over")
}

pub fn timed<E>(what: Str, step: fn() fails E) {
  began = Clock.monotonic()
  step()
  Console.print("{what}: {Clock.monotonic() - began}")
}
