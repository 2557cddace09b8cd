// Tests of the whole server. The last two find each route by themselves.
import time
import server/access_test { Customer }
import server/request_search
import server/scenarios { anonymous, wait }
import ./scenes {
  add_mat, add_teacher, at, between, foot_treatment, log_in, log_in_as_admin, open_two_mat_school,
  require_minutes, sign_off_as, sign_up, wait_until, with_server,
}

with scenarios

test "anyone can ask whether the server is up" {
  with_server(() => {
    health = anonymous().get("/healthz")
    expect health.status() == 200 and health.body == "ok"
  })
}

fn with_school(scene: fn()) {
  with_server(() => {
    _ = open_two_mat_school()
    wait_until("10:00")
    scene()
  })
}

// A customer is one client. The admin, the teacher and the students serve all of them.
fn set_up_customer(name: Str) -> Customer {
  (admin, tia, sue) = (log_in_as_admin(), log_in("tia"), log_in("sue"))
  require_minutes(admin, "foot", 600)

  // Nothing is assessed, so the teacher still has room once the access test has booked one client
  // all day.
  expect admin.put("/treatments/feet", foot_treatment([30, 30])).status() == 200
  expect sue.set_available(between("10:00", "18:00")).status() == 200
  (client, spare) = (sign_up(name), log_in(name).api)
  finished = client.book("10:00", "17:00")
  wait((time.parse(finished.text_at("end")) else panic("that's a time")) + 1s - Clock.now())
  expect sign_off_as(tia.api, finished, [30, 20]).status() == 200
  expect client.book("15:00", "17:00").status() == 201
  expect sue.progress_of(sue).status() == 200
  expect client.api.get("/sessions?from={at("10:00")}").status() == 200

  expect sue.be_absent("19:00", "20:00").status() == 201
  expect sue.api.get(sue.absences_path()).status() == 200

  // These two have no sessions, so they can be removed.
  _ = add_teacher(admin, "helper-{client.id}", 1)
  add_mat(admin, "yard")

  suspension = "/members/{sign_up("rude-{client.id}").id}/suspension"
  expect admin.put(suspension, "").status() == 204 and admin.delete(suspension).status() == 204
  Customer {
    people: [client.api],
    staff: [admin, tia.api, sue.api],
    staff_only: [
      "PUT /techniques/*",
      "PUT DELETE /treatments/*",
      "/mats/*",
      "/members/*",
      "/students/*",
      "PUT /sessions/:id/sign-off",
      "PUT DELETE /teachers/:id",
    ],
    leavers: [(spare, spare.new_request("POST", "/logout", ""))],
  }
}

test "each route keeps clients apart" {
  set_time_limit(5m)
  access_test.run(with_school, set_up_customer)
}

test "no sequence of requests breaks a rule or gets a 500" (seed: request_search.Seed) {
  set_time_limit(120s)
  request_search.run(with_school, seed, set_up_customer)
}
