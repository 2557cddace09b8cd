// Tests of the whole server, which find each route by themselves.
import server/access_test { Customer }
import server/request_search
import server/scenarios
import ./scenes {
  add_mat, add_student, add_teacher, foot_treatment, log_in, log_in_as_admin, require_minutes,
  sign_up, with_server,
}

with scenarios

// A customer is one client, with a student and a teacher of their own.
fn set_up_customer(name: Str) -> Customer {
  admin = log_in_as_admin()
  require_minutes(admin, "foot", 600)
  expect admin.put("/treatments/feet", foot_treatment).status() == 200
  add_mat(admin, "window")
  student = add_student(admin, "{name}-student", "2027-04-01")
  teacher = add_teacher(admin, "{name}-teacher", 2)
  for person in [student, teacher] {
    expect person.set_available("10:00", "18:00").status() == 200
  }

  (client, spare) = (sign_up(name).api, log_in(name).api)
  Customer {
    people: [client, student.api, teacher.api],
    staff: [admin],
    staff_only: [
      "PUT /techniques/*",
      "PUT DELETE /treatments/*",
      "/mats/*",
      "GET /members",
      "PUT DELETE /students/:id",
      "PUT DELETE /teachers/:id",
    ],
    leavers: [(spare, spare.new_request("POST", "/logout", ""))],
  }
}

test "each route keeps clients apart" {
  set_time_limit(5m)
  access_test.run(with_server, set_up_customer)
}

test "no sequence of requests breaks a rule or gets a 500" (seed: request_search.Seed) {
  request_search.run(with_server, seed, set_up_customer)
}
