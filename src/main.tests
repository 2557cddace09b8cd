// Tests of the whole server, which find each route by themselves.
import server/access_test { Customer }
import server/request_search
import server/scenarios
import ./scenes { add_mat, foot_treatment, log_in_as_admin, require_minutes, sign_up, with_server }

with scenarios

// A customer is one client of the school.
fn set_up_customer(name: Str) -> Customer {
  admin = log_in_as_admin()
  require_minutes(admin, "foot", 600)
  expect admin.put("/treatments/feet", foot_treatment).status() == 200
  add_mat(admin, "window")
  client = sign_up(name).api
  Customer {
    people: [client],
    staff: [admin],
    staff_only: ["PUT /techniques/*", "PUT DELETE /treatments/*", "/mats/*"],
  }
}

test "each route keeps clients apart" {
  set_time_limit(5m)
  access_test.run(with_server, set_up_customer)
}

test "no sequence of requests breaks a rule or gets a 500" (seed: request_search.Seed) {
  request_search.run(with_server, seed, set_up_customer)
}
