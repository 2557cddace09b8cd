import server/scenarios { anonymous }
import ./scenes { log_in_as_admin, sign_up, with_server }

with scenarios

test "only the admin sets a requirement" {
  with_server(() => {
    body = `{"required_minutes":600}`
    expect sign_up("ann").api.put("/techniques/foot", body).status() == 403
    expect log_in_as_admin().put("/techniques/foot", body).int_at("required_minutes") == 600
    expect anonymous().get("/techniques").json_at("techniques")
      == `[{"name":"foot","required_minutes":600}]`
  })
}

test "a bad name or a negative requirement is refused" {
  with_server(() => {
    admin = log_in_as_admin()
    expect admin.put("/techniques/Foot", `{"required_minutes":600}`).status() == 404
    expect admin.put("/techniques/foot", `{"required_minutes":-1}`).status() == 400
  })
}
