import server/scenarios
import ./scenes { add_mat, log_in_as_admin, with_server }

test "the admin adds and removes mats" with scenarios {
  with_server(() => {
    admin = log_in_as_admin()
    for mat in ["window", "door", "window"] { add_mat(admin, mat) }
    expect admin.get("/mats").json_at("mats") == `[{"name":"door"},{"name":"window"}]`

    expect admin.delete("/mats/door").status() == 204
    expect admin.delete("/mats/door").status() == 404
    expect admin.get("/mats").json_at("mats") == `[{"name":"window"}]`
  })
}
