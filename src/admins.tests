// What one admin may do to another's account.
import server/scenarios { Reply, as_user }
import ./scenes {
  add_mat, lift_as, log_in, open_small_school, restart_with_admin, set_password_as, suspend_as,
  try_login, with_server,
}

with scenarios

const fresh = "a new long password"

fn is_protected(reply: Reply) -> Bool {
  reply.status() == 409 and reply.text_at("error") == "is_admin"
}

test "a later admin sets an earlier one's password, who is still an admin" {
  with_server(() => {
    head = log_in("head")
    restart_with_admin("boss")
    boss = log_in("boss")
    for api in [head.api, boss.api] {
      expect is_protected(suspend_as(api, boss.id)) and is_protected(lift_as(api, boss.id))
      expect is_protected(set_password_as(api, boss.id, fresh))
    }

    expect set_password_as(boss.api, head.id, fresh).status() == 204
    expect head.api.get("/me").status() == 401
    expect try_login("head", "head password").status() == 401

    again = as_user("head").with_login(try_login("head", fresh))
    expect again.get("/me").json_at("admin") == "true"
    add_mat(again, "door")
  })
}

test "a later admin suspends an earlier one, which no restart undoes" {
  with_server(() => {
    _ = open_small_school(600, [1])
    head = log_in("head")
    booked = head.book("10:00", "10:00")
    restart_with_admin("boss")
    boss = log_in("boss")
    expect suspend_as(boss.api, head.id).status() == 204
    expect boss.api.get("/sessions/{booked.text_at("id")}").text_at("status") == "canceled"
    for _ in 0..2 {
      expect head.api.get("/me").status() == 401
      expect try_login("head", "head password").status() == 403
      restart_with_admin("head")
    }

    restart_with_admin("chief")
    chief = log_in("chief")
    expect suspend_as(chief.api, boss.id).status() == 204
    expect lift_as(chief.api, head.id).status() == 204
    again = log_in("head").api
    expect is_protected(lift_as(again, boss.id)) and is_protected(suspend_as(again, chief.id))
  })
}
