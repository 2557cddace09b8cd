import tasks
import server/scenarios { Reply, TestClient, anonymous, as_user, kill, start }
import ./scenes {
  Person, log_in_as_admin, open_one_mat_school, set_password_as, sign_off_as, sign_up, try_join,
  try_login, wait_until, with_server, workdays,
}

with scenarios

const fresh = "a new long password"

test "a teacher who gets a new password can sign off again, and only with that one" {
  with_server(() => {
    school = open_one_mat_school(workdays([1]))
    (admin, tia, booked) = (school.admin, school.tia, sign_up("ann").book("10:00", "10:30"))
    wait_until("11:00")
    expect set_password_as(admin, tia.id, "abc").status() == 400
    expect tia.api.get("/me").status() == 200

    second = scenes.log_in("tia")
    expect set_password_as(admin, tia.id, fresh).status() == 204
    for api in [tia.api, second.api] { expect api.get("/me").status() == 401 }
    expect try_login("tia", "tia password").status() == 401
    expect sign_off_as(as_user("tia").with_login(try_login("tia", fresh)), booked, [60]).status()
      == 200
  })
}

test "only the admin sets a password, never their own, and a refusal changes nothing" {
  with_server(() => {
    (head, ann, bob) = (scenes.log_in("head"), sign_up("ann"), sign_up("bob"))
    for id in [ann.id, bob.id, head.id, "nobody"] {
      expect set_password_as(ann.api, id, fresh).status() == 403
    }

    expect set_password_as(head.api, "nobody", fresh).status() == 404
    expect set_password_as(head.api, head.id, fresh).status() == 409
    for (name, person) in [("head", head), ("ann", ann), ("bob", bob)] {
      expect person.api.get("/me").status() == 200 and scenes.log_in(name).id == person.id
    }
  })
}

test "a new password doesn't lift a suspension" {
  with_server(() => {
    (admin, bob) = (log_in_as_admin(), sign_up("bob"))
    expect admin.put("/members/{bob.id}/suspension", "").status() == 204
    expect set_password_as(admin, bob.id, fresh).status() == 204
    expect try_login("bob", fresh).status() == 403

    expect admin.delete("/members/{bob.id}/suspension").status() == 204
    expect try_login("bob", fresh).status() == 200
  })
}

test "the admin can set just the passwords that the member could have joined with" {
  longest = "kj4 x9qz".repeat(512)
  lengths: List<Text> = ["", "kj4 x9q", "kj4 x9qz", longest, longest + "!"]
  names: List<Text> = [
    "Barthélemy",
    "BARTHÉLEMY",
    " barthe\u{301}lemy\n",
    "Barthelemy",
    "Barthélemy1",
  ]
  odd: List<Text> = ["password", "        ", " kj4 x9qz ", "kj4\u{0}x9qz", "e\u{301}kj4 x9"]
  password = each(lengths + names + odd)
  with_server(() => {
    joined = try_join("Barthélemy", password)
    account = if joined.status() == 200 { joined } else { try_join("Barthélemy", fresh) }
    set = set_password_as(log_in_as_admin(), account.text_at("id"), password)
    if joined.status() == 200 {
      expect set.status() == 204 and try_login("Barthélemy", password).status() == 200
    } else {
      expect set.status() == 400 and set.text_at("error") == joined.text_at("error")
    }
  })
}

test "a login with the old password that races the new one doesn't outlast it" {
  with_server(() => {
    (admin, bob) = (log_in_as_admin(), sign_up("bob"))
    replies = simulate(only: [], () => tasks.map_index(2, i => {
      if i == 0 { set_password_as(admin, bob.id, fresh) } else { try_login("bob", "bob password") }
    }))

    expect replies[0].status() == 204
    if replies[1].status() == 200 {
      expect as_user("bob").with_login(replies[1]).get("/me").status() == 401
    }
  })
}

test "a Thai client joins under her whole name, and is shown by it" {
  name = "ประภัสสรา ศรีสวัสดิ์วงศ์ไพศาล"
  with_server(() => {
    admin = open_one_mat_school(workdays([1])).admin
    expect try_join(name, fresh).status() == 200
    kill()
    start([])
    login = try_login(name, fresh)
    client = Person { id: login.text_at("id"), api: as_user("client").with_login(login) }
    expect client.book("10:00", "10:00").text_at("client.name") == name
    expect admin.get("/members").text_at("members.4.name") == name
  })
}

test "a name has at most 254 bytes, isn't empty, has no slash and isn't taken" {
  with_server(() => {
    for name in ["ก".repeat(84), "a".repeat(254)] { expect try_join(name, fresh).status() == 200 }
    refused = try_join("ก".repeat(85), fresh)
    expect refused.status() == 400 and refused.text_at("error") == "bad_name"
    expect refused.text_at("message").contains("254")

    for name in ["", "a/b"] { expect try_join(name, fresh).status() == 400 }
    expect try_join("Head", fresh).status() == 409
  })
}

// They take 1, 2, 2, 3 and 4 bytes. The third takes 3 in lower case, which is how names are
// compared.
const letters: List<Text> = ["a", "é", "Ⱥ", "ก", "𠮷"]

test "a name's length is judged by its bytes, in any script, and a refusal gives the limit" {
  letter = each(letters)
  with_server(() => {
    for size in [4, 64, 65, 128, 253, 254, 255, 256, 1_024, 1_025, 60_000] {
      name = letter.repeat(size / letter.size) + "x".repeat(size % letter.size)
      joined = try_join(name, fresh)
      if size <= 254 {
        expect joined.text_at("name") == name and try_login(name, fresh).status() == 200
      } else {
        expect joined.status() == 400 and joined.text_at("error") == "bad_name"
        expect joined.text_at("message").contains("254")
      }
    }
  })
}

test "the other rules for names hold at any length" {
  stem = "ก".repeat(each(1, 75))
  with_server(() => {
    for flawed in ["{stem}/b", "{stem}/b@example.com", " {stem}", "{stem} ", "{stem}\u{200b}b"] {
      refused = try_join(flawed, fresh)
      expect refused.status() == 400 and refused.text_at("error") == "bad_name"
      expect not refused.text_at("message").contains("254")
    }

    expect try_join("{stem}é", fresh).status() == 200
    for same in ["{stem}É", "{stem}e\u{301}"] { expect try_join(same, fresh).status() == 409 }
  })
}

test "logging out ends just that token, also after a restart" {
  with_server(() => {
    (ended, kept) = (sign_up("ann").api, scenes.log_in("ann").api)
    expect ended.post("/logout", "").status() == 204
    for _ in 0..2 {
      expect ended.get("/me").status() == 401 and kept.get("/me").status() == 200
      kill()
      start([])
    }
  })
}
