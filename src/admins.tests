// What one admin may do to another's account.
import tasks
import server/scenarios { Reply, TestClient, as_user, checkpoint, start }
import ./scenes {
  add_mat, lift_as, log_in, open_one_mat_school, restart_with_admin, set_password_as, sign_up,
  suspend_as, try_login, whole_days, with_server, workdays,
}

with scenarios

const fresh = "a new long password"

fn is_protected(reply: Reply) -> Bool {
  reply.status() == 409 and reply.text_at("error") == "is_admin"
}

test "a later admin sets an earlier one's password, who is still an admin" {
  with_server(() => {
    head = log_in("head")
    restart_with_admin("boss")
    boss = log_in("boss")
    for api in [head.api, boss.api] {
      expect is_protected(suspend_as(api, boss.id)) and is_protected(lift_as(api, boss.id))
      expect is_protected(set_password_as(api, boss.id, fresh))
    }

    expect set_password_as(boss.api, head.id, fresh).status() == 204
    expect head.api.get("/me").status() == 401
    expect try_login("head", "head password").status() == 401

    again = as_user("head").with_login(try_login("head", fresh))
    expect again.get("/me").json_at("admin") == "true"
    add_mat(again, "door")
  })
}

test "a later admin suspends an earlier one, which no restart undoes" {
  with_server(() => {
    _ = open_one_mat_school(workdays([1]))
    head = log_in("head")
    booked = head.book("10:00", "10:00")
    restart_with_admin("boss")
    boss = log_in("boss")
    expect suspend_as(boss.api, head.id).status() == 204
    expect boss.api.get("/sessions/{booked.text_at("id")}").text_at("status") == "canceled"
    for _ in 0..2 {
      expect head.api.get("/me").status() == 401
      expect try_login("head", "head password").status() == 403
      restart_with_admin("head")
    }

    restart_with_admin("chief")
    chief = log_in("chief")
    expect suspend_as(chief.api, boss.id).status() == 204
    expect lift_as(chief.api, head.id).status() == 204
    again = log_in("head").api
    expect is_protected(lift_as(again, boss.id)) and is_protected(suspend_as(again, chief.id))
  })
}

type Name = head | boss | chief | ann

type Action = suspend | lift | set_password
type Step = restart(Name) | act(by: Name, Action, on: Name)

// `api` has the token that they were last given, which is live unless they're suspended.
data Account { id: Text, password: Text, api: TestClient, is_suspended: Bool = false }

// `admins` is in the order that they were added.
data Run { accounts: Map<Name, Account> = Map(), admins: List<Name> = [] }

fn Run.log_in(edit self, name: Name, password: Str) {
  reply = try_login(name.name, password)
  api = as_user(name.name).with_login(reply)
  @accounts[name] = Account { id: reply.text_at("id"), password, api }
}

fn Run.restart(edit self, name: Name, password: Str) {
  since = checkpoint()
  start(["ADMIN_NAME={name}", "ADMIN_PASSWORD={password}"])
  expect since.was_logged("no working admin")
    == (@accounts.get(name) is some(known) and (known.is_suspended or not @admins.has(name)))
  if @accounts.has(name) {
    expect try_login(name.name, password).status() == 401
  } else {
    @admins.push(name)
    @log_in(name, password)
  }
}

fn Run.act(edit self, by: Name, action: Action, on: Name, password: Str) {
  (actor, target) = (copy @accounts.get(by) else return, copy @accounts.get(on) else return)
  reply = match action {
    :suspend => suspend_as(actor.api, target.id)
    :lift => lift_as(actor.api, target.id)
    :set_password => set_password_as(actor.api, target.id, password)
  }

  if actor.is_suspended or not @admins.has(by) {
    expect reply.status() == if actor.is_suspended { 401 } else { 403 }
  } else if @admins[(@admins.find(by) else panic("they're an admin"))..].has(on) {
    expect is_protected(reply)
  } else {
    expect reply.status() == 204
    expect (target.api.get("/me").status() == 200) == (action is :lift and not target.is_suspended)
    match action {
      :suspend => @accounts[on].is_suspended = true
      :lift => @log_in(on, target.password)
      :set_password if target.is_suspended => @accounts[on].password = password
      :set_password => @log_in(on, password)
    }
  }
}

fn Run.expect_same_accounts(self) {
  for name, account in @accounts {
    (me, login) = (account.api.get("/me"), try_login(name.name, account.password))
    expect (me.status(), login.status())
      == if account.is_suspended { (401, 403) } else { (200, 200) }
    if not account.is_suspended { expect me.json_at("admin") == "{@admins.has(name)}" }
  }
}

// It begins with two admins, and with Ann as a client, so a restart with her name adds nobody.
fn play(steps: [Step]) {
  with_server(() => {
    var run = Run { admins: [:head, :boss] }
    restart_with_admin("boss")
    _ = sign_up("ann")
    for name in [Name.head, Name.boss, Name.ann] { run.log_in(name, "{name} password") }
    for index, step in steps {
      password = "password of step {index}"
      match step {
        :restart(name) => run.restart(name, password)
        :act(by, action, on) => run.act(by, action, on, password)
      }

      run.expect_same_accounts()
    }
  })
}

type Steps = List<Step> where it.size <= 12

test "an admin manages all but themselves and later admins, whatever has happened before" (
  steps: Steps,
) {
  play(steps)
}

test "every member tries everything on every other, among three admins" {
  step: Step = :act(each(Name.all), each(Action.all), each(Name.all))
  play([:restart(:chief), :restart(:head), step])
}

test "an admin who teaches is shut out by a new password, and is suspended only without that role" {
  with_server(() => {
    head = log_in("head")
    expect head.api.put("/teachers/{head.id}", `{"max_students":1}`).status() == 200
    restart_with_admin("boss")
    boss = log_in("boss").api
    expect suspend_as(boss, head.id).text_at("error") == "has_role"
    expect set_password_as(boss, head.id, "abc").text_at("error") == "bad_password"
    expect set_password_as(boss, head.id, fresh).status() == 204
    expect head.api.get("/me").status() == 401

    expect boss.delete("/teachers/{head.id}").status() == 204
    expect suspend_as(boss, head.id).status() == 204
  })
}

test "an admin can't save their account by racing the one who shuts them out" {
  with_server(() => {
    head = log_in("head")
    restart_with_admin("boss")
    boss = log_in("boss")
    replies = simulate(only: [], () => tasks.map_index(4, i => match i {
      0 => suspend_as(boss.api, head.id)
      1 => suspend_as(head.api, boss.id)
      2 => lift_as(head.api, head.id)
      else => try_login("head", "head password")
    }))

    expect replies[0].status() == 204 and boss.api.get("/me").status() == 200
    expect head.api.get("/me").status() == 401
    if replies[3].status() == 200 {
      expect as_user("head").with_login(replies[3]).get("/me").status() == 401
    }
  })
}

test "an ordinary restart doesn't warn that the admin is missing" {
  name = each("head", "boss@example.com")
  with_server(() => {
    restart_with_admin("boss@example.com")
    since = checkpoint()
    restart_with_admin(name)
    expect not since.was_logged("no working admin")
  })
}

test "a login's `role` is an admin's rank, and 0 for anyone else" {
  with_server(() => {
    _ = (open_one_mat_school(whole_days(3)), sign_up("ann"))
    for name in ["boss", "head", "chief"] { restart_with_admin(name) }
    for (name, rank) in [("ann", 0), ("tia", 0), ("head", 1), ("boss", 2), ("chief", 3)] {
      expect try_login(name, "{name} password").int_at("role") == rank
    }
  })
}
