// Signing up, logging in and replacing a lost password. Anyone may join, and is then a client.
import error
import json { Json }
import unicode
import server/http { Anyone, NoLimit, Request, Response, SignedIn, Staff }
import server/members
import server/verbs { Verbs }
import ./access
import ./state { database }

pub fn add_routes(edit router: http.Router<Text>) {
  router.write("POST /logout", log_out)

  // These hash a password, so they get a longer time limit.
  router.with(members.slow, group => {
    group.write("POST /join", join)
    group.write("POST /login", log_in)
    group.write("PUT /members/:id/password", set_password)
  })
}

// With `:custom`, the library allows a name this many bytes, but its refusal doesn't say so.
pub const options = members.Options { names: :custom }
const max_name_bytes = 254

// server/members limits the rate of these two itself.
fn join(_: Anyone<NoLimit>, request: Request) -> Response {
  error.check(
    members.login_in(request, "name").name.size <= max_name_bytes,
    "a name can have at most {max_name_bytes} bytes of UTF-8",
    code: "bad_name",
  )

  members.sign_up_by_name(request, database)
}

fn log_in(_: Anyone<NoLimit>, request: Request) -> Response {
  members.log_in_by_name(request, database)
}

fn log_out(caller: SignedIn<Text>, request: Request) -> Response {
  members.log_out(request, caller, database)
}

data NewPassword is Json { password: Text }

fn set_password(admin: Staff<Text>, request: Request, id: Str, body: NewPassword) -> Response {
  hash = members.hash_password(body.password, database)
  database.write(request, admin, (_, tx) => {
    member = access.member_to_manage(access.writer_for(tx), tx.members, id)

    // `hash_password` checks the rest of the rules for joining, but doesn't know the name.
    error.check(
      unicode.name_key(body.password) != unicode.name_key(member.name),
      "the password can't be the member's name",
      code: "bad_password",
    )

    members.set_password(edit tx, id, hash, members.as_staff(admin), database)
    http.empty(204)
  })
}
