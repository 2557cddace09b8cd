// The route by which a teacher signs off a session's work.
import error
import json { Json }
import server/http { Request, Response, SignedIn }
import server/verbs { Verbs }
import ./access
import ./session { Credit }
import ./session_view
import ./spans
import ./state { database }

pub fn add_routes(edit router: http.Router<Text>) {
  router.write("PUT /sessions/:id/sign-off", sign_off)
}

// The minutes that the teacher accepts, for each of the session's portions in turn.
data SignOff is Json { minutes: List<Size> }

// Signing off again corrects the minutes, and doesn't add to them.
fn sign_off(caller: SignedIn<Text>, request: Request, id: Str, body: SignOff) -> Response {
  database.write(request, caller, (state, tx) => {
    var found = access.session_for(state, tx.user_id, tx.role, id)
    if not access.may_sign_off(state, found, tx.user_id) {
      fail error.forbidden("only the session's teacher can sign it off", code: "not_its_teacher")
    }

    if found.status is :canceled {
      fail error.conflict("the session is canceled", code: "canceled")
    }

    if not found.has_ended(spans.minute_of(tx.now)) {
      fail error.conflict("the session hasn't ended", code: "not_ended")
    }

    error.check(
      body.minutes.size == found.portions.size,
      "minutes needs one number for each portion",
      code: "bad_minutes",
    )
    for index, portion in found.portions {
      minutes = body.minutes[index]
      error.check(
        minutes <= portion.minutes,
        "a portion can't count for more than its length",
        code: "bad_minutes",
      )
      state.credits.put((id, index), Credit {
        student: found.booking.student,
        technique: portion.technique,
        minutes,
      })
    }

    found.status = :signed_off
    state.sessions.put(id, found)
    http.json_of(200, session_view.of(state, tx.members, id, found))
  })
}
