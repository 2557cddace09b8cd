// The route by which a teacher signs off a session's work.
import error
import json { Json }
import server/http { Request, Response, SignedIn }
import server/verbs { Verbs }
import ./access { Viewer }
import ./session { Credit, Session }
import ./session_view
import ./spans { Minute }
import ./state { State, database }

pub fn add_routes(edit router: http.Router<Text>) {
  router.write("PUT /sessions/:id/sign-off", sign_off)
}

// The minutes that the teacher accepts, for each of the session's portions in turn.
data SignOff is Json { minutes: List<Size> }

fn sign_off(caller: SignedIn<Text>, request: Request, id: Str, body: SignOff) -> Response {
  claim before record(_, _, signed_id, minutes, _) { signed_id == id and minutes == body.minutes }

  database.write(request, caller, (state, tx) => {
    viewer = access.writer_for(tx)
    signed = record(edit state, viewer, id, body.minutes, spans.minute_of(tx.now))
    http.json_of(200, session_view.of(state, tx.members, viewer, id, signed))
  })
}

// Signing off again corrects the minutes, and doesn't add to them.
inline fn record(
  edit state: State,
  viewer: Viewer,
  id: Str,
  minutes: [Size],
  now: Minute,
) -> Session {
  // It's accepted from just the session's teacher, after the end, with minutes that fit.
  claim succeeds
    == ((old state).sessions.row(id) is some(was)
      and was.booking.teacher == viewer.id
      and (old state).teachers.row(viewer.id) is not none
      and was.status is not :canceled
      and was.booking.slot.span.end <= now
      and minutes.size == was.portions.size
      and every index, portion in was.portions { minutes[index] <= portion.minutes })

  // Every portion gets the minutes that were given for it, and no other session's change.
  claim if succeeds {
    state.sessions.row(id) == result
      and result.status is :signed_off
      and result.booking.teacher == viewer.id
      and every index, portion in result.portions {
        state.credits.row((id, index)) == Credit {
          student: result.booking.student,
          technique: portion.technique,
          minutes: minutes[index],
        }
      }
  }

  claim every key: (Text, Int) {
    key.0 == id or state.credits.row(key) == (old state).credits.row(key)
  }

  var found = access.session_for(state, viewer, id)
  if not access.may_sign_off(state, found, viewer.id) {
    fail error.forbidden("only the session's teacher can sign it off", code: "not_its_teacher")
  }

  if found.status is :canceled {
    fail error.conflict("the session is canceled", code: "canceled")
  }

  if not found.has_ended(now) {
    fail error.conflict("the session hasn't ended", code: "not_ended")
  }

  error.check(
    minutes.size == found.portions.size,
    "minutes needs one number for each portion",
    code: "bad_minutes",
  )
  for index, portion in found.portions {
    error.check(
      minutes[index] <= portion.minutes,
      "a portion can't count for more than its length",
      code: "bad_minutes",
    )
    state.credits.put((id, index), Credit {
      student: found.booking.student,
      technique: portion.technique,
      minutes: minutes[index],
    })
  }

  found.status = :signed_off
  state.sessions.put(id, found)
  found
}
