// The routes by which the admin shuts a member out, and lets them back in.
import error
import server/http { Request, Response, Staff }
import server/members
import server/verbs { Verbs }
import ./access
import ./session { Session }
import ./spans { Minute }
import ./state { State, database }

pub fn add_routes(edit router: http.Router<Text>) {
  router.write("PUT /members/:id/suspension", suspend)
  router.write("DELETE /members/:id/suspension", lift)
}

fn suspend(admin: Staff<Text>, request: Request, id: Str) -> Response {
  database.write(request, admin, (state, tx) => {
    _ = access.member_to_manage(access.writer_for(tx), tx.members, id)
    if state.gives_sessions(id) {
      fail error.conflict("a student or a teacher can't be suspended", code: "has_role")
    }

    members.disable(edit tx, id, members.as_staff(admin), database)
    cancel_bookings(edit state, id, spans.minute_of(tx.now))
    http.empty(204)
  })
}

fn lift(admin: Staff<Text>, request: Request, id: Str) -> Response {
  database.write(request, admin, (_, tx) => {
    _ = access.member_to_manage(access.writer_for(tx), tx.members, id)
    members.enable(edit tx, id, members.as_staff(admin), database)
    http.empty(204)
  })
}

inline fn cancel_bookings(edit state: State, client: Str, now: Minute) {
  // It cancels each of the client's booked sessions that hasn't started, and touches no other.
  claim every id: Text {
    if (old state).sessions.row(id) is some(was)
        and was.booking.client == client
        and was.status is :booked
        and now < was.booking.slot.span.start {
      state.sessions.row(id) == Session { ..was, status: :canceled, is_canceled_by_school: true }
    } else {
      state.sessions.row(id) == (old state).sessions.row(id)
    }
  }

  ahead = state.sessions.all_by(it => it.visits).after((client, now)).under(client).keys()
  for done, id in ahead {
    invariant every key: Text {
      if ahead[..done].has(key) and (old state).sessions.row(key) is some(was) {
        state.sessions.row(key) == was.canceled_by_school()
      } else {
        state.sessions.row(key) == (old state).sessions.row(key)
      }
    }

    _ = state.sessions.update(id, found => { found = found.canceled_by_school() })
  }
}
