// Who may do what. A route that's only for the admin says so by taking a `Staff`, and every other
// test of the caller is here.
import error
import server/http { SignedIn }
import server/store
import ./session { Session }
import ./spans { Minute }
import ./state { State }

pub const admin_role = 1

pub fn is_admin(role: Int) -> Bool { role >= admin_role }

// Someone else's records get 404, as if they didn't exist.
pub fn check_self_or_admin(caller: SignedIn<Text>, member_id: Str) {
  if caller.id != member_id and not is_admin(caller.role) { fail error.not_found() }
}

pub spec fn may_see(user_id: Text, role: Int, found: Session) -> Bool {
  role >= admin_role
    or user_id == found.booking.client
    or user_id == found.booking.student
    or user_id == found.booking.teacher
}

// A session that the caller has no part in gets 404, as if it didn't exist.
pub fn session_for(state: State, user_id: Str, role: Int, id: Str) -> Session {
  claim if succeeds { state.sessions.row(id) == result }
  claim succeeds == (state.sessions.row(id) is some(stored) and may_see(user_id, role, stored))

  found = error.found(state.sessions.get(id))
  if not found.booking.involves(user_id) and not is_admin(role) { fail error.not_found() }
  found
}

// A page of the sessions that the caller may see, in order of their starts.
pub fn session_page(
  state: State,
  caller: SignedIn<Text>,
  from: Minute,
  cursor: Str,
  limit: Int,
) -> store.Page<(Text, Session)> {
  if is_admin(caller.role) {
    state.sessions.all_by(it => it.start).from(from).page(cursor, limit, (id, found) => (id, found))
  } else {
    theirs = state.sessions.all_by(it => it.person).under(caller.id).from((caller.id, from))
    theirs.page(cursor, limit, (id, found) => (id, found))
  }
}

// Once a session has begun, canceling it would cost the student their minutes.
pub fn may_cancel(found: Session, user_id: Str, role: Int, now: Minute) -> Bool {
  is_admin(role) or (found.booking.involves(user_id) and now < found.start())
}

pub fn may_sign_off(state: State, found: Session, user_id: Str) -> Bool {
  user_id == found.booking.teacher and state.teachers.has(user_id)
}
