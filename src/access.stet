// Who may do what. A route that's only for the admin says so by taking a `Staff`, and every other
// test that a route makes of its caller is here. `State.rules` tests the caller of each change
// again, partly with tests of its own, in case a route has a bug.
import error
import server/http { SignedIn }
import server/members { Member, Members }
import server/saved_state { Tx }
import server/store
import ./session { Session }
import ./spans { Minute }
import ./state { State }

// Each later admin has a higher rank, and anyone else has 0. The library keeps a rank in its field
// `role`, but in this program a role is being a student or a teacher.
pub const first_admin_rank = 1

pub fn is_admin(rank: Int) -> Bool { rank >= first_admin_rank }

pub fn rank_for_new_admin(everyone: [Member]) -> Int {
  claim result >= first_admin_rank and every member in everyone { member.role < result }

  highest = everyone.map(member => member.role).max() else return first_admin_rank
  max(highest + 1, first_admin_rank)
}

// Who is asking. Only the two functions below make one, so a handler can't make up another person.
pub type Viewer { pub readonly id: Text, pub readonly rank: Int }

pub fn viewer_for(caller: SignedIn<Text>) -> Viewer {
  claim result.id == caller.id and result.rank == caller.role

  Viewer { id: caller.id, rank: caller.role }
}

pub fn writer_for(tx: Tx) -> Viewer {
  claim result.id == tx.user_id and result.rank == tx.role

  Viewer { id: tx.user_id, rank: tx.role }
}

// `session_view.of` requires this, so it's proved for every route that shows a session.
pub spec fn Viewer.may_see(self, found: Session) -> Bool {
  @rank >= first_admin_rank
    or @id == found.booking.client
    or @id == found.booking.student
    or @id == found.booking.teacher
}

pub fn Viewer.is_party_or_admin(self, found: Session) -> Bool {
  found.booking.involves(@id) or is_admin(@rank)
}

pub fn Viewer.is_client_of(self, found: Session) -> Bool { @id == found.booking.client }

// Someone else's records get 404, as if they didn't exist.
pub fn check_self_or_admin(viewer: Viewer, member_id: Str) {
  if viewer.id != member_id and not is_admin(viewer.rank) { fail error.not_found() }
}

// A current student's progress is also open to whoever is a teacher now.
pub fn check_progress_reader(state: State, viewer: Viewer, student_id: Str) {
  if state.teachers.has(viewer.id) and state.students.has(student_id) { return }
  check_self_or_admin(viewer, student_id)
}

// An admin may suspend a member or set their password, if they outrank that member.
pub fn member_to_manage(viewer: Viewer, accounts: Members, id: Str) -> Member {
  claim succeeds
    == (viewer.rank >= first_admin_rank
      and accounts.get(id) is some(other)
      and other.role < viewer.rank)

  if not is_admin(viewer.rank) { fail error.forbidden() }
  member = error.found(accounts.get(id))
  if member.role >= viewer.rank {
    fail error.conflict("only a later admin can do that to an admin's account", code: "is_admin")
  }

  member
}

// A session that the viewer has no part in gets 404, as if it didn't exist.
pub fn session_for(state: State, viewer: Viewer, id: Str) -> Session {
  claim if succeeds { state.sessions.row(id) == result }
  claim succeeds == (state.sessions.row(id) is some(stored) and viewer.may_see(stored))
  claim if fails refusal { identical(refusal, error.not_found()) }

  found = error.found(state.sessions.get(id))
  if not viewer.is_party_or_admin(found) { fail error.not_found() }
  found
}

// A page of the sessions that the viewer may see, in order of their starts.
pub fn session_page(
  state: State,
  viewer: Viewer,
  from: Minute,
  cursor: Str,
  limit: Int,
) -> store.Page<(Text, Session)> {
  claim every (id, found) in result.items {
    state.sessions.row(id) == found and viewer.may_see(found)
  }

  if is_admin(viewer.rank) {
    state.sessions.all_by(it => it.start).from(from).page(cursor, limit, (id, found) => (id, found))
  } else {
    // The index only finds the viewer's sessions, but the proof needs each one tested.
    theirs = state.sessions.all_by(it => it.person).under(viewer.id).from((viewer.id, from))
    theirs.page(cursor, limit, (id, found) => if found.booking.involves(viewer.id) {
      some((id, found))
    } else {
      none
    })
  }
}

// Once a session has begun, canceling it would cost the student their minutes.
pub fn may_cancel(found: Session, user_id: Str, rank: Int, now: Minute) -> Bool {
  is_admin(rank) or (found.booking.involves(user_id) and now < found.start())
}

pub fn may_sign_off(state: State, found: Session, user_id: Str) -> Bool {
  user_id == found.booking.teacher and state.teachers.has(user_id)
}
