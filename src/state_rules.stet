// The rules that every change to the tables has to pass. Each is checked as the server runs. If one
// has a `proved require`, it's also proved that no route breaks it.
part of state

pub State is saved_state.Stored {
  keeps_members = true

  // The order matters, since a refusal names the first rule that was broken.
  fn rules(before: State, after: State, edit tx: Tx) {
    // A change that these rules let through leaves every upcoming session its mat, its student and
    // its teacher, and the teacher within their limit.
    claim if tx.broken_rule is none
        and after.comes_from(before)
        and commitments.all_are_supported(before, spans.minute_of(tx.now)) {
      commitments.all_are_supported(after, spans.minute_of(tx.now))
    }

    now = spans.minute_of(tx.now)

    // Only a bug in a route can break these, and its request gets 500.
    only_admin_sets_up_school(before, after, edit tx)
    people_set_own_availability(before, after, edit tx)
    people_record_own_absences(before, after, edit tx)
    new_role_starts_afresh(before, after, edit tx)
    nothing_clashes(before, after, edit tx)
    absent_people_give_no_session(before, after, now, edit tx)
    new_sessions_are_supported(before, after, edit tx)
    sessions_stay_as_booked(before, after, now, edit tx)
    endings_are_permitted(before, after, now, edit tx)
    only_own_cancellations_count(before, after, edit tx)
    minutes_are_earned(before, after, now, edit tx)
    enrollment_changes_no_minutes(before, after, edit tx)

    // A request may break these, and gets 409 with the rule's message.
    upcoming_sessions_stay_supported(before, after, now, edit tx)
    teachers_leave_nothing_unsigned(before, after, edit tx)
    nobody_has_two_roles(before, after, edit tx)
    suspended_members_get_nothing(before, after, edit tx)

    // These are only proved, of every route. The tests that break a rule on purpose skip them.
    if not tx.skips_proof {
      proved require if before.has_no_clash() { after.has_no_clash() }
      proved require if before.credits_match_sessions() { after.credits_match_sessions() }
      proved require after.honors_absences(before, now)
      proved require after.comes_from(before)  // so the claim above covers every route
    }
  }
}

inline fn only_admin_sets_up_school(before: State, after: State, edit tx: Tx) {
  // A new table won't compile until it's listed here, so that it isn't left without a rule.
  State {
    techniques,
    treatments,
    mats,
    students,
    teachers,
    availability: _,
    absences: _,
    sessions: _,
    credits: _,
  } = after

  is_same_school = is_unchanged(before.techniques, techniques)
    and is_unchanged(before.treatments, treatments)
    and is_unchanged(before.mats, mats)
    and is_unchanged(before.students, students)
    and is_unchanged(before.teachers, teachers)
  tx.guard_rule("only the admin sets up the school", is_same_school or access.is_admin(tx.role))
}

inline fn people_set_own_availability(before: State, after: State, edit tx: Tx) {
  is_own = after.availability.all_changes(before.availability, (id, _, _) => id == tx.user_id)
  tx.guard_rule("people set only their own availability", is_own or access.is_admin(tx.role))
}

inline fn people_record_own_absences(before: State, after: State, edit tx: Tx) {
  is_own = after.absences.all_changes(before.absences, (id, _, _) => id == tx.user_id)
  tx.guard_rule("people record only their own absences", is_own or access.is_admin(tx.role))
}

// Tests each member whose row as a student or as a teacher was added, edited or removed. `holds` is
// given their id, whether they had that role before, and whether they have it now.
inline fn all_role_changes(
  before: State,
  after: State,
  holds: fn(Text, Bool, Bool) -> Bool,
) -> Bool {
  after.students.all_changes(before.students, (id, was, new) => {
    holds(id, was is not none, new is not none)
  })
    and after.teachers.all_changes(before.teachers, (id, was, new) => {
      holds(id, was is not none, new is not none)
    })
}

inline fn new_role_starts_afresh(before: State, after: State, edit tx: Tx) {
  starts_afresh = all_role_changes(before, after, (id, had_role, has_role) => {
    had_role or not has_role or not (after.availability.has(id) or after.absences.has(id))
  })

  kept = tx.keeps_rule("a new student or teacher has no availability or absences", starts_afresh)
  proved require kept
}

inline fn nothing_clashes(before: State, after: State, edit tx: Tx) {
  // A booking clashes with itself, so that's the one that's allowed.
  no_clash = after.sessions.all_new_values(
    before.sessions,
    row => row.booking,
    new => after.bookings_overlapping(new.slot.span).count(other => new.clashes_with(other)) == 1,
  )

  tx.guard_rule("no mat or person is needed twice at once", no_clash)
}

inline fn absent_people_give_no_session(before: State, after: State, now: Minute, edit tx: Tx) {
  avoids_absences = after.sessions.all_new_values(
    before.sessions,
    row => row.booking,
    new => not after.is_absent(new.student, new.slot.span)
      and not after.is_absent(new.teacher, new.slot.span),
  )

  settles_sessions = after.absences.all_changes(before.absences, (id, _, _) => {
    earlier = before.absences_of(id)
    after.absences_of(id)
      .all(absence => earlier.has(absence) or after.affected_by(id, absence.span, now).is_empty())
  })

  tx.guard_rule("nobody gives a session during their absence", avoids_absences and settles_sessions)
}

inline fn new_sessions_are_supported(before: State, after: State, edit tx: Tx) {
  kept = tx.keeps_rule(
    "a new session has a mat, a student and a teacher who can take it",
    commitments.are_new_ones_supported(before, after),
  )
  proved require kept
}

inline fn sessions_stay_as_booked(before: State, after: State, now: Minute, edit tx: Tx) {
  is_as_booked = after.sessions.all_changes(before.sessions, (_, old_row, new_row) => {
    was = old_row else return new_row?.status == :booked
    new_row is some(new)
      and (new == Session { ..was, status: new.status }
        or new == was.canceled_by_school()
        or after.is_hand_over(was, new, now))
      and was.status is :booked
  })

  kept = tx.keeps_rule("a session stays as it was booked, and ends only once", is_as_booked)
  proved require kept
}

// Whether the session hasn't started, and only differs in having someone else for an absent person.
fn State.is_hand_over(self, was: Session, new: Session, now: Minute) -> Bool {
  (before, after) = (was.booking, new.booking)
  has_new_teacher = after == Booking { ..before, teacher: after.teacher }
    and @is_absent(before.teacher, before.slot.span)
  has_new_student = after == Booking { ..before, student: after.student }
    and @is_absent(before.student, before.slot.span)
  now < was.start()
    and new == Session { ..was, booking: after }
    and (has_new_teacher or has_new_student)
}

inline fn endings_are_permitted(before: State, after: State, now: Minute, edit tx: Tx) {
  may_end = after.sessions.all_changes(before.sessions, (_, _, new_row) => {
    new = new_row else return true
    match new.status {
      :booked => true
      :canceled => access.may_cancel(new, tx.user_id, tx.role, now)
      :signed_off => access.may_sign_off(before, new, tx.user_id)
    }
  })

  kept = tx.keeps_rule("a session is canceled or signed off only by those who may", may_end)
  proved require kept
}

inline fn only_own_cancellations_count(before: State, after: State, edit tx: Tx) {
  spares_client = after.sessions.all_changes(before.sessions, (_, _, new_row) => {
    new = new_row else return true
    new.status is not :canceled or new.is_canceled_by_school or new.booking.client == tx.user_id
  })

  kept = tx.keeps_rule("only a client's own cancellation counts against them", spares_client)
  proved require kept
}

inline fn minutes_are_earned(before: State, after: State, now: Minute, edit tx: Tx) {
  is_earned = after.credits.all_changes(before.credits, ((session_id, index), _, new_row) => {
    credit = new_row else return false
    signed = after.sessions.get(session_id) else return false
    portion = signed.portions.get(index) else return false
    signed.status is :signed_off
      and signed.booking.teacher == tx.user_id
      and signed.booking.slot.span.end <= now
      and credit.student == signed.booking.student
      and credit.technique == portion.technique
      and credit.minutes <= portion.minutes
  })

  kept = tx.keeps_rule("minutes count only as the teacher signs off finished work", is_earned)
  proved require kept
}

inline fn enrollment_changes_no_minutes(before: State, after: State, edit tx: Tx) {
  keeps_minutes =
    is_unchanged(before.students, after.students) or is_unchanged(before.credits, after.credits)
  kept = tx.keeps_rule("enrolling or leaving changes no minutes", keeps_minutes)
  proved require kept
}

inline fn upcoming_sessions_stay_supported(before: State, after: State, now: Minute, edit tx: Tx) {
  tx.guard_rule(
    "an upcoming session keeps what it was booked with",
    commitments.are_kept(before, after, now),
    message: "An upcoming session relies on this. Cancel it first.",
  )
}

inline fn teachers_leave_nothing_unsigned(before: State, after: State, edit tx: Tx) {
  has_signed_off = after.teachers.all_changes(before.teachers, (id, _, teacher) => {
    teacher is not none or not commitments.has_unsigned_sessions(after, id)
  })

  tx.guard_rule(
    "a teacher leaves no session unsigned",
    has_signed_off,
    message: "This teacher has sessions to sign off.",
  )
}

inline fn nobody_has_two_roles(before: State, after: State, edit tx: Tx) {
  has_one_role = all_role_changes(before, after, (id, _, _) => {
    not (after.students.has(id) and after.teachers.has(id))
  })

  tx.guard_rule(
    "nobody is both a student and a teacher",
    has_one_role,
    message: "A member can't be both a student and a teacher.",
  )
}

// A rule can't see whom a change suspends, so that route tests for a role itself.
inline fn suspended_members_get_nothing(before: State, after: State, edit tx: Tx) {
  gets_no_role =
    all_role_changes(before, after, (id, _, has_role) => not has_role or not is_suspended(tx, id))
  gets_no_session = after.sessions.all_new_values(
    before.sessions,
    row => row.booking.client,
    id => not is_suspended(tx, id),
  )

  tx.guard_rule(
    "a suspended member gets no role and no session",
    gets_no_role and gets_no_session,
    message: "This member is suspended.",
  )
}

fn is_suspended(tx: Tx, id: Str) -> Bool { tx.members.get(id)?.disabled else false }
