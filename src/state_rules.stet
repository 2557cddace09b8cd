// The rules that every change to the tables has to pass. state.tests breaks each one on purpose.
part of state

// Whether the session hasn't started, and only differs in having someone else for an absent person.
pub fn State.is_hand_over(self, was: Session, new: Session, now: Minute) -> Bool {
  (before, after) = (was.booking, new.booking)
  has_new_teacher = after == Booking { ..before, teacher: after.teacher }
    and @is_absent(before.teacher, before.slot.span)
  has_new_student = after == Booking { ..before, student: after.student }
    and @is_absent(before.student, before.slot.span)
  now < was.start()
    and new == Session { ..was, booking: after }
    and (has_new_teacher or has_new_student)
}

fn is_suspended(tx: Tx, id: Str) -> Bool { tx.members.get(id)?.disabled else false }

pub State is saved_state.Stored {
  keeps_members = true

  fn rules(before: State, after: State, edit tx: Tx) {
    // A change that these rules let through leaves every upcoming session its mat, its student and
    // its teacher, and the teacher within their limit.
    claim if tx.broken_rule is none
        and after.comes_from(before)
        and commitments.all_are_supported(before, spans.minute_of(tx.now)) {
      commitments.all_are_supported(after, spans.minute_of(tx.now))
    }

    // A new table won't compile until it's listed here.
    State {
      techniques,
      treatments,
      mats,
      students,
      teachers,
      availability,
      absences,
      sessions,
      credits,
    } = after

    (is_admin, now) = (access.is_admin(tx.role), spans.minute_of(tx.now))

    is_same_school = techniques.all_changes(before.techniques, (_, _, _) => false)
      and treatments.all_changes(before.treatments, (_, _, _) => false)
      and mats.all_changes(before.mats, (_, _, _) => false)
      and students.all_changes(before.students, (_, _, _) => false)
      and teachers.all_changes(before.teachers, (_, _, _) => false)
    tx.guard_rule("only the admin sets up the school", is_same_school or is_admin)

    only_own_times = availability.all_changes(before.availability, (id, _, _) => id == tx.user_id)
    tx.guard_rule("people set only their own availability", only_own_times or is_admin)

    only_own_absences = absences.all_changes(before.absences, (id, _, _) => id == tx.user_id)
    tx.guard_rule("people record only their own absences", only_own_absences or is_admin)

    starts_afresh = students.all_changes(before.students, (id, was, new) => {
      was is not none or new is none or not (availability.has(id) or absences.has(id))
    })
      and teachers.all_changes(before.teachers, (id, was, new) => {
        was is not none or new is none or not (availability.has(id) or absences.has(id))
      })

    kept_afresh =
      tx.keeps_rule("a new student or teacher has no availability or absences", starts_afresh)
    proved require kept_afresh

    // A booking clashes with itself, so that's the one that's allowed.
    no_clash = sessions.all_new_values(
      before.sessions,
      row => row.booking,
      new => {
        after.bookings_overlapping(new.slot.span).count(other => new.clashes_with(other)) == 1
      },
    )

    tx.guard_rule("no mat or person is needed twice at once", no_clash)

    is_present = sessions.all_new_values(
      before.sessions,
      row => row.booking,
      new => not after.is_absent(new.student, new.slot.span)
        and not after.is_absent(new.teacher, new.slot.span),
    )
      and absences.all_changes(before.absences, (id, _, _) => {
        earlier = before.absences_of(id)
        after.absences_of(id).all(
          absence => earlier.has(absence) or after.affected_by(id, absence.span, now).is_empty()
        )
      })

    tx.guard_rule("nobody gives a session during their absence", is_present)

    // The tests that break a rule on purpose skip this.
    if not tx.skips_proof {
      proved require if before.has_no_clash() { after.has_no_clash() }
      proved require if before.credits_match_sessions() { after.credits_match_sessions() }
      proved require after.honors_absences(before, now)
      proved require after.comes_from(before)  // so the claim above covers every route
    }

    is_supported = commitments.are_new_ones_supported(before, after)
    kept_supported = tx.keeps_rule(
      "a new session has a mat, a student and a teacher who can take it",
      is_supported,
    )
    proved require kept_supported

    is_as_booked = sessions.all_changes(before.sessions, (_, old_row, new_row) => {
      was = old_row else return new_row?.status == :booked
      new_row is some(new)
        and (new == Session { ..was, status: new.status }
          or new == was.canceled_by_school()
          or after.is_hand_over(was, new, now))
        and was.status is :booked
    })

    kept_as_booked =
      tx.keeps_rule("a session stays as it was booked, and ends only once", is_as_booked)
    proved require kept_as_booked

    may_end = sessions.all_changes(before.sessions, (_, _, new_row) => {
      new = new_row else return true
      match new.status {
        :booked => true
        :canceled => access.may_cancel(new, tx.user_id, tx.role, now)
        :signed_off => access.may_sign_off(before, new, tx.user_id)
      }
    })

    kept_may_end =
      tx.keeps_rule("a session is canceled or signed off only by those who may", may_end)
    proved require kept_may_end

    spares_client = sessions.all_changes(before.sessions, (_, _, new_row) => {
      new = new_row else return true
      new.status is not :canceled or new.is_canceled_by_school or new.booking.client == tx.user_id
    })

    kept_client_spared =
      tx.keeps_rule("only a client's own cancellation counts against them", spares_client)
    proved require kept_client_spared

    is_earned = credits.all_changes(before.credits, ((session_id, index), _, new_row) => {
      credit = new_row else return false
      signed = sessions.get(session_id) else return false
      portion = signed.portions.get(index) else return false
      signed.status is :signed_off
        and signed.booking.teacher == tx.user_id
        and signed.booking.slot.span.end <= now
        and credit.student == signed.booking.student
        and credit.technique == portion.technique
        and credit.minutes <= portion.minutes
    })

    kept_earned =
      tx.keeps_rule("minutes count only as the teacher signs off finished work", is_earned)
    proved require kept_earned

    keeps_minutes = students.all_changes(before.students, (_, _, _) => false)
      or credits.all_changes(before.credits, (_, _, _) => false)
    kept_minutes = tx.keeps_rule("enrolling or leaving changes no minutes", keeps_minutes)
    proved require kept_minutes

    // A request may break the rest, and gets 409 with the rule's message.
    tx.guard_rule(
      "an upcoming session keeps what it was booked with",
      commitments.are_kept(before, after, now),
      message: "An upcoming session relies on this. Cancel it first.",
    )

    has_signed_off = teachers.all_changes(before.teachers, (id, _, teacher) => {
      teacher is not none or not commitments.has_unsigned_sessions(after, id)
    })

    tx.guard_rule(
      "a teacher leaves no session unsigned",
      has_signed_off,
      message: "This teacher has sessions to sign off.",
    )

    has_one_role = students.all_changes(
      before.students,
      (id, _, _) => not (students.has(id) and teachers.has(id)),
    )
      and teachers.all_changes(
        before.teachers,
        (id, _, _) => not (students.has(id) and teachers.has(id)),
      )
    tx.guard_rule(
      "nobody is both a student and a teacher",
      has_one_role,
      message: "A member can't be both a student and a teacher.",
    )

    // These rules can't see whom a change suspends, so that route tests for a role itself.
    is_active = students.all_changes(
      before.students,
      (id, _, new) => new is none or not is_suspended(tx, id),
    )
      and teachers.all_changes(
        before.teachers,
        (id, _, new) => new is none or not is_suspended(tx, id),
      )
      and sessions.all_new_values(
        before.sessions,
        row => row.booking.client,
        id => not is_suspended(tx, id),
      )
    tx.guard_rule(
      "a suspended member gets no role and no session",
      is_active,
      message: "This member is suspended.",
    )
  }
}
