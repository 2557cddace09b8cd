// Hands an absent person's sessions to stand-ins, whom the planner chooses as it would for a
// booking.
import error
import json { Json }
import ./booking { Booking }
import ./commitments
import ./eligibility
import ./ledger { Ledger }
import ./planner { Plan, School }
import ./roster
import ./scheduling
import ./session { Session }
import ./spans { Minute, Span }
import ./state { State }

pub type Outcome = handed_over | canceled

// All that the absent person is told of a session, since it may no longer be theirs to see.
pub data Settled { id: Text, start: Moment, outcome: Outcome }
pub Settled is Json

// Settles each session that the absence affects, earliest first. It has to be stored already, so
// that its person isn't chosen again.
pub fn settle_all(
  edit state: State,
  person: Str,
  absent: Span,
  or_cancel: Bool,
  now: Minute,
) -> List<Settled> {
  claim if succeeds { only_moves_sessions(old state, state) }

  // Each affected session gets a stand-in, or with `or_cancel` is canceled. No other one changes.
  claim if succeeds {
    every id: Text {
      if (old state).sessions.row(id) is some(was) and was.is_affected(person, absent, now) {
        is_settled(state, id, was, person, or_cancel)
      } else {
        state.sessions.row(id) == (old state).sessions.row(id)
      }
    }
  }

  var settled = List<Settled>(), known = ledger.empty()
  affected = state.affected_by(person, absent, now)
  for done, id in affected {
    // Each turn leaves the timetable workable, and the ledger up to date for the next.
    invariant only_moves_sessions(old state, state) and known.is_true_of(state)
    invariant every key: Text {
      if affected[..done].has(key) and (old state).sessions.row(key) is some(was) {
        is_settled(state, key, was, person, or_cancel)
      } else {
        state.sessions.row(key) == (old state).sessions.row(key)
      }
    }

    was = state.sessions.get(id) else panic("sessions are never removed")
    start = spans.moment(was.start())
    spec before = state

    // It's canceled for the search, or it would be in its own way.
    set_aside(edit state, edit known, id, was)
    proof moves_add_up(old state, before, state)

    spec between = state
    is_handed_over = hand_over(edit state, edit known, id, was, person, now)

    // The hand-over is a second move, which adds to the first in the same way.
    proof moves_add_up(old state, between, state)
    if not is_handed_over and not or_cancel {
      fail error.conflict("nobody can stand in for the session at {start}", code: "no_stand_in")
    }

    settled.push(Settled {
      id,
      start,
      outcome: if is_handed_over { :handed_over } else { :canceled },
    })
  }

  settled
}

spec fn is_settled(state: State, id: Text, was: Session, person: Text, or_cancel: Bool) -> Bool {
  new = state.sessions.row(id) else return false
  (or_cancel and new == Session { ..was, status: :canceled, is_canceled_by_school: true })
    or (new == Session { ..was, booking: new.booking }
      and eligibility.replaces_only(person, was.booking, new.booking)
      and not state.is_absent(new.booking.student, new.booking.slot.span)
      and not state.is_absent(new.booking.teacher, new.booking.slot.span))
}

// Only sessions have changed, and in a way that keeps the timetable workable.
spec fn only_moves_sessions(before: State, after: State) -> Bool {
  identical(after, State { ..before, sessions: after.sessions })
    and after.comes_from(before)
    and commitments.adds_only_supported(before, after)
    and if before.has_no_clash() { after.has_no_clash() } else { true }
}

proof fn moves_add_up(first: State, second: State, third: State) {
  require only_moves_sessions(first, second), only_moves_sessions(second, third)
  claim only_moves_sessions(first, third)

  commitments.load_rises_only_within_limit(second, third)
}

fn set_aside(edit state: State, edit known: Ledger, id: Str, was: Session) {
  proved require state.sessions.row(id) == was and was.status is :booked and known.is_true_of(state)
  claim only_moves_sessions(old state, state) and known.is_true_of(state)
  claim state.sessions.row(id) == was.canceled_by_school()
    and state.sessions.differs_only_at((old state).sessions, id)

  spec before = state
  known.forget(was.booking.student)
  state.sessions.put(id, was.canceled_by_school())
  proof known.outlasts(before, state, id)
}

// Books a session that was set aside again, with a stand-in. Returns false if there's none.
fn hand_over(
  edit state: State,
  edit known: Ledger,
  id: Str,
  was: Session,
  person: Str,
  now: Minute,
) -> Bool {
  proved require state.sessions.row(id) == was.canceled_by_school()
    and was.status is :booked
    and known.is_true_of(state)
  claim only_moves_sessions(old state, state) and known.is_true_of(state)
  claim state.sessions.differs_only_at((old state).sessions, id)
  claim if result { is_settled(state, id, was, person, false) } else { identical(state, old state) }

  // It goes to someone who could stand in.
  claim if result and (old state).has_true_totals() {
    state.sessions.row(id) is some(new)
      and eligibility.could_stand_in(old state, was, person, new.booking, now)
  }

  // If anyone could, it's handed over, and no such student outranks the one who has it.
  claim every other: Booking {
    if (old state).has_true_totals()
        and eligibility.could_stand_in(old state, was, person, other, now) {
      result
        and state.sessions.row(id) is some(new)
        and not eligibility.outranks(
          old state,
          other.student,
          new.booking.student,
          was.portions,
          now,
        )
    }
  }

  if person != was.booking.teacher { known.add_missing(state) }
  booking = with_stand_in(state, known, was, person, now) else return false

  spec before = state
  spec chosen = booking
  known.forget(booking.student)
  state.sessions.put(id, Session { ..was, booking })
  proof known.outlasts(before, state, id)
  proof commitments.one_more_is_supported(before, state, id, chosen)
  true
}

// Plans the session again, in a school that has no choice but of who replaces this person.
fn with_stand_in(state: State, known: Ledger, was: Session, person: Str, now: Minute) -> Booking? {
  proved require known.is_true_of(state)
  claim if result is some(new) {
    eligibility.replaces_only(person, was.booking, new)
      and eligibility.has_room(state, new)
      and (eligibility.could_stand_in(state, was, person, new, now) or not state.has_true_totals())
  }

  claim every other: Booking {
    if state.has_true_totals() and eligibility.could_stand_in(state, was, person, other, now) {
      result is some(new)
        and not eligibility.outranks(state, other.student, new.student, was.portions, now)
    }
  }

  Booking { client, student, teacher, mat, slot } = was.booking
  if not state.mats.has(mat) { return none }
  (students, teachers) = if person == teacher {
    (roster.only_student(state, student, slot.span), roster.supervisors(state, slot.span))
  } else {
    (
      roster.candidates(state, known, was.portions, slot.span, now),
      roster.supervisors(state, slot.span).filter(one => one.id == teacher),
    )
  }

  school = School { students, teachers, mats: [mat] }
  booked = state.bookings_overlapping(slot.span)
  best = planner.plan(school, booked, client, [slot])
  prove if best is some(plan) { eligibility.has_room(state, plan.booking(client)) } by {
    if best is some(plan) {
      scheduling.same_room(state, school, booked, slot.span, client, plan)
    }
  }

  prove every other: Booking {
    if state.has_true_totals() and eligibility.could_stand_in(state, was, person, other, now) {
      best is some(plan)
        and not eligibility.outranks(state, other.student, plan.student.id, was.portions, now)
    }
  } by {
    if school.students.first_where(one => one.id == other.student) is some(candidate)
        and school.teachers.first_where(one => one.id == other.teacher) is some(supervisor) {
      way = Plan { slot, student: candidate, teacher: supervisor, mat }
      scheduling.same_room(state, school, booked, slot.span, client, way)
    }
  }

  (try best).booking(client)
}
