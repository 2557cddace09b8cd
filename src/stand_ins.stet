// Hands an absent person's sessions to stand-ins, whom the planner chooses as it would for a
// booking.
import error
import json { Json }
import ./booking { Booking }
import ./ledger { Ledger }
import ./planner { School }
import ./roster
import ./session { Session }
import ./spans { Minute, Span }
import ./state { State }

pub type Outcome = handed_over | canceled

// All that the absent person is told of a session, since it may no longer be theirs to see.
pub data Settled { id: Text, start: Moment, outcome: Outcome }
pub Settled is Json

// Settles each session that the absence affects, earliest first. It has to be stored already, so
// that its person isn't chosen again.
pub fn settle_all(
  edit state: State,
  person: Str,
  absent: Span,
  or_cancel: Bool,
  now: Minute,
) -> List<Settled> {
  var settled = List<Settled>(), known = ledger.empty()
  for id in state.affected_by(person, absent, now) {
    was = state.sessions.get(id) else panic("sessions are never removed")
    (start, outcome) =
      (spans.moment(was.start()), settle(edit state, edit known, id, was, person, now))
    if outcome is :canceled and not or_cancel {
      fail error.conflict("nobody can stand in for the session at {start}", code: "no_stand_in")
    }

    settled.push(Settled { id, start, outcome })
  }

  settled
}

fn settle(
  edit state: State,
  edit known: Ledger,
  id: Str,
  was: Session,
  person: Str,
  now: Minute,
) -> Outcome {
  // It's canceled for the search, or it would be in its own way.
  state.sessions.put(id, Session { ..was, status: :canceled })
  known.forget(was.booking.student)
  if person != was.booking.teacher { known.add_missing(state) }

  booking = with_stand_in(state, known, was, person, now) else return :canceled
  state.sessions.put(id, Session { ..was, booking })
  known.forget(booking.student)
  :handed_over
}

// Plans the session again, in a school that has no choice but of who replaces this person.
fn with_stand_in(state: State, known: Ledger, was: Session, person: Str, now: Minute) -> Booking? {
  Booking { client, student, teacher, mat, slot } = was.booking
  if not state.mats.has(mat) { return none }
  (students, teachers) = if person == teacher {
    (roster.only_student(state, student, slot.span), roster.supervisors(state, slot.span))
  } else {
    (
      roster.candidates(state, known, was.portions, slot.span, now),
      roster.supervisors(state, slot.span).filter(one => one.id == teacher),
    )
  }

  school = School { students, teachers, mats: [mat] }
  (try planner.plan(school, state.booked_near(slot.span), client, [slot])).booking(client)
}
