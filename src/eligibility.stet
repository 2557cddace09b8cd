// What SPEC.md and NOTES.md say about who gets a session, in terms of the stored rows. Only claims
// use this, and the code that books a session is in scheduling.stet and planner.stet.
import ./booking { Booking }
import ./session { Session }
import ./spans { Minute }
import ./state { State }
import ./treatment { Portion }

// Whether the school could add this booking to all that it has.
pub spec fn has_room(state: State, new: Booking) -> Bool {
  state.supports(new, 1)
    and not state.is_absent(new.student, new.slot.span)
    and not state.is_absent(new.teacher, new.slot.span)
    and new.student != new.client
    and new.teacher != new.client
    and every id: Text {
      if state.booking_at(id) is some(other) { not new.clashes_with(other) }
    }
}

// Whether they still need one of the portions' techniques. Their sessions don't come into it.
pub spec fn needs_practice(state: State, student: Text, portions: [Portion], now: Minute) -> Bool {
  days_left(state, student, now) > 0 and any portion in portions {
    state.techniques.row(portion.technique) is not none
      and state.remaining(student, portion.technique) > 0
  }
}

// Whether their pending minutes reach what remains in each of the portions' techniques.
pub spec fn is_covered(state: State, student: Text, portions: [Portion]) -> Bool {
  every portion in portions {
    state.techniques.row(portion.technique) is none
      or state.pending_minutes(student, portion.technique)
        >= state.remaining(student, portion.technique)
  }
}

// Whether the booking's student could take it, if nobody outranks them.
pub spec fn could_take(state: State, new: Booking, portions: [Portion], now: Minute) -> Bool {
  has_room(state, new) and needs_practice(state, new.student, portions, now)
}

// Whether the two bookings differ at most in who has this person's place.
pub spec fn replaces_only(person: Text, was: Booking, new: Booking) -> Bool {
  if person == was.teacher {
    new == Booking { ..was, teacher: new.teacher }
  } else {
    new == Booking { ..was, student: new.student }
  }
}

// Whether the session could be held this way without this person, once it's out of the timetable.
pub spec fn could_stand_in(
  state: State,
  was: Session,
  person: Text,
  new: Booking,
  now: Minute,
) -> Bool {
  replaces_only(person, was.booking, new)
    and has_room(state, new)
    and (person == was.booking.teacher or needs_practice(state, new.student, was.portions, now))
}

// A technique counts once, however many of the portions are in it.
pub spec fn minutes_needed(state: State, student: Text, portions: [Portion]) -> Int {
  state.techniques.entries()
    .filter(((name, _)) => portions.any(portion => portion.technique == name))
    .sum(((name, _)) => state.remaining(student, name))
}

pub spec fn days_left(state: State, student: Text, now: Minute) -> Int {
  enrolled = state.students.row(student) else return 0
  (enrolled.graduates_at - now).ceil_div(24 * 60)
}

// Whether the first student needs more minutes a day than the second.
pub spec fn is_needier(
  state: State,
  first: Text,
  second: Text,
  portions: [Portion],
  now: Minute,
) -> Bool {
  minutes_needed(state, first, portions) * days_left(state, second, now)
    > minutes_needed(state, second, portions) * days_left(state, first, now)
}

// An uncovered student comes before a covered one. Otherwise the needier one comes first.
pub spec fn outranks(
  state: State,
  first: Text,
  second: Text,
  portions: [Portion],
  now: Minute,
) -> Bool {
  if is_covered(state, first, portions) == is_covered(state, second, portions) {
    is_needier(state, first, second, portions, now)
  } else {
    is_covered(state, second, portions)
  }
}
