// The terms that the claims in commitments.stet use, and the lemmas about them.
part of commitments

pub spec fn all_are_supported(state: State, now: Minute) -> Bool {
  every id: Text {
    if state.sessions.row(id) is some(found) and found.is_upcoming(now) {
      state.supports(found.booking, 0)
    }
  }
}

pub proof fn new_school_supports_all(now: Minute) { claim all_are_supported(State {}, now) }

pub proof fn time_undercuts_nothing(state: State, now: Minute, later: Minute) {
  claim if all_are_supported(state, now) and now <= later { all_are_supported(state, later) }
}

// Each session is supported, or else was there before and hasn't come back from a cancellation.
pub spec fn adds_only_supported(before: State, after: State) -> Bool {
  every id: Text {
    if after.sessions.row(id) is some(found) {
      after.supports(found.booking, 0)
        or (before.sessions.row(id) is some(was)
          and was.booking == found.booking
          and (was.status is :booked or was.status == found.status))
    }
  }
}

// A booking for which the school had room is supported once it's stored.
pub proof fn one_more_is_supported(before: State, after: State, id: Text, new: Booking) {
  require before.supports(new, 1), identical(after, State { ..before, sessions: after.sessions })
  require after.sessions.differs_only_at(before.sessions, id)
  claim after.supports(new, 0)

  prove every minute: Minute {
    after.load(new.teacher, minute) <= before.load(new.teacher, minute) + 1
  } by {
    totals.at_most(
      after.sessions.contents().without(id),
      before.sessions.contents(),
      found => found.load_on(new.teacher, minute),
    )
  }
}

spec fn is_lower_or_allowed(before: State, after: State, teacher: Text, minute: Minute) -> Bool {
  load = after.load(teacher, minute)
  load <= before.load(teacher, minute)
    or (after.teachers.row(teacher) is some(row) and load <= row.max_students)
}

pub proof fn load_rises_only_within_limit(before: State, after: State) {
  require adds_only_supported(before, after)
  claim every teacher: Text {
    every minute: Minute { is_lower_or_allowed(before, after, teacher, minute) }
  } by {
    if not any id: Text {
      after.sessions.row(id) is some(found)
        and found.load_on(teacher, minute) > 0
        and after.supports(found.booking, 0)
    } {
      totals.at_most(
        after.sessions.contents(),
        before.sessions.contents(),
        found => found.load_on(teacher, minute),
      )
    }
  }
}
