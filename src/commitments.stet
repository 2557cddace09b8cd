// What a session relies on once it's booked, which later changes to the school mustn't take away.
part commitments_specs

import ./booking { Booking }
import ./changes { changed_keys }
import ./spans { Minute }
import ./state { State }
import ./teacher_limit
import ./totals
import ./treatment
import ./session { Session }

// Whether the school has the booking's mat, and its student and teacher can both take it.
pub fn is_supported(state: State, booked: Booking) -> Bool {
  claim result == state.supports(booked, 0)

  has_mat_and_people(state, booked)
    and not teacher_limit.is_exceeded_in(state, booked.teacher, booked.slot.span)
}

// The same without the teacher's limit, so it reads no other session.
fn has_mat_and_people(state: State, booked: Booking) -> Bool {
  span = booked.slot.span
  student = state.students.get(booked.student) else return false
  state.teachers.has(booked.teacher)
    and state.mats.has(booked.mat)
    and span.end <= student.graduates_at
    and state.available(booked.student).any(free => free.covers(span))
    and state.available(booked.teacher).any(free => free.covers(span))
}

// Whether each session that this change adds is supported.
pub fn are_new_ones_supported(before: State, after: State) -> Bool {
  claim if after.comes_from(before) { result == adds_only_supported(before, after) }

  changed_keys(before.sessions, after.sessions).all(id => {
    found = after.sessions.get(id) else return true
    is_old = before.sessions.get(id) is some(was)
      and was.booking == found.booking
      and (was.status is :booked or was.status == found.status)
    is_old or is_supported(after, found.booking)
  })
}

// Whether each upcoming session that this change touches is still supported.
pub fn are_kept(before: State, after: State, now: Minute) -> Bool {
  // It's enough to look at those, and it refuses no change that leaves every session supported.
  claim if after.comes_from(before)
      and all_are_supported(before, now)
      and adds_only_supported(before, after) {
    result == all_are_supported(after, now)
  }

  teachers = changed_keys(before.teachers, after.teachers)
  people = changed_keys(before.students, after.students)
    + teachers
    + changed_keys(before.availability, after.availability)
  mats = changed_keys(before.mats, after.mats)
  prove if adds_only_supported(before, after) {
    every teacher: Text {
      every minute: Minute { is_lower_or_allowed(before, after, teacher, minute) }
    }
  } by {
    load_rises_only_within_limit(before, after)
  }

  people.all(id => upcoming_have_mat_and_people(after, id, now))
    and teachers.all(id => not teacher_limit.is_exceeded_in_upcoming(after, id, now))
    and mats.all(name => after.mats.has(name) or not is_mat_booked(after, name, now))
}

// Whether each upcoming session that this person gives or teaches has its mat and people.
fn upcoming_have_mat_and_people(state: State, person: Str, now: Minute) -> Bool {
  claim result == every id: Text {
    if state.sessions.row(id) is some(found)
        and found.is_upcoming(now)
        and (found.booking.student == person or found.booking.teacher == person) {
      has_mat_and_people(state, found.booking)
    }
  }

  state.upcoming_sessions(:student, person, now)
      .all((_, found) => has_mat_and_people(state, found.booking))
    and state.upcoming_sessions(:teacher, person, now)
      .all((_, found) => has_mat_and_people(state, found.booking))
}

fn is_mat_booked(state: State, mat: Str, now: Minute) -> Bool {
  claim result == any id: Text {
    state.sessions.row(id) is some(found) and found.is_upcoming(now) and found.booking.mat == mat
  }

  for row in state.sessions.all_by(it => it.timetable).after(now - treatment.max_minutes) {
    if row.value().booking.mat == mat and row.value().is_upcoming(now) { return true }
  }

  false
}

// Nobody else can sign these off, so their students would lose the minutes if the teacher left.
pub fn has_unsigned_sessions(state: State, teacher: Str) -> Bool {
  claim result == any id: Text {
    state.sessions.row(id) is some(found)
      and found.status is :booked
      and found.booking.teacher == teacher
  }

  for row in state.sessions.all_by(it => it.teaching).under(teacher) {
    if row.value().status is :booked { return true }
  }

  false
}
