// What a session relies on once it's booked, which later changes to the school mustn't take away.
import ./booking { Booking }
import ./spans { Minute }
import ./state { State }
import ./totals
import ./treatment

// Whether the school has the booking's mat, and its student and teacher can both take it.
pub fn is_supported(state: State, booked: Booking) -> Bool {
  claim result == state.supports(booked, 0)

  span = booked.slot.span
  student = state.students.get(booked.student) else return false
  teacher = state.teachers.get(booked.teacher) else return false
  state.mats.has(booked.mat)
    and span.end <= student.graduates_at
    and state.available(booked.student).any(free => free.covers(span))
    and state.available(booked.teacher).any(free => free.covers(span))
    and not booking.load_exceeds(
      teachers_bookings(state, booked),
      booked.teacher,
      span,
      teacher.max_students,
    )
}

// Has every booking of the same teacher that overlaps this one.
fn teachers_bookings(state: State, booked: Booking) -> List<Booking> {
  claim every minute in booked.slot.span.start..booked.slot.span.end {
    booking.load(result, booked.teacher, minute) == state.load(booked.teacher, minute)
  }

  (teacher, span) = (booked.teacher, booked.slot.span)
  recent =
    state.sessions.all_by(it => it.teaching).after((teacher, span.start - treatment.max_minutes))
  prove every id: Text {
    if state.booking_at(id) is some(other)
        and other.teacher == teacher
        and other.slot.span.end > span.start {
      recent.plan.rows.has(id)
    }
  }

  walk = recent.before((teacher, span.end))
  prove every id: Text {
    if state.booking_at(id) is some(other)
        and other.teacher == teacher
        and other.slot.span.overlaps(span) {
      walk.plan.rows.has(id)
    }
  }

  near = walk.to_map()
  prove every minute in span.start..span.end {
    near.entry_list().sum(entry => entry.value.load_on(teacher, minute))
      == state.load(teacher, minute)
  } by {
    totals.misses_nothing(near, state.sessions.contents(), found => found.load_on(teacher, minute))
  }

  near.values().filter(found => found.status is not :canceled).map(found => found.booking)
}

// Whether each upcoming session that this change touches is still supported.
pub fn are_kept(before: State, after: State, now: Minute) -> Bool {
  after.students.all_changes(before.students, (id, _, _) => are_kept_for(after, id, now))
    and after.teachers.all_changes(before.teachers, (id, _, _) => are_kept_for(after, id, now))
    and after.availability.all_changes(
      before.availability,
      (id, _, _) => are_kept_for(after, id, now),
    )
    and after.mats.all_changes(
      before.mats,
      (name, _, mat) => mat is not none or not is_mat_booked(after, name, now),
    )
}

fn are_kept_for(state: State, person: Str, now: Minute) -> Bool {
  claim result == every id: Text {
    if state.sessions.row(id) is some(found)
        and found.is_upcoming(now)
        and (found.booking.student == person or found.booking.teacher == person) {
      state.supports(found.booking, 0)
    }
  }

  state.upcoming_practice(person, now).all((_, found) => is_supported(state, found.booking))
    and state.upcoming_teaching(person, now).all((_, found) => is_supported(state, found.booking))
}

fn is_mat_booked(state: State, mat: Str, now: Minute) -> Bool {
  claim result == any id: Text {
    state.sessions.row(id) is some(found) and found.is_upcoming(now) and found.booking.mat == mat
  }

  for row in state.sessions.all_by(it => it.timetable).after(now - treatment.max_minutes) {
    if row.value().booking.mat == mat and row.value().is_upcoming(now) { return true }
  }

  false
}

// Nobody else can sign these off, so their students would lose the minutes if the teacher left.
pub fn has_unsigned_sessions(state: State, teacher: Str) -> Bool {
  claim result == any id: Text {
    state.sessions.row(id) is some(found)
      and found.status is :booked
      and found.booking.teacher == teacher
  }

  for row in state.sessions.all_by(it => it.teaching).under(teacher) {
    if row.value().status is :booked { return true }
  }

  false
}
