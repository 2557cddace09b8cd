// A booking is a session's place in the timetable. This module says which ones can stand together.
import ./spans { Minute, Span }
import ./treatment

// When a session runs, and the parts of it for which the teacher has to be at the mat.
pub data Slot { span: Span, observations: List<Span> }
  where span.end <= span.start + treatment.max_minutes
    and observations.all(observation => span.covers(observation))

pub fn Slot.is_observed_with(self, other: Slot) -> Bool {
  @observations.any(mine => other.observations.any(theirs => mine.overlaps(theirs)))
}

// The people are members' ids, and the mat is its name.
pub data Booking { client: Text, student: Text, teacher: Text, mat: Text, slot: Slot }

pub type Role = student | teacher

pub fn Booking.has(self, role: Role, person: Str) -> Bool {
  match role {
    :student => person == @student
    :teacher => person == @teacher
  }
}

// The client and the student stay on the mat for the whole session, but the teacher comes and goes.
pub fn Booking.occupies(self, person: Str) -> Bool { person == @client or person == @student }

pub fn Booking.involves(self, person: Str) -> Bool { @occupies(person) or person == @teacher }

// Two sessions at the same time may share only their teacher, and only if the observations don't
// meet.
pub fn Booking.clashes_with(self, other: Booking) -> Bool {
  @slot.span.overlaps(other.slot.span)
    and (@mat == other.mat
      or other.involves(@client)
      or other.involves(@student)
      or other.occupies(@teacher)
      or (@teacher == other.teacher and @slot.is_observed_with(other.slot)))
}

// Whether this person has to be at this booking's mat during this minute.
pub spec fn Booking.requires(self, person: Text, minute: Minute) -> Bool {
  ((person == @client or person == @student) and @slot.span.start <= minute < @slot.span.end)
    or (person == @teacher and any span in @slot.observations { span.start <= minute < span.end })
}

pub spec fn Booking.takes(self, mat: Text, minute: Minute) -> Bool {
  mat == @mat and @slot.span.start <= minute < @slot.span.end
}

// Why two sessions can't both run during this minute, whatever the teacher's limit is.
spec fn Booking.competes_with(self, other: Booking, minute: Minute) -> Bool {
  is_running = @takes(@mat, minute) and other.takes(other.mat, minute)
  is_needed_twice = [@client, @student, @teacher].any(
    person => @requires(person, minute) and other.requires(person, minute)
  )
  teaches_from_a_mat = @teacher == other.client
    or @teacher == other.student
    or other.teacher == @client
    or other.teacher == @student
  is_running and (@mat == other.mat or is_needed_twice or teaches_from_a_mat)
}

// What `clashes_with` is meant to prevent.
pub proof fn nothing_is_needed_twice(
  a: Booking,
  b: Booking,
  person: Text,
  mat: Text,
  minute: Minute,
) {
  require not a.clashes_with(b)

  claim not (a.requires(person, minute) and b.requires(person, minute))
  claim not (a.takes(mat, minute) and b.takes(mat, minute))
  claim not a.competes_with(b, minute)
}

// And it rules out nothing that would work.
pub proof fn a_clash_has_a_reason(a: Booking, b: Booking) {
  require a.clashes_with(b)

  claim any minute: Minute { a.competes_with(b, minute) }

  if not a.competes_with(b, max(a.slot.span.start, b.slot.span.start)) {
    prove every mine in a.slot.observations {
      every theirs in b.slot.observations {
        if mine.overlaps(theirs) { a.competes_with(b, max(mine.start, theirs.start)) }
      }
    }
  }
}

// How many sessions the teacher is supervising during this minute.
pub fn load(booked: [Booking], teacher: Str, minute: Minute) -> Size {
  claim result == booked.count(
    one => one.teacher == teacher and one.slot.span.start <= minute < one.slot.span.end
  )

  booked.count(booking => booking.teacher == teacher and booking.slot.span.has(minute))
}

// The load only rises when a session starts.
pub proof fn load_peaks_at_a_start(booked: [Booking], teacher: Text, span: Span, limit: Int) {
  claim (any minute in span.start..span.end { load(booked, teacher, minute) >= limit })
    == (load(booked, teacher, span.start) >= limit or any one in booked {
      one.teacher == teacher
        and span.has(one.slot.span.start)
        and load(booked, teacher, one.slot.span.start) >= limit
    })
}
