// The bookings around a client's window, grouped by person and by mat. The planner asks about
// everyone at every start, so each question reads only the bookings of the one that it's about.
import ./booking { Booking, Slot }
import ./spans { Minute, Span }

// How many sessions a teacher has in the minute that one of them starts.
data Rise { teacher: Text, start: Minute, load: Size }

pub type Timetable {
  pub readonly booked: List<Booking>,
  by_mat: Map<Text, List<Booking>>,
  by_client: Map<Text, List<Booking>>,
  by_student: Map<Text, List<Booking>>,
  by_teacher: Map<Text, List<Booking>>,
  rises: Map<Text, List<Rise>>,  // by teacher
}
  claim every key: Text {
    group(@by_mat, key) == @booked.filter(one => one.mat == key)
      and group(@by_client, key) == @booked.filter(one => one.client == key)
      and group(@by_student, key) == @booked.filter(one => one.student == key)
      and group(@by_teacher, key) == @booked.filter(one => one.teacher == key)
  }

  claim every teacher: Text {
    every rise in group(@rises, teacher) { rise.load == booking.load(@booked, teacher, rise.start) }
  }

  claim every one in @booked {
    group(@rises, one.teacher).any(rise => rise.start == one.slot.span.start)
  }

fn group<T>(groups: Map<Text, List<T>>, key: Str) -> [T] {
  if groups.get(key) is some(items) { items } else { [] }
}

fn rise_at(one: Booking, taught: [Booking]) -> Rise {
  (teacher, start) = (one.teacher, one.slot.span.start)
  Rise { teacher, start, load: booking.load(taught, teacher, start) }
}

pub fn of(booked: [Booking]) -> Timetable {
  claim result.booked == booked

  by_teacher = booked.group_by(one => one.teacher)
  rises = booked.map(one => rise_at(one, group(by_teacher, one.teacher)))
  prove every teacher: Text {
    every minute: Minute {
      booking.load(group(by_teacher, teacher), teacher, minute)
        == booking.load(booked, teacher, minute)
    }
  }

  prove every rise in rises { rise.load == booking.load(booked, rise.teacher, rise.start) }

  Timetable {
    booked,
    by_mat: booked.group_by(one => one.mat),
    by_client: booked.group_by(one => one.client),
    by_student: booked.group_by(one => one.student),
    by_teacher,
    rises: rises.group_by(rise => rise.teacher),
  }
}

fn any_during(booked: [Booking], span: Span) -> Bool {
  booked.any(one => one.slot.span.overlaps(span))
}

pub fn Timetable.is_mat_taken(self, mat: Str, span: Span) -> Bool {
  claim result == @booked.any(one => one.mat == mat and one.slot.span.overlaps(span))

  any_during(group(@by_mat, mat), span)
}

// Whether they're a client or a student at any time in the span.
pub fn Timetable.occupies(self, person: Str, span: Span) -> Bool {
  claim result == @booked.any(one => one.occupies(person) and one.slot.span.overlaps(span))

  any_during(group(@by_student, person), span) or any_during(group(@by_client, person), span)
}

pub fn Timetable.involves(self, person: Str, span: Span) -> Bool {
  claim result == @booked.any(one => one.involves(person) and one.slot.span.overlaps(span))

  @occupies(person, span) or any_during(group(@by_teacher, person), span)
}

// Whether the teacher is at another mat when the slot needs them.
pub fn Timetable.is_observing(self, teacher: Str, slot: Slot) -> Bool {
  claim result == @booked.any(
    one => one.teacher == teacher
      and one.slot.span.overlaps(slot.span)
      and slot.is_observed_with(one.slot)
  )

  group(@by_teacher, teacher)
    .any(one => one.slot.span.overlaps(slot.span) and slot.is_observed_with(one.slot))
}

// Whether the teacher has `limit` sessions or more at any time in the span.
pub fn Timetable.is_full(self, teacher: Str, span: Span, limit: Int) -> Bool {
  claim result
    == any minute in span.start..span.end { booking.load(@booked, teacher, minute) >= limit }

  proof booking.load_peaks_at_a_start(@booked, teacher, span, limit)
  booking.load(group(@by_teacher, teacher), teacher, span.start) >= limit
    or group(@rises, teacher).any(rise => span.has(rise.start) and rise.load >= limit)
}
