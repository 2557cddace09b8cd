// Chooses a session's start, student, teacher and mat. It works on plain values, and saves nothing.
import ./booking { Booking, Slot }
import ./need { Need }
import ./spans { Minute, Span }

// A student who needs the treatment's techniques.
pub data Candidate { id: Text, need: Need, graduates_at: Minute, available: List<Span> }

pub data Supervisor { id: Text, max_students: Int, available: List<Span> }

// Each list is in order of preference, which only settles ties.
pub data School { students: List<Candidate>, teachers: List<Supervisor>, mats: List<Text> }

pub data Plan { slot: Slot, student: Candidate, teacher: Supervisor, mat: Text }

pub fn Plan.booking(self, client: Str) -> Booking {
  Booking { client, student: @student.id, teacher: @teacher.id, mat: @mat, slot: @slot }
}

// Whether the school could hold the session this way, beside those that are booked.
pub spec fn Plan.is_possible(self, school: School, booked: [Booking], client: Str) -> Bool {
  span = @slot.span
  new = Booking { client, student: @student.id, teacher: @teacher.id, mat: @mat, slot: @slot }
  school.students.has(@student)
    and school.teachers.has(@teacher)
    and school.mats.has(@mat)
    and @student.id != client
    and @teacher.id != client
    and span.end <= @student.graduates_at
    and @student.available.any(free => free.covers(span))
    and @teacher.available.any(free => free.covers(span))
    and booked.all(other => not new.clashes_with(other))
    and every minute in span.start..span.end {
      booking.load(booked, @teacher.id, minute) < @teacher.max_students
    }
}

// Gives the session to the neediest student who can take it in any of the slots, in the first slot
// that has a student so needy. `booked` has to hold every booking that overlaps a slot.
pub fn plan(school: School, booked: [Booking], client: Str, slots: [Slot]) -> Plan? {
  claim if result is some(chosen) {
    slots.has(chosen.slot) and chosen.is_possible(school, booked, client)
  }

  // If there's any way to hold the session, one is found, and no other has a needier student.
  claim every other: Plan {
    if slots.has(other.slot) and other.is_possible(school, booked, client) {
      result is some(chosen) and not other.student.need.exceeds(chosen.student.need)
    }
  }

  var best: Plan? = none
  for slot in slots {
    found = plan_slot(school, booked, client, slot) else continue
    if best is some(so_far) and not found.student.need.exceeds(so_far.student.need) { continue }
    best = found
  }

  best
}

fn plan_slot(school: School, booked: [Booking], client: Str, slot: Slot) -> Plan? {
  claim if result is some(chosen) {
    chosen.slot == slot and chosen.is_possible(school, booked, client)
  }

  claim every other: Plan {
    if other.slot == slot and other.is_possible(school, booked, client) {
      result is some(chosen) and not other.student.need.exceeds(chosen.student.need)
    }
  }

  nearby = overlapping(booked, slot.span)
  if not is_free(nearby, client) { return none }
  mat = try school.mats.first_where(name => nearby.all(other => other.mat != name))
  teacher =
    try school.teachers.first_where(each_teacher => can_teach(each_teacher, nearby, client, slot))
  Plan { slot, student: try neediest(school.students, nearby, client, slot), teacher, mat }
}

fn overlapping(booked: [Booking], span: Span) -> List<Booking> {
  claim every other: Booking {
    result.has(other) == (booked.has(other) and other.slot.span.overlaps(span))
  }

  claim every teacher: Text {
    every minute in span.start..span.end {
      booking.load(result, teacher, minute) == booking.load(booked, teacher, minute)
    }
  }

  booked.filter(other => other.slot.span.overlaps(span))
}

// From here on, `nearby` is just the bookings that overlap the slot.
fn neediest(students: [Candidate], nearby: [Booking], client: Str, slot: Slot) -> Candidate? {
  claim if result is some(chosen) {
    students.has(chosen) and can_practice(chosen, nearby, client, slot)
  }

  claim every other in students {
    if can_practice(other, nearby, client, slot) {
      result is some(chosen) and not other.need.exceeds(chosen.need)
    }
  }

  var best: Candidate? = none
  for student in students {
    if best is some(so_far) and not student.need.exceeds(so_far.need) { continue }
    if can_practice(student, nearby, client, slot) { best = student }
  }

  best
}

fn is_free(nearby: [Booking], person: Str) -> Bool {
  nearby.all(other => not other.involves(person))
}

fn can_practice(student: Candidate, nearby: [Booking], client: Str, slot: Slot) -> Bool {
  student.id != client
    and slot.span.end <= student.graduates_at
    and student.available.any(span => span.covers(slot.span))
    and is_free(nearby, student.id)
}

fn can_teach(teacher: Supervisor, nearby: [Booking], client: Str, slot: Slot) -> Bool {
  teacher.id != client
    and teacher.available.any(span => span.covers(slot.span))
    and nearby.all(other => not other.occupies(teacher.id))
    and nearby.all(other => other.teacher != teacher.id or not slot.is_observed_with(other.slot))
    and not booking.load_exceeds(nearby, teacher.id, slot.span, teacher.max_students - 1)
}
