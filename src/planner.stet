// Chooses a session's start, student, teacher and mat. It works on plain values, and saves nothing.
import ./booking { Booking, Slot }
import ./need { Need }
import ./spans { Minute, Span }
import ./timetable { Timetable }

// A student who needs the treatment's techniques.
pub data Candidate { id: Text, need: Need, graduates_at: Minute, available: List<Span> }

pub data Supervisor { id: Text, max_students: Int, available: List<Span> }

// Each list is in order of preference, which only settles ties.
pub data School { students: List<Candidate>, teachers: List<Supervisor>, mats: List<Text> }

pub data Plan { slot: Slot, student: Candidate, teacher: Supervisor, mat: Text }

pub fn Plan.booking(self, client: Str) -> Booking {
  Booking { client, student: @student.id, teacher: @teacher.id, mat: @mat, slot: @slot }
}

// Whether the school could hold the session this way, beside those that are booked.
pub spec fn Plan.is_possible(self, school: School, booked: [Booking], client: Str) -> Bool {
  span = @slot.span
  new = Booking { client, student: @student.id, teacher: @teacher.id, mat: @mat, slot: @slot }
  school.students.has(@student)
    and school.teachers.has(@teacher)
    and school.mats.has(@mat)
    and @student.id != client
    and @teacher.id != client
    and span.end <= @student.graduates_at
    and @student.available.any(free => free.covers(span))
    and @teacher.available.any(free => free.covers(span))
    and booked.all(other => not new.clashes_with(other))
    and every minute in span.start..span.end {
      booking.load(booked, @teacher.id, minute) < @teacher.max_students
    }
}

// Gives the session to the student whose need ranks highest, of those who can take it in any of the
// slots, in the first slot that has such a student. `booked` has to hold every booking that
// overlaps a slot.
pub fn plan(school: School, booked: [Booking], client: Str, slots: [Slot]) -> Plan? {
  claim if result is some(chosen) {
    slots.has(chosen.slot) and chosen.is_possible(school, booked, client)
  }

  // If there's any way to hold the session, one is found, and no other's student ranks higher.
  claim every other: Plan {
    if slots.has(other.slot) and other.is_possible(school, booked, client) {
      result is some(chosen) and not other.student.need.outranks(chosen.student.need)
    }
  }

  held = timetable.of(booked)
  var best: Plan? = none, rivals = copy school
  for done, slot in slots {
    invariant every student: Candidate {
      rivals.students.has(student)
        == (school.students.has(student)
          and if best is some(so_far) { student.need.outranks(so_far.student.need) } else { true })
    }

    invariant every other: Plan {
      if slots[..done].has(other.slot) and other.is_possible(school, booked, client) {
        best is some(so_far) and not other.student.need.outranks(so_far.student.need)
      }
    }

    found = plan_slot(rivals, held, client, slot) else continue

    // A later start can only win with a student who ranks higher.
    rivals.students.retain(student => student.need.outranks(found.student.need))
    best = found
  }

  best
}

fn plan_slot(school: School, held: Timetable, client: Str, slot: Slot) -> Plan? {
  claim if result is some(chosen) {
    chosen.slot == slot and chosen.is_possible(school, held.booked, client)
  }

  claim every other: Plan {
    if other.slot == slot and other.is_possible(school, held.booked, client) {
      result is some(chosen) and not other.student.need.outranks(chosen.student.need)
    }
  }

  if held.involves(client, slot.span) { return none }
  mat = try school.mats.first_where(name => not held.is_mat_taken(name, slot.span))
  teacher =
    try school.teachers.first_where(each_teacher => can_teach(each_teacher, held, client, slot))
  Plan { slot, student: try neediest(school.students, held, client, slot), teacher, mat }
}

fn neediest(students: [Candidate], held: Timetable, client: Str, slot: Slot) -> read Candidate? {
  claim if result is some(chosen) {
    students.has(chosen) and can_practice(chosen, held, client, slot)
  }

  claim every other in students {
    if can_practice(other, held, client, slot) {
      result is some(chosen) and not other.need.outranks(chosen.need)
    }
  }

  var best: read Candidate? = none
  for student in students {
    if best is some(so_far) and not student.need.outranks(so_far.need) { continue }
    if can_practice(student, held, client, slot) { best = student }
  }

  best
}

fn can_practice(student: Candidate, held: Timetable, client: Str, slot: Slot) -> Bool {
  student.id != client
    and slot.span.end <= student.graduates_at
    and student.available.any(span => span.covers(slot.span))
    and not held.involves(student.id, slot.span)
}

fn can_teach(teacher: Supervisor, held: Timetable, client: Str, slot: Slot) -> Bool {
  teacher.id != client
    and teacher.available.any(span => span.covers(slot.span))
    and not held.occupies(teacher.id, slot.span)
    and not held.is_full(teacher.id, slot.span, teacher.max_students)
    and not held.is_observing(teacher.id, slot)
}
