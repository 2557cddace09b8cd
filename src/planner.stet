// Chooses a session's start, student, teacher and mat. It works on plain values, and saves nothing.
import ./booking { Booking, Slot }
import ./need { Need }
import ./spans { Minute, Span }

// A student who needs the treatment's techniques.
pub data Candidate { id: Text, need: Need, graduates_at: Minute, available: List<Span> }

pub data Supervisor { id: Text, max_students: Int, available: List<Span> }

// Each list is in order of preference, which only settles ties.
pub data School { students: List<Candidate>, teachers: List<Supervisor>, mats: List<Text> }

pub data Plan { slot: Slot, student: Candidate, teacher: Supervisor, mat: Text }

pub fn Plan.booking(self, client: Str) -> Booking {
  Booking { client, student: @student.id, teacher: @teacher.id, mat: @mat, slot: @slot }
}

// Gives the session to the neediest student who can take it in any of the slots, in the first slot
// that has a student so needy. `booked` has to hold every booking that overlaps a slot.
pub fn plan(school: School, booked: [Booking], client: Str, slots: [Slot]) -> Plan? {
  var best: Plan? = none
  for slot in slots {
    nearby = booked.filter(other => other.slot.span.overlaps(slot.span))
    found = plan_slot(school, nearby, client, slot) else continue
    if best is some(so_far) and not found.student.need.exceeds(so_far.student.need) { continue }
    best = found
  }

  best
}

// From here on, `nearby` is just the bookings that overlap the slot.
fn plan_slot(school: School, nearby: [Booking], client: Str, slot: Slot) -> Plan? {
  if not is_free(nearby, client) { return none }
  mat = try school.mats.first_where(name => nearby.all(other => other.mat != name))
  teacher =
    try school.teachers.first_where(each_teacher => can_teach(each_teacher, nearby, client, slot))
  Plan { slot, student: try neediest(school.students, nearby, client, slot), teacher, mat }
}

fn neediest(students: [Candidate], nearby: [Booking], client: Str, slot: Slot) -> Candidate? {
  var best: Candidate? = none
  for student in students {
    if best is some(so_far) and not student.need.exceeds(so_far.need) { continue }
    if can_practice(student, nearby, client, slot) { best = student }
  }

  best
}

fn is_free(nearby: [Booking], person: Str) -> Bool {
  nearby.all(other => not other.involves(person))
}

fn can_practice(student: Candidate, nearby: [Booking], client: Str, slot: Slot) -> Bool {
  student.id != client
    and slot.span.end <= student.graduates_at
    and student.available.any(span => span.covers(slot.span))
    and is_free(nearby, student.id)
}

fn can_teach(teacher: Supervisor, nearby: [Booking], client: Str, slot: Slot) -> Bool {
  teacher.id != client
    and teacher.available.any(span => span.covers(slot.span))
    and nearby.all(other => not other.occupies(teacher.id))
    and nearby.all(other => other.teacher != teacher.id or not slot.is_observed_with(other.slot))
    and not booking.load_exceeds(nearby, teacher.id, slot.span, teacher.max_students - 1)
}
