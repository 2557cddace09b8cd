// What the stored rows mean, in the terms that claims use. None of this is built, and it's kept
// apart from the lookups and the rules that it checks, however alike they look.
part of state

pub spec fn State.required(self, technique: Text) -> Int {
  @techniques.row(technique)?.required_minutes else 0
}

pub spec fn State.signed_off(self, student: Text, technique: Text) -> Int {
  @credits.sum(credit => if credit.student == student and credit.technique == technique {
    credit.minutes
  } else {
    0
  })
}

pub spec fn State.remaining(self, student: Text, technique: Text) -> Int {
  max(@required(technique) - @signed_off(student, technique), 0)
}

pub spec fn State.upcoming_minutes(self, student: Text, technique: Text, now: Minute) -> Int {
  totals.total(@sessions.contents(), found => found.upcoming_minutes(student, technique, now))
}

pub spec fn State.pending_minutes(self, student: Text, technique: Text) -> Int {
  totals.total(@sessions.contents(), found => found.pending_minutes(student, technique))
}

pub spec fn State.is_standing(self, student: Text, standing: Standing) -> Bool {
  standing.required == @required(standing.technique)
    and standing.signed_off == @signed_off(student, standing.technique)
    and standing.pending == @pending_minutes(student, standing.technique)
}

// The store keeps a running total of the amounts that `CreditIndexes` gives it, but a proof can't
// see that total. So claims take it as a condition, and state.tests checks it.
pub spec fn State.has_true_totals(self) -> Bool {
  every student: Text {
    every technique: Text {
      if @credits.sum_by(it => it.total, (student, technique)) returns total {
        total == @signed_off(student, technique)
      }
    }
  }
}

// The session's place in the timetable, unless it was canceled.
pub spec fn State.booking_at(self, id: Text) -> Booking? {
  found = try @sessions.row(id)
  if found.status is :canceled { none } else { found.booking }
}

// How many students the teacher has during this minute, by all of the stored sessions.
pub spec fn State.load(self, teacher: Text, minute: Minute) -> Int {
  totals.total(@sessions.contents(), found => found.load_on(teacher, minute))
}

// They're stored bookings, and include each one that overlaps the span, just once.
pub spec fn State.has_all_overlapping(self, listed: [Booking], span: Span) -> Bool {
  every booked in listed {
    any id: Text { @booking_at(id) == booked }
  }
    and every id: Text {
      if @booking_at(id) is some(booked) and booked.slot.span.overlaps(span) { listed.has(booked) }
    }
    and every teacher: Text {
      every minute in span.start..span.end {
        listed.count(one => one.teacher == teacher and one.slot.span.has(minute))
          == @load(teacher, minute)
      }
    }
}

pub spec fn State.is_available(self, person: Text, span: Span) -> Bool {
  @availability.row(person) is some(times) and times.spans.any(free => free.covers(span))
}

// Whether the school has the booking's mat, its student and its teacher for all of its time, and
// the teacher would stay within their limit with this many more students.
pub spec fn State.supports(self, booked: Booking, more_students: Int) -> Bool {
  span = booked.slot.span
  @mats.row(booked.mat) is not none
    and @students.row(booked.student) is some(student)
    and span.end <= student.graduates_at
    and @is_available(booked.student, span)
    and @is_available(booked.teacher, span)
    and @teachers.row(booked.teacher) is some(teacher)
    and every minute in span.start..span.end {
      @load(booked.teacher, minute) + more_students <= teacher.max_students
    }
}

pub spec fn State.has_no_clash(self) -> Bool {
  every a: Text {
    every b: Text {
      if a != b and @booking_at(a) is some(first) and @booking_at(b) is some(second) {
        not first.clashes_with(second)
      }
    }
  }
}

pub proof fn new_school_has_no_clash() { claim State {}.has_no_clash() }

// If someone gives a booked session during their absence, then this change didn't give it to them,
// and it either had started by now or overlapped that absence before.
pub spec fn State.honors_absences(self, before: State, now: Minute) -> Bool {
  every id: Text {
    every person: Text {
      if @sessions.row(id) is some(found)
          and found.status is :booked
          and (person == found.booking.teacher or person == found.booking.student) {
        every absence in @absences_of(person) {
          if absence.span.overlaps(found.booking.slot.span) {
            before.sessions.row(id) == found
              and (found.start() <= now or before.absences_of(person).has(absence))
          }
        }
      }
    }
  }
}

// The credits are just the portions of the signed-off sessions, with one row for each.
pub spec fn State.credits_match_sessions(self) -> Bool {
  every id: Text {
    every index: Int {
      if @sessions.row(id) is some(found)
          and found.status is :signed_off
          and found.portions.get(index) is some(portion) {
        @credits.row((id, index)) is some(credit)
          and credit.student == found.booking.student
          and credit.technique == portion.technique
          and credit.minutes <= portion.minutes
      } else {
        @credits.row((id, index)) is none
      }
    }
  }
}

pub proof fn new_school_has_no_credits() { claim State {}.credits_match_sessions() }

// Whether this is what one change has made of `before`, as it is whenever the store runs the rules.
pub spec fn State.comes_from(self, before: State) -> Bool {
  @mats.has_same_origin(before.mats)
    and @students.has_same_origin(before.students)
    and @teachers.has_same_origin(before.teachers)
    and @availability.has_same_origin(before.availability)
    and @absences.has_same_origin(before.absences)
    and @sessions.has_same_origin(before.sessions)
}
