// The ways in which the code reads the tables.
part of state

pub fn State.gives_sessions(self, member_id: Str) -> Bool {
  @students.has(member_id) or @teachers.has(member_id)
}

pub fn State.available(self, member_id: Str) -> List<Span> {
  @availability.get(member_id)?.spans else []
}

pub fn State.absences_of(self, member_id: Str) -> List<Absence> {
  @absences.get(member_id)?.list else []
}

pub fn State.is_absent(self, person: Str, span: Span) -> Bool {
  @absences_of(person).any(absence => absence.span.overlaps(span))
}

pub fn State.bookings_overlapping(self, span: Span) -> List<Booking> {
  claim @has_all_overlapping(result, span)

  recent = @sessions.all_by(it => it.timetable).after(span.start - treatment.max_minutes)
  var overlapping = recent.before(span.end).to_map()
  overlapping.retain((_, found) => found.booking.slot.span.overlaps(span))
  prove every id, found in overlapping { @booking_at(id) == found.booking }
  prove every id: Text {
    if @booking_at(id) is some(booked) and booked.slot.span.overlaps(span) { overlapping.has(id) }
  }

  prove every teacher: Text {
    every minute in span.start..span.end {
      overlapping.entry_list().sum(entry => entry.value.load_on(teacher, minute))
        == @load(teacher, minute)
    }
  } by {
    totals.misses_nothing(
      overlapping,
      @sessions.contents(),
      found => found.load_on(teacher, minute),
    )
  }

  overlapping.values().map(found => found.booking)
}

// The upcoming sessions in which this person has this role, in order of their starts.
pub fn State.upcoming_sessions(self, role: Role, person: Str, now: Minute) -> Map<Text, Session> {
  claim every id, found in result {
    @sessions.row(id) == found and found.is_upcoming(now) and found.booking.has(role, person)
  }

  claim every id: Text {
    if @sessions.row(id) is some(found)
        and found.is_upcoming(now)
        and found.booking.has(role, person) {
      result.has(id)
    }
  } by {
    cases role
  }

  by_person = match role {
    :student => @sessions.all_by(it => it.practice)
    :teacher => @sessions.all_by(it => it.teaching)
  }

  var found = by_person.after((person, now - treatment.max_minutes)).under(person).to_map()
  found.retain((_, one) => one.booking.has(role, person) and one.is_upcoming(now))
  found
}

// The ids of the sessions that this person's absence would affect, earliest first.
pub fn State.affected_by(self, person: Str, absent: Span, now: Minute) -> List<Text> {
  claim every id: Text {
    result.has(id) == (@sessions.row(id) is some(found) and found.is_affected(person, absent, now))
  }

  claim every i in 0..result.size {
    every j in 0..i {
      result[j] != result[i]
        and @sessions.row(result[j]) is some(first)
        and @sessions.row(result[i]) is some(second)
        and first.start() <= second.start()
    }
  }

  var theirs = @upcoming_sessions(:student, person, now)
  for id, found in @upcoming_sessions(:teacher, person, now) {
    invariant every key, one in theirs {
      @sessions.row(key) == one
        and one.status is :booked
        and (one.booking.teacher == person or one.booking.student == person)
    }

    theirs[id] = found
  }

  theirs.retain((_, found) => now < found.start() and found.booking.slot.span.overlaps(absent))
  in_order = theirs.entry_list().sorted_by(entry => entry.value.start())
  prove every entry in in_order { @sessions.row(entry.key) == entry.value }
  in_order.map(entry => entry.key)
}

// The sessions that this student gives which are neither canceled nor signed off.
fn State.pending_sessions(self, student: Str) -> Map<Text, Session> {
  claim every id, found in result {
    @sessions.row(id) == found and found.status is :booked and found.booking.student == student
  }

  claim every id: Text {
    if @sessions.row(id) is some(found)
        and found.status is :booked
        and found.booking.student == student {
      result.has(id)
    }
  }

  @sessions.all_by(it => it.practice).under(student).to_map()
}

pub fn State.standings(self, student: Str, techniques: [Text]) -> List<Standing> {
  claim result.size == techniques.size
  claim if @has_true_totals() {
    every index, standing in result {
      standing.technique == techniques[index] and @is_standing(student, standing)
    }
  }

  by_id = @pending_sessions(student)
  practice = by_id.values()
  prove every technique: Text {
    practice.sum(found => found.minutes_in(technique)) == @pending_minutes(student, technique)
  } by {
    totals.misses_nothing(
      by_id,
      @sessions.contents(),
      found => found.pending_minutes(student, technique),
    )
    prove practice.sum(found => found.pending_minutes(student, technique))
      == @pending_minutes(student, technique)
    prove every found in practice {
      found.minutes_in(technique) == found.pending_minutes(student, technique)
    }
  }

  techniques.map(technique => Standing {
    technique,
    required: @techniques.get(technique)?.required_minutes
      else panic("techniques are never removed"),
    signed_off: @credits.sum_by(it => it.total, (student, technique)),
    pending: practice.sum(found => found.minutes_in(technique)),
  })
}
