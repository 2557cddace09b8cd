// Reads the stored students and teachers into the lists that the planner chooses from.
import ./eligibility
import ./ledger { Ledger }
import ./need
import ./planner { Candidate, Supervisor }
import ./spans { Minute, Span }
import ./state { State }
import ./treatment { Portion }

// The planner looks through these for each start, so it's given just the ones that could matter,
// with the person's absences cut out.
fn available_during(state: State, person: Str, reach: Span) -> List<Span> {
  claim has_their_times(state, person, reach, result)

  var times = state.available(person).filter(free => free.overlaps(reach))
  for absence in state.absences_of(person) {
    if absence.span.overlaps(reach) { times = spans.without(times, absence.span) }
  }

  times
}

spec fn has_their_times(state: State, person: Text, reach: Span, times: [Span]) -> Bool {
  every span: Span {
    if reach.covers(span) {
      times.any(free => free.covers(span))
        == (state.is_available(person, span) and not state.is_absent(person, span))
    }
  }
}

pub spec fn is_stored_teacher(state: State, reach: Span, teacher: Supervisor) -> Bool {
  state.teachers.row(teacher.id) is some(row)
    and teacher.max_students == row.max_students
    and has_their_times(state, teacher.id, reach, teacher.available)
}

pub fn supervisors(state: State, reach: Span) -> List<Supervisor> {
  claim every teacher in result { is_stored_teacher(state, reach, teacher) }
  claim every id: Text {
    if state.teachers.row(id) is not none { result.any(teacher => teacher.id == id) }
  }

  state.teachers.all().to_list().map(((id, teacher)) => Supervisor {
    id,
    max_students: teacher.max_students,
    available: available_during(state, id, reach),
  })
}

pub spec fn is_stored_student(state: State, reach: Span, student: Candidate) -> Bool {
  state.students.row(student.id) is some(row)
    and student.graduates_at == row.graduates_at
    and has_their_times(state, student.id, reach, student.available)
}

pub spec fn has_true_need(
  state: State,
  portions: [Portion],
  now: Minute,
  student: Candidate,
) -> Bool {
  eligibility.needs_practice(state, student.id, portions, now)
    and student.need.minutes == eligibility.minutes_needed(state, student.id, portions)
    and student.need.days_left == eligibility.days_left(state, student.id, now)
    and student.need.is_covered == eligibility.is_covered(state, student.id, portions)
}

// For a session that keeps its student. They have no rival, so it doesn't matter what they need.
pub fn only_student(state: State, id: Str, reach: Span) -> List<Candidate> {
  claim every student in result {
    student.id == id and is_stored_student(state, reach, student)
  }

  claim result.is_empty() == (state.students.row(id) is none)

  student = state.students.get(id) else return []
  [
    Candidate {
      id,
      need: need.Need { minutes: 0, days_left: 1 },
      graduates_at: student.graduates_at,
      available: available_during(state, id, reach),
    },
  ]
}

// Those with fewer pending minutes come first, so that students with equal needs take turns.
pub fn candidates(
  state: State,
  known: Ledger,
  portions: [Portion],
  reach: Span,
  now: Minute,
) -> List<Candidate> {
  proved require known.is_true_of(state)
  claim every student in result { is_stored_student(state, reach, student) }
  claim if state.has_true_totals() {
    every student in result { has_true_need(state, portions, now, student) }
  }

  claim if state.has_true_totals() {
    every id: Text {
      if eligibility.needs_practice(state, id, portions, now) {
        result.any(student => student.id == id)
      }
    }
  }

  techniques = techniques_of(state, portions)
  var found = List<(Int, Candidate)>()
  enrolled = state.students.all().to_list()
  for done, (id, student) in enrolled {
    invariant every (_, one) in found { is_stored_student(state, reach, one) }
    invariant if state.has_true_totals() {
      every (_, one) in found { has_true_need(state, portions, now, one) }
    }

    invariant if state.has_true_totals() {
      every i in 0..done {
        if eligibility.needs_practice(state, enrolled[i].0, portions, now) {
          found.any(((_, one)) => one.id == enrolled[i].0)
        }
      }
    }

    standings = known.standings(state, id, techniques)
    urgency = need.of(standings, student.graduates_at - now)
    prove if state.has_true_totals() {
      (urgency is not none) == eligibility.needs_practice(state, id, portions, now)
    }

    prove if state.has_true_totals() {
      standings.map(one => max(one.required - one.signed_off, 0))
        == techniques.map(name => state.remaining(id, name))
    }

    prove if state.has_true_totals() and urgency is some(found_need) {
      found_need.minutes == techniques.sum(name => state.remaining(id, name))
    }

    candidate = Candidate {
      id,
      need: urgency else continue,
      graduates_at: student.graduates_at,
      available: available_during(state, id, reach),
    }

    found.push((standings.sum(standing => standing.pending), candidate))
  }

  prove if state.has_true_totals() {
    every id: Text {
      if eligibility.needs_practice(state, id, portions, now) {
        found.any(((_, one)) => one.id == id)
      }
    }
  }

  found.sort_by(((pending, _)) => pending)
  found.map(((_, candidate)) => candidate)
}

fn techniques_of(state: State, portions: [Portion]) -> List<Text> {
  claim every name: Text {
    result.has(name)
      == (state.techniques.row(name) is not none
        and portions.any(portion => portion.technique == name))
  }

  claim every student: Text {
    result.sum(name => state.remaining(student, name))
      == eligibility.minutes_needed(state, student, portions)
  }

  state.techniques.all()
    .to_list()
    .filter(((name, _)) => portions.any(portion => portion.technique == name))
    .map(((name, _)) => name)
}
