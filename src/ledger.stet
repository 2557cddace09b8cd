// Remembers students' standings from one search to the next, within a change. Working them out
// reads every unsigned session, which is too slow to do again for each session that needs a
// stand-in.
import ./need { Standing }
import ./state { State }
import ./totals

// It has each student in all of the techniques, or not at all.
pub type Ledger { by_student: Map<Text, List<Standing>> }

pub spec fn Ledger.has(self, student: Text) -> Bool { @by_student.has(student) }

pub spec fn Ledger.is_true_of(self, state: State) -> Bool {
  every student: Text {
    if state.has_true_totals() and @by_student.get(student) is some(standings) {
      every standing in standings { state.is_standing(student, standing) }
    }
  }
}

// A change to a session leaves it true, if it has forgotten the students who gain or lose by that.
pub proof fn Ledger.outlasts(self, before: State, after: State, id: Text) {
  require @is_true_of(before), identical(after, State { ..before, sessions: after.sessions })
  require after.sessions.differs_only_at(before.sessions, id)
  require every row in [before.sessions.row(id), after.sessions.row(id)] {
    if row is some(found) and found.status is :booked { not @has(found.booking.student) }
  }

  claim @is_true_of(after)

  (earlier, later) = (before.sessions.contents(), after.sessions.contents())
  prove every student: Text {
    every technique: Text {
      if @has(student) {
        after.pending_minutes(student, technique) == before.pending_minutes(student, technique)
      }
    }
  } by {
    totals.at_most(earlier, later, found => found.pending_minutes(student, technique))
    totals.at_most(later, earlier, found => found.pending_minutes(student, technique))
  }
}

pub fn empty() -> Ledger { Ledger { by_student: Map() } }

pub fn Ledger.add_missing(edit self, state: State) {
  claim if (old self).is_true_of(state) { @is_true_of(state) }

  techniques = state.techniques.all().keys()
  for id in state.students.all().keys() {
    if not @by_student.has(id) { @by_student[id] = state.standings(id, techniques) }
  }
}

// This has to be called whenever the student gains or loses a session.
pub fn Ledger.forget(edit self, student: Str) { _ = @by_student.swap_remove(student) }

pub fn Ledger.standings(self, state: State, student: Str, techniques: [Text]) -> List<Standing> {
  proved require @is_true_of(state)
  claim result.size == techniques.size
  claim if state.has_true_totals() {
    every index, standing in result {
      standing.technique == techniques[index] and state.is_standing(student, standing)
    }
  }

  known = @by_student.get(student) else return state.standings(student, techniques)
  techniques.map(technique => {
    known.first_where(one => one.technique == technique) else panic("it has every technique")
  })
}
