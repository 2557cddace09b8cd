// Remembers students' standings from one search to the next, within a change. Working them out
// reads every unsigned session, which is too slow to do again for each session that needs a
// stand-in.
import ./need { Standing }
import ./state { State }

// It has each student in all of the techniques, or not at all.
pub type Ledger { by_student: Map<Text, List<Standing>> }

pub fn empty() -> Ledger { Ledger { by_student: Map() } }

pub fn Ledger.add_missing(edit self, state: State) {
  techniques = state.techniques.all().keys()
  for id in state.students.all().keys() {
    if not @by_student.has(id) { @by_student[id] = state.standings(id, techniques) }
  }
}

// This has to be called whenever the student gains or loses a session.
pub fn Ledger.forget(edit self, student: Str) { _ = @by_student.swap_remove(student) }

pub fn Ledger.standings(self, state: State, student: Str, techniques: [Text]) -> List<Standing> {
  known = @by_student.get(student) else return state.standings(student, techniques)
  techniques.map(technique => {
    known.first_where(one => one.technique == technique) else panic("it has every technique")
  })
}
