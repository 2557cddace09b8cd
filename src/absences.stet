// The routes by which a student or a teacher says that they'll be away.
import error
import json { Json }
import server/http { Later, Request, Response, SignedIn }
import server/verbs { Verbs }
import ./access { Viewer }
import ./spans { Minute, Period, Span }
import ./stand_ins { Settled }
import ./state { Absence, Absences, State, database }

pub fn add_routes(edit router: http.Router<Text>) {
  router.read("GET /members/:id/absences", list)
  router.write("DELETE /members/:id/absences/:absence", delete)

  // One change may hand over thousands of sessions, which can take more than the usual second.
  router.with(http.Options { cpu: 20s }, group => group.write("POST /members/:id/absences", record))
}

const max_minutes = 31 * 24 * 60
const max_absences = 100

fn check_access(state: State, viewer: Viewer, id: Str) {
  access.check_self_or_admin(viewer, id)
  if not state.gives_sessions(id) { fail error.not_found() }
}

fn not_ended(state: State, person: Str, now: Minute) -> List<Absence> {
  state.absences_of(person).filter(absence => now < absence.span.end)
}

data NewAbsence is Json { start: Moment, end: Moment, or_cancel: Bool = false }

fn NewAbsence.span(self, now: Minute) -> Span {
  (start, end) = (spans.minute_in("start", @start), spans.minute_in("end", @end))
  error.check(
    start < end <= start + max_minutes,
    "end must be after start, by 31 days at most",
    code: "bad_period",
  )

  error.check(now < end, "that absence has ended", code: "in_the_past")
  Span { start, end }
}

// Only the reply to recording an absence has `sessions`.
data AbsenceView is Json { id: Text, start: Moment, end: Moment, sessions: List<Settled>? = none }

fn view(absence: Absence) -> AbsenceView {
  Period { start, end } = absence.span.period()
  AbsenceView { id: absence.id, start, end }
}

// The body is read late, so that an outsider gets 404 whatever they send.
fn record(caller: SignedIn<Text>, request: Request, id: Str, body: Later<NewAbsence>) -> Response {
  database.write(request, caller, (state, tx) => {
    check_access(state, access.writer_for(tx), id)
    (new, now) = (body.read(), spans.minute_of(tx.now))
    absence = Absence { id: tx.new_id(), span: new.span(now) }
    add(edit state, id, absence, now)
    settled = stand_ins.settle_all(edit state, id, absence.span, new.or_cancel, now)
    http.json_of(201, AbsenceView { ..view(absence), sessions: settled })
  })
}

// Those that have ended are discarded, so the limit also bounds what's stored.
fn add(edit state: State, person: Str, new: Absence, now: Minute) {
  others = not_ended(state, person, now)
  if others.size >= max_absences {
    fail error.conflict("there are too many absences ahead", code: "too_many_absences")
  }

  state.absences.put(person, Absences { list: others + [new] })
}

data AbsenceList is Json { absences: List<AbsenceView> }

fn list(caller: SignedIn<Text>, id: Str) -> AbsenceList {
  state = database.state()
  check_access(state, access.viewer_for(caller), id)
  current = not_ended(state, id, spans.minute_of(Clock.now()))
  AbsenceList { absences: current.sorted_by(absence => absence.span.start).map(view) }
}

fn delete(caller: SignedIn<Text>, request: Request, id: Str, absence: Str) -> Response {
  database.write(request, caller, (state, tx) => {
    check_access(state, access.writer_for(tx), id)
    stored = state.absences_of(id)
    if not stored.any(one => one.id == absence) { fail error.not_found() }
    state.absences.put(id, Absences { list: stored.filter(one => one.id != absence) })
    http.empty(204)
  })
}
