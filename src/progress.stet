// The route by which a student or a teacher sees the student's remaining hours and upcoming
// sessions.
import error
import json { Json }
import server/http { SignedIn }
import server/members { Members }
import server/verbs { Verbs }
import ./access { Viewer }
import ./need { Standing }
import ./session { Session }
import ./session_view { SessionView }
import ./spans { Minute }
import ./state { State, database }
import ./totals

pub fn add_routes(edit router: http.Router<Text>) {
  router.read("GET /students/:id/progress", show)
}

type Hours = Decimal(2)

// Rounds up, so that nobody is told they need less than they do.
fn hours(minutes: Int) -> Hours {
  claim (result.units - 1) * 60 < minutes * 100 <= result.units * 60

  Hours.units((minutes * 100).ceil_div(60))
}

expect [0, 1, 90].map(minutes => hours(minutes).text()) == ["0.00", "0.02", "1.50"]

data RequirementView {
  technique: Text,
  required_minutes: Int,
  signed_off_minutes: Int,
  upcoming_minutes: Int,
  awaiting_minutes: Int,
  remaining_minutes: Int,
  remaining_hours: Hours,
}

// The pending minutes that aren't upcoming have ended, and await sign-off.
fn view(standing: Standing, upcoming: [Session]) -> RequirementView {
  upcoming_minutes = upcoming.sum(found => found.minutes_in(standing.technique))
  RequirementView {
    technique: standing.technique,
    required_minutes: standing.required,
    signed_off_minutes: standing.signed_off,
    upcoming_minutes,
    awaiting_minutes: standing.pending - upcoming_minutes,
    remaining_minutes: standing.remaining(),
    remaining_hours: hours(standing.remaining()),
  }
}

// A former student has no `graduates_at`.
data Progress is Json {
  graduates_at: Moment?,
  remaining_minutes: Int,
  remaining_hours: Hours,
  requirements: List<RequirementView>,
  upcoming_sessions: List<SessionView>,
}

fn show(caller: SignedIn<Text>, id: Str) -> Progress {
  state = database.state()
  progress_of(
    state,
    database.members(),
    access.viewer_for(caller),
    id,
    spans.minute_of(Clock.now()),
  )
}

// It's none for a former student, and anyone who is neither gets 404.
fn graduation_of(state: State, id: Str) -> Moment? {
  if state.students.get(id) is some(student) { return spans.moment(student.graduates_at) }
  standings = state.standings(id, state.techniques.all().keys())
  if standings.all(standing => standing.signed_off == 0) { fail error.not_found() }
  none
}

fn progress_of(state: State, accounts: Members, viewer: Viewer, id: Str, now: Minute) -> Progress {
  spec is_student = state.students.row(id) is not none
  spec may_read = viewer.id == id
    or viewer.rank >= access.first_admin_rank
    or (is_student and state.teachers.row(viewer.id) is not none)
  claim if succeeds { may_read }
  claim if is_student and may_read { succeeds }

  // Anyone else has progress just if they have a signed-off minute.
  claim if not is_student and may_read and state.has_true_totals() {
    succeeds == any (name, _) in state.techniques.entries() { state.signed_off(id, name) > 0 }
  }

  claim if fails refusal { identical(refusal, error.not_found()) }

  // It lists just the upcoming sessions that the student gives and the viewer may see.
  claim if succeeds {
    every session_id: Text {
      result.upcoming_sessions.any(shown => shown.id == session_id)
        == (state.sessions.row(session_id) is some(found)
          and found.is_upcoming(now)
          and found.booking.student == id
          and viewer.may_see(found))
    }
  }

  // Each technique's remaining minutes are its requirement less the student's credits in it.
  claim if succeeds and state.has_true_totals() {
    course = state.techniques.entries()
    result.requirements.size == course.size
      and result.remaining_minutes == course.sum(((name, _)) => state.remaining(id, name))
      and result.remaining_hours == hours(result.remaining_minutes)
      and every index, shown in result.requirements {
        shown.technique == course[index].0
          and shown.signed_off_minutes == state.signed_off(id, shown.technique)
          and shown.remaining_minutes == state.remaining(id, shown.technique)
          and shown.remaining_hours == hours(shown.remaining_minutes)
      }
  }

  // Each pending minute is shown once, as upcoming or as awaiting sign-off.
  claim if succeeds and state.has_true_totals() {
    every shown in result.requirements {
      shown.upcoming_minutes == state.upcoming_minutes(id, shown.technique, now)
        and shown.upcoming_minutes + shown.awaiting_minutes
          == state.pending_minutes(id, shown.technique)
    }
  }

  access.check_progress_reader(state, viewer, id)
  graduates_at = graduation_of(state, id)
  standings = state.standings(id, state.techniques.all().keys())
  var by_id = state.upcoming_sessions(:student, id, now)
  upcoming = by_id.values()
  prove every technique: Text {
    upcoming.sum(found => found.minutes_in(technique)) == state.upcoming_minutes(id, technique, now)
  } by {
    totals.misses_nothing(
      by_id,
      state.sessions.contents(),
      found => found.upcoming_minutes(id, technique, now),
    )
  }

  // The minutes count every session, but a teacher is shown only those that they have a part in.
  by_id.retain((_, found) => viewer.is_party_or_admin(found))

  listed =
    by_id.map((session_id, found) => session_view.of(state, accounts, viewer, session_id, found))
  prove every session_id: Text {
    listed.any(shown => shown.id == session_id) == by_id.has(session_id)
  }

  remaining_minutes = standings.sum(standing => standing.remaining())
  Progress {
    graduates_at,
    remaining_minutes,
    remaining_hours: hours(remaining_minutes),
    requirements: standings.map(standing => view(standing, upcoming)),
    upcoming_sessions: listed,
  }
}
