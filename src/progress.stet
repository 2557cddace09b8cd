// The route by which a student sees their remaining hours and upcoming sessions.
import error
import json { Json }
import server/http { SignedIn }
import server/verbs { Verbs }
import ./access
import ./need { Standing }
import ./session_view { SessionView }
import ./spans
import ./state { database }

pub fn add_routes(edit router: http.Router<Text>) {
  router.read("GET /students/:id/progress", show)
}

type Hours = Decimal(2)

// Rounds up, so that nobody is told they need less than they do.
fn hours(minutes: Int) -> Hours { Hours.units((minutes * 100).ceil_div(60)) }

expect [0, 1, 90].map(minutes => hours(minutes).text()) == ["0.00", "0.02", "1.50"]

data RequirementView {
  technique: Text,
  required_minutes: Int,
  signed_off_minutes: Int,
  upcoming_minutes: Int,
  remaining_minutes: Int,
  remaining_hours: Hours,
}

fn view(standing: Standing) -> RequirementView {
  RequirementView {
    technique: standing.technique,
    required_minutes: standing.required,
    signed_off_minutes: standing.signed_off,
    upcoming_minutes: standing.upcoming,
    remaining_minutes: standing.remaining(),
    remaining_hours: hours(standing.remaining()),
  }
}

data Progress is Json {
  graduates_at: Moment,
  remaining_minutes: Int,
  remaining_hours: Hours,
  requirements: List<RequirementView>,
  upcoming_sessions: List<SessionView>,
}

fn show(caller: SignedIn<Text>, id: Str) -> Progress {
  access.check_self_or_admin(caller, id)
  (state, now) = (database.state(), spans.minute_of(Clock.now()))
  student = error.found(state.students.get(id))
  standings = state.standings(id, state.techniques.all().keys(), now)
  remaining_minutes = standings.sum(standing => standing.remaining())
  accounts = database.members()
  Progress {
    graduates_at: spans.moment(student.graduates_at),
    remaining_minutes,
    remaining_hours: hours(remaining_minutes),
    requirements: standings.map(view),
    upcoming_sessions: state.upcoming_practice(id, now)
      .map((session_id, found) => session_view.of(state, accounts, session_id, found)),
  }
}
