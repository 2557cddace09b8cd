// The routes by which a student or a teacher says when they can take sessions.
import error
import json { Json }
import server/http { Request, Response, SignedIn }
import server/verbs { Verbs }
import ./access
import ./spans { Period }
import ./state { Availability, database }

pub fn add_routes(edit router: http.Router<Text>) {
  router.read("GET /members/:id/availability", show)
  router.write("PUT /members/:id/availability", put)
}

type Periods = List<Period> where it.size <= 500
data AvailabilityBody is Json { periods: Periods }
data AvailabilityView is Json { periods: List<Period> }

fn show(caller: SignedIn<Text>, request: Request, id: Str) -> AvailabilityView {
  access.check_self_or_admin(access.viewer_for(caller), id)
  database.read(request, state => {
    if not state.gives_sessions(id) { fail error.not_found() }
    AvailabilityView { periods: state.available(id).map(span => span.period()) }
  })
}

fn put(caller: SignedIn<Text>, request: Request, id: Str, body: AvailabilityBody) -> Response {
  access.check_self_or_admin(access.viewer_for(caller), id)

  // A session has to fit in one span, so periods that touch are joined.
  joined = spans.join(body.periods.map(period => period.span()))
  database.write(request, caller, (state, _) => {
    if not state.gives_sessions(id) { fail error.not_found() }
    state.availability.put(id, Availability { spans: joined })
    http.json_of(200, AvailabilityView { periods: joined.map(span => span.period()) })
  })
}
