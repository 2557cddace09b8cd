// The routes for the treatments that clients can book. A session keeps its own copy of its
// treatment, so a change here only affects later bookings.
import error
import json { Json }
import server/http { Anyone, Request, Response, Staff }
import server/verbs { Verbs }
import ./name { Name }
import ./state { database }
import ./treatment { Portion, Treatment }

pub fn add_routes(edit router: http.Router<Text>) {
  router.read("GET /treatments", list)

  // allow(mass-assignment): the admin is meant to set all of a treatment.
  router.write("PUT /treatments/:name", put)
  router.write("DELETE /treatments/:name", remove)
}

data TreatmentView is Json {
  name: Text,
  minutes: Int,
  opening_minutes: Int,
  closing_minutes: Int,
  portions: List<Portion>,
}

fn view(name: Str, offered: Treatment) -> TreatmentView {
  Treatment { opening_minutes, closing_minutes, portions } = offered
  TreatmentView { name, minutes: offered.minutes(), opening_minutes, closing_minutes, portions }
}

data Menu is Json { treatments: List<TreatmentView> }

fn list(_: Anyone, request: Request) -> Menu {
  database.read(request, state => {
    Menu { treatments: state.treatments.all().map(row => view(row.key(), row.value())) }
  })
}

fn put(admin: Staff<Text>, request: Request, name: Name, offered: Treatment) -> Response {
  database.write(request, admin, (state, _) => {
    // Otherwise a misspelled technique would make a treatment that no student needs.
    error.check(
      offered.portions.all(portion => state.techniques.has(portion.technique)),
      "a portion's technique isn't in the course",
      code: "unknown_technique",
    )

    state.treatments.put(name, offered)
    http.json_of(200, view(name, offered))
  })
}

fn remove(admin: Staff<Text>, request: Request, name: Name) -> Response {
  database.write(request, admin, (state, _) => {
    if not state.treatments.has(name) { fail error.not_found() }
    state.treatments.remove(name)
    http.empty(204)
  })
}
