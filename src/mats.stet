// The routes for the school's mats.
import error
import json { Json }
import server/http { Request, Response, Staff }
import server/verbs { Verbs }
import ./name { Name }
import ./state { database, Mat }

pub fn add_routes(edit router: http.Router<Text>) {
  router.read("GET /mats", list)
  router.write("PUT /mats/:name", put)
  router.write("DELETE /mats/:name", remove)
}

data MatView is Json { name: Text }
data Mats is Json { mats: List<MatView> }

fn list(_: Staff<Text>, request: Request) -> Mats {
  database.read(request, state => Mats {
    mats: state.mats.all().map(row => MatView { name: row.key() }),
  })
}

fn put(admin: Staff<Text>, request: Request, name: Name) -> Response {
  database.write(request, admin, (state, _) => {
    state.mats.put(name, Mat {})
    http.json_of(200, MatView { name })
  })
}

fn remove(admin: Staff<Text>, request: Request, name: Name) -> Response {
  database.write(request, admin, (state, _) => {
    if not state.mats.has(name) { fail error.not_found() }
    state.mats.remove(name)
    http.empty(204)
  })
}
