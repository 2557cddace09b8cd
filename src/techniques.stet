// The routes for the course: which techniques a student has to practice, and for how long.
import json { Json }
import server/http { Anyone, Request, Response, Staff }
import server/verbs { Verbs }
import ./name { Name }
import ./state { database, RequiredMinutes, Technique }

pub fn add_routes(edit router: http.Router<Text>) {
  router.read("GET /techniques", list)
  router.write("PUT /techniques/:name", put)
}

data TechniqueBody is Json { required_minutes: RequiredMinutes }
data TechniqueView is Json { name: Text, required_minutes: Int }

data Course is Json { techniques: List<TechniqueView> }

fn list(_: Anyone, request: Request) -> Course {
  database.read(request, state => {
    techniques = state.techniques.all().map(row => {
      TechniqueView { name: row.key(), required_minutes: row.value().required_minutes }
    })

    Course { techniques }
  })
}

fn put(admin: Staff<Text>, request: Request, name: Name, body: TechniqueBody) -> Response {
  database.write(request, admin, (state, _) => {
    state.techniques.put(name, Technique { required_minutes: body.required_minutes })
    http.json_of(200, TechniqueView { name, required_minutes: body.required_minutes })
  })
}
