// The routes for who is who. The admin makes a member a student or a teacher.
import error
import json { Json }
import server/http { Request, Response, SignedIn, Staff }
import server/members { Member }
import server/verbs { Verbs }
import ./access
import ./paging { PageSize }
import ./spans
import ./state { database, MaxStudents, State, Student, Teacher }

pub fn add_routes(edit router: http.Router<Text>) {
  router.read("GET /me", show_me)
  router.read("GET /members", list)
  router.write("PUT /students/:id", put_student)
  router.write("DELETE /students/:id", remove_student)
  router.write("PUT /teachers/:id", put_teacher)
  router.write("DELETE /teachers/:id", remove_teacher)
}

// Only a student has `graduates_at`, and only a teacher has `max_students`.
data MemberView is Json {
  id: Text,
  name: Text,
  admin: Bool,
  suspended: Bool,
  graduates_at: Moment?,
  max_students: Int?,
}

fn view(state: State, member: Member) -> MemberView {
  MemberView {
    id: member.id,
    name: member.name,
    admin: access.is_admin(member.role),
    suspended: member.disabled,
    graduates_at: state.students.get(member.id).map(student => spans.moment(student.graduates_at)),
    max_students: state.teachers.get(member.id)?.max_students,
  }
}

fn show_me(caller: SignedIn<Text>) -> MemberView {
  view(database.state(), error.found(database.members().get(caller.id)))
}

data Wanted is http.Query { cursor: Text = "", limit: PageSize = paging.usual_size }
data MemberPage { members: List<MemberView>, next: Text? }
MemberPage is Json { writes_null = true }

fn list(_: Staff<Text>, request: Request, wanted: Wanted) -> MemberPage {
  page = database.members().list(wanted.cursor, wanted.limit)
  database.read(request, state => {
    MemberPage { members: page.items.map(member => view(state, member)), next: page.next }
  })
}

fn clear_times(edit state: State, id: Str) {
  state.availability.remove(id)
  state.absences.remove(id)
}

data StudentBody is Json { graduates_at: Moment }

fn put_student(admin: Staff<Text>, request: Request, id: Str, body: StudentBody) -> Response {
  graduates_at = spans.minute_in("graduates_at", body.graduates_at)
  database.write(request, admin, (state, tx) => {
    member = error.found(tx.members.get(id))
    if not state.students.has(id) { clear_times(edit state, id) }
    state.students.put(id, Student { graduates_at })
    http.json_of(200, view(state, member))
  })
}

fn remove_student(admin: Staff<Text>, request: Request, id: Str) -> Response {
  database.write(request, admin, (state, _) => {
    if not state.students.has(id) { fail error.not_found() }
    state.students.remove(id)
    http.empty(204)
  })
}

data TeacherBody is Json { max_students: MaxStudents }

fn put_teacher(admin: Staff<Text>, request: Request, id: Str, body: TeacherBody) -> Response {
  database.write(request, admin, (state, tx) => {
    member = error.found(tx.members.get(id))
    if not state.teachers.has(id) { clear_times(edit state, id) }
    state.teachers.put(id, Teacher { max_students: body.max_students })
    http.json_of(200, view(state, member))
  })
}

fn remove_teacher(admin: Staff<Text>, request: Request, id: Str) -> Response {
  database.write(request, admin, (state, _) => {
    if not state.teachers.has(id) { fail error.not_found() }
    state.teachers.remove(id)
    http.empty(204)
  })
}
