// Sets up a school on the built server, so that a script only has to say what's in it.
import json
import tasks
import time
import ./built_server { Person, enter }

// The start of the day that's this many after today.
pub fn days_ahead(count: Int) -> Moment { time.date(Clock.now() + 24h * count).start_of_day() }

// Its portions are in the techniques t0, t1 and so on, and every second one is assessed.
pub fn treatment(portion_count: Int, minutes: Int, open_and_close: Int = 5) -> Text {
  portions = List.filled_by(portion_count, index => {
    json.object()
      .put("technique", "t{index}")
      .put("minutes", minutes)
      .put("assessed", index % 2 == 1)
      .finish()
  })

  "\{\"opening_minutes\":{open_and_close},\"closing_minutes\":{open_and_close},"
    + "\"portions\":[{portions.join(",")}]}"
}

// A period of this length from each start, as it's sent and received.
pub fn availability(starts: [Moment], length: Duration) -> Text {
  periods =
    starts.map(start => json.object().put("start", start).put("end", start + length).finish())
  "\{\"periods\":[{periods.join(",")}]}"
}

// Returns them in the order that they joined. Several join at once, since passwords are slow to
// hash.
pub fn join_all(name: Str, count: Int) -> List<Person> {
  var people = tasks.map_index(count, max_tasks: 4, index => enter("/join", "{name}{index}"))
  people.sort_by(person => person.id[..])
  people
}

pub data Setup {
  technique_count: Int = 1,
  required_minutes: Int,           // in each technique
  treatments: List<(Text, Text)>,  // each one's name and body
  mat_count: Int,
  teacher_count: Int,
  max_students: Int,
  graduations: List<Moment>,  // one for each student, in the order that they join
  availability: Text,         // of every teacher and student
}

pub data School { admin: Person, teachers: List<Person>, students: List<Person> }

pub fn open_school(setup: Setup) -> School {
  admin = enter("/login", "head")
  requirement = json.object().put("required_minutes", setup.required_minutes).finish()
  for index in 0..setup.technique_count { admin.put("/techniques/t{index}", requirement) }
  for (name, body) in setup.treatments { admin.put("/treatments/{name}", body) }
  for index in 0..setup.mat_count { admin.put("/mats/m{index}", "") }

  teachers = join_all("teacher", setup.teacher_count)
  limit = json.object().put("max_students", setup.max_students).finish()
  for teacher in teachers {
    admin.put("/teachers/{teacher.id}", limit)
    teacher.set_available(setup.availability)
  }

  students = join_all("student", setup.graduations.size)
  for index, student in students {
    graduation = json.object().put("graduates_at", setup.graduations[index]).finish()
    admin.put("/students/{student.id}", graduation)
    student.set_available(setup.availability)
  }

  School { admin, teachers, students }
}
