import server/scenarios { Reply }
import ./scenes {
  School, cancel_as, open_school, require_minutes, sign_off_as, sign_up, wait_until, with_server,
}

with scenarios

fn sues_progress(school: School) -> Reply {
  school.sue.api.get("/students/{school.sue.id}/progress")
}

test "a session is upcoming until it ends, and counts only once it's signed off" {
  with_server(() => {
    school = open_school()
    ann = sign_up("ann")
    expect cancel_as(ann.api, ann.book("12:00", "12:00")).status() == 200
    booked = ann.book("10:00", "10:00")
    expect school.sue.book("15:00", "15:00").status() == 201  // As a client, she isn't practicing.

    wait_until("10:59")
    expect sues_progress(school).json_at("upcoming_sessions") == "[{booked.body}]"
    expect sues_progress(school).int_at("requirements.0.upcoming_minutes") == 60

    wait_until("11:00")
    expect sues_progress(school).int_at("upcoming_sessions.size") == 0
    expect sues_progress(school).json_at("remaining_hours") == "2.00"

    for _ in 0..2 {
      expect sign_off_as(school.tia.api, booked, [45]).status() == 200
    }

    expect sues_progress(school).json_at("remaining_hours") == "1.25"
  })
}

test "each minute counts toward its own portion's technique, and a surplus goes nowhere else" {
  with_server(() => {
    school = open_school()
    require_minutes(school.admin, "back", 15)
    mixed =
      `{"opening_minutes":5,"closing_minutes":5,"portions":[{"technique":"back","minutes":20},`
        + `{"technique":"foot","minutes":30},{"technique":"back","minutes":10,"assessed":true}]}`
    expect school.admin.put("/treatments/mixed", mixed).status() == 200
    booked = sign_up("ann").book("10:00", "10:00", "mixed")

    // The session keeps the portions that it was booked with.
    expect school.admin.delete("/treatments/mixed").status() == 204
    wait_until("11:00")
    expect sign_off_as(school.tia.api, booked, [20, 25, 10]).status() == 200

    shown = sues_progress(school)
    expect shown.text_at("requirements.0.technique") == "back"
    expect shown.int_at("requirements.0.signed_off_minutes") == 30
    expect shown.int_at("requirements.0.remaining_minutes") == 0
    expect shown.int_at("requirements.1.signed_off_minutes") == 25
    expect shown.int_at("remaining_minutes") == 95
  })
}

test "only the student and the admin see a student's progress" {
  with_server(() => {
    school = open_school()
    path = "/students/{school.sue.id}/progress"
    expect school.admin.get(path).status() == 200
    for other in [school.sam, school.tia, sign_up("ann")] {
      expect other.api.get(path).status() == 404
    }

    expect school.tia.api.get("/students/{school.tia.id}/progress").status() == 404
  })
}
