import server/scenarios
import ./scenes {
  Times, add_student, add_teacher, between, log_in_as_admin, on_day, open_one_mat_school, periods,
  sign_up, whole_days, with_server,
}

with scenarios

test "periods that touch are joined, and a new list replaces the old one" {
  with_server(() => {
    sam = add_student(log_in_as_admin(), "sam", "2027-04-01")
    path = "/members/{sam.id}/availability"
    expect sam.api.get(path).body == periods([])

    sent =
      periods(between("15:00", "16:00") + between("11:00", "12:00") + between("10:00", "11:00"))
    expect sam.api.put(path, sent).status() == 200
    expect sam.api.get(path).body == periods(between("10:00", "12:00") + between("15:00", "16:00"))

    expect sam.api.put(path, periods(between("13:00", "14:00"))).status() == 200
    expect sam.api.get(path).body == periods(between("13:00", "14:00"))
  })
}

test "only a student or a teacher has availability, which they or the admin may set" {
  with_server(() => {
    admin = log_in_as_admin()
    (tia, ann) = (add_teacher(admin, "tia", 2), sign_up("ann"))
    body = periods(between("10:00", "12:00"))
    expect admin.put("/members/{tia.id}/availability", body).status() == 200
    expect ann.api.put("/members/{tia.id}/availability", body).status() == 404
    expect ann.api.get("/members/{tia.id}/availability").status() == 404
    expect ann.api.put("/members/{ann.id}/availability", body).status() == 404
  })
}

test "a period has to end after it starts" {
  with_server(() => {
    tia = add_teacher(log_in_as_admin(), "tia", 2)
    for end in ["10:00", "09:59"] {
      expect tia.api.put("/members/{tia.id}/availability", periods(between("10:00", end))).status()
        == 400
    }
  })
}

fn every_other_minute(count: Int) -> Times {
  midnight = on_day(1, "00:00")
  List.filled_by(count, index => (midnight + 2m * index, midnight + 2m * index + 1m))
}

test "a person has at most 500 periods" {
  with_server(() => {
    sam = open_one_mat_school(whole_days(3)).sam
    expect sam.set_available(every_other_minute(500)).status() == 200
    refused = sam.set_available(every_other_minute(501))
    expect refused.status() == 400 and refused.text_at("field") == "periods"
    expect sam.api.get("/members/{sam.id}/availability").body == periods(every_other_minute(500))
  })
}
