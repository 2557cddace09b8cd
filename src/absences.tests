import server/scenarios { Reply, kill, start }
import ./scenes {
  Person, at, on_day, open_stand_in_school, people_of, record_as, wait_until, with_server, workdays,
}

with scenarios

fn listed_ids(person: Person) -> List<Text> {
  listed = person.api.get(person.absences_path())
  List.filled_by(listed.int_at("absences.size"), i => listed.text_at("absences.{i}.id"))
}

test "absences may overlap, are listed by start until they end, and outlast a restart" {
  with_server(() => {
    tia = open_stand_in_school().tia
    (late, early) = (tia.be_absent("11:00", "13:00"), tia.be_absent("10:00", "12:00"))
    expect late.status() == 201
    expect late.text_at("start") == at("11:00") and late.text_at("end") == at("13:00")

    kill()
    start([])
    wait_until("11:59")
    expect listed_ids(tia) == [early.text_at("id"), late.text_at("id")]
    wait_until("12:00")
    expect tia.api.get(tia.absences_path()).body
      == "\{\"absences\":[\{\"id\":\"{late.text_at("id")}\","
        + "\"start\":\"{at("11:00")}\",\"end\":\"{at("13:00")}\"}]}"
  })
}

test "an absence is deleted once, and only under its own person" {
  with_server(() => {
    school = open_stand_in_school()
    (tia, tom) = (school.tia, school.tom)
    (first, second) = (tia.be_absent("10:00", "12:00"), tia.be_absent("10:00", "12:00"))
    expect tom.delete_absence(first).status() == 404

    path = "{tia.absences_path()}/{first.text_at("id")}"
    expect school.admin.delete(path).status() == 204 and school.admin.delete(path).status() == 404
    expect listed_ids(tia) == [second.text_at("id")]
  })
}

test "an absence that has ended can be deleted until another is recorded" {
  with_server(() => {
    tia = open_stand_in_school().tia
    (first, second) = (tia.be_absent("09:00", "10:00"), tia.be_absent("09:00", "10:00"))
    wait_until("10:00")
    expect tia.delete_absence(first).status() == 204
    expect tia.be_absent("09:00", "11:00").status() == 201
    expect tia.delete_absence(second).status() == 404
  })
}

test "absences are only for that student or teacher, and the admin" {
  with_server(() => {
    school = open_stand_in_school()
    (admin, tia, path) = (school.admin, school.tia, school.tia.absences_path())
    recorded = record_as(admin, tia, on_day(1, "10:00"), on_day(1, "11:00"))
    for other in [school.ann, school.sam, school.tom] {
      expect record_as(other.api, tia, on_day(1, "10:00"), on_day(1, "11:00")).status() == 404
      expect other.api.post(path, "\{}").status() == 404 and other.api.get(path).status() == 404
      expect other.api.delete("{path}/{recorded.text_at("id")}").status() == 404
    }

    expect admin.get(path).int_at("absences.size") == 1
    for api in [admin, school.ann.api] {
      expect record_as(api, school.ann, on_day(1, "10:00"), on_day(1, "11:00")).status() == 404
      expect api.get(school.ann.absences_path()).status() == 404
    }

    expect admin.get("/members/nobody/absences").status() == 404
  })
}

test "an absence is in whole minutes, lasts at most 31 days, and hasn't ended" {
  with_server(() => {
    (tia, ten) = (open_stand_in_school().tia, on_day(1, "10:00"))
    wait_until("10:00")
    for (first, end, status) in [
      (ten + 1h, ten + 1h, 400),
      (ten + 2h, ten + 1h, 400),
      (ten, ten + 31 * 24h + 1m, 400),
      (ten - 48h, ten - 24h, 400),
      (ten - 1h, ten, 400),
      (ten + 1s, ten + 1h, 400),
      (ten, ten + 1h + 1s, 400),
      (ten - 1h, ten + 1m, 201),
      (ten, ten + 31 * 24h, 201),
    ] {
      expect record_as(tia.api, tia, first, end).status() == status
    }

    expect tia.api.post(tia.absences_path(), "\{}").status() == 400
    expect listed_ids(tia).size == 2
  })
}

test "a person has at most 100 absences that haven't ended" {
  with_server(() => {
    school = open_stand_in_school()
    tia = school.tia
    expect tia.be_absent("09:00", "10:00").status() == 201
    for _ in 0..99 { expect tia.be_absent("09:00", "17:00").status() == 201 }
    refused = tia.be_absent("09:00", "17:00")
    expect refused.status() == 409 and refused.text_at("error") == "too_many_absences"
    expect school.tom.be_absent("09:00", "17:00").status() == 201

    wait_until("10:00")
    expect tia.be_absent("09:00", "17:00").status() == 201
    expect tia.be_absent("09:00", "17:00").status() == 409
  })
}

test "a new role clears someone's absences, but new availability, graduation or limit doesn't" {
  with_server(() => {
    school = open_stand_in_school()
    (admin, sid) = (school.admin, school.sid)
    graduation = `{"graduates_at":"2030-01-01T00:00:00Z"}`
    expect sid.be_absent("09:00", "17:00").status() == 201
    expect admin.put("/students/{sid.id}", graduation).status() == 200
    expect sid.set_available(workdays([2])).status() == 200
    expect listed_ids(sid).size == 1

    expect admin.delete("/students/{sid.id}").status() == 204
    expect sid.api.get(sid.absences_path()).status() == 404
    expect admin.put("/teachers/{sid.id}", `{"max_students":2}`).status() == 200
    expect listed_ids(sid).is_empty()

    expect sid.be_absent("09:00", "17:00").status() == 201
    expect admin.put("/teachers/{sid.id}", `{"max_students":3}`).status() == 200
    expect listed_ids(sid).size == 1

    expect admin.delete("/teachers/{sid.id}").status() == 204
    expect admin.put("/students/{sid.id}", graduation).status() == 200
    expect listed_ids(sid).is_empty()
  })
}

test "nobody is booked during their absence, though a session may touch it" {
  with_server(() => {
    school = open_stand_in_school()
    for person in [school.tia, school.sam] {
      expect person.be_absent("10:59", "12:00").status() == 201
    }

    expect people_of(school.ann.book("10:00", "10:00")) == "sue tom a"
    expect people_of(school.ann.book("11:59", "11:59")) == "sue tom a"
    expect people_of(school.bob.book("09:59", "09:59")) == "sam tia b"
    expect people_of(school.bob.book("12:00", "12:00")) == "sam tia b"
  })
}

test "someone who deletes an absence can be booked again, unless another covers that time" {
  with_server(() => {
    school = open_stand_in_school()
    (long, _) = (school.sam.be_absent("09:00", "17:00"), school.sam.be_absent("10:00", "11:00"))
    expect school.sam.delete_absence(long).status() == 204
    expect people_of(school.ann.book("10:00", "10:00")) == "sue tia a"
    expect people_of(school.ann.book("11:00", "11:00")) == "sam tia a"
  })
}
