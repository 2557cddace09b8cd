import server/scenarios { anonymous }
import ./scenes { foot_treatment, log_in_as_admin, require_minutes, with_server }

with scenarios

test "the public sees the treatments that are on offer" {
  with_server(() => {
    admin = log_in_as_admin()
    require_minutes(admin, "foot", 600)
    expect admin.put("/treatments/feet", foot_treatment([60])).status() == 200

    menu = anonymous().get("/treatments")
    expect menu.text_at("treatments.0.name") == "feet" and menu.int_at("treatments.0.minutes") == 60

    expect admin.delete("/treatments/feet").status() == 204
    expect admin.delete("/treatments/feet").status() == 404
    expect anonymous().get("/treatments").int_at("treatments.size") == 0
  })
}

test "a treatment can only use the course's techniques" {
  with_server(() => {
    reply = log_in_as_admin().put("/treatments/feet", foot_treatment([60]))
    expect reply.status() == 400 and reply.text_at("error") == "unknown_technique"
  })
}

test "a treatment holds its opening and its close, and lasts at most 8 hours" {
  with_server(() => {
    admin = log_in_as_admin()
    require_minutes(admin, "foot", 600)
    cases: List<(List<Int>, Int)> = [
      ([], 400),
      ([9], 400),
      ([10], 200),
      ([10, 0], 400),
      ([240, 240], 200),
      ([240, 241], 400),
    ]
    for (lengths, status) in cases {
      expect admin.put("/treatments/feet", foot_treatment(lengths)).status() == status
    }
  })
}

test "a treatment has at most 20 portions" {
  with_server(() => {
    admin = log_in_as_admin()
    require_minutes(admin, "foot", 600)
    expect admin.put("/treatments/feet", foot_treatment(List.filled(20, 3))).status() == 200
    refused = admin.put("/treatments/feet", foot_treatment(List.filled(21, 3)))
    expect refused.status() == 400 and refused.text_at("field") == "portions"
    expect anonymous().get("/treatments").int_at("treatments.0.minutes") == 60
  })
}
