fn foot(signed_off: Size, pending: Size) -> Standing {
  Standing { technique: "foot", required: 120, signed_off, pending }
}

test "only signed-off minutes lower the need" {
  expect of([foot(30, each(0, 89))], 1440) == Need { minutes: 90, days_left: 1 }
}

test "extra minutes in one technique don't make up for another" {
  back = Standing { technique: "back", required: 60, signed_off: 0, pending: 0 }
  expect of([foot(500, 0), back], 1440) == Need { minutes: 60, days_left: 1 }
}

test "a student who has finished or has graduated has no need" {
  expect of([foot(120, 0)], 1440) is none
  expect of([foot(0, 0)], each(0, -1)) is none
  expect of([], 1440) is none
}

test "a student is covered once each technique is, and needs as much as before" {
  expect of([foot(30, each(90, 500))], 1440) == Need { minutes: 90, days_left: 1, is_covered: true }

  back = Standing { technique: "back", required: 60, signed_off: 0, pending: 59 }
  expect of([foot(0, 500), back], 1440)?.is_covered == false
  expect of([foot(120, 0), Standing { ..back, pending: 60 }], 1440)?.is_covered == true
}

test "part of a day counts as a day" {
  expect [1, 1440, 1441].map(minutes => of([foot(0, 0)], minutes)?.days_left else 0) == [1, 1, 2]
}

test "needs are compared per day, without rounding" {
  expect Need { minutes: 60, days_left: 1 }.exceeds(Need { minutes: 600, days_left: 11 })
  expect not Need { minutes: 60, days_left: 1 }.exceeds(Need { minutes: 600, days_left: 10 })
  expect Need { minutes: 2, days_left: 2_000_000 }.exceeds(Need {
    minutes: 1,
    days_left: 2_000_000,
  })
}
