import ./samples { hour_with }

fn clash(a: Booking, b: Booking) -> Bool {
  expect a.clashes_with(b) == b.clashes_with(a)
  a.clashes_with(b)
}

test "one teacher's sessions clash only where their observations meet" {
  for start in 1..=70 {
    openings_meet = start < 10
    opening_meets_close = 40 < start < 60
    expect clash(hour_with("tia", 0), hour_with("tia", start))
      == (openings_meet or opening_meets_close)
    expect not clash(hour_with("tia", 0), hour_with("tom", start))
  }
}

test "a mat or a person is shared only once the first session has ended" {
  start = each(20, 59, 60)
  (first, second) = (hour_with("tia", 0), hour_with("tom", start))
  expect clash(first, Booking { ..second, mat: first.mat }) == (start < 60)
  for person in [first.client, first.student, first.teacher] {
    expect clash(first, Booking { ..second, client: person }) == (start < 60)
    expect clash(first, Booking { ..second, student: person }) == (start < 60)
  }
}
