// Which sessions use up a client's 100 bookings.
import tasks
import server/scenarios { Reply, kill, start }
import ./scenes {
  Person, School, cancel_as, lift_as, log_in, on_day, open_one_mat_school, open_two_mat_school,
  record_as, sign_up, suspend_as, wait_until, with_server,
}

with scenarios

fn open_for_400_days() -> School {
  open_one_mat_school([(on_day(1, "00:00"), on_day(400, "09:00"))])
}

// Books this time on as many days, from the scene's second on.
fn Person.book_series(self, clock: Str, count: Int, days_apart: Int = 1) -> List<Reply> {
  List.filled_by(count, index => {
    booked = @book(clock, clock, day: 1 + index * days_apart)
    expect booked.status() == 201
    booked
  })
}

fn Person.is_at_limit(self) -> Bool {
  refused = @book("20:00", "20:30", day: 2)
  refused.status() == 409 and refused.text_at("error") == "too_many_bookings"
}

test "a client has at most 100 bookings ahead, including those that they canceled" {
  with_server(() => {
    _ = open_two_mat_school()
    ann = sign_up("ann")
    for _ in 0..100 {
      expect cancel_as(ann.api, ann.book("10:00", "10:00")).status() == 200
    }

    expect ann.book("12:00", "12:00").text_at("error") == "too_many_bookings"
    expect sign_up("bo").book("14:00", "14:00").status() == 201

    wait_until("10:00")
    expect ann.book("12:00", "12:00").status() == 201
  })
}

test "a session that its student, its teacher or the admin cancels can be booked again" {
  set_time_limit(120s)
  with_server(() => {
    (School { admin, tia, sam, .. }, ann) = (open_for_400_days(), sign_up("ann"))
    for booked in ann.book_series("10:00", 52, days_apart: 7) {
      expect cancel_as(sam.api, booked).body == booked.body.replace(`"booked"`, `"canceled"`)
    }

    noons = ann.book_series("12:00", 52, days_apart: 7)
    _ = ann.book_series("14:00", 48, days_apart: 7)
    expect ann.is_at_limit()
    expect cancel_as(ann.api, noons[0]).status() == 200 and ann.is_at_limit()

    expect cancel_as(admin, noons[1]).status() == 200
    kill()
    start([])
    _ = ann.book_series("16:00", 1)
    expect ann.is_at_limit()

    expect cancel_as(tia.api, noons[2]).status() == 200
    _ = ann.book_series("18:00", 1)
    expect ann.is_at_limit()
  })
}

test "a session that an absence or a suspension cancels can be booked again" {
  set_time_limit(120s)
  with_server(() => {
    (School { admin, tia, .. }, ann) = (open_for_400_days(), sign_up("ann"))
    _ = ann.book_series("10:00", 100)
    absence = record_as(tia.api, tia, on_day(1, "00:00"), on_day(2, "00:00"), or_cancel: true)
    expect absence.int_at("sessions.size") == 1
    expect absence.text_at("sessions.0.outcome") == "canceled"
    expect ann.book("10:00", "10:30", day: 101).status() == 201 and ann.is_at_limit()

    expect suspend_as(admin, ann.id).status() == 204 and lift_as(admin, ann.id).status() == 204
    expect tia.delete_absence(absence).status() == 204
    again = log_in("ann")
    _ = again.book_series("10:00", 100)
    expect again.is_at_limit()
  })
}

test "an admin's own cancellation counts against them, but not one by an absence that they record" {
  set_time_limit(120s)
  with_server(() => {
    (tia, head) = (open_for_400_days().tia, log_in("head"))
    booked = head.book_series("10:00", 100)
    expect cancel_as(head.api, booked[1]).status() == 200 and head.is_at_limit()

    absence = record_as(head.api, tia, on_day(1, "10:00"), on_day(1, "11:00"), or_cancel: true)
    expect absence.text_at("sessions.0.outcome") == "canceled"
    _ = head.book_series("12:00", 1)
    expect head.is_at_limit()
  })
}

test "of two bookings at once, just one takes the place that the school gave back" {
  set_time_limit(120s)
  with_server(() => {
    (sam, ann) = (open_for_400_days().sam, sign_up("ann"))
    expect cancel_as(sam.api, ann.book_series("10:00", 100)[0]).status() == 200
    replies =
      simulate(only: [], () => tasks.map_index(2, day => ann.book("12:00", "12:30", day: 1 + day)))
    expect replies.map(reply => reply.status()).sorted() == [201, 409]
  })
}
