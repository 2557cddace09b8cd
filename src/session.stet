// A session as it's stored.
import server/store
import ./booking { Booking }
import ./spans { Minute, Span }
import ./treatment { Portions }

pub type Status = booked | canceled | signed_off

// `portions` is a copy of the treatment's, as they were when the session was booked.
// It's canceled by the school if anyone but its client cancels it, or an absence or a suspension
// does, and then no longer counts toward the client's limit on bookings. The field is false of any
// that was canceled before this was recorded.
pub data Session {
  booking: Booking,
  treatment: Text,
  portions: Portions,
  status: Status = :booked,
  is_canceled_by_school: Bool = false,
}

pub Session is store.Row { is_canceled_by_school as "is_called_off" }

pub fn Session.canceled_by_school(take self) -> Session {
  Session { ..self, status: :canceled, is_canceled_by_school: true }
}

// Whether it counts toward its client's limit on bookings, until it starts.
pub fn Session.uses_quota(self) -> Bool {
  @status is :booked or (@status is :canceled and not @is_canceled_by_school)
}

pub fn Session.start(self) -> Minute { @booking.slot.span.start }

pub fn Session.has_ended(self, now: Minute) -> Bool { now >= @booking.slot.span.end }

pub fn Session.is_upcoming(self, now: Minute) -> Bool {
  claim result == (@status is :booked and now < @booking.slot.span.end)

  @status is :booked and not @has_ended(now)
}

// Whether an absence that this person records now has to find it a stand-in.
pub spec fn Session.is_affected(self, person: Text, absent: Span, now: Minute) -> Bool {
  span = @booking.slot.span
  @status is :booked
    and (person == @booking.teacher or person == @booking.student)
    and now < span.start
    and span.start < absent.end
    and absent.start < span.end
}

// How many students this session gives the teacher during this minute.
pub spec fn Session.load_on(self, teacher: Text, minute: Minute) -> Int {
  is_running =
    @status is not :canceled and @booking.slot.span.start <= minute < @booking.slot.span.end
  if is_running and @booking.teacher == teacher { 1 } else { 0 }
}

pub fn Session.minutes_in(self, technique: Str) -> Size {
  claim result
    == @portions.filter(portion => portion.technique == technique).sum(portion => portion.minutes)

  @portions.sum(portion => if portion.technique == technique { portion.minutes } else { 0 })
}

// The minutes of this technique that the session has in store for this student.
pub spec fn Session.upcoming_minutes(self, student: Text, technique: Text, now: Minute) -> Int {
  claim result >= 0

  if @booking.student != student or not @is_upcoming(now) { return 0 }
  @portions.filter(portion => portion.technique == technique).sum(portion => portion.minutes)
}

// The same for a session that's neither canceled nor signed off, whatever the time is.
pub spec fn Session.pending_minutes(self, student: Text, technique: Text) -> Int {
  claim result >= 0

  if @booking.student != student or @status is :canceled | :signed_off { return 0 }
  @portions.filter(portion => portion.technique == technique).sum(portion => portion.minutes)
}

pub data SessionIndexes {
  start: store.Index<Minute>,
  timetable: store.Index<Minute>,       // by start, unless it was canceled
  person: store.Index<(Text, Minute)>,  // by each of its three people, and then by start

  // By one person, and then by start. A proof can follow a range in these, but not in `person`,
  // which has several keys for a row.
  visits: store.Index<(Text, Minute)>,    // by client, until it's canceled or signed off
  quota: store.Index<(Text, Minute)>,     // by client, if it `uses_quota`
  practice: store.Index<(Text, Minute)>,  // by student, until it's canceled or signed off
  teaching: store.Index<(Text, Minute)>,  // by teacher, unless it was canceled
}

pub SessionIndexes is store.Indexes<Text, Session> {
  fn add_keys(edit self, _id: Text, session: Session) {
    start = session.start()
    @start.add(start)
    @person.add((session.booking.client, start))
    @person.add((session.booking.student, start))
    @person.add((session.booking.teacher, start))
    if session.status is not :canceled {
      @timetable.add(start)
      @teaching.add((session.booking.teacher, start))
    }

    if session.status is :booked {
      @visits.add((session.booking.client, start))
      @practice.add((session.booking.student, start))
    }

    if session.uses_quota() { @quota.add((session.booking.client, start)) }
  }
}

// The minutes that a teacher has signed off for one portion of a session.
pub data Credit { student: Text, technique: Text, minutes: Size }

pub data CreditIndexes { total: store.Index<(Text, Text)> }  // by student and technique

pub CreditIndexes is store.Indexes<(Text, Int), Credit> {
  fn add_keys(edit self, _key: (Text, Int), credit: Credit) {
    // Each credit counts once, in full, toward its own student's total in its own technique.
    claim store.Index.add_amount.calls.size == 1
    claim before store.Index<(Text, Text)>.add_amount(_, key, amount) {
      key == (credit.student, credit.technique) and amount == credit.minutes
    }

    @total.add_amount((credit.student, credit.technique), credit.minutes)
  }
}
