// The stored data, and the rules that every change to it has to pass.
import server/saved_state { Tx }
import server/store
import ./access
import ./booking { Booking }
import ./commitments
import ./need { Standing }
import ./session { Credit, CreditIndexes, Session, SessionIndexes }
import ./spans { Minute, Span }
import ./totals
import ./treatment { Treatment }

pub type RequiredMinutes = Int where 0 <= it <= 1_000_000

// Every student has to practice a technique for this long before they graduate.
pub data Technique { required_minutes: RequiredMinutes }

pub data Mat {}

pub data Student { graduates_at: Minute }

// How many students a teacher can supervise at once, including the one they're observing.
pub type MaxStudents = Int where it >= 1

pub data Teacher { max_students: MaxStudents }

// When a student or a teacher can take sessions.
pub data Availability { spans: List<Span> }

// A time when a student or a teacher can't take sessions, whatever their availability says.
pub data Absence { id: Text, span: Span }

// They're in the order that they were recorded.
pub data Absences { list: List<Absence> }

pub type State {
  pub techniques: store.Table<Text, Technique> = store.Table(),       // by name
  pub treatments: store.Table<Text, Treatment> = store.Table(),       // by name
  pub mats: store.Table<Text, Mat> = store.Table(),                   // by name
  pub students: store.Table<Text, Student> = store.Table(),           // by member
  pub teachers: store.Table<Text, Teacher> = store.Table(),           // by member
  pub availability: store.Table<Text, Availability> = store.Table(),  // by member
  pub absences: store.Table<Text, Absences> = store.Table(),          // by member
  pub sessions: store.Table<Text, Session, store.InMemory, SessionIndexes> = store.Table(),

  // By session and portion, so no minute can be in two rows.
  pub credits: store.Table<(Text, Int), Credit, store.InMemory, CreditIndexes> = store.Table(),
}

pub State is store.Tables

pub const database = saved_state.Database<State>.new()

pub fn State.gives_sessions(self, member_id: Str) -> Bool {
  @students.has(member_id) or @teachers.has(member_id)
}

pub fn State.available(self, member_id: Str) -> List<Span> {
  @availability.get(member_id)?.spans else []
}

pub fn State.absences_of(self, member_id: Str) -> List<Absence> {
  @absences.get(member_id)?.list else []
}

pub fn State.bookings_overlapping(self, span: Span) -> List<Booking> {
  claim @has_all_overlapping(result, span)

  recent = @sessions.all_by(it => it.timetable).after(span.start - treatment.max_minutes)
  var overlapping = recent.before(span.end).to_map()
  overlapping.retain((_, found) => found.booking.slot.span.overlaps(span))
  prove every id, found in overlapping { @booking_at(id) == found.booking }
  prove every id: Text {
    if @booking_at(id) is some(booked) and booked.slot.span.overlaps(span) { overlapping.has(id) }
  }

  prove every teacher: Text {
    every minute in span.start..span.end {
      overlapping.entry_list().sum(entry => entry.value.load_on(teacher, minute))
        == @load(teacher, minute)
    }
  } by {
    totals.misses_nothing(
      overlapping,
      @sessions.contents(),
      found => found.load_on(teacher, minute),
    )
  }

  overlapping.values().map(found => found.booking)
}

// They're stored bookings, and include each one that overlaps the span, just once.
pub spec fn State.has_all_overlapping(self, listed: [Booking], span: Span) -> Bool {
  every booked in listed {
    any id: Text { @booking_at(id) == booked }
  }
    and every id: Text {
      if @booking_at(id) is some(booked) and booked.slot.span.overlaps(span) { listed.has(booked) }
    }
    and every teacher: Text {
      every minute in span.start..span.end {
        listed.count(one => one.teacher == teacher and one.slot.span.has(minute))
          == @load(teacher, minute)
      }
    }
}

// The upcoming sessions that this student gives, in order of their starts.
pub fn State.upcoming_practice(self, student: Str, now: Minute) -> Map<Text, Session> {
  claim every id, found in result {
    @sessions.row(id) == found and found.is_upcoming(now) and found.booking.student == student
  }

  claim every id: Text {
    if @sessions.row(id) is some(found)
        and found.is_upcoming(now)
        and found.booking.student == student {
      result.has(id)
    }
  }

  recent = @sessions.all_by(it => it.practice).after((student, now - treatment.max_minutes))
  var found = recent.under(student).to_map()
  found.retain((_, one) => one.booking.student == student and one.is_upcoming(now))
  found
}

// The upcoming sessions that this teacher supervises.
pub fn State.upcoming_teaching(self, teacher: Str, now: Minute) -> Map<Text, Session> {
  claim every id, found in result {
    @sessions.row(id) == found and found.is_upcoming(now) and found.booking.teacher == teacher
  }

  claim every id: Text {
    if @sessions.row(id) is some(found)
        and found.is_upcoming(now)
        and found.booking.teacher == teacher {
      result.has(id)
    }
  }

  recent = @sessions.all_by(it => it.teaching).after((teacher, now - treatment.max_minutes))
  var found = recent.under(teacher).to_map()
  found.retain((_, one) => one.booking.teacher == teacher and one.is_upcoming(now))
  found
}

// The ids of the sessions that this person's absence would affect, earliest first.
pub fn State.affected_by(self, person: Str, absent: Span, now: Minute) -> List<Text> {
  claim every id: Text {
    result.has(id) == (@sessions.row(id) is some(found) and found.is_affected(person, absent, now))
  }

  claim every i in 0..result.size {
    every j in 0..i {
      result[j] != result[i]
        and @sessions.row(result[j]) is some(first)
        and @sessions.row(result[i]) is some(second)
        and first.start() <= second.start()
    }
  }

  var theirs = @upcoming_practice(person, now)
  for id, found in @upcoming_teaching(person, now) {
    invariant every key, one in theirs {
      @sessions.row(key) == one
        and one.status is :booked
        and (one.booking.teacher == person or one.booking.student == person)
    }

    theirs[id] = found
  }

  theirs.retain((_, found) => now < found.start() and found.booking.slot.span.overlaps(absent))
  in_order = theirs.entry_list().sorted_by(entry => entry.value.start())
  prove every entry in in_order { @sessions.row(entry.key) == entry.value }
  in_order.map(entry => entry.key)
}

// The sessions that this student gives which are neither canceled nor signed off.
fn State.pending_sessions(self, student: Str) -> Map<Text, Session> {
  claim every id, found in result {
    @sessions.row(id) == found and found.status is :booked and found.booking.student == student
  }

  claim every id: Text {
    if @sessions.row(id) is some(found)
        and found.status is :booked
        and found.booking.student == student {
      result.has(id)
    }
  }

  @sessions.all_by(it => it.practice).under(student).to_map()
}

pub fn State.standings(self, student: Str, techniques: [Text]) -> List<Standing> {
  claim result.size == techniques.size
  claim if @has_true_totals() {
    every index, standing in result {
      standing.technique == techniques[index] and @is_standing(student, standing)
    }
  }

  by_id = @pending_sessions(student)
  practice = by_id.values()
  prove every technique: Text {
    practice.sum(found => found.minutes_in(technique)) == @pending_minutes(student, technique)
  } by {
    totals.misses_nothing(
      by_id,
      @sessions.contents(),
      found => found.pending_minutes(student, technique),
    )
    prove practice.sum(found => found.pending_minutes(student, technique))
      == @pending_minutes(student, technique)
    prove every found in practice {
      found.minutes_in(technique) == found.pending_minutes(student, technique)
    }
  }

  techniques.map(technique => Standing {
    technique,
    required: @techniques.get(technique)?.required_minutes
      else panic("techniques are never removed"),
    signed_off: @credits.sum_by(it => it.total, (student, technique)),
    pending: practice.sum(found => found.minutes_in(technique)),
  })
}

pub spec fn State.required(self, technique: Text) -> Int {
  @techniques.row(technique)?.required_minutes else 0
}

pub spec fn State.signed_off(self, student: Text, technique: Text) -> Int {
  @credits.sum(credit => if credit.student == student and credit.technique == technique {
    credit.minutes
  } else {
    0
  })
}

pub spec fn State.remaining(self, student: Text, technique: Text) -> Int {
  max(@required(technique) - @signed_off(student, technique), 0)
}

pub spec fn State.upcoming_minutes(self, student: Text, technique: Text, now: Minute) -> Int {
  totals.total(@sessions.contents(), found => found.upcoming_minutes(student, technique, now))
}

pub spec fn State.pending_minutes(self, student: Text, technique: Text) -> Int {
  totals.total(@sessions.contents(), found => found.pending_minutes(student, technique))
}

pub spec fn State.is_standing(self, student: Text, standing: Standing) -> Bool {
  standing.required == @required(standing.technique)
    and standing.signed_off == @signed_off(student, standing.technique)
    and standing.pending == @pending_minutes(student, standing.technique)
}

// The store keeps a running total of the amounts that `CreditIndexes` gives it, but a proof can't
// see that total. So claims take it as a condition, and state.tests checks it.
pub spec fn State.has_true_totals(self) -> Bool {
  every student: Text {
    every technique: Text {
      if @credits.sum_by(it => it.total, (student, technique)) returns total {
        total == @signed_off(student, technique)
      }
    }
  }
}

// The session's place in the timetable, unless it was canceled.
pub spec fn State.booking_at(self, id: Text) -> Booking? {
  found = try @sessions.row(id)
  if found.status is :canceled { none } else { found.booking }
}

// How many students the teacher has during this minute, by all of the stored sessions.
pub spec fn State.load(self, teacher: Text, minute: Minute) -> Int {
  totals.total(@sessions.contents(), found => found.load_on(teacher, minute))
}

pub spec fn State.is_available(self, person: Text, span: Span) -> Bool {
  @availability.row(person) is some(times) and times.spans.any(free => free.covers(span))
}

pub fn State.is_absent(self, person: Str, span: Span) -> Bool {
  @absences_of(person).any(absence => absence.span.overlaps(span))
}

// Whether the school has the booking's mat, its student and its teacher for all of its time, and
// the teacher would stay within their limit with this many more students.
pub spec fn State.supports(self, booked: Booking, more_students: Int) -> Bool {
  span = booked.slot.span
  @mats.row(booked.mat) is not none
    and @students.row(booked.student) is some(student)
    and span.end <= student.graduates_at
    and @is_available(booked.student, span)
    and @is_available(booked.teacher, span)
    and @teachers.row(booked.teacher) is some(teacher)
    and every minute in span.start..span.end {
      @load(booked.teacher, minute) + more_students <= teacher.max_students
    }
}

pub spec fn State.has_no_clash(self) -> Bool {
  every a: Text {
    every b: Text {
      if a != b and @booking_at(a) is some(first) and @booking_at(b) is some(second) {
        not first.clashes_with(second)
      }
    }
  }
}

pub proof fn new_school_has_no_clash() { claim State {}.has_no_clash() }

// If someone gives a booked session during their absence, then this change didn't give it to them,
// and it either had started by now or overlapped that absence before.
pub spec fn State.honors_absences(self, before: State, now: Minute) -> Bool {
  every id: Text {
    every person: Text {
      if @sessions.row(id) is some(found)
          and found.status is :booked
          and (person == found.booking.teacher or person == found.booking.student) {
        every absence in @absences_of(person) {
          if absence.span.overlaps(found.booking.slot.span) {
            before.sessions.row(id) == found
              and (found.start() <= now or before.absences_of(person).has(absence))
          }
        }
      }
    }
  }
}

// The credits are just the portions of the signed-off sessions, with one row for each.
pub spec fn State.credits_match_sessions(self) -> Bool {
  every id: Text {
    every index: Int {
      if @sessions.row(id) is some(found)
          and found.status is :signed_off
          and found.portions.get(index) is some(portion) {
        @credits.row((id, index)) is some(credit)
          and credit.student == found.booking.student
          and credit.technique == portion.technique
          and credit.minutes <= portion.minutes
      } else {
        @credits.row((id, index)) is none
      }
    }
  }
}

pub proof fn new_school_has_no_credits() { claim State {}.credits_match_sessions() }

// Whether this is what one change has made of `before`, as it is whenever the store runs the rules.
pub spec fn State.comes_from(self, before: State) -> Bool {
  @mats.has_same_origin(before.mats)
    and @students.has_same_origin(before.students)
    and @teachers.has_same_origin(before.teachers)
    and @availability.has_same_origin(before.availability)
    and @absences.has_same_origin(before.absences)
    and @sessions.has_same_origin(before.sessions)
}

// Whether the session hasn't started, and only differs in having someone else for an absent person.
pub fn State.is_hand_over(self, was: Session, new: Session, now: Minute) -> Bool {
  (before, after) = (was.booking, new.booking)
  has_new_teacher = after == Booking { ..before, teacher: after.teacher }
    and @is_absent(before.teacher, before.slot.span)
  has_new_student = after == Booking { ..before, student: after.student }
    and @is_absent(before.student, before.slot.span)
  now < was.start()
    and new == Session { ..was, booking: after }
    and (has_new_teacher or has_new_student)
}

fn is_suspended(tx: Tx, id: Str) -> Bool { tx.members.get(id)?.disabled else false }

pub State is saved_state.Stored {
  keeps_members = true

  fn rules(before: State, after: State, edit tx: Tx) {
    // A change that these rules let through leaves every upcoming session its mat, its student and
    // its teacher, and the teacher within their limit.
    claim if tx.broken_rule is none
        and after.comes_from(before)
        and commitments.all_are_supported(before, spans.minute_of(tx.now)) {
      commitments.all_are_supported(after, spans.minute_of(tx.now))
    }

    // A new table won't compile until it's listed here.
    State {
      techniques,
      treatments,
      mats,
      students,
      teachers,
      availability,
      absences,
      sessions,
      credits,
    } = after

    (is_admin, now) = (access.is_admin(tx.role), spans.minute_of(tx.now))

    is_same_school = techniques.all_changes(before.techniques, (_, _, _) => false)
      and treatments.all_changes(before.treatments, (_, _, _) => false)
      and mats.all_changes(before.mats, (_, _, _) => false)
      and students.all_changes(before.students, (_, _, _) => false)
      and teachers.all_changes(before.teachers, (_, _, _) => false)
    tx.guard_rule("only the admin sets up the school", is_same_school or is_admin)

    only_own_times = availability.all_changes(before.availability, (id, _, _) => id == tx.user_id)
    tx.guard_rule("people set only their own availability", only_own_times or is_admin)

    only_own_absences = absences.all_changes(before.absences, (id, _, _) => id == tx.user_id)
    tx.guard_rule("people record only their own absences", only_own_absences or is_admin)

    starts_afresh = students.all_changes(before.students, (id, was, new) => {
      was is not none or new is none or not (availability.has(id) or absences.has(id))
    })
      and teachers.all_changes(before.teachers, (id, was, new) => {
        was is not none or new is none or not (availability.has(id) or absences.has(id))
      })

    kept_afresh =
      tx.keeps_rule("a new student or teacher has no availability or absences", starts_afresh)
    proved require kept_afresh

    // A booking clashes with itself, so that's the one that's allowed.
    no_clash = sessions.all_new_values(
      before.sessions,
      row => row.booking,
      new => {
        after.bookings_overlapping(new.slot.span).count(other => new.clashes_with(other)) == 1
      },
    )

    tx.guard_rule("no mat or person is needed twice at once", no_clash)

    is_present = sessions.all_new_values(
      before.sessions,
      row => row.booking,
      new => not after.is_absent(new.student, new.slot.span)
        and not after.is_absent(new.teacher, new.slot.span),
    )
      and absences.all_changes(before.absences, (id, _, _) => {
        earlier = before.absences_of(id)
        after.absences_of(id).all(
          absence => earlier.has(absence) or after.affected_by(id, absence.span, now).is_empty()
        )
      })

    tx.guard_rule("nobody gives a session during their absence", is_present)

    // The tests that break a rule on purpose skip this.
    if not tx.skips_proof {
      proved require if before.has_no_clash() { after.has_no_clash() }
      proved require if before.credits_match_sessions() { after.credits_match_sessions() }
      proved require after.honors_absences(before, now)
      proved require after.comes_from(before)  // so the claim above covers every route
    }

    is_supported = commitments.are_new_ones_supported(before, after)
    kept_supported = tx.keeps_rule(
      "a new session has a mat, a student and a teacher who can take it",
      is_supported,
    )
    proved require kept_supported

    is_as_booked = sessions.all_changes(before.sessions, (_, old_row, new_row) => {
      was = old_row else return new_row?.status == :booked
      new_row is some(new)
        and (new == Session { ..was, status: new.status }
          or new == was.canceled_by_school()
          or after.is_hand_over(was, new, now))
        and was.status is :booked
    })

    kept_as_booked =
      tx.keeps_rule("a session stays as it was booked, and ends only once", is_as_booked)
    proved require kept_as_booked

    may_end = sessions.all_changes(before.sessions, (_, _, new_row) => {
      new = new_row else return true
      match new.status {
        :booked => true
        :canceled => access.may_cancel(new, tx.user_id, tx.role, now)
        :signed_off => access.may_sign_off(before, new, tx.user_id)
      }
    })

    kept_may_end =
      tx.keeps_rule("a session is canceled or signed off only by those who may", may_end)
    proved require kept_may_end

    spares_client = sessions.all_changes(before.sessions, (_, _, new_row) => {
      new = new_row else return true
      new.status is not :canceled or new.is_canceled_by_school or new.booking.client == tx.user_id
    })

    kept_client_spared =
      tx.keeps_rule("only a client's own cancellation counts against them", spares_client)
    proved require kept_client_spared

    is_earned = credits.all_changes(before.credits, ((session_id, index), _, new_row) => {
      credit = new_row else return false
      signed = sessions.get(session_id) else return false
      portion = signed.portions.get(index) else return false
      signed.status is :signed_off
        and signed.booking.teacher == tx.user_id
        and signed.booking.slot.span.end <= now
        and credit.student == signed.booking.student
        and credit.technique == portion.technique
        and credit.minutes <= portion.minutes
    })

    kept_earned =
      tx.keeps_rule("minutes count only as the teacher signs off finished work", is_earned)
    proved require kept_earned

    keeps_minutes = students.all_changes(before.students, (_, _, _) => false)
      or credits.all_changes(before.credits, (_, _, _) => false)
    kept_minutes = tx.keeps_rule("enrolling or leaving changes no minutes", keeps_minutes)
    proved require kept_minutes

    // A request may break the rest, and gets 409 with the rule's message.
    tx.guard_rule(
      "an upcoming session keeps what it was booked with",
      commitments.are_kept(before, after, now),
      message: "An upcoming session relies on this. Cancel it first.",
    )

    has_signed_off = teachers.all_changes(before.teachers, (id, _, teacher) => {
      teacher is not none or not commitments.has_unsigned_sessions(after, id)
    })

    tx.guard_rule(
      "a teacher leaves no session unsigned",
      has_signed_off,
      message: "This teacher has sessions to sign off.",
    )

    has_one_role = students.all_changes(
      before.students,
      (id, _, _) => not (students.has(id) and teachers.has(id)),
    )
      and teachers.all_changes(
        before.teachers,
        (id, _, _) => not (students.has(id) and teachers.has(id)),
      )
    tx.guard_rule(
      "nobody is both a student and a teacher",
      has_one_role,
      message: "A member can't be both a student and a teacher.",
    )

    // These rules can't see whom a change suspends, so that route tests for a role itself.
    is_active = students.all_changes(
      before.students,
      (id, _, new) => new is none or not is_suspended(tx, id),
    )
      and teachers.all_changes(
        before.teachers,
        (id, _, new) => new is none or not is_suspended(tx, id),
      )
      and sessions.all_new_values(
        before.sessions,
        row => row.booking.client,
        id => not is_suspended(tx, id),
      )
    tx.guard_rule(
      "a suspended member gets no role and no session",
      is_active,
      message: "This member is suspended.",
    )
  }
}
