// Books a session: gives the planner what it needs from the stored data, and saves what it chooses.
import error
import ./booking { Booking, Slot }
import ./commitments
import ./eligibility
import ./ledger
import ./planner { Plan, School }
import ./roster
import ./session { Session }
import ./spans { Minute, Span }
import ./state { State }
import ./totals
import ./treatment { Treatment }

// The client will take any start in `starts`.
pub data Wish { client: Text, treatment: Text, starts: Span }

// Those that the client canceled count toward this, since they're stored too.
const max_future_bookings = 100

spec fn counts_toward_quota(found: Session, client: Text, now: Minute) -> Int {
  counts = match found.status {
    :booked => true
    :canceled => not found.is_canceled_by_school
    :signed_off => false
  }

  if counts and found.booking.client == client and found.booking.slot.span.start > now {
    1
  } else {
    0
  }
}

spec fn future_bookings(state: State, client: Text, now: Minute) -> Int {
  totals.total(state.sessions.contents(), found => counts_toward_quota(found, client, now))
}

fn check_quota(state: State, client: Str, now: Minute) {
  claim succeeds == (future_bookings(state, client, now) < 100)

  // The index only finds these sessions, but the proof needs each one tested.
  var future = state.sessions.all_by(it => it.quota).after((client, now)).under(client).to_map()
  future.retain((_, found) => {
    found.uses_quota() and found.booking.client == client and found.start() > now
  })

  prove every entry in future.entry_list() { counts_toward_quota(entry.value, client, now) == 1 }
  proof totals.misses_nothing(
    future,
    state.sessions.contents(),
    found => counts_toward_quota(found, client, now),
  )
  if future.size >= max_future_bookings {
    fail error.conflict("you have too many bookings ahead", code: "too_many_bookings")
  }
}

pub fn book(edit state: State, id: Str, wish: Wish, now: Minute) -> Session {
  claim if succeeds and (old state).has_no_clash() { state.has_no_clash() }
  claim if succeeds { commitments.adds_only_supported(old state, state) }

  // A client is refused for having too many bookings just when they have 100.
  claim (fails refusal and refusal.code == "too_many_bookings")
    == (future_bookings(old state, wish.client, now) >= 100)

  // The session is the treatment and the time that the client asked for, and its teacher is there
  // whenever the treatment needs them.
  claim if succeeds {
    wish.starts.has(result.start())
      and result.booking.client == wish.client
      and result.treatment == wish.treatment
      and state.treatments.row(wish.treatment) is some(offered)
      and result.portions == offered.portions
      and result.booking.slot.span.end
        == result.start() + offered.portions.sum(portion => portion.minutes)
      and every minute: Minute {
        result.booking.slot.observations.any(span => span.has(minute))
          == offered.needs_teacher(minute - result.start())
      }
  }

  // What's returned is what was saved, and nothing else changes.
  claim if succeeds {
    state.sessions.row(id) == result
      and (old state).sessions.row(id) is none
      and state.sessions.differs_only_at((old state).sessions, id)
      and identical(state, State { ..old state, sessions: state.sessions })
  }

  // It goes to a student who is free for it, and still needs it.
  claim if succeeds and (old state).has_true_totals() {
    state.treatments.row(wish.treatment) is some(offered)
      and eligibility.could_take(old state, result.booking, offered.portions, now)
  }

  // If the stored school has any way to hold it, it's booked, and no way has a student who outranks
  // this one.
  claim every other: Booking {
    if (old state).has_true_totals()
        and future_bookings(old state, wish.client, now) < 100
        and (old state).treatments.row(wish.treatment) is some(offered)
        and other.client == wish.client
        and wish.starts.has(other.slot.span.start)
        and other.slot == slot_at(offered, other.slot.span.start)
        and eligibility.could_take(old state, other, offered.portions, now) {
      succeeds
        and not eligibility.outranks(
          old state,
          other.student,
          result.booking.student,
          offered.portions,
          now,
        )
    }
  }

  check_quota(state, wish.client, now)
  offered = state.treatments.get(wish.treatment)
    else fail error.bad_request("that treatment isn't on offer", code: "unknown_treatment")
  chosen = choose(state, offered, wish, now)
    else fail error.conflict("no session can start at those times", code: "no_opening")

  new = Session { booking: chosen, treatment: wish.treatment, portions: offered.portions }
  spec before = state
  state.sessions.insert(id, new)
  proof commitments.one_more_is_supported(before, state, id, new.booking)
  new
}

fn choose(state: State, offered: Treatment, wish: Wish, now: Minute) -> Booking? {
  claim if result is some(chosen) {
    chosen.client == wish.client
      and wish.starts.has(chosen.slot.span.start)
      and is_slot_for(offered, chosen.slot)
      and eligibility.has_room(state, chosen)
      and (eligibility.needs_practice(state, chosen.student, offered.portions, now)
        or not state.has_true_totals())
  }

  claim every other: Booking {
    if state.has_true_totals()
        and other.client == wish.client
        and wish.starts.has(other.slot.span.start)
        and other.slot == slot_at(offered, other.slot.span.start)
        and eligibility.could_take(state, other, offered.portions, now) {
      result is some(chosen)
        and not eligibility.outranks(state, other.student, chosen.student, offered.portions, now)
    }
  }

  slots = slots_for(offered, wish.starts)
  reach = Span { start: wish.starts.start, end: wish.starts.end + offered.minutes() }
  school = School {
    students: roster.candidates(state, ledger.empty(), offered.portions, reach, now),
    teachers: roster.supervisors(state, reach),
    mats: state.mats.all().keys(),
  }

  booked = state.bookings_overlapping(reach)
  best = planner.plan(school, booked, wish.client, slots)
  prove every name: Text { school.mats.has(name) == (state.mats.row(name) is not none) }
  prove if best is some(plan) { eligibility.has_room(state, plan.booking(wish.client)) } by {
    if best is some(plan) { same_room(state, school, booked, reach, wish.client, plan) }
  }

  prove every other: Booking {
    if state.has_true_totals()
        and other.client == wish.client
        and slots.has(other.slot)
        and eligibility.could_take(state, other, offered.portions, now) {
      best is some(plan)
        and not eligibility.outranks(state, other.student, plan.student.id, offered.portions, now)
    }
  } by {
    if school.students.first_where(one => one.id == other.student) is some(student)
        and school.teachers.first_where(one => one.id == other.teacher) is some(teacher) {
      way = Plan { slot: other.slot, student, teacher, mat: other.mat }
      same_room(state, school, booked, reach, wish.client, way)
    }
  }

  (try best).booking(wish.client)
}

// What the planner is given tells it just what the stored rows would.
pub proof fn same_room(
  state: State,
  school: School,
  booked: [Booking],
  reach: Span,
  client: Text,
  plan: Plan,
) {
  require school.students.has(plan.student), roster.is_stored_student(state, reach, plan.student)
  require school.teachers.has(plan.teacher), roster.is_stored_teacher(state, reach, plan.teacher)
  require school.mats.has(plan.mat), state.mats.row(plan.mat) is not none
  require reach.covers(plan.slot.span), state.has_all_overlapping(booked, reach)

  claim plan.is_possible(school, booked, client) == eligibility.has_room(state, Booking {
    client,
    student: plan.student.id,
    teacher: plan.teacher.id,
    mat: plan.mat,
    slot: plan.slot,
  })
}

spec fn is_slot_for(offered: Treatment, slot: Slot) -> Bool {
  start = slot.span.start
  slot.span.end == start + offered.portions.sum(portion => portion.minutes)
    and every minute: Minute {
      slot.observations.any(span => span.has(minute)) == offered.needs_teacher(minute - start)
    }
}

fn slot_at(offered: Treatment, start: Minute) -> Slot {
  claim result.span.start == start and is_slot_for(offered, result)

  Slot { span: offered.span(start), observations: offered.observations(start) }
}

fn slots_for(offered: Treatment, starts: Span) -> List<Slot> {
  claim every slot in result { starts.has(slot.span.start) and is_slot_for(offered, slot) }
  claim every start in starts.start..starts.end { result.has(slot_at(offered, start)) }

  List.filled_by(starts.end - starts.start, offset => slot_at(offered, starts.start + offset))
}
