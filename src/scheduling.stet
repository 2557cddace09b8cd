// Books a session: gathers what the planner needs from the stored data, and saves what it chooses.
import error
import ./booking { Slot }
import ./need
import ./planner { Candidate, School, Supervisor }
import ./session { Session }
import ./spans { Minute, Span }
import ./state { State }
import ./treatment { Treatment }

// The client will take any start in `starts`.
pub data Wish { client: Text, treatment: Text, starts: Span }

// Canceled sessions count toward this, since they're stored too.
const max_future_bookings = 100

fn check_quota(state: State, client: Str, now: Minute) {
  future = state.sessions.all_by(it => it.person).under(client).after((client, now)).values()
  if future.count(found => found.booking.client == client) >= max_future_bookings {
    fail error.conflict("you have too many bookings ahead", code: "too_many_bookings")
  }
}

pub fn book(edit state: State, id: Str, wish: Wish, now: Minute) -> Session {
  claim if succeeds and (old state).has_no_clash() { state.has_no_clash() }

  // The session is the treatment and the time that the client asked for, and its teacher is there
  // whenever the treatment needs them.
  claim if succeeds {
    wish.starts.has(result.start())
      and state.treatments.row(wish.treatment) is some(offered)
      and result.portions == offered.portions
      and result.booking.slot.span.end
        == result.start() + offered.portions.sum(portion => portion.minutes)
      and every minute: Minute {
        result.booking.slot.observations.any(span => span.has(minute))
          == offered.needs_teacher(minute - result.start())
      }
  }

  // What's returned is what was saved, and nothing else changes.
  claim if succeeds {
    state.sessions.row(id) == result
      and (old state).sessions.row(id) is none
      and state.sessions.differs_only_at((old state).sessions, id)
      and identical(state, State { ..old state, sessions: state.sessions })
  }

  check_quota(state, wish.client, now)
  offered = state.treatments.get(wish.treatment)
    else fail error.bad_request("that treatment isn't on offer", code: "unknown_treatment")
  slots = slots_for(offered, wish.starts)
  reach = Span { start: wish.starts.start, end: wish.starts.end + offered.minutes() }
  school = school_for(state, offered, reach, now)
  chosen = planner.plan(school, state.booked_near(reach), wish.client, slots)
    else fail error.conflict("no session can start at those times", code: "no_opening")

  new = Session {
    booking: chosen.booking(wish.client),
    treatment: wish.treatment,
    portions: offered.portions,
  }

  state.sessions.insert(id, new)
  new
}

fn slots_for(offered: Treatment, starts: Span) -> List<Slot> {
  List.filled_by(starts.end - starts.start, offset => {
    start = starts.start + offset
    Slot { span: offered.span(start), observations: offered.observations(start) }
  })
}

// The planner looks through these for each start, so it's given just the ones that could matter.
fn available_during(state: State, person: Str, reach: Span) -> List<Span> {
  state.available(person).filter(free => free.overlaps(reach))
}

fn school_for(state: State, offered: Treatment, reach: Span, now: Minute) -> School {
  teachers = state.teachers.all().map(row => {
    Supervisor {
      id: row.key(),
      max_students: row.value().max_students,
      available: available_during(state, row.key(), reach),
    }
  })

  School {
    students: candidates(state, offered, reach, now),
    teachers,
    mats: state.mats.all().keys(),
  }
}

// Those with less booked come first, so that students with equal needs take turns.
fn candidates(state: State, offered: Treatment, reach: Span, now: Minute) -> List<Candidate> {
  techniques = Set.of(offered.portions.map(portion => Text(portion.technique))).keys()
  var found = List<(Int, Candidate)>()
  for (id, student) in state.students.all().to_list() {
    standings = state.standings(id, techniques, now)
    urgency = need.of(standings, student.graduates_at - now) else continue
    candidate = Candidate {
      id,
      need: urgency,
      graduates_at: student.graduates_at,
      available: available_during(state, id, reach),
    }

    found.push((standings.sum(standing => standing.upcoming), candidate))
  }

  found.sort_by(((upcoming, _)) => upcoming)
  found.map(((_, candidate)) => candidate)
}
