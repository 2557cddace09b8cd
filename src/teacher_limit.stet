// Whether a teacher has more students at once than their limit, by the stored sessions. The rule is
// `is_exceeded`, and the two functions before it only say which times to look at.
import ./session { Session }
import ./spans { Minute, Span }
import ./state { State }
import ./totals
import ./treatment

pub fn is_exceeded_in(state: State, teacher: Str, span: Span) -> Bool {
  claim result == is_over_limit(state, teacher, span)

  is_exceeded(state, teacher, taught_during(state, teacher, span), [span])
}

// It reads their sessions just once, since looking up the neighbors of each is too slow when there
// are thousands.
pub fn is_exceeded_in_upcoming(state: State, teacher: Str, now: Minute) -> Bool {
  claim result == any id: Text {
    state.sessions.row(id) is some(found)
      and found.is_upcoming(now)
      and found.booking.teacher == teacher
      and is_over_limit(state, teacher, found.booking.slot.span)
  }

  // A session that's under way counts in full, including the minutes that have passed.
  reach = Span { start: now - treatment.max_minutes, end: Int.max_value() }
  taught = taught_during(state, teacher, reach)
  upcoming = taught.filter_map((_, found) => {
    if found.is_upcoming(now) { some(found.booking.slot.span) } else { none }
  })

  is_exceeded(state, teacher, taught, upcoming)
}

fn is_exceeded(state: State, teacher: Str, take taught: Map<Text, Session>, times: [Span]) -> Bool {
  proved require every span in times { is_whole_load(state, teacher, taught, span) }
  claim result == any span in times { is_over_limit(state, teacher, span) }

  limit = state.teachers.get(teacher)?.max_students else return false
  spans.are_crowded(into_spans(taught), limit, times)
}

// This frees the sessions, which for a very busy teacher take most of a request's memory.
fn into_spans(take sessions: Map<Text, Session>) -> List<Span> {
  sessions.map((_, found) => found.booking.slot.span)
}

// The teacher's sessions that overlap the span, without those that were canceled.
fn taught_during(state: State, teacher: Str, span: Span) -> Map<Text, Session> {
  claim every id, found in result {
    state.sessions.row(id) == found and found.booking.teacher == teacher
  }

  claim every id: Text {
    if state.sessions.row(id) is some(found)
        and found.status is not :canceled
        and found.booking.teacher == teacher
        and found.booking.slot.span.overlaps(span) {
      result.has(id)
    }
  }

  claim is_whole_load(state, teacher, result, span)

  var taught = taught_between(state, teacher, span.start - treatment.max_minutes, span.end)

  // The index only finds this teacher's uncanceled sessions, but the proof needs each one tested.
  taught.retain((_, found) => {
    found.booking.slot.span.overlaps(span)
      and found.status is not :canceled
      and found.booking.teacher == teacher
  })

  prove every minute in span.start..span.end {
    spans.running(taught.map((_, found) => found.booking.slot.span), minute)
      == state.load(teacher, minute)
  } by {
    totals.misses_nothing(
      taught,
      state.sessions.contents(),
      found => found.load_on(teacher, minute),
    )
  }

  taught
}

// Has each of the teacher's sessions that starts between those times, unless it was canceled.
fn taught_between(state: State, teacher: Str, after: Minute, before: Minute) -> Map<Text, Session> {
  claim every id, found in result { state.sessions.row(id) == found }
  claim every id: Text {
    if state.sessions.row(id) is some(found)
        and found.status is not :canceled
        and found.booking.teacher == teacher
        and after < found.booking.slot.span.start < before {
      result.has(id)
    }
  }

  state.sessions
    .all_by(it => it.teaching)
    .from((teacher, after + 1))
    .through((teacher, before - 1))
    .to_map()
}

spec fn is_over_limit(state: State, teacher: Text, span: Span) -> Bool {
  state.teachers.row(teacher) is some(row)
    and any minute in span.start..span.end { state.load(teacher, minute) > row.max_students }
}

// Whether counting these sessions gives the teacher's load, in each minute of the span.
spec fn is_whole_load(state: State, teacher: Text, taught: Map<Text, Session>, span: Span) -> Bool {
  every minute in span.start..span.end {
    spans.running(taught.map((_, found) => found.booking.slot.span), minute)
      == state.load(teacher, minute)
  }
}
