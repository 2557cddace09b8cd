// The timetable counts in whole minutes since 1970, in UTC.
import error
import json { Json }
import time

pub type Minute = Int

pub fn moment(minute: Minute) -> Moment { Moment.from_ms(minute * 60_000) }

pub fn minute_of(given: Moment) -> Minute {
  claim result * 60_000 <= given.ms() < (result + 1) * 60_000

  given.ms().floor_div(60_000)
}

// Reads the time that a request gave in `field`, or refuses it with 400.
pub fn minute_in(field: Str, given: Moment) -> Minute {
  minute = minute_of(given)
  is_valid = 0 <= given.ms() <= time.max_millis and moment(minute) == given
  error.check_field(
    field,
    if is_valid { some(minute) } else { none },
    "must be a whole minute from 1970 to 9999",
  )
}

// The minutes from `start` up to `end`, which isn't one of them. So two spans may be back to back.
pub data Span { start: Minute, end: Minute } where start < end

pub fn Span.has(self, minute: Minute) -> Bool { @start <= minute < @end }

pub fn Span.covers(self, other: Span) -> Bool {
  claim result == every minute in other.start..other.end { @start <= minute < @end }

  @start <= other.start and other.end <= @end
}

pub fn Span.overlaps(self, other: Span) -> Bool { @start < other.end and other.start < @end }

// Returns the same minutes in order, in as few spans as possible.
pub fn join(spans: [Span]) -> List<Span> {
  claim every minute: Minute {
    result.any(span => span.has(minute)) == spans.any(span => span.has(minute))
  }

  claim every i in 1..result.size { result[i - 1].end < result[i].start }

  var joined = List<Span>()
  in_order = spans.sorted_by(each_span => each_span.start)
  for done, span in in_order {
    invariant every minute: Minute {
      joined.any(one => one.has(minute)) == in_order[..done].any(one => one.has(minute))
    }

    invariant if joined.last() is some(last) {
      every i in done..in_order.size { last.start <= in_order[i].start }
    }

    if joined.last() is some(last) and span.start <= last.end {
      joined[joined.size - 1] = Span { start: last.start, end: max(last.end, span.end) }
    } else {
      joined.push(span)
    }
  }

  joined
}

// Returns what's left of the spans outside the gap.
pub fn without(spans: [Span], gap: Span) -> List<Span> {
  claim every wanted: Span {
    result.any(span => span.covers(wanted))
      == (spans.any(span => span.covers(wanted)) and not gap.overlaps(wanted))
  }

  var left = List<Span>()
  for span in spans {
    if span.start < gap.start {
      left.push(Span { start: span.start, end: min(span.end, gap.start) })
    }

    if gap.end < span.end {
      left.push(Span { start: max(span.start, gap.end), end: span.end })
    }
  }

  left
}

// A span as it's sent and received.
pub data Period { start: Moment, end: Moment } where start < end, "must end after it starts"
pub Period is Json

pub fn Span.period(self) -> Period { Period { start: moment(@start), end: moment(@end) } }

// Refuses a time that isn't a whole minute, with 400.
pub fn Period.span(self) -> Span {
  Span { start: minute_in("start", @start), end: minute_in("end", @end) }
}
