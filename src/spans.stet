// The timetable counts in whole minutes since 1970, in UTC.
import error
import json { Json }
import time

pub type Minute = Int

pub fn moment(minute: Minute) -> Moment { Moment.from_ms(minute * 60_000) }

pub fn minute_of(given: Moment) -> Minute {
  claim result * 60_000 <= given.ms() < (result + 1) * 60_000

  given.ms().floor_div(60_000)
}

// Reads the time that a request gave in `field`, or refuses it with 400.
pub fn minute_in(field: Str, given: Moment) -> Minute {
  minute = minute_of(given)
  is_valid = 0 <= given.ms() <= time.max_millis and moment(minute) == given
  error.check_field(
    field,
    if is_valid { some(minute) } else { none },
    "must be a whole minute from 1970 to 9999",
  )
}

// The minutes from `start` up to `end`, which isn't one of them. So two spans may be back to back.
pub data Span { start: Minute, end: Minute } where start < end

pub fn Span.has(self, minute: Minute) -> Bool { @start <= minute < @end }

pub fn Span.covers(self, other: Span) -> Bool {
  claim result == every minute in other.start..other.end { @start <= minute < @end }

  @start <= other.start and other.end <= @end
}

pub fn Span.overlaps(self, other: Span) -> Bool { @start < other.end and other.start < @end }

// Returns the same minutes in order, in as few spans as possible.
pub fn join(spans: [Span]) -> List<Span> {
  claim every minute: Minute {
    result.any(span => span.has(minute)) == spans.any(span => span.has(minute))
  }

  claim every i in 1..result.size { result[i - 1].end < result[i].start }

  var joined = List<Span>()
  in_order = spans.sorted_by(each_span => each_span.start)
  for done, span in in_order {
    invariant every minute: Minute {
      joined.any(one => one.has(minute)) == in_order[..done].any(one => one.has(minute))
    }

    invariant if joined.last() is some(last) {
      every i in done..in_order.size { last.start <= in_order[i].start }
    }

    if joined.last() is some(last) and span.start <= last.end {
      joined[joined.size - 1] = Span { start: last.start, end: max(last.end, span.end) }
    } else {
      joined.push(span)
    }
  }

  joined
}

// Returns what's left of the spans outside the gap.
pub fn without(spans: [Span], gap: Span) -> List<Span> {
  claim every wanted: Span {
    result.any(span => span.covers(wanted))
      == (spans.any(span => span.covers(wanted)) and not gap.overlaps(wanted))
  }

  var left = List<Span>()
  for span in spans {
    if span.start < gap.start {
      left.push(Span { start: span.start, end: min(span.end, gap.start) })
    }

    if gap.end < span.end {
      left.push(Span { start: max(span.start, gap.end), end: span.end })
    }
  }

  left
}

pub spec fn running(spans: [Span], minute: Minute) -> Int {
  spans.count(span => span.start <= minute < span.end)
}

// Whether more than `limit` of the spans are running at once, at any of these times.
pub fn are_crowded(spans: [Span], limit: Int, times: [Span]) -> Bool {
  claim result == any span in times {
    any minute in span.start..span.end { running(spans, minute) > limit }
  }

  starts = spans.map(span => span.start).sorted()
  ends = spans.map(span => span.end).sorted()
  prove every minute: Minute {
    running(spans, minute)
      == starts.count(start => start <= minute) - ends.count(end => end <= minute)
  } by {
    running_is_begun_less_ended(spans, minute)
  }

  // The count only rises when a span starts.
  crowded_starts = starts.filter(start => count_running(starts, ends, start) > limit)
  prove every span in spans {
    if running(spans, span.start) > limit { crowded_starts.has(span.start) }
  }

  prove every span in times {
    if any minute in span.start..span.end { running(spans, minute) > limit } {
      running(spans, span.start) > limit or crowded_starts.any(start => span.has(start))
    }
  } by {
    running_peaks_at_a_start(spans, span, limit)
  }

  crowded_starts.any(start => times.any(span => span.has(start)))
    or times.any(span => count_running(starts, ends, span.start) > limit)
}

fn count_running(starts: [Minute], ends: [Minute], minute: Minute) -> Int {
  count_through(starts, minute) - count_through(ends, minute)
}

proof fn running_is_begun_less_ended(spans: [Span], minute: Minute) {
  claim running(spans, minute)
    == spans.count(span => span.start <= minute) - spans.count(span => span.end <= minute)

  if spans.size > 0 { running_is_begun_less_ended(spans[..spans.size - 1], minute) }
}

proof fn running_peaks_at_a_start(spans: [Span], span: Span, limit: Int) {
  claim if any minute in span.start..span.end { running(spans, minute) > limit } {
    running(spans, span.start) > limit or any other in spans {
      span.has(other.start) and running(spans, other.start) > limit
    }
  }
}

fn count_through(in_order: [Minute], last: Minute) -> Int {
  claim if in_order.is_sorted() { result == in_order.count(minute => minute <= last) }

  in_order.partition_point(minute => minute <= last)
}

// A span as it's sent and received.
pub data Period { start: Moment, end: Moment } where start < end, "must end after it starts"
pub Period is Json

pub fn Span.period(self) -> Period { Period { start: moment(@start), end: moment(@end) } }

// Refuses a time that isn't a whole minute, with 400.
pub fn Period.span(self) -> Span {
  Span { start: minute_in("start", @start), end: minute_in("end", @end) }
}
