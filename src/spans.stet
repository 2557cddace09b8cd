// The timetable counts in whole minutes since 1970, in UTC.

pub type Minute = Int

// The minutes from `start` up to `end`, which isn't one of them. So two spans may be back to back.
pub data Span { start: Minute, end: Minute } where start < end

pub fn Span.has(self, minute: Minute) -> Bool { @start <= minute < @end }

pub fn Span.covers(self, other: Span) -> Bool { @start <= other.start and other.end <= @end }

pub fn Span.overlaps(self, other: Span) -> Bool { @start < other.end and other.start < @end }
