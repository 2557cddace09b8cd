// Small values for the tests that need no server.
import ./booking { Booking, Slot }
import ./session { Session }
import ./spans { Minute, Span }
import ./treatment { Portion }

// An hour, with the teacher there for the first and last ten minutes.
pub fn hour_from(start: Minute) -> Slot {
  end = start + 60
  Slot {
    span: Span { start, end },
    observations: [Span { start, end: start + 10 }, Span { start: end - 10, end }],
  }
}

// An hour in which the teacher has a client, a student and a mat that no other start shares.
pub fn hour_with(teacher: Str, start: Minute) -> Booking {
  Booking {
    client: "client {start}",
    student: "student {start}",
    teacher,
    mat: "mat {start}",
    slot: hour_from(start),
  }
}

pub fn session_of(booking: Booking) -> Session {
  Session { booking, treatment: "feet", portions: [Portion { technique: "foot", minutes: 60 }] }
}
