// A session as it's sent to those who may see it.
import json { Json }
import server/members { Members }
import ./session { Session }
import ./spans { Period }

data PersonView { id: Text, name: Text }
data PortionView { technique: Text, minutes: Int, assessed: Bool }

pub type SessionView {
  id: Text,
  status: Text,
  treatment: Text,
  start: Moment,
  end: Moment,
  mat: Text,
  client: PersonView,
  student: PersonView,
  teacher: PersonView,
  observations: List<Period>,
  portions: List<PortionView>,
}

pub SessionView is Json

// `accounts` has to have been read after the session was, so that it has all three people.
pub fn of(accounts: Members, id: Str, shown: Session) -> SessionView {
  booking = shown.booking
  SessionView {
    id,
    status: shown.status.name,
    treatment: shown.treatment,
    start: spans.moment(booking.slot.span.start),
    end: spans.moment(booking.slot.span.end),
    mat: booking.mat,
    client: person(accounts, booking.client),
    student: person(accounts, booking.student),
    teacher: person(accounts, booking.teacher),
    observations: spans.join(booking.slot.observations).map(span => span.period()),
    portions: shown.portions.map(portion => {
      PortionView {
        technique: portion.technique,
        minutes: portion.minutes,
        assessed: portion.assessed,
      }
    }),
  }
}

fn person(accounts: Members, id: Str) -> PersonView {
  member = accounts.get(id) else panic("accounts are never removed")
  PersonView { id, name: member.name }
}
