// A session as it's sent to those who may see it.
import json { Json }
import server/members { Members }
import ./access { Viewer }
import ./session { Session }
import ./spans { Period }
import ./state { State }
import ./treatment { Portion }

data PersonView { id: Text, name: Text }
data PortionView { technique: Text, minutes: Int, assessed: Bool, signed_off_minutes: Int? }

pub type SessionView {
  pub readonly id: Text,
  status: Text,
  treatment: Text,
  start: Moment,
  end: Moment,
  mat: Text,
  client: PersonView,
  student: PersonView,
  teacher: PersonView,
  observations: List<Period>,
  portions: List<PortionView>,
}

pub SessionView is Json

// `accounts` has to have been read after `state` was, so that it has all three people.
pub fn of(state: State, accounts: Members, viewer: Viewer, id: Str, shown: Session) -> SessionView {
  proved require state.sessions.row(id) == shown and viewer.may_see(shown)
  claim result.id == id

  booking = shown.booking
  SessionView {
    id,
    status: shown.status.name,
    treatment: shown.treatment,
    start: spans.moment(booking.slot.span.start),
    end: spans.moment(booking.slot.span.end),
    mat: booking.mat,
    client: person(accounts, booking.client),
    student: person(accounts, booking.student),
    teacher: person(accounts, booking.teacher),
    observations: spans.join(booking.slot.observations).map(span => span.period()),
    portions: List.filled_by(shown.portions.size, index => {
      Portion { technique, minutes, assessed } = shown.portions[index]
      PortionView {
        technique,
        minutes,
        assessed,
        signed_off_minutes: state.credits.get((id, index))?.minutes,
      }
    }),
  }
}

fn person(accounts: Members, id: Str) -> PersonView {
  member = accounts.get(id) else panic("accounts are never removed")
  PersonView { id, name: member.name }
}
