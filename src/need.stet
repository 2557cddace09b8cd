// How much practice a student still needs, and how urgently.

// A student's minutes in one technique. The pending ones are those of their sessions that are
// neither canceled nor signed off.
pub data Standing { technique: Text, required: Size, signed_off: Size, pending: Size }

// Minutes past the requirement don't carry over to another technique.
pub fn Standing.remaining(self) -> Size {
  claim result == if @signed_off >= @required { 0 } else { @required - @signed_off }

  max(@required - @signed_off, 0)
}

pub type Days = Int where it >= 1

// A student is covered if the sessions that they already have would meet the need.
pub data Need { minutes: Size, days_left: Days, is_covered: Bool = false }

// Compares minutes per day exactly, with no rounding.
pub fn Need.exceeds(self, other: Need) -> Bool {
  claim result == (@minutes * other.days_left > other.minutes * @days_left)

  i128(@minutes) * other.days_left > i128(other.minutes) * @days_left
}

// An uncovered need comes before a covered one, however small it is.
pub fn Need.outranks(self, other: Need) -> Bool {
  if @is_covered != other.is_covered { other.is_covered } else { @exceeds(other) }
}

const minutes_per_day = 24 * 60

// A student's need for a session in the techniques of these standings. It's none if they've
// graduated, or have finished all of those techniques.
pub fn of(standings: [Standing], minutes_to_graduation: Int) -> Need? {
  claim (result is not none)
    == (minutes_to_graduation > 0
      and any standing in standings { standing.signed_off < standing.required })
  claim if result is some(need) {
    need.minutes == standings.sum(standing => max(standing.required - standing.signed_off, 0))
      and (need.days_left - 1) * 1440 < minutes_to_graduation <= need.days_left * 1440
      and need.is_covered == every standing in standings {
        standing.signed_off + standing.pending >= standing.required
      }
  }

  if minutes_to_graduation <= 0 { return none }
  if standings.all(standing => standing.remaining() == 0) { return none }
  Need {
    minutes: standings.sum(standing => standing.remaining()),
    days_left: minutes_to_graduation.ceil_div(minutes_per_day),
    is_covered: standings.all(standing => standing.pending >= standing.remaining()),
  }
}
