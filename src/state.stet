// The stored tables and their rows.
part state_lookups, state_rules, state_specs

import server/saved_state { Tx }
import server/store
import ./access
import ./booking { Booking, Role }
import ./changes { is_unchanged }
import ./commitments
import ./need { Standing }
import ./session { Credit, CreditIndexes, Session, SessionIndexes }
import ./spans { Minute, Span }
import ./totals
import ./treatment { Treatment }

pub type RequiredMinutes = Int where 0 <= it <= 1_000_000

// Every student has to practice a technique for this long before they graduate.
pub data Technique { required_minutes: RequiredMinutes }

pub data Mat {}

pub data Student { graduates_at: Minute }

// How many students a teacher can supervise at once, including the one they're observing.
pub type MaxStudents = Int where it >= 1

pub data Teacher { max_students: MaxStudents }

// When a student or a teacher can take sessions.
pub data Availability { spans: List<Span> }

// A time when a student or a teacher can't take sessions, whatever their availability says.
pub data Absence { id: Text, span: Span }

// They're in the order that they were recorded.
pub data Absences { list: List<Absence> }

pub type State {
  pub techniques: store.Table<Text, Technique> = store.Table(),       // by name
  pub treatments: store.Table<Text, Treatment> = store.Table(),       // by name
  pub mats: store.Table<Text, Mat> = store.Table(),                   // by name
  pub students: store.Table<Text, Student> = store.Table(),           // by member
  pub teachers: store.Table<Text, Teacher> = store.Table(),           // by member
  pub availability: store.Table<Text, Availability> = store.Table(),  // by member
  pub absences: store.Table<Text, Absences> = store.Table(),          // by member
  pub sessions: store.Table<Text, Session, store.InMemory, SessionIndexes> = store.Table(),

  // By session and portion, so no minute can be in two rows.
  pub credits: store.Table<(Text, Int), Credit, store.InMemory, CreditIndexes> = store.Table(),
}

pub State is store.Tables

pub const database = saved_state.Database<State>.new()
