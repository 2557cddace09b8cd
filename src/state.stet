// The stored data, and the rules that every change to it has to pass.
import server/saved_state { Tx }
import server/store
import ./access
import ./treatment { Treatment }

pub type RequiredMinutes = Int where 0 <= it <= 1_000_000

// Every student has to practice a technique for this long before they graduate.
pub data Technique { required_minutes: RequiredMinutes }

pub data Mat {}

pub type State {
  pub techniques: store.Table<Text, Technique> = store.Table(),  // by name
  pub treatments: store.Table<Text, Treatment> = store.Table(),  // by name
  pub mats: store.Table<Text, Mat> = store.Table(),              // by name
}

pub State is store.Tables

pub const database = saved_state.Database<State>.new()

pub State is saved_state.Stored {
  keeps_members = true

  fn rules(before: State, after: State, edit tx: Tx) {
    // A new table won't compile until it's listed here.
    State { techniques, treatments, mats } = after

    is_same_school = techniques.all_changes(before.techniques, (_, _, _) => false)
      and treatments.all_changes(before.treatments, (_, _, _) => false)
      and mats.all_changes(before.mats, (_, _, _) => false)
    tx.guard_rule("only the admin sets up the school", is_same_school or access.is_admin(tx.role))
  }
}
