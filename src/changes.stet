// What one change did to a table.
import server/store

pub inline fn is_unchanged<K: store.SavedKey, V: Copy + Owned + Equal, By: store.Indexes<K, V>>(
  before: store.Table<K, V, store.InMemory, By>,
  after: store.Table<K, V, store.InMemory, By>,
) -> Bool {
  after.all_changes(before, (_, _, _) => false)
}

// A proof can't use what `all_changes` found if its closure walks a table, so this lists the keys.
pub fn changed_keys<V: Copy + Owned + Equal, By: store.Indexes<Text, V>>(
  before: store.Table<Text, V, store.InMemory, By>,
  after: store.Table<Text, V, store.InMemory, By>,
) -> List<Text> {
  claim if after.has_same_origin(before) {
    every key: Text { result.has(key) or after.row(key) == before.row(key) }
  }

  var keys = Set<Text>()
  _ = after.all_changes(before, (key, _, _) => {
    keys.add(key)
    true
  })

  // Nor can it follow a closure that edits, so it relies on this second look.
  if not after.all_changes(before, (key, _, _) => keys.has(key)) { panic("a key was missed") }
  keys.keys()
}
