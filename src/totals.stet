// Lets a proof tell that a total over the sessions which a lookup found is the total over all of
// them.
import ./session { Session }

pub spec fn total(rows: SpecMap<Text, Session>, amount: fn(Session) -> Int) -> Int {
  rows.entry_list().sum(entry => amount(entry.value))
}

// A total can't fall if each row that adds to it is still there, and adds as much.
pub proof fn at_most(
  fewer: SpecMap<Text, Session>,
  more: SpecMap<Text, Session>,
  amount: fn(Session) -> Int,
) {
  require every id: Text {
    if more.get(id) is some(row) { amount(row) >= 0 }
  }

  require every id: Text {
    if fewer.get(id) is some(row) and amount(row) > 0 {
      more.get(id) is some(same) and amount(row) <= amount(same)
    }
  }

  claim total(fewer, amount) <= total(more, amount)
  decreases fewer.size()

  last = fewer.entry_list().last() else return
  at_most(fewer.without(last.key), more.without(last.key), amount)
}

pub proof fn misses_nothing(
  found: Map<Text, Session>,
  rows: SpecMap<Text, Session>,
  amount: fn(Session) -> Int,
) {
  require every id: Text {
    if found.get(id) is some(row) { rows.get(id) == row }
  }

  require every id: Text {
    if rows.get(id) is some(row) { amount(row) == 0 or (amount(row) > 0 and found.has(id)) }
  }

  claim found.entry_list().sum(entry => amount(entry.value)) == total(rows, amount)

  at_most(SpecMap.of(found), rows, amount)
  at_most(rows, SpecMap.of(found), amount)
}
