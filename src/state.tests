// These break the store's rules on purpose, which the commands never do.

// For the tests that run commands without a server.
pub fn empty_state() -> State { State {} }

const born: time.Date = time.Date { year: 2020, month: 3, day: 1 }

// A cow and a calf that aren't paired yet. The calf is held.
fn herd() -> State {
  var state = State {}
  state.add(Animal { tag: "10", kind: :cow, born })
  state.add(Animal { tag: "11", kind: :bull, born: time.Date { ..born, year: 2026 } })
  _ = state.hold("11", "lien")
  state
}

fn is_allowed(make_edit: fn(edit State) fails Refusal) -> Bool {
  var after = herd(), tx = saved_state.fake_tx("", Moment.epoch())
  make_edit(edit after)
  saved_state.run_rules(herd(), after, edit tx)
  tx.broken_rule is none
}

test "a held animal can change families, but can't leave the herd" {
  expect is_allowed(state => state.pair("11", "10"))
  expect is_allowed(state => state.families.remove("10"))
  expect not is_allowed(state => state.families.remove("11"))
}

test "a calf can't be a family of its own too" {
  var state = herd()
  alone = state.family_of("11")
  state.pair("11", "10")
  expect state.families.has_conflict("11", alone)
}

// For the tests of records from before animals had serial numbers.
pub fn save_as_before_serials(edit state: State) {
  for saved in state.all_families() { state.save_family(family.without_serials_or_choosers(saved)) }

  state.last_serial = 0
}

// Stores two animals as a pair, as PAIR could before a mother had to be 12 months older.
pub fn save_as_pair(edit state: State, calf: Tag, mother: Tag) {
  pair = family.unchecked_pair(state.family_of(mother).head(), state.family_of(calf).head())
  state.families.remove(calf)
  state.save_family(pair)
}
