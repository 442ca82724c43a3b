// These tests break each rule on purpose. The mutations never do, so nothing else would notice if a
// rule were weakened or removed.

const coordinator = Role.coordinator.rank()

fn sample_state() -> State {
  var sample = State {}
  sample.equipment.insert("spot", Equipment { name: "Spot", category: :moving })
  sample
}

// Returns the name of the rule that this edit of the sample would break, or none if it's allowed.
fn broken_rule(user_id: Str, role: Int = 0, make_edit: fn(edit State)) -> Text? {
  before = sample_state()
  var after = copy before, tx = saved_state.fake_tx(user_id, Moment.epoch(), role)
  make_edit(edit after)
  saved_state.run_rules(before, after, edit tx)
  tx.broken_rule.map(rule => "{rule}")
}

fn allows(user_id: Str, role: Int = 0, make_edit: fn(edit State)) -> Bool {
  broken_rule(user_id, role, make_edit) is none
}

// Whether the edit is refused by a rule that has these words in its name.
fn refuses(words: Str, user_id: Str, role: Int = 0, make_edit: fn(edit State)) -> Bool {
  broken_rule(user_id, role, make_edit) is some(rule) and rule.contains(words)
}

test "only a coordinator can set someone else's name" {
  expect allows("ann", db => db.names.put("ann", "Ann"))
  expect refuses("else's name", "bo", db => db.names.put("ann", "Ann"))
  expect allows("bo", coordinator, db => db.names.put("ann", "Ann"))
}

test "only a coordinator changes the equipment list, and no type is removed" {
  hazer = Equipment { name: "Hazer", category: :effects }
  expect allows("zoe", coordinator, db => db.equipment.put("hazer", hazer))
  expect refuses("equipment list", "ann", db => db.equipment.put(each("spot", "hazer"), hazer))
  expect refuses("equipment list", "zoe", coordinator, db => db.equipment.remove("spot"))
}
