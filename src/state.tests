// These tests break each rule in `State.rules` on purpose. The mutations never do, so nothing else
// would notice if a rule were weakened or removed. The same works for a rule that you add.
import ./menu { Menu }

// Returns whether the rules let `user_id` make this edit, starting from a State that has one
// lunch.
fn is_allowed(user_id: Str, role: Int = 0, make_edit: fn(edit State)) -> Bool {
  var before = State {}
  menu = Menu { restaurant: "Thai Garden", cutoff: Moment.epoch(), dishes: [] }
  before.lunches.insert("monday", Lunch { coordinator_id: "dana", menu })
  var after = copy before, tx = saved_state.fake_tx(user_id, Moment.epoch(), role)
  make_edit(edit after)
  saved_state.run_rules(before, after, edit tx)
  tx.broken_rule is none  // It's an Error, whose text() is the rule's message, or else its name.
}

test "only staff can set someone else's name" {
  expect is_allowed("ann", current => current.names.put("ann", "Ann"))
  expect not is_allowed("bo", current => current.names.put("ann", "Ann"))
  expect is_allowed("bo", Role.coordinator.rank(), current => current.names.put("ann", "Ann"))
}

test "only a coordinator can change a lunch" {
  expect is_allowed("dana", Role.coordinator.rank(), current => current.lunches.remove("monday"))
  expect not is_allowed("ann", current => current.lunches.remove("monday"))
}
