// These tests break each rule in `State.rules` on purpose. The mutations never do, so nothing else
// would notice if a rule were weakened or removed.
import ./office { monday_at, thai_menu }

// Monday's lunch has its cutoff at 11:00.
fn monday() -> State {
  var db = State {}
  db.lunches.insert("monday", Lunch { coordinator_id: "dana", menu: thai_menu() })
  db
}

// Returns the rule that this edit would break, if any. Dana is the only coordinator.
fn broken_by(
  user_id: Str,
  clock: Str,
  before: State = monday(),
  make_edit: fn(edit State),
) -> Text? {
  role = if user_id == "dana" { Role.coordinator } else { Role.coworker }
  var after = copy before, tx = saved_state.fake_tx(user_id, monday_at(clock), role.rank())
  make_edit(edit after)
  saved_state.run_rules(before, after, edit tx)
  tx.broken_rule.map(rule => "{rule.text()}")
}

fn edit_lunch(edit db: State, make_edit: fn(edit Lunch)) {
  expect db.lunches.update("monday", make_edit)
}

test "only a coordinator can set someone else's name" {
  expect broken_by(each("ann", "dana"), "10:00", db => db.names.put("ann", "Ann")) is none
  expect broken_by("bo", "10:00", db => db.names.put("ann", "Ann"))
    == "only a coordinator can set someone else's name"
}

test "only a coordinator can change a lunch" {
  expect broken_by("dana", "10:00", db => edit_lunch(edit db, it => it.menu.phone = "1")) is none
  expect broken_by("ann", "10:00", db => edit_lunch(edit db, it => it.menu.phone = "1"))
    == "only a coordinator can change a lunch"
}

test "a cutoff that has passed can't be moved" {
  noon = monday_at("12:00")
  expect broken_by("dana", "10:59", db => edit_lunch(edit db, it => it.menu.cutoff = noon)) is none
  expect broken_by("dana", "11:00", db => edit_lunch(edit db, it => it.menu.cutoff = noon))
    == "a cutoff that has passed can't be moved"
}
