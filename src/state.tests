// These tests break each rule in `State.rules` on purpose. The routes never do, so nothing else
// would notice if a rule were weakened or removed.
import ./mural { Plan }
import ./samples

// Returns whether the rules let `user_id` make this edit, when Ann organizes the mural "0".
fn is_allowed(user_id: Str, make_edit: fn(edit State)) -> Bool {
  var before = State {}
  add_mural(edit before, "ann", 0)
  var after = copy before, tx = saved_state.fake_tx(user_id, Moment.epoch())
  make_edit(edit after)
  saved_state.run_rules(before, after, edit tx)
  tx.broken_rule is none
}

fn add_mural(edit state: State, organizer: Str, id: Int) {
  state.murals.put("{id}", Mural(Plan { ..samples.plan(2, 1), organizer }, ["ann", "bo"]))
}

test "a mural's organizer is the member who planned it" {
  expect is_allowed("bo", state => add_mural(edit state, "bo", 1))
  expect not is_allowed("bo", state => add_mural(edit state, "ann", 1))
}

test "a member organizes at most 100 murals" {
  expect is_allowed("ann", state => for id in 1..100 { add_mural(edit state, "ann", id) })
  expect not is_allowed("ann", state => for id in 1..101 { add_mural(edit state, "ann", id) })
}
