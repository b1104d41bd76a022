// Returns whether the rules allow this edit, once ann has signed in twice.
fn is_allowed(make_edit: fn(edit State)) -> Bool {
  var before = State {}
  for _ in 0..2 { _ = before.begin_turn("ann") }
  var after = copy before, tx = saved_state.fake_tx("", Moment.epoch())
  make_edit(edit after)
  saved_state.run_rules(before, after, edit tx)
  tx.broken_rule is none
}

test "a reader's turns can't be forgotten or counted again" {
  expect is_allowed(state => { _ = state.begin_turn(each("ann", "bo")) })
  expect not is_allowed(state => state.latest_turns.put("ann", 1))
  expect not is_allowed(state => state.latest_turns.remove("ann"))
}
