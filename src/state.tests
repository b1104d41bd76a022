import ./balance { Habit }
import ./book { Place }

fn at_word(word: Size) -> Bookmark {
  Bookmark { place: Place { word, cell: 0 }, edition: 0, habit: Habit {} }
}

fn Recent.move_to(edit self, turn: Turn, word: Size) -> Mark {
  @note(turn, "cabs", at_word(word)) else panic("the turn is over")
}

test "of two saves that overlap, the later move is kept" {
  var recent = Recent(), state = State {}
  earlier = recent.move_to(recent.begin_turn("ann"), 30)
  turn = recent.begin_turn("ann")
  later = recent.move_to(turn, 6)
  for mark in each([earlier, later], [later, earlier]) { state.save_mark(mark) }
  expect state.bookmark(turn, "cabs") == at_word(6)

  recent.forget(earlier)
  expect recent.all_unsaved() == [later]
  recent.forget(later)
  expect recent.all_unsaved() == []
}

// Returns whether the rules allow this edit, once ann's second mark has been saved.
fn is_allowed(make_edit: fn(edit State)) -> Bool {
  var before = State {}
  before.mark_numbers.put(("ann", "cabs"), 2)
  var after = copy before, tx = saved_state.fake_tx("", Moment.epoch())
  make_edit(edit after)
  saved_state.run_rules(before, after, edit tx)
  tx.broken_rule is none
}

test "the store can't forget which mark it has, or go back to an earlier one" {
  expect is_allowed(state => state.mark_numbers.put(("ann", "cabs"), 3))
  expect is_allowed(state => state.mark_numbers.put(("bo", "cabs"), 1))
  expect not is_allowed(state => state.mark_numbers.put(("ann", "cabs"), 1))
  expect not is_allowed(state => state.mark_numbers.remove(("ann", "cabs")))
}
