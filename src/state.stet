// What the server remembers about each reader, on the disk and in memory.
part privacy

import tasks
import server/saved_state
import server/store
import ./bookmark { Bookmark }

// One sign-in. A reader has one display at a time, so only their latest turn counts. The display
// that they put down may still be connected, and its last messages may arrive late.
pub type Turn { pub readonly reader: Text, number: Int }

// A bookmark on its way to the disk. Of two that a reader made, the later has the higher number.
pub type Mark {
  pub readonly reader: Text,
  pub readonly book: Text,
  pub readonly bookmark: Bookmark,
  number: Int,
}

// ## In memory
// Once a write has found the disk full, the store refuses every change for a while, even to a table
// that isn't saved. So what a reader needs in order to read on is kept apart from it.

pub shared port Memory = Recent { begin_turn, is_latest, unsaved_in, all_unsaved, note, forget }

pub type Recent {
  latest_turns: Map<Text, Int> = Map(),
  marks_made: Map<Text, Int> = Map(),
  unsaved: Map<(Text, Text), Mark> = Map(),  // by reader and book
}
  claim every method { only_advances((old self).latest_turns, @latest_turns) }
  claim every method { only_advances((old self).marks_made, @marks_made) }

// If a number were used again, a display that was put down or an older place would count once more.
spec fn only_advances(before: Map<Text, Int>, after: Map<Text, Int>) -> Bool {
  every reader: Text {
    if before.get(reader) is some(earlier) { after.get(reader) is some(later) and earlier <= later }
  }
}

pub fn Recent.new() -> Recent { Recent {} }

const turn_begun = tasks.Notify.new()

// It's woken when this turn may have ended.
pub fn Turn.end(self) -> tasks.Notify { turn_begun.derive_from_text(@reader) }

pub fn Recent.begin_turn(edit self, reader: Str) -> Turn {
  claim @is_latest(result) and result.reader == reader
  claim identical(@unsaved, old @unsaved)

  // Every earlier turn of this reader's is over.
  claim if (old @latest_turns).get(reader) is some(earlier) { result.number > earlier }

  number = (@latest_turns.get(reader) else 0) + 1
  @latest_turns[reader] = number
  turn = Turn { reader, number }
  turn.end().wake_all()
  turn
}

pub fn Recent.is_latest(self, turn: Turn) -> Bool { @latest_turns.get(turn.reader) == turn.number }

pub fn Recent.unsaved_in(self, turn: Turn, book: Str) -> Bookmark? {
  @unsaved.get((turn.reader, book))?.bookmark
}

pub fn Recent.all_unsaved(self) -> List<Mark> { @unsaved.values() }

// Keeps the bookmark until it's saved. Returns none if the reader has since signed in on another
// display.
pub fn Recent.note(edit self, turn: Turn, book: Str, bookmark: Bookmark) -> Mark? {
  claim (result is not none) == (old self).is_latest(turn)
  claim if result is none { identical(self, old self) }
  claim if result is some(mark) {
    mark.reader == turn.reader
      and mark.book == book
      and mark.bookmark == bookmark
      and mark.number > ((old @marks_made).get(turn.reader) else 0)
      and mark.number == @marks_made.get(turn.reader)
      and @unsaved_in(turn, book) == bookmark
  }

  // No other reader's place moves, and nor does this reader's place in another book.
  claim every key: (Text, Text) {
    if key.0 != turn.reader or key.1 != book { @unsaved.get(key) == (old @unsaved).get(key) }
  }

  if not @is_latest(turn) { return none }
  number = (@marks_made.get(turn.reader) else 0) + 1
  @marks_made[turn.reader] = number
  mark = Mark { reader: turn.reader, book, bookmark, number }
  @unsaved[(turn.reader, book)] = mark
  mark
}

pub fn Recent.forget(edit self, saved: Mark) {
  // Any other mark is kept, such as one that the reader made while this one was being saved.
  claim every key: (Text, Text) {
    @unsaved.get(key) == (old @unsaved).get(key) or (old @unsaved).get(key) == saved
  }

  if @unsaved.get((saved.reader, saved.book)) == saved {
    @unsaved.swap_remove((saved.reader, saved.book))
  }
}

// ## On the disk

pub type State {
  bookmarks: store.Table<(Text, Text), Bookmark> = store.Table(),  // by reader and book

  // The number of the mark that each bookmark came from, since two saves that overlap may be made
  // in either order. The numbers begin again at a restart.
  mark_numbers: store.Table<(Text, Text), Int, store.Unsaved> = store.Table(),
}

pub State is store.Tables

pub const database = saved_state.Database<State>.new()

pub State is saved_state.Stored {
  fn rules(before: State, after: State, edit tx: saved_state.Tx) {
    marks_only_advance = after.mark_numbers.all_changes(
      before.mark_numbers,
      (_, earlier, later) => {
        later is some(number) and (earlier is none or earlier is some(last) and last <= number)
      },
    )

    kept = tx.keeps_rule("an older place never replaces a newer one", marks_only_advance)
    proved require kept
  }
}

pub fn State.bookmark(self, turn: Turn, book: Str) -> Bookmark? {
  @bookmarks.get((turn.reader, book))
}

pub fn State.save_mark(edit self, mark: Mark) {
  // The mark is saved unless a later one has been.
  spec own = (mark.reader, mark.book)
  claim if (old @mark_numbers).row(own) is some(newest) and newest > mark.number {
    identical(self, old self)
  } else {
    @bookmarks.row(own) == mark.bookmark and @mark_numbers.row(own) == mark.number
  }

  // No other reader's place moves, and nor does this reader's place in another book.
  claim every other: (Text, Text) {
    if other != own { @bookmarks.row(other) == (old @bookmarks).row(other) }
  }

  key = (copy mark.reader, copy mark.book)
  if @mark_numbers.get(key) is some(newest) and newest > mark.number { return }

  // A new mark is written even if it's back at the stored bookmark, or on a full disk its safety
  // would depend on whether the store had just failed.
  if @mark_numbers.get(key) == mark.number and @bookmarks.get(key) == mark.bookmark { return }
  @mark_numbers.put(key, mark.number)
  @bookmarks.put(key, mark.bookmark)
}
