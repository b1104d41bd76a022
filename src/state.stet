// What the server remembers about each reader.
part privacy

import server/saved_state
import server/store
import ./bookmark { Bookmark }

// One sign-in. A reader has one display at a time, so only their latest turn counts. The display
// that they put down may still be connected, and its last messages may arrive late.
pub type Turn { pub readonly reader: Text, number: Int }

pub type State {
  // A restart ends every connection, so this isn't saved, and signing in needs no room on the disk.
  latest_turns: store.Table<Text, Int, store.Unsaved> = store.Table(),
  bookmarks: store.Table<(Text, Text), Bookmark> = store.Table(),  // by reader and book
}

pub State is store.Tables

pub const database = saved_state.Database<State>.new()

pub State is saved_state.Stored {
  fn rules(before: State, after: State, edit tx: saved_state.Tx) {
    // If a turn's number were used again, a display that was put down would count once more.
    turns_only_advance = after.latest_turns.all_changes(
      before.latest_turns,
      (_, earlier, later) => {
        later is some(number) and (earlier is none or earlier is some(last) and last <= number)
      },
    )

    kept = tx.keeps_rule("a turn that's over never comes back", turns_only_advance)
    proved require kept
  }
}

pub fn State.begin_turn(edit self, reader: Str) -> Turn {
  claim @is_latest(result) and result.reader == reader

  // Every earlier turn of this reader's is over.
  claim if (old @latest_turns).get(reader) is some(earlier) { result.number > earlier }

  number = (@latest_turns.get(reader) else 0) + 1
  @latest_turns.put(reader, number)
  Turn { reader, number }
}

pub fn State.is_latest(self, turn: Turn) -> Bool { @latest_turns.get(turn.reader) == turn.number }

pub fn State.bookmark(self, turn: Turn, book: Str) -> Bookmark? {
  @bookmarks.get((turn.reader, book))
}

// Returns false if the reader has since signed in on another display. A bookmark that's the same as
// before isn't written, so it needs no room on the disk.
pub fn State.save_bookmark(edit self, turn: Turn, book: Str, bookmark: Bookmark) -> Bool {
  claim result == (old self).is_latest(turn)
  claim @bookmark(turn, book) == if result { bookmark } else { (old self).bookmark(turn, book) }

  // No other reader's place moves, and nor does this reader's place in another book.
  claim every reader: Text, other: Text {
    if reader != turn.reader or other != book {
      @bookmarks.get((reader, other)) == (old @bookmarks).get((reader, other))
    }
  }

  if not @is_latest(turn) { return false }
  if @bookmark(turn, book) != bookmark { @bookmarks.put((turn.reader, book), bookmark) }
  true
}
