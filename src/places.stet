// The only code that reaches the store once it's open, as main.stet claims. Each function gives the
// answer of one of State's methods, and nothing else from the store.
import server/rules
import server/saved_state
import ./bookmark { Bookmark }
import ./state { database, State, Turn }

pub fn sign_in(reader: Str) -> Turn {
  claim if succeeds {
    any State.begin_turn(_, name) returned turn { name == reader and turn == result }
  }

  database.change(rules.no_caller(), (state, _) => {
    claim succeeds  // A refusal could give away another reader's places.

    state.begin_turn(reader)
  })
}

pub fn is_latest(turn: Turn) -> Bool {
  claim any saved_state.Database<State>.state(_) returned now { result == now.is_latest(turn) }

  database.state().is_latest(turn)
}

// The watch is due once `is_latest` may have become false.
pub fn watch_turn(turn: Turn) -> saved_state.Watch {
  database.watch(state => not state.is_latest(turn))
}

pub fn find(turn: Turn, book: Str) -> Bookmark? {
  claim any saved_state.Database<State>.state(_) returned now { result == now.bookmark(turn, book) }

  database.state().bookmark(turn, book)
}

// Returns true once the bookmark is on the disk, or false if the turn is over. If it fails, the
// bookmark may or may not have been saved.
pub fn save(turn: Turn, book: Str, bookmark: Bookmark) -> Bool {
  claim before State.save_bookmark(_, by, name, saved) {
    by == turn and name == book and saved == bookmark
  }

  claim if succeeds {
    State.save_bookmark returned result and saved_state.Database<State>.change<Bool> returned result
  }

  database.change(rules.no_caller(), (state, _) => {
    claim succeeds

    state.save_bookmark(turn, book, bookmark)
  })
}
