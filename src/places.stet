// The only code that reaches what the server remembers, as main.stet claims. A reader's place in a
// book is the one in Memory until it has been saved, and then the one in the store.
import tasks
import server/rules
import server/saved_state
import ./bookmark { Bookmark }
import ./protocol { Goodbye, Safety }
import ./state { database, Mark, Memory, State, Turn }

const retry_interval = 1s

pub fn sign_in(reader: Str) -> Turn {
  claim any Memory.begin_turn(name) returned turn { name == reader and turn == result }

  Memory.begin_turn(reader)
}

pub fn is_latest(turn: Turn) -> Bool {
  claim Memory.is_latest(turn) returned result

  Memory.is_latest(turn)
}

// Once the reader has signed in on another display, this is what ends the old one's work.
pub fn fail_if_replaced(turn: Turn) fails Goodbye {
  claim if succeeds { is_latest(turn) returned true } else { is_latest(turn) returned false }

  if not is_latest(turn) { fail Goodbye.replaced }
}

pub fn find(turn: Turn, book: Str) -> Bookmark? {
  claim any Memory.unsaved_in(by, name) returned unsaved {
    by == turn
      and name == book
      and if unsaved is not none {
        result == unsaved
      } else {
        any saved_state.Database<State>.state(_) returned now { result == now.bookmark(turn, book) }
      }
  }

  Memory.unsaved_in(turn, book) else database.state().bookmark(turn, book)
}

// Fails if the display has been replaced. A failing disk doesn't stop the reader, since an unsaved
// bookmark is still their place, and `keep_saving` tries it again.
pub fn save(turn: Turn, book: Str, bookmark: Bookmark) -> Safety fails Goodbye {
  claim before Memory.note(by, name, noted) { by == turn and name == book and noted == bookmark }
  claim before save_marks(marks) {
    any Memory.note(_, _, _) returned some(mark) { marks == [mark] }
  }

  claim if succeeds and result is :saved {
    save_marks returned _ or is_on_disk(turn, book, bookmark) returned true
  }

  claim if succeeds and result is :unsaved { Memory.note returned some(_) and save_marks failed _ }
  claim if fails { Memory.note returned none or is_latest(turn) returned false }

  if is_on_disk(turn, book, bookmark) {
    fail_if_replaced(turn)
    return :saved
  }

  mark = Memory.note(turn, book, bookmark) else fail Goodbye.replaced
  save_marks([mark]) catch e {
    Log.line("can't save a place: {e}")
    return :unsaved
  }

  :saved
}

// A write that's under way, or that failed and may yet replace the bookmark, has a mark in Memory.
fn is_on_disk(turn: Turn, book: Str, bookmark: Bookmark) -> Bool {
  claim if result {
    Memory.unsaved_in(turn, book) returned none
      and any saved_state.Database<State>.state(_) returned now {
        now.bookmark(turn, book) == bookmark
      }
  }

  Memory.unsaved_in(turn, book) is none and database.state().bookmark(turn, book) == bookmark
}

fn save_marks(marks: [Mark]) {
  // A place leaves Memory only once the store has it.
  claim before Memory.forget(mark) {
    marks.has(mark) and saved_state.Database<State>.change<()> returned _
  }

  claim if succeeds { saved_state.Database<State>.change<()> returned _ }
  claim if succeeds {
    every mark in marks { State.save_mark(_, mark) returned _ }
  }

  database.change(rules.no_caller(), (state, _) => {
    claim succeeds  // A refusal could give away another reader's places.

    for mark in marks { state.save_mark(mark) }
  })

  for mark in marks { Memory.forget(mark) }
}

// Saves the places that the disk had no room for, once it has.
pub fn keep_saving() {
  while tasks.sleep(retry_interval) is :woke {
    save_the_rest() catch _ {}  // Each of these places was logged when it first couldn't be saved.
  }
}

pub fn save_the_rest() {
  marks = Memory.all_unsaved()
  if not marks.is_empty() { save_marks(marks) }
}
