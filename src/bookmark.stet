// What's kept of a reader's way through one book. Nothing in it depends on a display.
import ./balance { Habit }
import ./book { Book, Place }
import ./jumps { Jump }
import ./layout { Layout }
import ./protocol { Status }
import ./stock { Capacity }
import ./trail { Trail }
import ./view { View }

pub data Bookmark { place: Place, edition: u32, habit: Habit, trail: Trail = Trail {} }

pub fn Bookmark.of(current: View) -> Bookmark {
  book = current.layout.book
  Bookmark {
    place: book.place_at(current.position),
    edition: book.edition,
    habit: current.habit,
    trail: current.trail,
  }
}

pub fn status(book: Book, bookmark: Bookmark?) -> Status {
  saved = bookmark else return :new
  if saved.edition == book.edition { :resumed } else { :changed }
}

// A book that has become too short for its bookmark opens at its last word.
pub fn position_in(book: Book, bookmark: Bookmark?) -> Size {
  claim result < book.cells.size
  claim match bookmark {
    some(saved) => book.place_at(result).word == min(saved.place.word, book.word_count() - 1)
    none => result == 0
  }

  saved = bookmark else return 0
  book.position_of(saved.place) else book.word_starts[book.word_count() - 1]
}

// A trail that was made in another text would lead to the wrong words.
pub fn trail_in(book: Book, bookmark: Bookmark?) -> Trail {
  claim if status(book, bookmark) is :resumed {
    result == bookmark?.trail
  } else {
    result.places.is_empty()
  }

  if bookmark is some(saved) and saved.edition == book.edition { saved.trail } else { Trail {} }
}

// A bookmark from one display opens on any other at the same cell, and on the line that has it.
pub proof fn any_display_resumes_exactly(before: View, id: Int, layout: Layout, slots: Capacity) {
  require identical(layout.book, before.layout.book)

  spec saved = Bookmark.of(before)
  spec after = View(
    id,
    layout,
    slots,
    position_in(layout.book, saved),
    saved.habit,
    trail_in(layout.book, saved),
  )

  claim status(layout.book, saved) == :resumed
  claim after.position == before.position and after.trail == before.trail
  claim layout.is_in_line(before.position, after.stock.reading)
}

// Once a search has arrived, BACK leads to the very cell that it left, from anywhere in the book
// and on any display that opens the bookmark.
pub proof fn any_display_goes_back_exactly(left: View, arrived: View, jump: Jump, later: View) {
  require identical(arrived.layout.book, left.layout.book)
  require identical(later.layout.book, left.layout.book)
  require jump is :find(_, _) | :skip(_, :chapter) and arrived.records(left, jump)
  require later.trail == trail_in(later.layout.book, Bookmark.of(arrived))

  claim later.destination(:back(1)) == left.position
}
