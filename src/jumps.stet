// Where each jump goes. Nothing here depends on a display, and only the cells depend on the table.
import ./book { Book }
import ./terms { Index, Query }
import ./trail { Trail }

pub type Direction = next | previous
pub type Unit = paragraph | chapter

pub type Jump = find(Direction, Text) | skip(Direction, Unit) | back(steps: Size)

// Returns the position that a reader at `position` jumps to, or none if there's nowhere to go.
pub fn destination(book: Book, position: Size, trail: Trail, jump: Jump) -> Size? {
  proved require position < book.cells.size
  claim if result is some(found) { found < book.cells.size }

  match jump {
    :find(direction, text) => {
      query = try Query.of(text)
      nearest(book, position, direction, word => book.index.has_match_in(word, query))
    }
    :skip(direction, :paragraph) =>
      nearest(book, position, direction, word => begins_paragraph(book, word))
    :skip(direction, :chapter) =>
      nearest(book, position, direction, word => begins_chapter(book, word))
    :back(steps) => book.position_of(try trail.place_back(steps))
  }
}

// Returns the first cell of the nearest word that fits, other than the one at `position`.
fn nearest(book: Book, position: Size, direction: Direction, fits: fn(Size) -> Bool) -> Size? {
  here = book.place_at(position).word
  match direction {
    :next => for word in here + 1..book.word_count() {
      if fits(word) { return book.word_starts[word] }
    }
    :previous => for word in reverse 0..here {
      if fits(word) { return book.word_starts[word] }
    }
  }

  none
}

fn begins_paragraph(book: Book, word: Size) -> Bool { word == 0 or ends_paragraph(book, word - 1) }

fn ends_paragraph(book: Book, word: Size) -> Bool {
  book.cells[book.word_starts[word + 1] - 1].next is :new_paragraph
}

// The paragraph's first term needn't be in its first word, as in "* Chapter 2".
fn begins_chapter(book: Book, first: Size) -> Bool {
  if not begins_paragraph(book, first) { return false }
  for word in first..book.word_count() {
    terms = book.index.terms_in(word)
    if not terms.is_empty() or ends_paragraph(book, word) { return terms.starts_with("chapter ") }
  }

  false
}
