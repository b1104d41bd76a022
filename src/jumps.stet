// Where each jump goes. Nothing here depends on a display, and only the cells depend on the table.
import ./book { Book }
import ./terms { Index, Query }
import ./trail { Trail }

pub type Direction = next | previous
pub type Unit = paragraph | chapter

pub type Jump = find(Direction, Text) | skip(Direction, Unit) | back(steps: Size)

// Returns the position that a reader at `position` jumps to, or none if there's nowhere to go.
pub fn destination(book: Book, position: Size, trail: Trail, jump: Jump) -> Size? {
  proved require position < book.cells.size
  claim if result is some(found) { found < book.cells.size }

  // FIND and SKIP go to the first cell of a word that fits, and pass over none that does.
  spec here = book.place_at(position).word
  claim if jump is :find(direction, _) | :skip(direction, _) {
    if result is some(found) {
      there = book.place_at(found)
      there.cell == 0 and is_beyond(there.word, here, direction) and fits(book, jump, there.word)
    }
  }

  claim if jump is :find(direction, _) | :skip(direction, _) {
    every word in 0..book.word_count() {
      if is_beyond(word, here, direction) and fits(book, jump, word) {
        result is some(found) and not is_beyond(book.place_at(found).word, word, direction)
      }
    }
  }

  claim if jump is :back(steps) {
    if 1 <= steps <= trail.places.size {
      result == book.position_of(trail.places[trail.places.size - steps])
    } else {
      result is none
    }
  }

  match jump {
    :find(direction, text) => {
      query = try Query.of(text)
      nearest(book, position, direction, word => book.index.has_match_in(word, query))
    }
    :skip(direction, :paragraph) =>
      nearest(book, position, direction, word => begins_paragraph(book, word))
    :skip(direction, :chapter) =>
      nearest(book, position, direction, word => begins_chapter(book, word))
    :back(steps) => book.position_of(try trail.place_back(steps))
  }
}

spec fn is_beyond(word: Int, other: Int, direction: Direction) -> Bool {
  if direction is :next { word > other } else { word < other }
}

spec fn fits(book: Book, jump: Jump, word: Size) -> Bool {
  word < book.word_count() and match jump {
    :find(_, text) => Query.of(text) is some(query) and book.index.is_matched_from(word, query)
    :skip(_, :paragraph) => is_first_of_paragraph(book, word)
    :skip(_, :chapter) => is_first_of_paragraph(book, word) and leads_to_chapter(book, word)
    :back(_) => false
  }
}

spec fn is_first_of_paragraph(book: Book, word: Size) -> Bool {
  word == 0
    or word < book.word_count() and book.cells[book.word_starts[word] - 1].next is :new_paragraph
}

// A word's terms begin with "chapter", and those from `first` up to it have none, and end no
// paragraph.
spec fn leads_to_chapter(book: Book, first: Size) -> Bool {
  any word in first..book.word_count() {
    book.index.terms_in(word).starts_with("chapter ") and every earlier in first..word {
      book.index.terms_in(earlier).is_empty() and not is_first_of_paragraph(book, earlier + 1)
    }
  }
}

// Returns the first cell of the nearest word that fits, other than the one at `position`.
fn nearest(book: Book, position: Size, direction: Direction, is_wanted: fn(Size) -> Bool) -> Size? {
  here = book.place_at(position).word
  match direction {
    :next => for word in here + 1..book.word_count() {
      if is_wanted(word) { return book.word_starts[word] }
    }
    :previous => for word in reverse 0..here {
      if is_wanted(word) { return book.word_starts[word] }
    }
  }

  none
}

fn begins_paragraph(book: Book, word: Size) -> Bool { word == 0 or ends_paragraph(book, word - 1) }

fn ends_paragraph(book: Book, word: Size) -> Bool {
  book.cells[book.word_starts[word + 1] - 1].next is :new_paragraph
}

// The paragraph's first term needn't be in its first word, as in "* Chapter 2".
fn begins_chapter(book: Book, first: Size) -> Bool {
  require first < book.word_count()
  claim result == (is_first_of_paragraph(book, first) and leads_to_chapter(book, first))

  if not begins_paragraph(book, first) { return false }
  for word in first..book.word_count() {
    terms = book.index.terms_in(word)
    if not terms.is_empty() or ends_paragraph(book, word) { return terms.starts_with("chapter ") }
  }

  false
}
