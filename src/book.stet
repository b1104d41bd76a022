// A book in braille, which is the same for every display. A *position* is an index in its cells.
import crc
import unicode
import ./table { Dots, Sign, Table }
import ./translate { translate_word }

// What comes after a cell.
pub type Next = same_sign | same_word | new_word | new_paragraph

// The blanks between words aren't cells of the book, since a line that ends at one leaves it out.
pub data Cell { dots: Dots, next: Next }

// A word, and a cell of that word, both counted from 0. Unlike a position, it still names the same
// word after the operator changes the table.
pub data Place { word: Size, cell: Size }

pub type Book {
  pub readonly cells: List<Cell>,
  pub readonly word_starts: List<Size>,  // It ends with the position after the last word.
  pub readonly edition: u32,             // a checksum of the text
}
  claim @cells.size > 0 and @cells[@cells.size - 1].next is :new_paragraph
  claim divides(@word_starts, @cells.size)

// Whether these starts divide the positions before `size` into pieces, with none left out, none in
// two pieces and no piece empty.
pub spec fn divides(starts: [Int], size: Int) -> Bool {
  starts.size >= 2
    and starts[0] == 0
    and starts[starts.size - 1] == size
    and every a in 0..starts.size {
      every b in a + 1..starts.size { starts[a] < starts[b] }
    }
}

// Returns the index of the piece that has this position.
pub fn piece_at(starts: [Size], position: Size) -> Size {
  proved require starts.size >= 2 and divides(starts, starts[starts.size - 1])
  claim result < starts.size and starts[result] <= position
  claim result + 1 == starts.size or position < starts[result + 1]

  starts.partition_point(start => start <= position) - 1
}

// A blank line ends a paragraph, and any other white space ends a word. Returns none if the text
// has no words.
pub fn from_text(table: Table, text: Str) -> Book? {
  var cells = List<Cell>()
  for line in text.lines() {
    words = unicode.words(line)
    if words.is_empty() { end_with(edit cells, :new_paragraph) }
    for word in words {
      for piece in translate_word(table, word) { add_sign(edit cells, piece.cells) }
      end_with(edit cells, :new_word)
    }
  }

  Book.of(cells, crc.crc32(0, text))
}

pub fn Book.of(take cells: List<Cell>, edition: u32) -> Book? {
  if cells.is_empty() { return none }
  end_with(edit cells, :new_paragraph)

  var word_starts: List<Size> = [0]
  for position in 1..cells.size {
    if cells[position - 1].next is :new_word | :new_paragraph { word_starts.push(position) }
  }

  word_starts.push(cells.size)
  Book { cells, word_starts, edition }
}

fn add_sign(edit cells: List<Cell>, sign: Sign) {
  for dots in sign { cells.push(Cell { dots, next: :same_sign }) }
  end_with(edit cells, :same_word)
}

fn end_with(edit cells: List<Cell>, next: Next) {
  if not cells.is_empty() { cells[cells.size - 1].next = next }
}

pub fn Book.word_count(self) -> Size { @word_starts.size - 1 }

// The position after the last cell is the start of a word that's one past the last.
pub fn Book.place_at(self, position: Size) -> Place {
  require position <= @cells.size

  word = piece_at(@word_starts, position)
  Place { word, cell: position - @word_starts[word] }
}

// Returns none if the book has no such word. If another table has made the word too short for the
// place's cell, returns the start of the word.
pub fn Book.position_of(self, place: Place) -> Size? {
  claim (result is none) == (place.word >= @word_count())
  claim if result is some(position) {
    position < @cells.size and @place_at(position).word == place.word
  }

  if place.word >= @word_count() { return none }
  start = @word_starts[place.word]
  if place.cell < @word_starts[place.word + 1] - start { start + place.cell } else { start }
}

pub proof fn a_place_finds_the_same_cell(book: Book, position: Size) {
  require position < book.cells.size
  claim book.position_of(book.place_at(position)) == position
}
