// A book in braille, which is the same for every display. A *position* is an index in its cells.
import crc
import unicode
import ./table { Dots, Sign, Table }
import ./terms { Index }
import ./translate { Piece, translate_word }

// What comes after a cell.
pub type Next = same_sign | same_word | new_word | new_paragraph

// The blanks between words aren't cells of the book, since a line that ends at one leaves it out.
pub data Cell { dots: Dots, next: Next }

// A word, and a cell of that word, both counted from 0. Unlike a position, it still names the same
// word after the operator changes the table.
pub data Place { word: Size, cell: Size }

pub type Book {
  pub readonly cells: List<Cell>,
  pub readonly word_starts: List<Size>,  // It ends with the position after the last word.
  pub readonly edition: u32,             // a checksum of the text
  pub readonly index: Index,             // the print, for searches
}
  claim @index.starts.size == @word_starts.size
  claim @cells.size > 0 and @cells[@cells.size - 1].next is :new_paragraph
  claim divides(@word_starts, @cells.size)
  claim every word in 1..@word_starts.size {
    is_one_word(@cells, @word_starts[word - 1], @word_starts[word])
  }

// A word ends after the last of these cells, and after no other.
spec fn is_one_word(cells: [Cell], from: Int, to: Int) -> Bool {
  0 <= from < to <= cells.size and every at in from..to {
    (cells[at].next is :new_word | :new_paragraph) == (at == to - 1)
  }
}

// Whether these starts divide the positions before `size` into spans, with none left out, none in
// two spans and no span empty.
pub spec fn divides(starts: [Int], size: Int) -> Bool {
  starts.size >= 2
    and starts[0] == 0
    and starts[starts.size - 1] == size
    and every a in 0..starts.size {
      every b in a + 1..starts.size { starts[a] < starts[b] }
    }
}

// Returns the index of the span that has this position.
pub fn span_at(starts: [Size], position: Size) -> Size {
  proved require starts.size >= 2 and divides(starts, starts[starts.size - 1])
  claim result < starts.size and starts[result] <= position
  claim result + 1 == starts.size or position < starts[result + 1]

  starts.partition_point(start => start <= position) - 1
}

// A blank line ends a paragraph, and any other white space ends a word. Returns none if the text
// has no words.
pub fn from_text(table: Table, text: Str) -> Book? {
  spec text_lines = lines_of(text)
  spec words = words_in(text_lines)
  claim (result is none) == (words.size == 0)

  // The book's word of each number is the text's, with each of its pieces marked as one sign.
  claim if result is some(book) {
    book.word_count() == words.size and has_words(book.cells, book.word_starts, table, words)
  }

  // A search sees the terms of those same words, whatever the table.
  claim if result is some(book) { book.index.is_of(words) }

  // A paragraph ends at each blank line, and nowhere else before the end of the book.
  claim if result is some(book) {
    every number in 1..words.size {
      (book.cells[book.word_starts[number] - 1].next is :new_paragraph)
        == has_blank_line_after(text_lines, text_lines.size, number)
    }
  }

  var cells = List<Cell>(), word_starts: List<Size> = [0], index = Index()
  lines = lines_of(text)
  for line_number, line in lines {
    invariant has_words(cells, word_starts, table, words_in(lines[..line_number]))
    invariant has_paragraphs(cells, word_starts, lines, line_number)
    invariant index.is_of(words_in(lines[..line_number]))

    line_words = unicode.words(line)
    if line_words.is_empty() {
      end_with(edit cells, :new_paragraph)

      // This line is the blank one that the mark stands for.
      prove words_in(lines[..line_number + 1]) == words_in(lines[..line_number])

      // So it comes after all the words so far.
      prove has_blank_line_after(lines, line_number + 1, word_starts.size - 1)
      continue
    }

    for at, word in line_words {
      invariant has_words(
        cells,
        word_starts,
        table,
        words_in(lines[..line_number]) + line_words[..at],
      )

      // A word that's added ends no paragraph.
      invariant has_paragraphs(cells, word_starts, lines, line_number)
      invariant index.is_of(words_in(lines[..line_number]) + line_words[..at])

      add_word(edit cells, translate_word(table, word))
      word_starts.push(cells.size)
      index.add_word(word)
    }
  }

  if cells.is_empty() { return none }
  end_with(edit cells, :new_paragraph)
  Book { cells, word_starts, edition: crc.crc32(0, text), index }
}

// A line ends with LF, CR LF or a lone CR, and a paragraph separator counts as a blank line.
fn lines_of(text: Str) -> List<Str> {
  var lines = List<Str>()
  for up_to_lf in text.lines() {
    for line in up_to_lf.split('\r') {
      for at, part in line.split_text("\u{2029}") {
        if at > 0 { lines.push("") }
        lines.push(part)
      }
    }
  }

  lines
}

spec fn words_in(lines: [Str]) -> [Str] { lines.flat_map(line => unicode.words(line)) }

// Whether one of the first `line_count` lines is blank, and has just `word_count` words before it.
spec fn has_blank_line_after(lines: [Str], line_count: Int, word_count: Int) -> Bool {
  any at in 0..min(line_count, lines.size) {
    words_in(lines[..at]).size == word_count and words_in(lines[..at + 1]).size == word_count
  }
}

// The words so far end paragraphs just where the first `line_count` lines say.
spec fn has_paragraphs(cells: [Cell], starts: [Int], lines: [Str], line_count: Int) -> Bool {
  (every at in 0..min(line_count, lines.size) { words_in(lines[..at]).size < starts.size })
    and every number in 1..starts.size {
      (cells.get(starts[number] - 1)?.next == :new_paragraph)
        == has_blank_line_after(lines, line_count, number)
    }
}

// The starts divide the cells into one span for each word, which is that word's translation.
spec fn has_words(cells: [Cell], starts: [Int], table: Table, words: [Str]) -> Bool {
  starts.size == words.size + 1
    and starts[0] == 0
    and starts[words.size] == cells.size
    and divides(starts, cells.size) == (words.size > 0)
    and every number, word in words {
      word.size <= Size.max_items()
        and translate_word(table, word) returns _
        and is_one_word(cells, starts[number], starts[number + 1])
        and spells(cells, starts[number], starts[number + 1], translate_word(table, word))
    }
}

// These cells are the pieces' dots, and only a piece's last cell ends a sign.
spec fn spells(cells: [Cell], from: Int, to: Int, pieces: [Piece]) -> Bool {
  wanted = pieces.flat_map(piece => as_one_sign(piece.cells))
  0 <= from and to == from + wanted.size and to <= cells.size and every at in from..to {
    cells[at].dots == wanted[at - from].dots
      and (cells[at].next is :same_sign) == (wanted[at - from].next is :same_sign)
  }
}

spec fn as_one_sign(sign: [Dots]) -> [Cell] {
  range_list(0, sign.size).map(at => Cell {
    dots: sign[at],
    next: if at == sign.size - 1 { :same_word } else { :same_sign },
  })
}

fn add_word(edit cells: List<Cell>, pieces: [Piece]) {
  require not pieces.is_empty()
  claim (old cells).is_prefix_of(cells)
  claim is_one_word(cells, (old cells).size, cells.size) and cells[cells.size - 1].next is :new_word
  claim spells(cells, (old cells).size, cells.size, pieces)

  for done, piece in pieces {
    invariant cells == old cells + pieces[..done].flat_map(each => as_one_sign(each.cells))

    add_sign(edit cells, piece.cells)
  }

  end_with(edit cells, :new_word)
}

fn add_sign(edit cells: List<Cell>, sign: Sign) {
  claim cells == old cells + as_one_sign(sign)

  for dots in sign { cells.push(Cell { dots, next: :same_sign }) }
  end_with(edit cells, :same_word)
}

fn end_with(edit cells: List<Cell>, next: Next) {
  if not cells.is_empty() { cells[cells.size - 1].next = next }
}

pub fn Book.word_count(self) -> Size { @word_starts.size - 1 }

// The position after the last cell is the start of a word that's one past the last.
pub fn Book.place_at(self, position: Size) -> Place {
  require position <= @cells.size
  claim result.word <= @word_count() and @word_starts[result.word] + result.cell == position
  claim result.word == @word_count() or position < @word_starts[result.word + 1]

  word = span_at(@word_starts, position)
  Place { word, cell: position - @word_starts[word] }
}

// Returns none if the book has no such word. If another table has made the word too short for the
// place's cell, returns the start of the word.
pub fn Book.position_of(self, place: Place) -> Size? {
  claim (result is none) == (place.word >= @word_count())
  claim if result is some(position) {
    position < @cells.size and @place_at(position).word == place.word
  }

  if place.word >= @word_count() { return none }
  start = @word_starts[place.word]
  if place.cell < @word_starts[place.word + 1] - start { start + place.cell } else { start }
}

pub proof fn a_place_finds_the_same_cell(book: Book, position: Size) {
  require position < book.cells.size
  claim book.position_of(book.place_at(position)) == position
}
