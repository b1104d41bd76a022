// A book wrapped to one width. Its lines are numbered from 0.
import ./book { Book, Cell, divides, span_at, Place }

const blank: u8 = 0
const continuation: u8 = 0b10000  // dot 5, which ends a line whose word goes on in the next
const paragraph_indent = 2

pub type Width = Int where 1 <= it <= 255

pub type Layout {
  pub readonly book: Frozen<Book>,
  pub readonly width: Width,
  pub readonly starts: List<Size>,  // It ends with the position after the last line.
}
  // Each cell of the book is in exactly one line, and the lines are in order.
  claim divides(@starts, @book.cells.size)
  claim every number in 1..@starts.size {
    can_be_a_line(@book.cells, @width, @starts[number - 1], @starts[number])
  }
  claim every number in 1..@starts.size {
    is_full(@book.cells, @width, @starts[number - 1], @starts[number])
  }

// A line fits the display, doesn't end inside a sign, and doesn't hide the end of a paragraph.
spec fn can_be_a_line(cells: [Cell], width: Int, from: Int, to: Int) -> Bool {
  0 <= from < to <= cells.size
    and cells[to - 1].next is not :same_sign
    and every at in from..to - 1 { cells[at].next is not :new_paragraph }
    and column(cells, from, to - 1) + (if cells[to - 1].next is :same_word { 2 } else { 1 })
      <= width
}

// Unless its paragraph has ended, a line has no room to finish another word. If it ends inside a
// word, it has no other.
spec fn is_full(cells: [Cell], width: Int, from: Int, to: Int) -> Bool {
  if not (0 <= from < to <= cells.size) { return false }
  if cells[to - 1].next is :new_paragraph { return true }
  every at in from..cells.size {
    if cells[at].next is :new_word | :new_paragraph {
      if at < to { cells[to - 1].next is :new_word } else { column(cells, from, at) >= width }
    }
  }
}

// Where the cell at `position` is, in a line that starts at `from`.
spec fn column(cells: [Cell], from: Int, position: Int) -> Int {
  if not (0 <= from <= position <= cells.size) { return 0 }
  begins_paragraph = from == 0 or cells[from - 1].next is :new_paragraph
  blanks = cells[from..position].count(cell => cell.next is :new_word)
  (if begins_paragraph { 2 } else { 0 }) + position - from + blanks
}

fn indent_at(cells: [Cell], from: Size) -> Size {
  if from == 0 or cells[from - 1].next is :new_paragraph { paragraph_indent } else { 0 }
}

// The sign at this position doesn't fit in a line, and can't be split.
pub data TooNarrow { position: Size }

pub fn wrap(book: Frozen<Book>, width: Width) -> Layout fails TooNarrow {
  claim if succeeds { identical(result.book, book) and result.width == width }

  // A display is refused only for a sign that wouldn't fit between an indent and a dot 5.
  claim if fails TooNarrow { position } { is_longer_than(book.cells, position, width - 3) }

  var starts: List<Size> = [0], from: Size = 0
  while from < book.cells.size {
    from = line_end(book.cells, width, from) else fail TooNarrow { position: from }
    starts.push(from)
  }

  Layout { book, width, starts }
}

spec fn is_longer_than(cells: [Cell], from: Int, size: Int) -> Bool {
  0 <= from and every at in from..from + size { at < cells.size and cells[at].next is :same_sign }
}

// A line takes as many whole words as fit. A word that's too long for a line of its own is split
// between two signs.
fn line_end(cells: [Cell], width: Width, from: Size) -> Size? {
  proved require from < cells.size and cells[cells.size - 1].next is :new_paragraph
  claim if result is some(to) { can_be_a_line(cells, width, from, to) }
  claim if result is some(to) { is_full(cells, width, from, to) }
  claim if result is none { is_longer_than(cells, from, width - 3) }

  var used = indent_at(cells, from), word_end: Size? = none, sign_end: Size? = none
  for at in from..cells.size {
    invariant used == column(cells, from, at)
    invariant every done in from..at { cells[done].next is not :new_paragraph }

    // The line could end after the last word that fits.
    invariant if word_end is some(to) { can_be_a_line(cells, width, from, to) }
    invariant if word_end is some(to) { to <= at and cells[to - 1].next is :new_word }
    invariant every done in (word_end else from)..at { cells[done].next is not :new_word }

    // Or it could end after the last sign that leaves room for a dot 5.
    invariant if sign_end is some(to) { can_be_a_line(cells, width, from, to) }
    invariant if word_end is none and sign_end is none {
      used <= at - from + 2 and is_longer_than(cells, from, min(at - from, width - 3))
    }

    used += 1
    if used > width { break }
    match cells[at].next {
      :same_sign => {}
      :same_word => if used < width { sign_end = at + 1 }
      :new_word => {
        word_end = at + 1
        used += 1
      }
      :new_paragraph => return at + 1
    }
  }

  word_end else sign_end
}

// The first word of a paragraph has to fit after the indent.
pub proof fn only_a_word_longer_than_a_line_is_split(layout: Layout, number: Size) {
  require number < layout.line_count()

  spec book = layout.book
  spec word = book.place_at(layout.starts[number + 1] - 1).word
  spec start = book.word_starts[word]
  spec indent = if start == 0 or book.cells[start - 1].next is :new_paragraph { 2 } else { 0 }
  claim if layout.line(number).ending is :split {
    indent + book.word_starts[word + 1] - start > layout.width
  }

  // The line has no other word, and this one's last cell would be off the end of it.
  from = layout.starts[number]
  to = layout.starts[number + 1]
  last = book.word_starts[word + 1] - 1
  if book.cells[to - 1].next is :same_word { prove column(book.cells, from, last) >= layout.width }
}

pub fn Layout.line_count(self) -> Size { @starts.size - 1 }

pub spec fn Layout.is_in_line(self, position: Int, number: Int) -> Bool {
  0 <= number < @starts.size - 1 and @starts[number] <= position < @starts[number + 1]
}

pub fn Layout.line_at(self, position: Size) -> Size {
  proved require position < @book.cells.size
  claim @is_in_line(position, result)

  span_at(@starts, position)
}

// Where this position is in its line.
pub fn Layout.column_of(self, position: Size) -> Size {
  proved require position < @book.cells.size
  claim result == column(@book.cells, @starts[@line_at(position)], position)

  from = @starts[@line_at(position)]
  blanks = @book.cells[from..position].count(cell => cell.next is :new_word)
  indent_at(@book.cells, from) + position - from + blanks
}

// Returns the position under a finger. A blank belongs to the word before it, and an indent to the
// word after it.
pub fn Layout.position_at(self, number: Size, touched: Size) -> Size {
  proved require number < @line_count()
  spec first = @starts[number]
  claim @is_in_line(result, number)

  // It's the last cell that isn't to the right of the finger, or else the line's first.
  claim result == first or column(@book.cells, first, result) <= touched
  claim every later in result + 1..@starts[number + 1] {
    column(@book.cells, first, later) > touched
  }

  for position in reverse @starts[number]..@starts[number + 1] {
    if @column_of(position) <= touched { return position }
  }

  @starts[number]
}

// ## What a display is sent

// What a line ends with. `split` is the middle of a word.
pub type Ending = split | word | paragraph | book

// `to` is the place after the line's last cell.
pub data Line { from: Place, to: Place, ending: Ending, dots: List<u8> }

pub fn Layout.line(self, number: Size) -> Line {
  proved require number < @line_count()
  spec cells = @book.cells
  spec first = @starts[number]
  spec end = @starts[number + 1]

  claim result.from == @book.place_at(first) and result.to == @book.place_at(end)
  claim result.dots.size <= @width

  // Apart from blanks and a dot 5, a line is exactly its part of the book.
  claim result.dots.filter(dots => dots != 0)
    == cells[first..end].map(cell => u8(cell.dots))
      + if result.ending is :split { [continuation] } else { [] }

  // Each cell is in its column, so that words have one blank between them, and none inside.
  claim every at in first..end {
    result.dots.get(column(cells, first, at)) == u8(cells[at].dots)
  }

  // The last cell is dot 5 if the word goes on, and otherwise the word's own.
  claim result.dots.last()
    == if result.ending is :split { 0b10000 } else { u8(cells[end - 1].dots) }

  // An indent is blank.
  claim every at in 0..column(cells, first, first) { result.dots.get(at) == 0 }

  // A line says that a paragraph or the book has ended exactly when it has.
  claim (result.ending is :paragraph | :book) == (cells[end - 1].next is :new_paragraph)
  claim (result.ending is :book) == (number == @line_count() - 1)
  claim (result.ending is :split) == (cells[end - 1].next is :same_word)

  from = @starts[number]
  to = @starts[number + 1]
  var dots = List.filled(indent_at(@book.cells, from), blank)
  for at in from..to - 1 {
    invariant dots.size == column(cells, from, at)
    invariant dots.filter(cell => cell != 0) == cells[from..at].map(cell => u8(cell.dots))

    dots.push(@book.cells[at].dots)
    if @book.cells[at].next is :new_word { dots.push(blank) }
  }

  dots.push(@book.cells[to - 1].dots)
  ending: Ending = match @book.cells[to - 1].next {
    :same_sign => panic("a line never ends inside a sign")
    :same_word => :split
    :new_word => :word
    :new_paragraph => if to == @book.cells.size { :book } else { :paragraph }
  }

  if ending is :split { dots.push(continuation) }
  Line { from: @book.place_at(from), to: @book.place_at(to), ending, dots }
}

pub proof fn lines_join_up(layout: Layout, number: Size) {
  require number + 1 < layout.line_count()
  claim layout.line(number).to == layout.line(number + 1).from
}

// Each cell of the book is shown in the column that's reported for it, and a finger on that column
// marks that very cell.
pub proof fn a_finger_marks_the_cell_under_it(layout: Layout, position: Size) {
  require position < layout.book.cells.size

  spec number = layout.line_at(position)
  spec shown_in = layout.column_of(position)
  claim layout.line(number).dots.get(shown_in) == u8(layout.book.cells[position].dots)
  claim layout.position_at(number, shown_in) == position
}
