import ./samples { book_of, braille, DrawnRow, english, Symbols }

fn Book.shown(self) -> Text {
  @cells
    .map(
      cell => braille([cell.dots]) + match cell.next {
        :same_sign => "+"
        :same_word => ""
        :new_word => " "
        :new_paragraph => "¶"
      }
    )
    .join("")
}

test "only a blank line ends a paragraph" {
  expect book_of("The day\nof  kindness\n\n\ngo").shown() == "⠠+⠮ ⠐+⠙ ⠷ ⠅⠔⠙⠰+⠎¶⠛¶"
  expect book_of("\u{feff}\r\n\ta\u{a0}go \r\n \r\na\r\n\r\n").shown() == "⠁ ⠛¶⠁¶"
}

test "a text with no words isn't a book" {
  expect from_text(english(), each("", " \n\n", "\u{feff}")) is none
}

test "only the first character can be a byte-order mark" {
  expect book_of("\u{feff}\u{feff}").shown() == "⠿+⠿¶"
}

expect book_of("a \u{ad} cab").shown() == "⠁ ⠿+⠿ ⠉⠁⠃¶"

test "a book has every word of its text, in order" (pieces: List<(Text, Bool)>) {
  sample = english()
  text = pieces.map(((piece, is_last)) => piece + if is_last { "\n\n" } else { " " }).join("")
  words = unicode.words(text.trim_prefix("\u{feff}"))
  book = from_text(sample, text) else {
    expect words.is_empty()
    return
  }

  expect book.word_count() == words.size
  for at, word in words {
    cells = book.cells[book.word_starts[at]..book.word_starts[at + 1]]
    expect cells.map(cell => cell.dots)
      == translate_word(sample, word).flat_map(piece => copy piece.cells)
  }
}

table Space           | text: Str  | line_ends: Int {
  space               | " "        | 0
  tab                 | "\t"       | 0
  no_break_space      | "\u{a0}"   | 0
  em_space            | "\u{2003}" | 0
  line_separator      | "\u{2028}" | 0
  lf                  | "\n"       | 1
  cr                  | "\r"       | 1
  cr_lf               | "\r\n"     | 1
  paragraph_separator | "\u{2029}" | 2
}

type Separator = List<Space> where 1 <= it.size <= 4

fn written(separator: [Space]) -> Text { separator.map(space => space.text).join("") }

// It takes two line ends to make a blank line, and a CR with an LF straight after it is just one.
fn next_after(separator: [Space]) -> Next {
  var line_ends = separator.sum(space => space.line_ends)
  for at in 1..separator.size {
    if separator[at - 1] is :cr and separator[at] is :lf { line_ends -= 1 }
  }

  if line_ends >= 2 { :new_paragraph } else { :new_word }
}

// The proofs take the library's word for where a line's words end, and don't cover `lines_of`.
test "with any table, a book marks each sign, word and paragraph of its text" (
  rows: List<DrawnRow>,
  first_word: Symbols,
  rest: List<(Separator, Symbols)>,
  margin: Separator,
) {
  drawn = samples.table_of(rows)
  words = ([first_word] + rest.map(pair => copy pair.1)).map(word => samples.text_of(word))
  var text = written(margin), wanted = List<(Place, Cell)>()
  for word_number, word in words {
    separator = rest.get(word_number)?.0
    text += word + written(separator else margin)
    var cell = 0
    for piece in translate_word(drawn, word) {
      for at, dots in piece.cells {
        next: Next = if at + 1 < piece.cells.size { :same_sign } else { :same_word }
        wanted.push((Place { word: word_number, cell }, Cell { dots, next }))
        cell += 1
      }
    }

    wanted[wanted.size - 1].1.next = separator.map(spaces => next_after(spaces)) else :new_paragraph
  }

  book = from_text(drawn, text) else panic("it has a word")
  expect List.filled_by(book.cells.size, at => (book.place_at(at), book.cells[at])) == wanted

  // Bookmarks that are already saved have this checksum, of the text just as it's written.
  expect book.edition == crc.crc32(0, text)
}

test "a book keeps the terms of each word, and some words have none" {
  index = book_of("A cab-man\n\n— sat.").index
  expect index.terms == "a cab man sat " and index.starts == [0, 2, 10, 10, 14]
}

test "a place counts words, and cells within the word" {
  book = book_of("a cab go")
  expect book.place_at(3) == Place { word: 1, cell: 2 }
  expect book.place_at(5) == Place { word: 3, cell: 0 }
  expect book.position_of(Place { word: 1, cell: 2 }) == 3
  expect book.position_of(Place { word: 1, cell: 3 }) == 1
  expect book.position_of(Place { word: 3, cell: 0 }) is none
}
