import ./samples { book_of, braille, DrawnRow, english, Symbols }

fn Book.shown(self) -> Text {
  @cells
    .map(
      cell => braille([cell.dots]) + match cell.next {
        :same_sign => "+"
        :same_word => ""
        :new_word => " "
        :new_paragraph => "¶"
      }
    )
    .join("")
}

test "only a blank line ends a paragraph" {
  expect book_of("The day\nof  kindness\n\n\ngo").shown() == "⠠+⠮ ⠐+⠙ ⠷ ⠅⠔⠙⠰+⠎¶⠛¶"
  expect book_of("\u{feff}\r\n\ta\u{a0}go \r\n \r\na\r\n\r\n").shown() == "⠁ ⠛¶⠁¶"
}

test "a text with no words isn't a book" {
  expect from_text(english(), each("", " \n\n", "\u{feff}")) is none
}

test "only the first character can be a byte-order mark" {
  expect book_of("\u{feff}\u{feff}").shown() == "⠿+⠿¶"
}

expect book_of("a \u{ad} cab").shown() == "⠁ ⠿+⠿ ⠉⠁⠃¶"

test "a book has every word of its text, in order" (pieces: List<(Text, Bool)>) {
  sample = english()
  text = pieces.map(((piece, is_last)) => piece + if is_last { "\n\n" } else { " " }).join("")
  words = unicode.words(text.trim_prefix("\u{feff}"))
  book = from_text(sample, text) else {
    expect words.is_empty()
    return
  }

  expect book.word_count() == words.size
  for at, word in words {
    cells = book.cells[book.word_starts[at]..book.word_starts[at + 1]]
    expect cells.map(cell => cell.dots)
      == translate_word(sample, word).flat_map(piece => copy piece.cells)
  }
}

table Separator      | text: Str          | next: Next {
  space              | " "                | :new_word
  wide_spaces        | "\t\u{a0}\u{2003}" | :new_word
  line_break         | "\n"               | :new_word
  padded_line_break  | " \r\n "           | :new_word
  blank_line         | "\n\n"             | :new_paragraph
  padded_blank_lines | "\r\n\u{a0}\r\n\n" | :new_paragraph
}

// The proofs take the library's word for where a text's lines and words end, and this doesn't.
test "with any table, a book marks each sign, word and paragraph of its text" (
  rows: List<DrawnRow>,
  first_word: Symbols,
  rest: List<(Separator, Symbols)>,
  margin: Separator,
) {
  drawn = samples.table_of(rows)
  words = ([first_word] + rest.map(pair => copy pair.1)).map(word => samples.text_of(word))
  var text = "{margin.text}", wanted = List<(Place, Cell)>()
  for word_number, word in words {
    separator = rest.get(word_number)?.0
    text += word + (separator else margin).text
    var cell = 0
    for piece in translate_word(drawn, word) {
      for at, dots in piece.cells {
        next: Next = if at + 1 < piece.cells.size { :same_sign } else { :same_word }
        wanted.push((Place { word: word_number, cell }, Cell { dots, next }))
        cell += 1
      }
    }

    wanted[wanted.size - 1].1.next = separator?.next else :new_paragraph
  }

  book = from_text(drawn, text) else panic("it has a word")
  expect List.filled_by(book.cells.size, at => (book.place_at(at), book.cells[at])) == wanted
}

test "a place counts words, and cells within the word" {
  book = book_of("a cab go")
  expect book.place_at(3) == Place { word: 1, cell: 2 }
  expect book.place_at(5) == Place { word: 3, cell: 0 }
  expect book.position_of(Place { word: 1, cell: 2 }) == 3
  expect book.position_of(Place { word: 1, cell: 3 }) == 1
  expect book.position_of(Place { word: 3, cell: 0 }) is none
}
