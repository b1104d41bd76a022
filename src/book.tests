import ./samples { book_of, braille, english }

fn Book.shown(self) -> Text {
  @cells
    .map(
      cell => braille([cell.dots]) + match cell.next {
        :same_sign => "+"
        :same_word => ""
        :new_word => " "
        :new_paragraph => "¶"
      }
    )
    .join("")
}

test "only a blank line ends a paragraph" {
  expect book_of("The day\nof  kindness\n\n\ngo").shown() == "⠠+⠮ ⠐+⠙ ⠷ ⠅⠔⠙⠰+⠎¶⠛¶"
  expect book_of("\u{feff}\r\n\ta\u{a0}go \r\n \r\na\r\n\r\n").shown() == "⠁ ⠛¶⠁¶"
}

test "a text with no words isn't a book" {
  expect from_text(english(), each("", " \n\n", "\u{feff}")) is none
}

test "only the first character can be a byte-order mark" {
  expect book_of("\u{feff}\u{feff}").shown() == "⠿+⠿¶"
}

test "a book has every word of its text, in order" (pieces: List<(Text, Bool)>) {
  sample = english()
  text = pieces.map(((piece, is_last)) => piece + if is_last { "\n\n" } else { " " }).join("")
  words = unicode.words(text.trim_prefix("\u{feff}"))
  book = from_text(sample, text) else {
    expect words.is_empty()
    return
  }

  expect book.word_count() == words.size
  for at, word in words {
    cells = book.cells[book.word_starts[at]..book.word_starts[at + 1]]
    expect cells.map(cell => cell.dots)
      == translate_word(sample, word).flat_map(piece => copy piece.cells)
  }
}

test "a place counts words, and cells within the word" {
  book = book_of("a cab go")
  expect book.place_at(3) == Place { word: 1, cell: 2 }
  expect book.place_at(5) == Place { word: 3, cell: 0 }
  expect book.position_of(Place { word: 1, cell: 2 }) == 3
  expect book.position_of(Place { word: 1, cell: 3 }) == 1
  expect book.position_of(Place { word: 3, cell: 0 }) is none
}
