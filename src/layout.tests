import ./samples { book_of, braille, english_text }

fn layout_of(text: Str, width: Width) -> Layout { wrap(Frozen.of(book_of(text)), width) }

fn lines_of(text: Str, width: Width) -> List<Text> {
  layout = layout_of(text, width)
  List.filled_by(layout.line_count(), number => {
    line = layout.line(number)
    "{braille(line.dots).replace("\u{2800}", "_")} {line.ending.name}"
  })
}

test "a line takes as many words as fit, and a paragraph is indented" {
  expect lines_of("cab cab a cab cab\n\ncab", 9)
    == ["__⠉⠁⠃_⠉⠁⠃ word", "⠁_⠉⠁⠃_⠉⠁⠃ paragraph", "__⠉⠁⠃ book"]
  expect lines_of("cab cab a cab cab", 8) == ["__⠉⠁⠃ word", "⠉⠁⠃_⠁ word", "⠉⠁⠃_⠉⠁⠃ book"]
}

test "a word that's too long for a line is split between signs, with dot 5" {
  expect lines_of("a kindnesses", 5) == ["__⠁ word", "⠅⠔⠙⠐ split", "⠰⠎⠑⠎ book"]
}

test "the end of a split word can't be taken for another word, or for a hyphen in print" {
  expect lines_of("a responsibility.", 14) == ["__⠁ word", "⠗⠑⠎⠏⠕⠝⠎⠊⠃⠊⠇⠊⠞⠐ split", "⠽⠲ book"]
  expect lines_of("a well-to-do", 8) == ["__⠁ word", "⠺⠑⠇⠇⠤⠞⠕⠐ split", "⠤⠙ book"]
}

test "a word that just fits a line is split only if it begins a paragraph" {
  expect lines_of("a cabal", 5) == ["__⠁ word", "⠉⠁⠃⠁⠇ book"]
  expect lines_of("cabal", 5) == ["__⠉⠁⠐ split", "⠃⠁⠇ book"]
}

test "a capital stays with its letter" {
  expect lines_of("a aaBaa", 4) == ["__⠁ word", "⠁⠁⠐ split", "⠠⠃⠁⠁ book"]
}

test "a display that can't show a sign whole is refused" {
  expect layout_of("a\n\nbraille", 4) fails TooNarrow { position: 1 }
  expect lines_of("a\n\nbraille", 5) == ["__⠁ paragraph", "__⠃⠗⠇ book"]
}

test "a column leads to the cell that's there, or to the nearest word" {
  layout = layout_of("cab a cab", 8)  // Its first line is __⠉⠁⠃_⠁
  expect List.filled_by(9, touched => layout.position_at(0, touched)) == [0, 0, 0, 1, 2, 2, 3, 3, 3]
  expect List.filled_by(7, position => layout.column_of(position)) == [2, 3, 4, 6, 0, 1, 2]
}

type Word = a | the | kindness | understanding | braille | abracadabra | x42 | new_paragraph
type Narrow = Int where 7 <= it <= 20

test "a reader who joins the lines up gets the book's words" (words: List<Word>, width: Narrow) {
  text = "a " + words.map(word => if word is :new_paragraph { "\n\n" } else { word.name }).join(" ")
  var whole = ""
  for line in lines_of(text, width) {
    (cells, ending) = line.cut(' ')
    expect cells.char_count() <= width
    whole += match ending else "" {
      "split" => cells.trim_suffix("⠐")
      "word" => "{cells}_"
      else => "{cells}\n"
    }
  }

  paragraphs = text.split_text("\n\n").filter(paragraph => not paragraph.is_blank())
  expect whole.lines().map(line => copy line) == paragraphs.map(paragraph => {
    "__"
      + paragraph.words()
        .map(word => braille(book_of(word).cells.map(cell => u8(cell.dots))))
        .join("_")
  })
}

// Each print that the sample table has a row for, and one that it lacks.
fn sample_prints() -> List<Text> {
  rows = english_text.lines().filter(row => not row.starts_with("#"))
  rows.filter_map(row => row.words().get(1).map(print => copy print)) + ["€"]
}

test "with the sample table, a line's last cell tells whether its word goes on" {
  // Each print is a word, ends one, and is all through one that's too long for any of these lines.
  text = sample_prints().map(print => "{print} x{print} {print.repeat(21)}\n\n").join("")
  book = Frozen.of(book_of(text))
  word_ends = Set.of(book.word_starts[1..].map(next => u8(book.cells[next - 1].dots)))
  layout = wrap(book, each(7..=20))
  for number in 0..layout.line_count() {
    line = layout.line(number)
    expect line.dots.last() is some(felt) and word_ends.has(felt) == (line.ending is not :split)
  }
}
