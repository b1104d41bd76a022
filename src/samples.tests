// What several files of tests share.
import ./book { Book }
import ./table { Table, Usage }

pub const english_text: Str = embed "../sample/english.table"

pub fn english() -> Table {
  table.parse(english_text) catch e { panic("the sample table is bad") }
}

pub fn braille(dots: [u8]) -> Text {
  var text = ""
  for cell in dots {
    text.push_char(Char.of(0x2800 + u32(cell)) else panic("it's a character"))
  }

  text
}

pub fn book_of(text: Str) -> Book {
  book.from_text(english(), text) else panic("it has no words")
}

// It has 26 words, and 13 lines at a width of 12.
pub const tale = """
  Chapter 1

  The cab came. A cab-man sat in the
  cab, and Ann’s cat ran.

  CHAPTER 2

  Cabs wait. The cat came back to the

  cab.
  """

// It has contractions, capitals, a number, and words that are too long for a narrow line.
pub const mixed =
  "The day of kindness.\n\nUnderstanding abracadabra, said Alice in 1865, but go on."

// Every way to take `length` steps, each of which is one of these. A race's test loops over them
// because generated steps would miss some, and `each` would set the test up anew for every one.
pub fn every_sequence<T: Copy>(steps: [T], length: Size) -> List<List<T>> {
  if length == 0 { return [[]] }
  every_sequence(steps, length - 1).flat_map(rest => steps.map(first => [first] + rest))
}

expect every_sequence([1, 2], 2) == [[1, 1], [2, 1], [1, 2], [2, 2]]

// ## Generated tables and words

// With so few characters, a generated row often applies to a generated word.
pub table Symbol | char: Char | lower: Char {
  a              | 'a'        | 'a'
  b              | 'b'        | 'b'
  capital_a      | 'A'        | 'a'
  capital_b      | 'B'        | 'b'
  digit          | '1'        | '1'
  apostrophe     | '\''       | '\''
  dash           | '—'        | '—'
  full_stop      | '.'        | '.'
  comma          | ','        | ','
}

pub type Symbols = List<Symbol> where 1 <= it.size <= 8
pub type RowSymbols = List<Symbol> where 1 <= it.size <= 3
pub type FewDots = u8 where 1 <= it <= 3
pub type RowDots = List<FewDots> where 1 <= it.size <= 3
pub data DrawnRow { usage: Usage, symbols: RowSymbols, dots: RowDots }

pub fn DrawnRow.print(self) -> List<Char> { @symbols.map(symbol => symbol.lower) }

pub fn text_of(symbols: [Symbol]) -> Text { symbols.map(symbol => "{symbol.char}").join("") }

// The indicators of every generated table. No row has these cells.
pub const capital: List<u8> = [0b1000]
pub const number: List<u8> = [0b1_0000]
pub const letter: List<u8> = [0b10_0000, 0b10_0000]
pub const unknown: List<u8> = [0b100_0000, 0b100_0000]

// Writes the rows as an operator would, and reads them. A table can't repeat a row, so only the
// first of each is written.
pub fn table_of(rows: [DrawnRow]) -> Table {
  var lines: List<Text> = [
    "indicator capital 4",
    "indicator number 5",
    "indicator letter 6-6",
    "indicator unknown 7-7",
  ]

  for row in without_repeats(rows) {
    print = row.print().map(char => "{char}").join("")
    dots = row.dots.map(cell => ["1", "2", "12"][cell - 1]).join("-")
    lines.push("{row.usage.name} {print} {dots}")
  }

  table.parse(lines.join("\n")) catch e { panic("a generated table is bad") }
}

pub fn without_repeats(rows: [DrawnRow]) -> List<DrawnRow> {
  var seen = Set<(Usage, List<Char>)>(), firsts = List<DrawnRow>()
  for row in rows {
    if seen.add((row.usage, row.print())) { firsts.push(row) }
  }

  firsts
}
