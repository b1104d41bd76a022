// The operator's table of braille signs, and its file format. README.md describes the format.
import unicode

// One cell's raised dots, with dot 1 as the lowest bit. A sign never holds a blank cell, which
// would feel like the end of a word.
pub type Dots = u8 where it != 0
pub type Sign = List<Dots> where not it.is_empty()

// Where in a word a row's sign may be used.
pub type Usage = anywhere | word | start | middle | end | later

pub table allows(usage: Usage, is_at_start: Bool, is_at_end: Bool) -> Bool {
  :anywhere | _     | _     => true
  :word     | true  | true  => true
  :start    | true  | false => true
  :middle   | false | false => true
  :end      | false | true  => true
  :later    | false | _     => true
  _         | _     | _     => false
}

pub type Letters = List<Char> where not it.is_empty()
pub data Row { usage: Usage, print: Letters, sign: Sign }

// The signs that stand for no print of their own.
pub data Indicators { capital: Sign, number: Sign, letter: Sign, unknown: Sign }

pub type Table {
  pub readonly indicators: Indicators,
  rows_by_initial: Map<Char, List<Row>>,  // Each list has its longest print first.
  words_by_sign: Map<List<Dots>, List<Letters>>,
}

pub spec fn Table.rows_for(self, initial: Char) -> [Row] { @rows_by_initial.get(initial) else [] }

// Returns the row with the longest print of those that begin with `initial` and pass the test. Of
// two that are as long, it's the one that comes first in the file.
pub fn Table.longest_row(self, initial: Char, test: fn(Row) -> Bool) -> read Row? {
  (try @rows_by_initial.get(initial)).first_where(test)
}

// Whether these cells, standing alone, are the contraction for a word other than `print`.
pub fn Table.reads_as_another_word(self, cells: [Dots], print: [Char]) -> Bool {
  @words_by_sign.get(cells) is some(words) and words.any(word => word != print)
}

// ## The file

pub table Fault     | advice: Str {
  bad_row           | "a row is a usage, the print and its dots"
  bad_dots          | "write dots as in 1-12, with 1 to 8 at most once in a cell"
  capital_in_print  | "write the print in lower case"
  unknown_indicator | "the indicators are capital, number, letter and unknown"
  repeated          | "an earlier row already gives this sign"
}

pub type Error = at_line(number: Int, fault: Fault) | missing_indicator(Text)

pub Error is Shown {
  fn text(self) -> Text {
    match self {
      :at_line(number, fault) => "line {number}: {fault.advice}"
      :missing_indicator(name) => "it needs a row that begins with: indicator {name}"
    }
  }
}

type Draft { indicators: Map<Text, Sign> = Map(), rows: Map<(Usage, Text), Row> = Map() }

pub fn parse(text: Str) -> Table fails Error {
  var draft = Draft {}
  for index, line in unicode.nfc(text).lines() {
    if line.is_blank() or line.trim().starts_with("#") { continue }
    draft.add_line(line) catch fault { fail Error.at_line(index + 1, fault) }
  }

  var rows_by_initial = Map<Char, List<Row>>(), words_by_sign = Map<List<Dots>, List<Letters>>()
  for row in draft.rows.values().sorted_by(row => -row.print.size) {
    rows_by_initial.get_or_insert(row.print[0], []).push(row)
    if row.usage is :word { words_by_sign.get_or_insert(row.sign, []).push(row.print) }
  }

  indicators = Indicators {
    capital: draft.indicator("capital"),
    number: draft.indicator("number"),
    letter: draft.indicator("letter"),
    unknown: draft.indicator("unknown"),
  }

  Table { indicators, rows_by_initial, words_by_sign }
}

fn Draft.add_line(edit self, line: Str) fails Fault {
  [kind, print, dots] = line.words().list() else fail Fault.bad_row
  sign = parse_sign(dots) else fail Fault.bad_dots
  if kind == "indicator" {
    if print is not "capital" | "number" | "letter" | "unknown" { fail Fault.unknown_indicator }
    if @indicators.has(print) { fail Fault.repeated }
    @indicators[print] = sign
    return
  }

  usage = Usage.from_name(kind) else fail Fault.bad_row
  if unicode.lower_simple(print) != print { fail Fault.capital_in_print }
  if @rows.has((usage, print)) { fail Fault.repeated }
  @rows[(usage, print)] = Row { usage, print: print.char_list(), sign }
}

fn Draft.indicator(self, name: Str) -> Sign fails Error {
  @indicators.get(name) else fail Error.missing_indicator(name)
}

fn parse_sign(text: Str) -> Sign? {
  var cells = List<Dots>()
  for cell in text.split('-') { cells.push(try parse_cell(cell)) }
  Sign.of(cells)
}

fn parse_cell(text: Str) -> Dots? {
  var dots: u8 = 0
  for digit in text.bytes {
    if digit is not '1'..='8' { return none }
    dot = u8(1) << (digit - '1')
    if (dots & dot) != 0 { return none }
    dots |= dot
  }

  Dots.of(dots)
}
