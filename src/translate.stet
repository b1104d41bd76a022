// Turns a word of print into braille signs. An indicator is joined to the sign that it comes
// before, so that a line can't end between the two.
import unicode
import ./table { allows, Dots, Indicators, Row, Sign, Table }

pub const soft_hyphen = "\u{ad}"

// Cells that a line mustn't end inside, and the print that they stand for, in lower case.
pub data Piece { cells: Sign, print: ProofOnly<List<Char>> }

// `word` is what lies between two spaces, so it includes its punctuation.
pub fn translate_word(table: Table, word: Str) -> List<Piece> {
  // No print is left out, repeated or moved, apart from the soft hyphens among other characters.
  spec visible = word.replace("\u{ad}", "")
  claim result.flat_map(piece => piece.print)
    == lower_case(unicode.nfc(if visible.is_empty() { word } else { visible }).char_list())

  // A piece is the whole of one sign for its print, after any indicators.
  claim every piece in result { stands_for(table, piece.cells, piece.print) }

  // A word of nothing else keeps its soft hyphens, since it has a number and so needs a cell.
  unhyphenated = word.replace(soft_hyphen, "")
  chars = unicode.nfc(if unhyphenated.is_empty() { word } else { unhyphenated }).char_list()
  lower = lower_case(chars)
  var pieces = List<Piece>(), from = 0
  for at in 0..chars.size {
    invariant pieces.flat_map(piece => piece.print) == lower[..from]

    to = at + 1
    if to == chars.size or is_alphanumeric_at(chars, to) != is_alphanumeric_at(chars, from) {
      follows_number = unicode.is_letter(chars[from]) and ends_in_number(chars[..from])
      pieces.append(translate_run(table, chars[from..to], lower[from..to], follows_number))
      from = to
    }
  }

  pieces
}

pub spec fn stands_for(table: Table, cells: [Dots], print: [Char]) -> Bool {
  any at in 0..cells.size {
    are_indicators(table.indicators, cells[..at]) and is_sign_for(table, cells[at..], print)
  }
}

// There's at most one indicator for a number or a letter, and then at most two for capitals.
spec fn are_indicators(signs: Indicators, cells: [Dots]) -> Bool {
  are_capitals(signs, cells)
    or (signs.number.is_prefix_of(cells) and are_capitals(signs, cells[signs.number.size..]))
    or (signs.letter.is_prefix_of(cells) and are_capitals(signs, cells[signs.letter.size..]))
}

spec fn are_capitals(signs: Indicators, cells: [Dots]) -> Bool {
  cells.size == 0 or cells == signs.capital or cells == signs.capital + signs.capital
}

// The unknown sign stands for one character, and never for one that has an `anywhere` row.
spec fn is_sign_for(table: Table, sign: [Dots], print: [Char]) -> Bool {
  initial = print.first() else return false
  rows = table.rows_for(initial)
  (any row in rows { row.print == print and row.sign == sign })
    or (sign == table.indicators.unknown
      and print.size == 1
      and every row in rows { row.print != print or row.usage is not :anywhere })
}

fn lower_case(chars: [Char]) -> List<Char> {
  claim result.size == chars.size
  claim every at, char in chars { result[at] == unicode.lower_char(char) }

  chars.map(char => unicode.lower_char(char))
}

// An apostrophe between two letters counts, so that the t of "don't" isn't taken for a word.
fn is_alphanumeric_at(chars: [Char], at: Size) -> Bool {
  if unicode.is_letter(chars[at]) or chars[at].is_digit() { return true }
  chars[at] is '\'' | '’'
    and 0 < at < chars.size - 1
    and unicode.is_letter(chars[at - 1])
    and unicode.is_letter(chars[at + 1])
}

// In braille a number goes on through full stops and commas, so an a after them would be read as 1.
fn ends_in_number(chars: [Char]) -> Bool {
  chars.last_where(char => char is not '.' | ',') is some(char) and char.is_digit()
}

// A run is all letters and digits, or all punctuation. A row's usage is judged against the run. One
// that follows a number is translated as if it began with a digit.
fn translate_run(table: Table, run: [Char], lower: [Char], follows_number: Bool) -> List<Piece> {
  claim result.flat_map(piece => piece.print) == lower
  claim every piece in result { stands_for(table, piece.cells, piece.print) }

  has_digit = follows_number or run.any(char => char.is_digit())
  is_all_capitals = not has_digit
    and run.count(char => unicode.is_upper(char)) >= 2
    and not run.any(char => unicode.is_lower(char))

  // A contraction can show a capital only on its first letter.
  var matches = match_rows(table, lower, follows_number, (from, to) => {
    not has_digit and (is_all_capitals or run[from + 1..to] == lower[from + 1..to])
  })

  // "sh" mustn't be read as "shall", so it's spelled out. If that isn't enough, as for "b" and
  // "but", it gets the letter indicator.
  if is_misread(table, lower, matches) {
    matches = match_rows(table, lower, follows_number, (_, _) => false)
  }

  needs_letter_indicator = follows_number or is_misread(table, lower, matches)

  indicators = table.indicators
  var pieces = List<Piece>()
  for done, Match { at, sign, print } in matches {
    invariant pieces.flat_map(piece => piece.print)
      == matches[..done].flat_map(found => found.print)

    var cells = List<Dots>()
    follows_digit = at > 0 and run[at - 1].is_digit()
    if run[at].is_digit() {
      if not follows_digit { cells.extend(indicators.number) }
    } else if follows_digit or (at == 0 and needs_letter_indicator) {
      cells.extend(indicators.letter)
    }

    if is_all_capitals {
      if at == 0 {
        cells.extend(indicators.capital)
        cells.extend(indicators.capital)
      }
    } else if run[at] != lower[at] {
      cells.extend(indicators.capital)
    }

    // The piece divides into its indicators and its sign here.
    prove (cells + sign)[..cells.size] == cells and (cells + sign)[cells.size..] == sign
    pieces.push(Piece { cells: Sign(cells + sign), print })
  }

  pieces
}

// A row of the table, or the unknown sign, and where its print begins in the run.
data Match { at: Size, sign: Sign, print: ProofOnly<List<Char>> }

fn is_misread(table: Table, run: [Char], matches: [Match]) -> Bool {
  unicode.is_letter(run[0])
    and table.reads_as_another_word(matches.flat_map(found => copy found.sign), run)
}

// Covers the run from left to right, taking the longest row that applies each time. A character
// that has no row gets the unknown sign, so that nothing goes missing silently.
fn match_rows(
  table: Table,
  run: [Char],
  follows_number: Bool,
  may_contract: fn(Int, Int) -> Bool,
) -> List<Match> {
  claim result.flat_map(found => found.print) == run
  claim every found in result { is_sign_for(table, found.sign, found.print) }

  var matches = List<Match>(), at = 0
  while at < run.size {
    is_at_start = at == 0 and not follows_number
    row = table.longest_row(run[at], row => {
      applies(row, run, at, is_at_start)
        and (row.print.size == 1 or may_contract(at, at + row.print.size))
    })

    end = at + (row?.print.size else 1)
    sign = row?.sign else table.indicators.unknown
    matches.push(Match { at, sign, print: proof_only(run[at..end]) })
    at = end
  }

  matches
}

fn applies(row: Row, run: [Char], at: Size, is_at_start: Bool) -> Bool {
  end = at + row.print.size
  end <= run.size and run[at..end] == row.print and allows(row.usage, is_at_start, end == run.size)
}
