// Turns a word of print into braille signs. An indicator is joined to the sign that it comes
// before, so that a line can't end between the two.
import unicode
import ./table { allows, Dots, Row, Sign, Table }

// A row of the table, or the unknown sign, and where its print begins in the run.
data Match { at: Size, sign: Sign }

// `word` is what lies between two spaces, so it includes its punctuation.
pub fn translate_word(table: Table, word: Str) -> List<Sign> {
  chars = unicode.nfc(word).char_list()
  var signs = List<Sign>(), from = 0
  for to in 1..=chars.size {
    if to == chars.size or is_alphanumeric_at(chars, to) != is_alphanumeric_at(chars, from) {
      signs.append(translate_run(table, chars[from..to]))
      from = to
    }
  }

  signs
}

// An apostrophe between two letters counts, so that the t of "don't" isn't taken for a word.
fn is_alphanumeric_at(chars: [Char], at: Size) -> Bool {
  if unicode.is_letter(chars[at]) or chars[at].is_digit() { return true }
  chars[at] is '\'' | '’'
    and 0 < at < chars.size - 1
    and unicode.is_letter(chars[at - 1])
    and unicode.is_letter(chars[at + 1])
}

// A run is all letters and digits, or all punctuation. A row's usage is judged against the run.
fn translate_run(table: Table, run: [Char]) -> List<Sign> {
  lower = run.map(char => unicode.lower_char(char))
  has_digit = run.any(char => char.is_digit())
  is_all_capitals = not has_digit
    and run.count(char => unicode.is_upper(char)) >= 2
    and not run.any(char => unicode.is_lower(char))

  // A contraction can show a capital only on its first letter.
  var matches = match_rows(table, lower, (from, to) => {
    not has_digit and (is_all_capitals or run[from + 1..to] == lower[from + 1..to])
  })

  // "sh" mustn't be read as "shall", so it's spelled out. If that isn't enough, as for "b" and
  // "but", it gets the letter indicator.
  if is_misread(table, lower, matches) { matches = match_rows(table, lower, (_, _) => false) }
  needs_letter_indicator = is_misread(table, lower, matches)

  indicators = table.indicators
  matches.map(Match { at, sign } => {
    var cells = List<Dots>()
    follows_digit = at > 0 and run[at - 1].is_digit()
    if run[at].is_digit() {
      if not follows_digit { cells.extend(indicators.number) }
    } else if follows_digit or (at == 0 and needs_letter_indicator) {
      cells.extend(indicators.letter)
    }

    if is_all_capitals {
      if at == 0 {
        for _ in 0..2 { cells.extend(indicators.capital) }
      }
    } else if run[at] != lower[at] {
      cells.extend(indicators.capital)
    }

    Sign(cells + sign)
  })
}

fn is_misread(table: Table, run: [Char], matches: [Match]) -> Bool {
  unicode.is_letter(run[0])
    and table.reads_as_another_word(matches.flat_map(found => copy found.sign), run)
}

// Covers the run from left to right, taking the longest row that applies each time. A character
// that has no row gets the unknown sign, so that nothing goes missing silently.
fn match_rows(table: Table, run: [Char], may_contract: fn(Int, Int) -> Bool) -> List<Match> {
  var matches = List<Match>(), at = 0
  while at < run.size {
    row = table.longest_row(run[at], row => {
      applies(row, run, at) and (row.print.size == 1 or may_contract(at, at + row.print.size))
    })

    matches.push(Match { at, sign: row?.sign else table.indicators.unknown })
    at += row?.print.size else 1
  }

  matches
}

fn applies(row: Row, run: [Char], at: Size) -> Bool {
  end = at + row.print.size
  end <= run.size and run[at..end] == row.print and allows(row.usage, at == 0, end == run.size)
}
