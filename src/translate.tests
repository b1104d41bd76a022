import ./samples { braille, DrawnRow, english, Symbol, Symbols }

// Shows where each sign ends.
fn signs(word: Str) -> Text {
  translate_word(english(), word).map(piece => braille(piece.cells.map(dots => u8(dots)))).join("|")
}

test "the longest contraction wins" {
  expect signs("other") == "⠕|⠮|⠗"
  expect signs("kindness") == "⠅|⠔|⠙|⠰⠎"
  expect signs("understanding") == "⠐⠥|⠌|⠯|⠬"
}

test "a contraction is used only where its row allows" {
  expect signs("but") == "⠃" and signs("butt") == "⠃|⠥|⠞|⠞"
  expect signs("disk") == "⠲|⠅" and signs("dis") == "⠙|⠊|⠎"
  expect signs("read") == "⠗|⠂|⠙" and signs("eat") == "⠑|⠁|⠞" and signs("tea") == "⠞|⠑|⠁"
  expect signs("ring") == "⠗|⠬" and signs("ingot") == "⠔|⠛|⠕|⠞"
}

test "a row for the end of a word" {
  ends = table.parse("{samples.english_text}end ly 6-13456")
  expect ["oily", "lye", "ly", "flyby"].map(word => translate_word(ends, word).size) == [3, 3, 2, 5]
}

test "punctuation ends a word, but an apostrophe inside it doesn't" {
  expect signs("(but,") == "⠐⠣|⠃|⠂"
  expect signs("go-go") == "⠛|⠤|⠛"
  expect signs("don't") == "⠙|⠕|⠝|⠄|⠞"
  expect signs("'so'") == "⠄|⠎|⠄"
}

test "no capital is lost" {
  expect signs("The") == "⠠⠮"
  expect signs("THE") == "⠠⠠⠮"
  expect signs("tHe") == "⠞|⠠⠓|⠑"
  expect signs("I") == "⠠⠊"
  expect signs("CDs") == "⠠⠉|⠠⠙|⠎"
}

test "digits and letters can't be taken for each other" {
  expect signs("12") == "⠼⠁|⠃"
  expect signs("1b") == "⠼⠁|⠰⠃"
  expect signs("A4") == "⠠⠁|⠼⠙"
  expect signs("4th") == "⠼⠙|⠰⠞|⠓"
}

test "letters can't be taken for digits if full stops or commas come between" {
  expect signs("1.a") == "⠼⠁|⠲|⠰⠁" and signs("1,a") == "⠼⠁|⠂|⠰⠁"
  expect signs("1.and") == "⠼⠁|⠲|⠰⠁|⠝|⠙" and signs("1.,.but") == "⠼⠁|⠲|⠂|⠲|⠰⠃|⠥|⠞"
  expect signs("3.B") == "⠼⠉|⠲|⠰⠠⠃" and signs("3.AB") == "⠼⠉|⠲|⠰⠠⠁|⠠⠃"
  expect signs("1.5") == "⠼⠁|⠲|⠼⠑"
  expect signs("1-and") == "⠼⠁|⠤|⠯" and signs("1.a.and") == "⠼⠁|⠲|⠰⠁|⠲|⠯"
}

test "letters aren't taken for the word that they're short for" {
  expect signs("B") == "⠰⠠⠃"
  expect signs("ab") == "⠰⠁|⠃" and signs("about") == "⠁⠃"
  expect signs("sh") == "⠎|⠓" and signs("shall") == "⠩"
}

test "a sign that the table gives to two words is used for neither" {
  shared = table.parse("{samples.english_text}word bat 12")
  expect ["but", "bat"].map(word => translate_word(shared, word).size) == [3, 3]
}

test "an accent may be its own character, and one that the table lacks is marked" {
  expect signs("cafe\u{301}") == signs("café")
  expect signs("a☃") == "⠁|⠿⠿"
}

test "a soft hyphen isn't felt, unless its word has nothing else" {
  expect signs("won\u{ad}der\u{ad}ful") == "⠺|⠕|⠝|⠙|⠻|⠋|⠥|⠇"
  expect signs("sis\u{ad}ter") == "⠎|⠊|⠌|⠻"
  expect signs("cafe\u{ad}\u{301}") == signs("café")
  expect signs("\u{ad}") == "⠿⠿" and signs("\u{ad}\u{ad}") == "⠿⠿|⠿⠿"
}

test "with any table, soft hyphens make no difference to a word" (
  rows: List<DrawnRow>,
  parts: List<Symbols>,
  ending: Text,
) {
  drawn = samples.table_of(rows)
  texts = parts.map(part => samples.text_of(part)) + [ending.replace("\u{ad}", "")]
  if texts.join("").is_empty() { return }
  margin = each("", "\u{ad}")
  hyphenated = margin + texts.join(each("\u{ad}", "\u{ad}\u{ad}")) + margin
  expect translate_word(drawn, hyphenated).map(piece => copy piece.cells)
    == translate_word(drawn, texts.join("")).map(piece => copy piece.cells)
}

test "every word has a sign" (word: Text) {
  expect translate_word(english(), word).is_empty() == word.is_empty()
}

test "two different words never get the same cells" {
  parts = ["", "a", "b", "s", "h", "e", "th", "ing", "but", "S", "H", "2", "'"]
  sample = english()
  var words_by_cells = Map<List<Dots>, Text>()
  for first in parts {
    for second in parts {
      for third in parts {
        word = "{first}{second}{third}"
        cells = translate_word(sample, word).flat_map(piece => copy piece.cells)
        expect words_by_cells.get_or_insert(cells, word) == word
      }
    }
  }
}

// Reads the cells as a person does. After the number indicator, a to j are digits, and a full stop
// or a comma doesn't end the number.
fn digits_felt(word: Str) -> Text {
  var digits = "", is_in_number = false
  for cell in signs(word).replace("|", "").chars {
    if is_in_number and "⠚⠁⠃⠉⠙⠑⠋⠛⠓⠊".char_list().find(cell) is some(digit) {
      digits.add_int(digit)
    } else if cell is not '⠲' | '⠂' {
      is_in_number = cell == '⠼'
    }
  }

  digits
}

type Fragment = Int where 0 <= it < fragments.size
const fragments: List<Text> = ["1", "0", ".", ",", "-", "'", "a", "b", "J", "but", "dis", "ea"]

test "a reader feels just the digits that are in print" (parts: List<Fragment>) {
  word = parts.map(part => copy fragments[part]).join("")
  expect digits_felt(word).char_list() == word.char_list().filter(char => char.is_digit())
}

// ## A plain version
// It's written from README.md and NOTES.md, and shares no code with the translation or the table.

fn is_letter(symbol: Symbol) -> Bool { symbol.lower is 'a' | 'b' }
fn is_capital(symbol: Symbol) -> Bool { symbol is :capital_a | :capital_b }

fn plain_runs(word: [Symbol]) -> List<List<Symbol>> {
  var runs = List<List<Symbol>>(), was_punctuation: Bool? = none
  for at, symbol in word {
    is_between_letters =
      0 < at < word.size - 1 and is_letter(word[at - 1]) and is_letter(word[at + 1])
    is_punctuation =
      symbol is :dash | :full_stop | :comma or (symbol is :apostrophe and not is_between_letters)
    if was_punctuation != is_punctuation { runs.push([]) }
    runs[runs.size - 1].push(symbol)
    was_punctuation = is_punctuation
  }

  runs
}

fn is_in_capitals(run: [Symbol]) -> Bool {
  run.count(is_capital) >= 2 and not run.any(symbol => symbol is :a | :b | :digit)
}

fn is_usable(row: DrawnRow, run: [Symbol], at: Size) -> Bool {
  covered = run[at..].first_items(row.symbols.size)
  if covered.map(symbol => symbol.lower) != row.print() { return false }
  if covered.size > 1 and run.has(:digit) { return false }
  if covered[1..].any(is_capital) and not is_in_capitals(run) { return false }

  is_last = at + covered.size == run.size
  match row.usage {
    :anywhere => true
    :word => at == 0 and is_last
    :start => at == 0 and not is_last
    :middle => at > 0 and not is_last
    :end => at > 0 and is_last
    :later => at > 0
  }
}

// Returns where each sign's print begins, and its cells without indicators.
fn plain_cover(rows: [DrawnRow], run: [Symbol]) -> List<(Size, List<u8>)> {
  var cover = List<(Size, List<u8>)>(), at = 0
  while at < run.size {
    var size = 0, cells = samples.unknown
    for row in rows {
      if row.symbols.size > size and is_usable(row, run, at) {
        size = row.symbols.size
        cells = row.dots.map(dots => u8(dots))
      }
    }

    cover.push((at, cells))
    at += max(size, 1)
  }

  cover
}

fn is_another_word(rows: [DrawnRow], run: [Symbol], cover: [(Size, List<u8>)]) -> Bool {
  cells = cover.flat_map(((_, sign)) => copy sign)
  is_letter(run[0]) and rows.any(row => {
    row.usage is :word
      and row.dots.map(dots => u8(dots)) == cells
      and row.print() != run.map(symbol => symbol.lower)
  })
}

fn plain_signs(rows: [DrawnRow], run: [Symbol]) -> List<List<u8>> {
  var cover = plain_cover(rows, run)
  if is_another_word(rows, run, cover) {
    cover = plain_cover(rows.filter(row => row.symbols.size == 1), run)
  }

  var signs = List<List<u8>>()
  for (at, sign) in cover {
    var cells = List<u8>()
    follows_digit = at > 0 and run[at - 1] is :digit
    if run[at] is :digit and not follows_digit { cells += samples.number }
    if run[at] is not :digit and follows_digit { cells += samples.letter }
    if at == 0 and is_another_word(rows, run, cover) { cells += samples.letter }
    if at == 0 and is_in_capitals(run) { cells += samples.capital + samples.capital }
    if is_capital(run[at]) and not is_in_capitals(run) { cells += samples.capital }
    signs.push(cells + sign)
  }

  signs
}

fn plain_word(rows: [DrawnRow], word: [Symbol]) -> List<List<u8>> {
  runs = plain_runs(word)
  var signs = List<List<u8>>()
  for at, run in runs {
    follows_number = at >= 2
      and is_letter(run[0])
      and runs[at - 1].all(symbol => symbol is :full_stop | :comma)
      and runs[at - 2].last() == :digit

    // Those letters are written as they would be straight after the digit.
    if follows_number {
      signs.extend(plain_signs(rows, [Symbol.digit] + run)[1..])
    } else {
      signs.extend(plain_signs(rows, run))
    }
  }

  signs
}

fn expect_plain_signs(rows: [DrawnRow], words: [Symbols]) {
  drawn = samples.table_of(rows)
  written = samples.without_repeats(rows)
  for word in words {
    found =
      translate_word(drawn, samples.text_of(word)).map(piece => piece.cells.map(dots => u8(dots)))
    expect found == plain_word(written, word)
  }
}

test "with any table, a word gets the plain version's signs" (
  rows: List<DrawnRow>,
  words: List<Symbols>,
) {
  // Each row's own print is tried too, alone, at each place in a word and after a number.
  prints = rows.flat_map(row => {
    print = List<Symbol>() + row.symbols
    numbered = [Symbol.digit, :full_stop] + print
    [print, print + [:a], [Symbol.capital_b] + print, [Symbol.a] + print + print, numbered].map(
      Symbols
    )
  })

  expect_plain_signs(rows, words + prints)
}
