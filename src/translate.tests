import ./samples { braille, english }

// Shows where each sign ends.
fn signs(word: Str) -> Text {
  translate_word(english(), word).map(sign => braille(sign.map(dots => u8(dots)))).join("|")
}

test "the longest contraction wins" {
  expect signs("other") == "⠕|⠮|⠗"
  expect signs("kindness") == "⠅|⠔|⠙|⠰⠎"
  expect signs("understanding") == "⠐⠥|⠌|⠯|⠬"
}

test "a contraction is used only where its row allows" {
  expect signs("but") == "⠃" and signs("butt") == "⠃|⠥|⠞|⠞"
  expect signs("disk") == "⠲|⠅" and signs("dis") == "⠙|⠊|⠎"
  expect signs("read") == "⠗|⠂|⠙" and signs("eat") == "⠑|⠁|⠞" and signs("tea") == "⠞|⠑|⠁"
  expect signs("ring") == "⠗|⠬" and signs("ingot") == "⠔|⠛|⠕|⠞"
}

test "a row for the end of a word" {
  ends = table.parse("{samples.english_text}end ly 6-13456")
  expect ["oily", "lye", "ly", "flyby"].map(word => translate_word(ends, word).size) == [3, 3, 2, 5]
}

test "punctuation ends a word, but an apostrophe inside it doesn't" {
  expect signs("(but,") == "⠐⠣|⠃|⠂"
  expect signs("go-go") == "⠛|⠤|⠛"
  expect signs("don't") == "⠙|⠕|⠝|⠄|⠞"
  expect signs("'so'") == "⠄|⠎|⠄"
}

test "no capital is lost" {
  expect signs("The") == "⠠⠮"
  expect signs("THE") == "⠠⠠⠮"
  expect signs("tHe") == "⠞|⠠⠓|⠑"
  expect signs("I") == "⠠⠊"
  expect signs("CDs") == "⠠⠉|⠠⠙|⠎"
}

test "digits and letters can't be taken for each other" {
  expect signs("12") == "⠼⠁|⠃"
  expect signs("1b") == "⠼⠁|⠰⠃"
  expect signs("A4") == "⠠⠁|⠼⠙"
  expect signs("4th") == "⠼⠙|⠰⠞|⠓"
}

test "letters aren't taken for the word that they're short for" {
  expect signs("B") == "⠰⠠⠃"
  expect signs("ab") == "⠰⠁|⠃" and signs("about") == "⠁⠃"
  expect signs("sh") == "⠎|⠓" and signs("shall") == "⠩"
}

test "an accent may be its own character, and one that the table lacks is marked" {
  expect signs("cafe\u{301}") == signs("café")
  expect signs("a☃") == "⠁|⠿⠿"
}

test "every word has a sign" (word: Text) {
  expect translate_word(english(), word).is_empty() == word.is_empty()
}

test "two different words never get the same cells" {
  parts = ["", "a", "b", "s", "h", "e", "th", "ing", "but", "S", "H", "2", "'"]
  sample = english()
  var words_by_cells = Map<List<Dots>, Text>()
  for first in parts {
    for second in parts {
      for third in parts {
        word = "{first}{second}{third}"
        cells = translate_word(sample, word).flat_map(sign => copy sign)
        expect words_by_cells.get_or_insert(cells, word) == word
      }
    }
  }
}
