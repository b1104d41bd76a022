import ./samples { book_of, DrawnRow, tale }

// Repeats a jump from the first word until there's nowhere to go, and returns the words visited.
fn visits(text: Str, jump: Jump) -> List<Int> {
  book = book_of(text)
  var words = List<Int>(), position: Size = 0
  while destination(book, position, Trail {}, jump) is some(found) {
    position = found
    words.push(book.place_at(found).word)
  }

  words
}

fn finds(text: Str, wanted: Str) -> List<Int> { visits(text, :find(:next, wanted)) }

test "a search matches whole terms in a row, even across lines and paragraphs" {
  expect finds(tale, "cab") == [3, 6, 10, 25]
  expect finds(tale, "THE CAB") == [2, 9, 24]
  expect finds(tale, "ann's cat") == [12]
  expect finds(tale, each("man", "cab man")) == [6]
  expect finds(tale, each("ab", "?!", "", "*", "cab chapter")) == []
}

test "a star at the end lets the last term be the start of one" {
  expect finds(tale, each("cab*", "cab *", "cab*\u{ad}")) == [3, 6, 10, 17, 25]
  expect finds(tale, "the ca*") == [2, 9, 19, 24]
  expect finds(tale, each("ca* came", "ab*", "th ca*")) == []
}

test "soft hyphens don't count in a search, and accents do" {
  text = "A won\u{ad}der\u{ad}ful cafe\u{301}"
  expect finds(text, "WONDERFUL caf\u{e9}") == [1]
  expect finds(text, each("cafe", "cafe*")) == []
}

test "an accent that isn't joined to its letter counts in a search" {
  text = "a \u{1eb9}\u{301} \u{1eb9} \u{1eb9}\u{301}ko"
  expect finds(text, each("\u{1eb9}", "\u{1eb9}*", "e\u{323}*")) == [2]
  expect finds(text, "e\u{301}\u{323}*") == [1, 3]
  expect finds(text, "ko") == []
}

expect finds("a किताब", "कित*") == [1]

test "a skip goes to the start of a paragraph or a chapter" {
  expect visits(tale, :skip(:next, :paragraph)) == [2, 15, 17, 25]
  expect visits(tale, :skip(:next, :chapter)) == [15]
}

test "a chapter is a paragraph whose first term is \"chapter\"" {
  text = "a\n\n* *\n\n* Chapter\n\nChapters\n\nThe chapter\n\n“chap\u{ad}ter-house”\n\n*"
  expect visits(text, :skip(:next, :chapter)) == [3, 8]
}

// ## A plain version

// A word as it's printed, and its terms, written out by hand.
table Word     | print: Str         | terms: Str {
  a            | "a"                | "a"
  capitals     | "AB,"              | "ab"
  hyphenated   | "a-b"              | "a b"
  doubled      | "(b’b)"            | "b b"
  soft         | "a\u{ad}b"         | "ab"
  accented     | "\u{e1}"           | "\u{e1}"
  decomposed   | "A\u{301}b"        | "\u{e1}b"
  dash         | "—"                | ""
  chapter      | "Chapter"          | "chapter"
  near_chapter | "chapter1.chapter" | "chapter1 chapter"
}

table Space | text: Str {
  space     | " "
  line      | "\n"
  paragraph | "\n\n"
}

type Words = List<(Word, Space)> where 1 <= it.size <= 16
type FewWords = List<Word> where it.size <= 3

// Each term, with the number of the word that it's in.
fn numbered_terms(words: [Word]) -> List<(Int, Text)> {
  var terms = List<(Int, Text)>()
  for number, word in words {
    for term in word.terms.words() { terms.push((number, term)) }
  }

  terms
}

fn words_with_a_match(words: [Word], wanted: [Word], has_star: Bool) -> List<Int> {
  terms = numbered_terms(words)
  sought = numbered_terms(wanted).map(pair => copy pair.1)
  var found = List<Int>()
  for first, (number, _) in terms {
    var matched = 0
    for at, term in sought {
      (_, printed) = terms.get(first + at) else break
      is_start_enough = has_star and at == sought.size - 1
      if printed == term or (is_start_enough and printed.starts_with(term)) { matched += 1 }
    }

    if matched > 0 and matched == sought.size { found.push(number) }
  }

  found
}

fn first_words(words: [(Word, Space)], unit: Unit) -> List<Int> {
  var found = List<Int>(), paragraph = List<Word>()
  for number, (word, after) in words {
    paragraph.push(word)
    if after is not :paragraph and number < words.size - 1 { continue }
    is_chapter = numbered_terms(paragraph).first() is some((_, term)) and term == "chapter"
    if unit is :paragraph or is_chapter { found.push(number + 1 - paragraph.size) }
    paragraph.clear()
  }

  found
}

test "from any cell and with any table, a jump goes to the nearest word that fits" (
  rows: List<DrawnRow>,
  words: Words,
  wanted: FewWords,
  has_star: Bool,
) {
  text = words.map(((word, after)) => word.print + after.text).join("")
  drawn = book.from_text(samples.table_of(rows), text) else panic("it has a word")
  sought = wanted.map(word => word.print).join(" ") + if has_star { "*" } else { "" }
  matches = words_with_a_match(words.map(pair => pair.0), wanted, has_star)
  for direction in Direction.all {
    for (jump, fitting) in [
      (Jump.find(direction, sought), matches),
      (Jump.skip(direction, :paragraph), first_words(words, :paragraph)),
      (Jump.skip(direction, :chapter), first_words(words, :chapter)),
    ] {
      for position in 0..drawn.cells.size {
        here = drawn.place_at(position).word
        word = match direction {
          :next => fitting.filter(number => number > here).min()
          :previous => fitting.filter(number => number < here).max()
        }

        expect destination(drawn, position, Trail {}, jump)
          == word.map(number => drawn.word_starts[number])
      }
    }
  }
}
