// The print of a book as a search sees it. A *term* is a run of letters and digits, without its
// case or its soft hyphens, and with its accents in one encoding.
import unicode
import ./translate { soft_hyphen }

// Returns the text's terms, with a space after each, as in "ann s cat ".
pub fn terms_of(text: Str) -> Text {
  var terms = "", is_in_term = false
  for char in folded(text).chars {
    is_part = unicode.is_letter(char) or unicode.is_digit(char) or (is_in_term and is_mark(char))
    if is_part { terms.push_char(char) } else if is_in_term { terms.push(' ') }
    is_in_term = is_part
  }

  if is_in_term { terms.push(' ') }
  terms
}

// Some accents fold differently once they're joined to a letter, so they're taken apart first.
fn folded(text: Str) -> Text {
  if text.is_ascii() { return text.lower_ascii() }
  unicode.nfc(unicode.fold_full(unicode.nfd(text.replace(soft_hyphen, ""))))
}

// An accent or a vowel sign that Unicode can't join to its letter, as in the Yoruba "ẹ́".
fn is_mark(char: Char) -> Bool {
  unicode.category(char) is :nonspacing_mark | :spacing_mark
    and not unicode.is_default_ignorable(char)
}

// The terms of each of a book's words. They're kept end to end, so that a match can be compared in
// one piece, however many words it covers.
pub type Index {
  pub readonly terms: List<u8> = [],
  pub readonly starts: List<Size> = [0],  // It ends with the offset after the last word's terms.
}
  claim @starts.size >= 1 and @starts[0] == 0 and @starts[@starts.size - 1] == @terms.size
  claim every start in @starts { start <= @terms.size }
  claim every word in 1..@starts.size { @starts[word - 1] <= @starts[word] }

pub fn Index.new() -> Index { Index {} }

pub fn Index.add_word(edit self, word: Str) {
  claim @word_count() == (old self).word_count() + 1
  claim @terms_in(@word_count() - 1) == terms_of(word).bytes
  claim every earlier in 0..(old self).word_count() {
    @terms_in(earlier) == (old self).terms_in(earlier)
  }

  @terms.extend(terms_of(word))
  @starts.push(@terms.size)
}

pub fn Index.word_count(self) -> Size { @starts.size - 1 }

pub fn Index.terms_in(self, word: Size) -> [u8] {
  require word < @word_count()

  @terms[@starts[word]..@starts[word + 1]]
}

pub spec fn Index.is_of(self, words: [Str]) -> Bool {
  @word_count() == words.size and every number, word in words {
    word.size <= Size.max_items()
      and terms_of(word) returns _
      and @terms_in(number) == terms_of(word).bytes
  }
}

// ## Matching

// The terms to look for. If the last needn't be whole, it has no space after it.
pub type Query { terms: Text }

// Returns none if the text has no term, since it then matches nothing.
pub fn Query.of(text: Str) -> Query? {
  terms = terms_of(text)
  if terms.is_empty() { return none }
  is_prefix = text.replace(soft_hyphen, "").ends_with("*")
  Query { terms: if is_prefix { terms.trim_suffix(" ") } else { terms } }
}

// Whether a match begins in this word. It may go on into later ones.
pub spec fn Index.is_matched_from(self, word: Size, query: Query) -> Bool {
  word < @word_count() and any at in @starts[word]..@starts[word + 1] {
    end = at + query.terms.size
    (at == 0 or @terms[at - 1] == ' ')
      and end <= @terms.size
      and @terms[at..end] == query.terms.bytes
      and not begins_with_accent(@terms[end..])
  }
}

pub fn Index.has_match_in(self, word: Size, query: Query) -> Bool {
  require word < @word_count()
  claim result == @is_matched_from(word, query)

  for at in @starts[word]..@starts[word + 1] {
    if @is_match_at(at, query) { return true }
  }

  false
}

fn Index.is_match_at(self, at: Size, query: Query) -> Bool {
  (at == 0 or @terms[at - 1] == ' ')
    and @terms[at..].starts_with(query.terms)
    and not begins_with_accent(@terms[at + query.terms.size..])
}

// "cafe*" doesn't find "café", and the same goes for an accent that isn't joined to its letter. A
// vowel sign belongs to one script, and may follow the `*` as a letter may.
fn begins_with_accent(terms: [u8]) -> Bool {
  terms.decode_char(0) is some((char, _)) and unicode.script(char) is :inherited
}
