// The print of a book as a search sees it. A *term* is a run of letters and digits, without its
// case or its soft hyphens, and with its accents in one encoding.
import unicode

const soft_hyphen = "\u{ad}"

// Returns the text's terms, with a space after each, as in "ann s cat ".
pub fn terms_of(text: Str) -> Text {
  var terms = "", is_in_term = false
  for char in folded(text).chars {
    is_part = unicode.is_letter(char) or unicode.is_digit(char) or (is_in_term and is_mark(char))
    if is_part { terms.push_char(char) } else if is_in_term { terms.push(' ') }
    is_in_term = is_part
  }

  if is_in_term { terms.push(' ') }
  terms
}

// Some accents fold differently once they're joined to a letter, so they're taken apart first.
fn folded(text: Str) -> Text {
  if text.is_ascii() { return text.lower_ascii() }
  unicode.nfc(unicode.fold_full(unicode.nfd(text.replace(soft_hyphen, ""))))
}

// An accent or a vowel sign that Unicode can't join to its letter, as in the Yoruba "ẹ́".
fn is_mark(char: Char) -> Bool {
  unicode.category(char) is :nonspacing_mark | :spacing_mark
    and not unicode.is_default_ignorable(char)
}

// The terms of each of a book's words. They're kept end to end, so that a match can be compared in
// one piece, however many words it covers.
pub type Index {
  pub readonly terms: List<u8> = [],
  pub readonly starts: List<Size> = [0],  // It ends with the offset after the last word's terms.
}
  claim @starts.size >= 1 and every start in @starts { start <= @terms.size }

pub fn Index.new() -> Index { Index {} }

pub fn Index.add_word(edit self, word: Str) {
  @terms.extend(terms_of(word))
  @starts.push(@terms.size)
}

pub fn Index.word_count(self) -> Size { @starts.size - 1 }
