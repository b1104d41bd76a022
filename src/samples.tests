// What several files of tests share.
import ./book { Book }
import ./table { Table }

pub const english_text: Str = embed "../sample/english.table"

pub fn english() -> Table {
  table.parse(english_text) catch e { panic("the sample table is bad") }
}

pub fn braille(dots: [u8]) -> Text {
  var text = ""
  for cell in dots {
    text.push_char(Char.of(0x2800 + u32(cell)) else panic("it's a character"))
  }

  text
}

pub fn book_of(text: Str) -> Book {
  book.from_text(english(), text) else panic("it has no words")
}
