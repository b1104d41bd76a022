// The books that readers may open. They're all translated at startup, so opening one is quick.
import io
import server/config
import ./book { Book }
import ./table { Table }

pub type Library = Map<Text, Frozen<Book>>

// Each NAME.txt in the folder is a book. One that can't be used is logged and left out, so that it
// doesn't keep readers from the others.
pub fn load(table_file: Path, folder: Path) -> Library {
  signs = load_table(table_file)
  files = io.list_names(folder) catch e { fail config.exit_error(2, "can't list the books: {e}") }
  var books = Library()
  for file in files {
    name = file.strip_suffix(".txt") else continue
    if name.words().list() != [name] {
      Log.line("left out {file}: a book's name has to be one word")
      continue
    }

    text = io.read_text("{folder}/{file}") catch e {
      Log.line("left out {file}: {e}")
      continue
    }

    match book.from_text(signs, text) {
      some(translated) => books[name] = Frozen.of(translated)
      none => Log.line("left out {file}: it has no words")
    }
  }

  books
}

fn load_table(file: Path) -> Table {
  text = io.read_text(file) catch e { fail config.exit_error(2, "can't read the table: {e}") }
  table.parse(text) catch e { fail config.exit_error(2, "the table is wrong: {e}") }
}
