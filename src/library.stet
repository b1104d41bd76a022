// The books that readers may open. They're all translated at startup, so opening one is quick.
import io
import runtime
import server/config
import ./book { Book }
import ./table { Table }

pub type Library = Map<Text, Frozen<Book>>

// Each NAME.txt in the folder is a book. One that can't be used is logged and left out, so that it
// doesn't keep readers from the others.
pub fn load(table_file: Path, folder: Path) -> Library {
  signs = load_table(table_file)
  files = io.list_names(folder) catch e { fail config.exit_error(2, "can't list the books: {e}") }
  var books = Library()
  for file in files {
    name = file.strip_suffix(".txt") else continue
    if name.words().list() != [name] {
      Log.line("left out {file}: a book's name has to be one word")
      continue
    }

    text = io.read_text("{folder}/{file}") catch e {
      Log.line("left out {file}: {e}")
      continue
    }

    match book.from_text(signs, text) {
      some(translated) => books[name] = Frozen.of(translated)
      none => Log.line("left out {file}: it has no words")
    }

    if is_memory_over_half_full() {
      fail config.exit_error(2, "STET_MEMORY is too small for the books, which may take half of it")
    }
  }

  books
}

// The listener counts on the other half for its connections, and the store saves nothing once
// about three quarters is kept for good.
fn is_memory_over_half_full() -> Bool {
  limit = runtime.read(:memory_limit) else return false

  // A metric is missing only if the runtime can't measure it. That's no reason to refuse books that
  // may well fit, so it counts as 0, and the check goes by what is known. Stet may remove
  // `:code_memory`, which is meant for its own libraries. Without it, a limit as small as those in
  // test/memory.stet lets in books that leave a reader no room, so it would need a replacement.
  used = (runtime.read(:memory_long_lived) else 0) + (runtime.read(:code_memory) else 0)
  used > limit / 2
}

fn load_table(file: Path) -> Table {
  text = io.read_text(file) catch e { fail config.exit_error(2, "can't read the table: {e}") }
  table.parse(text) catch e { fail config.exit_error(2, "the table is wrong: {e}") }
}
