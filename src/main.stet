// fingers --listen HOST:PORT --table FILE --books DIR [--data DIR]
//
// Keeps braille displays stocked with the lines around their readers' places. README.md has the
// protocol. The variable READERS lists who may read, as in `ann:TOKEN,bo:TOKEN`.

import cli
import net
import system
import tasks
import server/config
import server/listener
import server/saved_state
import ./library { Library }
import ./places
import ./state { database, Memory, Recent }
import ./talk

data Options is cli.Cli {
  listen: net.Address,  // where displays connect
  table: cli.File,      // the braille signs and contractions
  books: cli.File,      // the folder of books, each a NAME.txt in UTF-8
  data: cli.File?,      // the folder that keeps the readers' places (data by default)
}

// Whatever is added to the server, it can reach the readers' places only through places.stet.
// Whatever a function in these lists asks for needs a case in privacy.stet.
claim never uses Memory except [
  places.sign_in,
  places.is_latest,
  places.find,
  places.save,
  places.save_the_rest,
]

claim never uses saved_state.Store except [
  places.find,
  places.save,
  places.save_the_rest,
  saved_state.Database.open_in,
  saved_state.Database.attend,  // the store's own upkeep
]

fn serve(address: net.Address, readers: config.Tokens, books: Library) {
  has_listened = listener.serve(
    address.host,
    address.port,
    talk.options,
    port => Console.line("listening on {address.line_with_port(port)}"),
    connection => talk.handle_connection(edit connection, readers, books),
    talk.send_goodbye,
    background: places.keep_saving,
  )
  if not has_listened { tasks.quit(1) }

  // An operator who has just made room may restart the server at once.
  places.save_the_rest() catch e { Log.line("stopping with places that can't be saved: {e}") }
}

// The exit code is 2 for a bad setting, 3 if the data is in use, 4 if it's damaged, and 1 for any
// other failure.
fn main() {
  system.private_file_modes()  // so that this machine's other users can't see who reads what
  options = cli.read<Options>("fingers")
  readers = config.tokens_from_env("READERS")
  books = library.load(options.table.path(), options.books.path())
  data: Path = options.data?.path() else "data"
  with saved_state.Store = database.open_in(data), Memory = Recent() {
    database.upkeep().run(() => serve(options.listen, readers, books))
  }
}
