// Handles one display's connection: it signs the reader in, and then answers each line.
import net
import tasks
import server/auth_throttle
import server/config
import server/listener
import ./library { Library }
import ./places
import ./protocol { Goodbye, Request }
import ./session { Session }
import ./state { Turn }

const max_line_size = 512

// How long a connection that has been replaced has to take its last replies, and then its goodbye.
// The listener may spend half a second more on closing it, and its room has to be free within two.
// A save that's under way can't be canceled, and may hold it for up to five seconds more.
const parting_time = 1s
const goodbye_time = 100ms

pub const options: listener.Options = listener.Options {
  idle_timeout: 10m,
  request_read_timeout: 30s,
  shutdown_timeout: 4s,
  files_per_connection: 0,
  memory_per_connection: 4 << 20,  // enough for the lines of a very long novel
}

pub fn handle_connection(
  edit connection: listener.Connection,
  readers: config.Tokens,
  books: Library,
) {
  // A turn begins only for the reader whose token was given.
  claim before places.sign_in(reader) {
    any auth_throttle.verify_token_text(_, _, tokens) returned answer {
      identical(tokens, readers) and answer is :valid(name) and name == reader
    }
  }

  // The connection reads and saves places only in that turn.
  claim before places.find(turn, _) { places.sign_in returned turn }
  claim before places.save(turn, _, _) { places.sign_in returned turn }
  claim before places.is_latest(turn) { places.sign_in returned turn }

  turn = sign_in(edit connection, readers) catch Goodbye(reason) {
    return connection.send(goodbye_line(reason))
  }

  // A display that reads nothing can hold up any write, so each happens inside this, or
  // within `goodbye_time`.
  tasks.cancel_when(
    () => converse(edit connection, turn, books) catch Goodbye(reason) {
      hang_up(edit connection, reason)
    },
    () => {
      _ = turn.end().wait_until(forever, () => not places.is_latest(turn))
      _ = tasks.sleep(parting_time)
    },
  ) catch reason {
    if reason is :closed or places.is_latest(turn) { fail reason }

    // The listener doesn't know that it was replaced, and would take that cancel for a shutdown.
    tasks.limit_waits(goodbye_time, () => hang_up(edit connection, :replaced)) catch ending {
      fail if ending is :closed { ending } else { listener.EndReason.aborted }
    }
  }
}

// If the handler just returned, the listener would keep the connection for as long as eight seconds
// while the display was still sending.
fn hang_up(edit connection: listener.Connection, reason: Goodbye) {
  connection.send(goodbye_line(reason))
  connection.flush()
  connection.mark_idle()
  fail listener.EndReason.closed
}

fn converse(edit connection: listener.Connection, turn: Turn, books: Library) {
  claim before places.save(by, _, _) { by == turn }

  connection.send("WELCOME {turn.reader}\n")
  var answering = Session(turn, books)
  loop {
    request = next_request(edit connection, turn)
    answering.answer(edit connection, request)
  }
}

// A display that has been replaced is told so at once, even if it's silent or has sent nonsense.
fn next_request(edit connection: listener.Connection, turn: Turn) -> Request {
  connection.mark_idle()  // A shutdown doesn't wait for a connection that is between requests.
  line = connection.read_line_or(
    max_line_size,
    turn.end(),
    () => not places.is_latest(turn),
  ) catch :too_long {
    none
  }

  places.fail_if_replaced(turn)
  text = line?.utf8() else fail Goodbye.bad
  protocol.parse(text) else fail Goodbye.bad
}

fn sign_in(edit connection: listener.Connection, readers: config.Tokens) -> Turn {
  connection.mark_idle()
  line = connection.read_line(max_line_size).into_text() else fail Goodbye.bad
  token = line.strip_prefix("HELLO ") else fail Goodbye.bad
  reader = match auth_throttle.verify_token_text(connection.socket, token, readers) {
    :valid(name) => name
    :invalid => fail Goodbye.denied
    :try_later => fail Goodbye.busy
  }

  places.sign_in(reader)
}

fn goodbye_line(reason: Goodbye) -> Text { "BYE {reason.name}\n" }

// The listener calls this whenever a connection ends, unless handle_connection returned normally.
pub fn send_goodbye(socket: net.Conn, reason: listener.EndReason) {
  // A display takes `stopping` as leave to reconnect, so only a server that's stopping says it.
  claim before goodbye_line(said) {
    said is not :stopping or listener.is_stopping() returned true
  }

  // A connection that runs out of memory is stopped wherever it is, so only this can tell it why.
  goodbye: Goodbye = match reason {
    :full | :stopped(:memory) => :busy
    :idle => :idle
    :draining if listener.is_stopping() => :stopping
    :too_long => :bad
    :draining | :stopped(_) | :closed | :aborted => return
  }

  _ = Net.write(socket, goodbye_line(goodbye))
}
