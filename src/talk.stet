// Handles one display's connection: it signs the reader in, and then answers each line.
//
// A connection gets its goodbye in one of four ways:
// 1. `sign_in` fails with `bad`, `denied` or `busy`, and `handle_connection` says that.
// 2. Reading or answering a request fails with `bad` or `replaced`, and `converse` says that.
// 3. A replaced display's conversation is cut off first, by `parting_time` running out or for a
//    reason of the listener's. `hang_up_late` then tries briefly to say `replaced`.
// 4. Otherwise the listener ends it, and `send_goodbye` says `busy`, `idle`, `stopping`, `bad` or
//    nothing. Running out of memory always ends this way, even for a replaced display.
import net
import tasks
import server/auth_throttle
import server/config
import server/listener { EndReason }
import ./library { Library }
import ./places
import ./protocol { Goodbye, Request }
import ./session { Session }
import ./state { Turn }

const max_line_size = 512

// How long a connection that has been replaced has to take its last replies, and then its goodbye.
// The listener may spend half a second more on closing it, and its room has to be free within two.
// A save that's under way can't be canceled, and may hold it for up to five seconds more.
const parting_time = 1s
const goodbye_time = 100ms

pub const options: listener.Options = listener.Options {
  idle_timeout: 10m,
  request_read_timeout: 30s,
  shutdown_timeout: 4s,
  files_per_connection: 0,
  memory_per_connection: 4 << 20,  // enough for the lines of a very long novel
}

pub fn handle_connection(
  edit connection: listener.Connection,
  readers: config.Tokens,
  books: Library,
) {
  // A turn begins only for the reader whose token was given.
  claim before places.sign_in(reader) {
    any auth_throttle.verify_token_text(_, _, tokens) returned answer {
      identical(tokens, readers) and answer is :valid(name) and name == reader
    }
  }

  // The connection reads and saves places only in that turn.
  claim before places.find(turn, _) { places.sign_in returned turn }
  claim before places.save(turn, _, _) { places.sign_in returned turn }
  claim before places.is_latest(turn) { places.sign_in returned turn }

  turn = sign_in(edit connection, readers) catch Goodbye(reason) {
    return connection.send(protocol.goodbye_text(reason))
  }

  // A display that reads nothing can hold up any write, so each happens inside this, or
  // within `goodbye_time`.
  ending =
    tasks.cancel_when(() => converse(edit connection, turn, books), () => wait_until_overdue(turn))

  if ending is :closed or places.is_latest(turn) { fail ending }
  fail hang_up_late(edit connection)
}

// Returns once the display has been replaced, and has had its time to take its last replies.
fn wait_until_overdue(turn: Turn) {
  _ = turn.end().wait_until(forever, () => not places.is_latest(turn))
  _ = tasks.sleep(parting_time)
}

// Returns how the conversation ended, which is `:closed` if the display was given its goodbye.
fn converse(edit connection: listener.Connection, turn: Turn, books: Library) -> EndReason {
  claim before places.save(by, _, _) { by == turn }

  answer_requests(edit connection, turn, books) catch e {
    match e {
      Goodbye(reason) => hang_up(edit connection, reason)
      EndReason(ending) => ending
    }
  }
}

fn answer_requests(edit connection: listener.Connection, turn: Turn, books: Library) -> never {
  connection.send(protocol.welcome_text(turn.reader))
  var answering = Session(turn, books)
  loop {
    request = next_request(edit connection, turn)
    answering.answer(edit connection, request)
  }
}

// A display that has been replaced is told so at once, even if it's silent or has sent nonsense.
fn next_request(edit connection: listener.Connection, turn: Turn) -> Request {
  connection.mark_idle()  // A shutdown doesn't wait for a connection that is between requests.
  line = connection.read_line_or(
    max_line_size,
    turn.end(),
    () => not places.is_latest(turn),
  ) catch :too_long {
    none
  }

  places.fail_if_replaced(turn)

  // The display is still the reader's, so it lacks a line only if that was too long.
  text = line?.utf8() else fail Goodbye.bad
  protocol.parse(text) else fail Goodbye.bad
}

fn sign_in(edit connection: listener.Connection, readers: config.Tokens) -> Turn {
  connection.mark_idle()
  line = connection.read_line(max_line_size).into_text() else fail Goodbye.bad
  token = protocol.token_in(line) else fail Goodbye.bad
  reader = match auth_throttle.verify_token_text(connection.socket, token, readers) {
    :valid(name) => name
    :invalid => fail Goodbye.denied
    :try_later => fail Goodbye.busy
  }

  places.sign_in(reader)
}

// Returns `:closed`, or else what kept the goodbye from being sent. The handler has to fail with
// that, since if it just returned, the listener would keep the connection for as long as eight
// seconds while the display was still sending.
fn hang_up(edit connection: listener.Connection, reason: Goodbye) -> EndReason {
  connection.send(protocol.goodbye_text(reason)) catch ending { return ending }
  connection.flush() catch ending { return ending }
  connection.mark_idle()
  :closed
}

// The listener doesn't know that the display was replaced, and would take the cancel for a
// shutdown. So this returns only an ending that `send_goodbye` says nothing for.
fn hang_up_late(edit connection: listener.Connection) -> EndReason {
  ending = tasks.limit_waits(goodbye_time, () => hang_up(edit connection, :replaced))
  if ending is :closed { :closed } else { :aborted }
}

// The listener calls this whenever a connection ends, unless handle_connection returned normally.
pub fn send_goodbye(socket: net.Conn, reason: EndReason) {
  // A display takes `stopping` as leave to reconnect, so only a server that's stopping says it.
  claim before protocol.goodbye_text(said) {
    said is not :stopping or listener.is_stopping() returned true
  }

  // A connection that runs out of memory is stopped wherever it is, so only this can tell it why.
  goodbye: Goodbye = match reason {
    :full | :stopped(:memory) => :busy
    :idle => :idle
    :draining if listener.is_stopping() => :stopping
    :too_long => :bad
    :draining | :stopped(_) | :closed | :aborted => return
  }

  _ = Net.write(socket, protocol.goodbye_text(goodbye))
}
