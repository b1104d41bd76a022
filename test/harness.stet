// What the scripts share: they start the built server, and play displays on real sockets.
import crc
import exec
import net
import server/listener

pub const table_text: Str = embed "../sample/english.table"
pub const passage: Str = embed "../sample/books/alice.txt"
pub const reader_count = 50

pub fn token(reader: Int) -> Text { "token-of-reader-{reader}" }

pub fn launch_server(port: net.Port, memory: Str, log: exec.Stdio = :inherit) -> exec.Child {
  program = Env.get("PROGRAM") else panic("PROGRAM isn't set")
  arguments = ["--listen", "127.0.0.1:{port}", "--table", "table", "--books", "books"]
  readers = List.filled_by(reader_count, reader => "reader{reader}:{token(reader)}").join(",")
  options = exec.Start {
    output: :pipe,
    error: log,
    env: [
      exec.Variable { name: "READERS", value: readers },
      exec.Variable { name: "STET_MEMORY", value: memory },
    ],
  }

  :started(server) =
    exec.start(exec.any_program(program, arguments), options) else panic("the server didn't start")
  server
}

// Waits for the server to say that it's listening, or to exit.
pub fn is_listening(server: exec.Child) -> Bool { Exec.stream(server, :output)?.next() is not none }

pub fn start_server(port: net.Port, memory: Str = "2G") -> exec.Child {
  server = launch_server(port, memory)
  if not is_listening(server) { panic("the server didn't start") }
  server
}

pub fn stop_server(server: exec.Child) {
  if exec.stop(server, :term, 10s) is not :exited(0) { panic("it didn't stop cleanly") }
}

pub data HeldLine { from: Text, to: Text, ending: Text, cells: Text }

pub unique type Display {
  pub link: listener.Connection,
  width: Int,
  slots: Int,
  pub readonly held: Map<Int, HeldLine> = Map(),
  pub readonly current: Int = 0,
  pub readonly place: Text = "",
}

pub fn Display.open(socket: net.Conn, reader: Int, book: Str, width: Int, slots: Int) -> Display {
  var display = Display { link: listener.wrap_outgoing(socket.id(), 60s), width, slots }
  display.request("HELLO {token(reader)}\nOPEN {book} {width} {slots}")
  display
}

pub fn Display.request(edit self, request: Str) {
  @link.send("{request}\n")
  @settle()
}

// The server said REFUSED busy or BYE busy.
pub data Busy {}

// Answers the server until it has said where the reader is and the display holds that line, or a
// jump has nowhere to go.
pub fn Display.settle(edit self) {
  var has_arrived = false
  while not (has_arrived and @held.has(@current)) {
    message = @link.read_line(2_000).utf8_lossy()
    match message.words().list() {
      ["FOUND", "1", _, _] => {}
      ["NONE", "1", _] => return
      ["REFUSED" | "BYE", "busy"] => fail Busy {}
      ["WELCOME", _] | ["OPENED", "1", _, "new" | "resumed"] | ["GAP", "1", _, "waiting", _] => {}
      ["AT", "1", number, _, place, "saved"] => {
        @current = line_number(number)
        @place = place
        has_arrived = true
      }
      ["LINE", "1", number, from, to, ending, cells, check] => {
        if crc.crc32(0, message.cut_last(' ').0).hex(8) != check { panic("a wrong check") }
        if cells.char_count() > @width { panic("a line is too wide") }
        @held[line_number(number)] = HeldLine { from, to, ending, cells }
        if @held.size > @slots { panic("too many lines") }
        @link.send("GOT 1 {number} {check}\n")
      }
      ["DROP", "1", number] => {
        @held.swap_remove(line_number(number))
        @link.send("DROPPED 1 {number}\n")
      }
      else => panic("the server said {message}")
    }
  }
}

fn line_number(text: Str) -> Int { text.to_int() else panic("not a number") }

// Returns how long the request took to leave the reader at this place.
pub fn Display.reach(edit self, request: Str, place: Str) -> Duration {
  since = Clock.monotonic()
  @request(request)
  if @place != place { panic("a request led to {@place}") }
  Clock.monotonic() - since
}

// Returns all that the server sends until it ends the connection.
pub fn Display.last_words(edit self) -> List<Text> {
  var messages = List<Text>()
  loop {
    line = @link.read_line(2_000) catch :closed { return messages }

    messages.push(line.utf8_lossy())
  }
}
