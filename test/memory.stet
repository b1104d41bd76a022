// Checks the built server when memory is short. It's run as run.stet is.
import exec
import io
import net
import settings
import tasks
import server/listener
import ./harness {
  Busy, Display, is_listening, launch_server, passage, start_server, stop_server, table_text, token,
}

fn prose(bytes: Size) -> Text { "{passage}\n".repeat(bytes / (passage.size + 1)) }

// Replaces the library with copies of one text, which are named book0, book1 and so on.
fn shelve(text: Str, copies: Size) {
  if io.exists("books") { io.remove_tree("books", durable: false) }
  io.make_folders("books")
  for number in 0..copies { io.save("books/book{number}.txt", text) }
}

// The server that has just failed to listen has to have said why, and to exit with code 2.
fn expect_refusal(server: exec.Child) {
  var log = List<u8>()
  while Exec.stream(server, :error)?.next() is some(bytes) { log.extend(bytes) }
  if not log.contains("STET_MEMORY is too small for the books") {
    panic("it said {log.utf8_lossy()}")
  }

  if exec.wait_for_end(server) is not :exited(2) { panic("it didn't exit with code 2") }
}

fn stored_files() -> List<(Text, List<u8>)> {
  io.list_names("data").map(name => (copy name, io.read("data/{name}")))
}

// A Display panics at any AT that isn't `saved`.
fn outgrow_memory(port: net.Port) {
  shelve(prose(1_000_000), 15)
  first_server = start_server(port, "256M")
  socket = net.connect("127.0.0.1", port)
  var display = Display.open(socket, 0, "book0", 20, 4)
  _ = display.reach("READ 1 10", "44.0")
  for _ in 0..100 { display.request("READ 1 {display.current + 1}") }
  stop_server(first_server)

  stored = stored_files()
  for copies in [30, 40] {
    shelve(prose(1_000_000), copies)
    refusing = launch_server(port, "256M", log: :pipe)
    if is_listening(refusing) { panic("it listens with {copies} MB of books") }
    expect_refusal(refusing)
    if stored_files() != stored { panic("the data changed") }
  }

  shelve(prose(1_000_000), 15)
  last_server = start_server(port, "256M")
  later_socket = net.connect("127.0.0.1", port)
  if Display.open(later_socket, 0, "book0", 20, 4).place != "456.0" { panic("the place moved") }
  stop_server(last_server)
}

// Whatever the books and the limit, a server that listens answers a reader and saves their place.
fn grow_until_refused(port: net.Port, memory: Str, text: Str) {
  for copies in 1..=20 {
    shelve(text, copies)
    server = launch_server(port, memory, log: :pipe)
    if not is_listening(server) {
      if copies == 1 { panic("{memory} has no room for even one book") }
      return expect_refusal(server)
    }

    socket = net.connect("127.0.0.1", port)
    var display = Display.open(socket, copies, "book0", 8, 4)
    display.request("READ 1 {1_000 + copies}")
    stop_server(server)
  }

  panic("{memory} is never too small")
}

// Readers open a large book one after another and stay, until there's no room for its lines.
fn crowd_in(port: net.Port) {
  var sockets = List<net.Conn>(), displays = List<Display>()
  for reader in 0..40 {
    sockets.push(net.connect("127.0.0.1", port))
    display = Display.open(sockets[reader], reader, "book0", 12, 8) catch Busy(_) {
      if reader < 17 { panic("reader {reader} was turned away") }
      continue
    }

    displays.push(display)
  }

  for edit display in displays { _ = display.reach("READ 1 1", "2.0") }

  // There's no room for each to have a narrower view, and the first who's refused keeps the old
  // one.
  for edit display in displays {
    if is_refused(edit display.link, "OPEN book0 5 8") {
      _ = display.reach("READ 1 1 4", "2.4")
      return
    }
  }

  panic("nobody was refused")
}

fn is_refused(edit link: listener.Connection, opening: Str) -> Bool {
  link.send("{opening}\n")
  loop {
    message = link.read_line(2_000).utf8_lossy()
    if message == "REFUSED busy" { return true }
    if message.starts_with("OPENED") { return false }
  }
}

// However memory runs out, each request is answered, or the server says that it's busy and leaves.
fn expect_answers(socket: net.Conn, reader: Int, openings: [Text]) {
  var link = listener.wrap_outgoing(socket.id(), 60s)
  link.send("HELLO {token(reader)}\n{openings.map(size => "OPEN book0 {size}\n").join("")}PING\n")
  var answers = 0
  loop {
    message = link.read_line(2_000).utf8_lossy()
    if message == "BYE busy" { return }
    if message == "PONG" { break }
    if message == "REFUSED busy" or message.starts_with("OPENED") {
      answers += 1
    } else if message.cut(' ').0 is not "WELCOME" | "AT" | "LINE" {
      panic("the server said {message}")
    }
  }

  if answers != openings.size { panic("an OPEN wasn't answered") }
}

// Thirty readers at once ask for views that need room for their layout, for their lines or both.
fn rush_in(port: net.Port) {
  sizes: List<Text> = ["5 2", "8 1000", "12 8", "40 1000", "255 1000"]
  for first in 0..sizes.size {
    sockets = List.filled_by(30, _ => net.connect("127.0.0.1", port))
    _ = tasks.map_index(30, reader => {
      expect_answers(sockets[reader], reader, [sizes[first], sizes[reader % sizes.size]])
    })
  }
}

fn run_out_of_room(port: net.Port) {
  shelve(prose(10_000_000), 1)
  server = start_server(port, "256M")
  crowd_in(port)
  _ = tasks.sleep(1s)
  socket = net.connect("127.0.0.1", port)
  _ = Display.open(socket, 39, "book0", 12, 8)
  rush_in(port)
  stop_server(server)
}

fn main() {
  port = settings.port("PORT") else panic("PORT isn't set")
  io.save("table", table_text)
  for text in [prose(500_000), "a ".repeat(125_000), "kindness".repeat(100_000)] {
    for memory in ["16M", "24M"] { grow_until_refused(port, memory, text) }
    io.remove_tree("data")
  }

  outgrow_memory(port)
  io.remove_tree("data")
  run_out_of_room(port)
}
