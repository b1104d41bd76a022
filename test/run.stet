// Checks the built server with large books, many readers and real sockets. It's run in an empty
// folder, with the program's path in PROGRAM and a free port in PORT.
import exec
import io
import net
import settings
import sockets { Sockets }
import tasks
import ./harness { Display, passage, reader_count, start_server, stop_server, table_text, token }

// Reads a book from start to end, and returns its words.
fn read_through(port: net.Port, reader: Int) -> List<Text> {
  socket = net.connect("127.0.0.1", port)
  var display = Display.open(socket, reader, "short", 8 + reader, 2 + reader % 7)
  var text = "", next_place = "0.0"
  loop {
    line = copy (display.held.get(display.current) else panic("the line being read is gone"))
    if line.from != next_place { panic("two lines don't join up") }
    next_place = line.to
    text += if line.ending == "split" { line.cells.trim_suffix("⠐") } else { "{line.cells} " }
    if line.ending == "book" {
      return text.replace("\u{2800}", " ").words().map(word => copy word)
    }

    display.request("READ 1 {display.current + 1}")
  }
}

// Each connection is left open and silent, as the server sees one whose network has gone.
fn reconnect(port: net.Port, times: Int) {
  var abandoned = List<net.Conn>()
  for _ in 0..times {
    socket = net.connect("127.0.0.1", port)
    _ = Display.open(socket, 0, "short", 20, 4)
    abandoned.push(socket)
  }

  socket = net.connect("127.0.0.1", port)
  _ = Display.open(socket, 1, "short", 20, 4)
  Console.print("another reader got in after {abandoned.size} reconnections")
}

// Each display asks for far more lines than its connection can hold, and reads none of them.
fn get_stuck(port: net.Port, times: Int) {
  var stuck = List<net.Conn>()
  for _ in 0..times {
    _ = tasks.sleep(333ms)
    :ok(socket) = Sockets.open(:ipv4) else panic("there's no socket")
    _ = Sockets.set_option(socket, :receive_buffer, :number(4_096))
    if Sockets.connect(socket, "127.0.0.1", port) is not :connected { panic("it can't connect") }
    _ = Net.write(socket, "HELLO {token(0)}\n{"OPEN big 255 1000\n".repeat(12)}")
    stuck.push(socket)
  }

  socket = net.connect("127.0.0.1", port)
  _ = Display.open(socket, 1, "short", 20, 4)
  Console.print("another reader got in after {stuck.size} displays got stuck")
}

// The longest text that fits in a request. It nearly matches at each of the words in "same".
fn slowest_search() -> Text { "FIND 1 next {"a ".repeat(248)}b" }

// Each jump crosses the whole of a 10 MB book.
fn search_far(port: net.Port) {
  socket = net.connect("127.0.0.1", port)
  var display = Display.open(socket, 2, "same", 255, 4)
  slowest = [
    display.reach(slowest_search(), "4999752.0"),
    display.reach("FIND 1 previous b*", "4999752.0"),
    display.reach("SKIP 1 previous chapter", "4999752.0"),
    display.reach("BACK 1", "0.0"),
    display.reach("SKIP 1 next paragraph", "0.0"),
  ].max()

  if slowest is some(took) and took >= 1s { panic("a search took {took}") }
}

// At the far end of that book, a display still has the first line just if it has four slots or
// more.
fn go_far_and_return(port: net.Port) {
  for slots in [1_000, 4, 2] {
    socket = net.connect("127.0.0.1", port)
    var display = Display.open(socket, 4, "same", 255, slots)
    _ = display.reach("FIND 1 next b", "5000000.0")
    if display.held.has(0) != (slots >= 4) { panic("the return line is wrong on {slots} slots") }
    _ = display.reach("BACK 1", "0.0")
  }
}

// Ten readers search, and another has to be answered 20 times in the first half of that time.
fn read_among_searches(port: net.Port) {
  searchers = List.filled_by(10, _ => net.connect("127.0.0.1", port))
  var displays = List.filled_by(10, at => Display.open(searchers[at], 10 + at, "same", 255, 2))
  socket = net.connect("127.0.0.1", port)
  var reader = Display.open(socket, 3, "big", 20, 4)
  for edit display in displays {
    display.link.send("{slowest_search()}\n")
    display.link.flush()
  }

  since = Clock.monotonic()
  for _ in 0..20 { _ = reader.reach("BACK 1", "0.0") }
  reading = Clock.monotonic() - since
  for edit display in displays { display.settle() }
  if reading * 2 > Clock.monotonic() - since {
    panic("the searches held a reader up for {reading}")
  }
}

// Each reader searches, and the last signs in again while theirs is waiting its turn.
fn replace_among_searches(port: net.Port) {
  searchers = List.filled_by(reader_count, _ => net.connect("127.0.0.1", port))
  var displays = List.filled_by(reader_count, at => Display.open(searchers[at], at, "same", 255, 2))
  for edit display in displays {
    display.link.send("FIND 1 next {"a ".repeat(200)}c\n")
    display.link.flush()
  }

  _ = tasks.sleep(50ms)
  socket = net.connect("127.0.0.1", port)
  _ = Net.write(socket, "HELLO {token(reader_count - 1)}\n")
  heard = displays[reader_count - 1].last_words().last() else "nothing"
  if heard != "BYE replaced" { panic("a replaced display heard {heard}") }
  for edit display in displays[..reader_count - 1] { display.settle() }
}

fn timed<E>(what: Str, work: fn() fails E) {
  since = Clock.monotonic()
  work()
  Console.print("{what}: {(Clock.monotonic() - since).ms()} ms")
}

fn main() {
  port = settings.port("PORT") else panic("PORT isn't set")
  io.save("table", table_text)
  io.make_folders("books")
  io.save("books/short.txt", passage)
  io.save("books/long.txt", "{passage}\n".repeat(20_000))  // over three times War and Peace
  io.save("books/big.txt", "cab ".repeat(200_000))
  io.save("books/unbroken.txt", "kindness".repeat(200_000))

  io.save("books/same.txt", "{"a ".repeat(5_000_000)}b")

  first_server = start_server(port)
  timed("{reader_count} readers read a book at once", () => {
    readings = tasks.map_index(reader_count, reader => read_through(port, reader))
    if readings[0].size != passage.words().count() { panic("a word is missing or repeated") }
    if readings.any(words => words != readings[0]) { panic("two widths give different words") }
  })

  var places = List<Text>()
  timed("the largest and smallest displays ask for a line far into large books", () => {
    for (book, width, slots) in [("long", 255, 1_000), ("unbroken", 5, 2)] {
      socket = net.connect("127.0.0.1", port)
      var display = Display.open(socket, 0, book, width, slots)
      display.request("READ 1 39000 30")
      places.push(display.place)
    }
  })

  timed("a reader searches a large book", () => search_far(port))
  timed("a reader comes back from the far end of a large book", () => go_far_and_return(port))
  timed("ten readers search while another reads on", () => read_among_searches(port))
  timed("a reader changes displays while everyone searches", () => replace_among_searches(port))

  _ = exec.stop(first_server, :kill, 10s)
  io.remove("books/same.txt")
  second_server = start_server(port, "256M")  // That's room for about 30 connections.
  timed("large books open at the same place after a kill", () => {
    for at, book in ["long", "unbroken"] {
      socket = net.connect("127.0.0.1", port)
      if Display.open(socket, 0, book, 7, 1_000).place != places[at] { panic("the place moved") }
    }
  })

  timed("a display on a bad network keeps reconnecting", () => reconnect(port, 100))
  timed("one reader's displays keep getting stuck", () => get_stuck(port, 45))
  stop_server(second_server)
}
