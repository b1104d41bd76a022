// What the scenes share. A scene runs the real main on a simulated network, disk and clock, and
// plays displays on connections that it names.
import io
import server/scenarios { close, Reply, send_sigterm, start, write_bytes, write_bytes_until }
import ../main
import ../samples
import ./replies { arrival, final_at }

// ## The server

pub const ann = "HELLO ann-0123456789abcdef"
pub const bo = "HELLO bo-0123456789abcdef"

pub type Reader = ann | bo

pub fn Reader.hello(self) -> Str {
  if self is :ann { ann } else { bo }
}

pub const settings: List<Text> = [
  "READERS=ann:ann-0123456789abcdef,bo:bo-0123456789abcdef",
  "--listen",
  "127.0.0.1:8090",
  "--table=english.table",
  "--books=books",
]

// In "cabs" and "dabs" at a width of 9, line n has words 2n and 2n + 1. There are 20 such lines.
pub fn with_server(scenario: fn()) {
  scenarios.run(
    main.main,
    settings: settings,
    files: [
      ("english.table", samples.english_text),
      ("books/cabs.txt", "cab ".repeat(40)),
      ("books/dabs.txt", "dab ".repeat(40)),
      ("books/long.txt", "cab ".repeat(2_000)),
      ("books/mixed.txt", samples.mixed),
      ("books/short.txt", "The end.\n\nA kindness."),
      ("books/ruled.txt", "{"-".repeat(70)}\n\nThe end."),
      ("books/tale.txt", samples.tale),
      ("books/paras.txt", "cab\n\n".repeat(60)),
      ("books/empty.txt", " "),
      ("books/latin.txt", [0xe9]),
      ("books/two words.txt", "a"),
      ("books/cover.png", "a"),
    ],
    scenario,
  )
}

pub fn restart_with(file: Path, text: Str) {
  send_sigterm()
  io.save(file, text)
  start([])
}

// ## Talking to it

// Each blank cell is written as "_", so that a test can show it.
pub fn text_of(reply: Reply) -> Text { reply.bytes().utf8_lossy().replace("\u{2800}", "_") }

// Sends a line on the named connection, which stays open, and returns the lines that come back.
// The disk may hold up the AT that follows an OPENED, so a pause there doesn't end the reply.
pub fn send(connection: Str, line: Str) -> Text {
  reply = write_bytes_until(connection, "{line}\n", 10s, so_far => {
    so_far.bytes().lines().last() is some(latest) and not latest.starts_with("OPENED")
  })

  text_of(reply).trim_end()
}

pub fn receive(connection: Str) -> Text { text_of(write_bytes(connection, "", 1s)) }

// Sends a line, and confirms each line and each drop that follows, as a display does. Returns all
// of the server's messages.
pub fn exchange(connection: Str, line: Str) -> List<Text> {
  var to_send = "{line}", messages = List<Text>()
  while not to_send.is_empty() {
    var answers = List<Text>()
    for message in send(connection, to_send).lines() {
      messages.push(message)
      match message.words().list() {
        ["LINE", view, number, _, _, _, _, check] => answers.push("GOT {view} {number} {check}")
        ["DROP", view, number] => answers.push("DROPPED {view} {number}")
        else => {}
      }
    }

    to_send = answers.join("\n")
  }

  messages
}

// Like `exchange`, but it leaves out the messages that were answered.
pub fn settle(connection: Str, line: Str) -> Text { without_stocking(exchange(connection, line)) }

pub fn without_stocking(messages: [Text]) -> Text {
  messages.filter(message => message.cut(' ').0 is not "LINE" | "DROP").join("\n")
}

pub fn sign_in(connection: Str, hello: Str = ann) {
  expect send(connection, hello).starts_with("WELCOME")
}

// Signs ann in on a new connection, and returns what she's told when she opens a book.
pub fn open_on(connection: Str, opening: Str = "cabs 9 3") -> Text {
  sign_in(connection)
  settle(connection, "OPEN {opening}")
}

// Restarts the server with a file changed, and returns what ann is told when she opens a book.
pub fn reopen_after_saving(file: Path, text: Str, opening: Str = "cabs 9 3") -> Text {
  restart_with(file, text)
  close("desk")
  open_on("desk", opening)
}

// Starts the server with this text as the book "one", and signs ann in on "desk".
pub fn serve_one(text: Str) {
  restart_with("books/one.txt", text)
  sign_in("desk")
}

// ## Ann in "cabs"

// Signs ann in, and has her mark the second cell of word 15 in "cabs".
pub fn read_to_word_15(connection: Str) {
  _ = open_on(connection)
  expect settle(connection, "READ 1 7 5").ends_with("AT 1 7 5 15.1 saved")
}

// Signs ann in on a wider display, and returns the place where "cabs" opens.
pub fn resumed_place(connection: Str) -> Text { final_at(open_on(connection, "cabs 20 3")).place }

// ## Jumps in "tale"

pub const waiting_row = "_⠿⠿__⠿⠿__⠿⠿_"
pub const none_row = "_⠒⠒__⠒⠒__⠒⠒_"

pub fn open_tale(slots_and_place: Str) { _ = open_on("desk", "tale 12 {slots_and_place}") }

// Returns the place that a jump arrives at, which has to be saved, or else NONE.
pub fn place_after(request: Str, connection: Str = "desk") -> Text {
  reply = settle(connection, request)
  place = arrival(reply) else return "NONE"
  expect reply.starts_with("FOUND ") and final_at(reply).is_saved
  place
}

pub fn places_after(request: Str, times: Size) -> Text {
  List.filled_by(times, _ => place_after(request)).join(" ")
}
