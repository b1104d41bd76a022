// Keeps track of the lines that a display holds, for the scenes about which ones it's sent.
import ./harness { ann, exchange, sign_in, with_server, without_stocking }
import ./replies { parse_int }

pub type Holdings {
  connection: Text,
  held: Set<Int> = Set(),
  pub traffic: List<Text> = [],  // each line that it has been sent or has dropped, as "+2" or "-2"
}

pub fn display_for(hello: Str, connection: Str = "desk") -> Holdings {
  sign_in(connection, hello)
  Holdings { connection }
}

pub fn Holdings.settle(edit self, request: Str) -> Text {
  messages = exchange(@connection, request)
  for message in messages { @note(message) }
  without_stocking(messages)
}

fn Holdings.note(edit self, message: Str) {
  match message.words().list() {
    ["OPENED", ..] => @held.clear()
    ["LINE", _, number, ..] => {
      @held.add(parse_int(number))
      @traffic.push("+{number}")
    }
    ["DROP", _, number] => {
      @held.swap_remove(parse_int(number))
      @traffic.push("-{number}")
    }
    else => {}
  }
}

pub fn Holdings.lines(self) -> List<Int> { @held.keys().sorted() }

// Sends each request in turn, and returns the lines that the display has once it has settled.
pub fn Holdings.after(edit self, requests: [Text]) -> List<Int> {
  for request in requests { _ = @settle(request) }
  @lines()
}

// Starts a server, and returns the lines that ann's display has after these requests.
pub fn lines_held(requests: [Text]) -> List<Int> {
  var held = List<Int>()
  with_server(() => {
    var desk = display_for(ann)
    held = desk.after(requests)
  })

  held
}
