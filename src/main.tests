// These tests run the real main on a simulated network, disk and clock.
import tasks
import server/scenarios { send_sigterm, wait, write_bytes }
import ./samples

with scenarios

const ann = "HELLO ann-0123456789abcdef"
const bo = "HELLO bo-0123456789abcdef"

// In "cabs" at a width of 9, line n has words 2n and 2n + 1. There are 20 such lines.
fn with_server(scenario: fn()) {
  scenarios.run(
    main,
    settings: [
      "READERS=ann:ann-0123456789abcdef,bo:bo-0123456789abcdef",
      "--listen",
      "127.0.0.1:8090",
      "--table=english.table",
      "--books=books",
    ],
    files: [
      ("english.table", samples.english_text),
      ("books/cabs.txt", "cab ".repeat(40)),
      ("books/short.txt", "The end.\n\nA kindness."),
      ("books/empty.txt", " "),
      ("books/latin.txt", [0xe9]),
      ("books/two words.txt", "a"),
      ("books/cover.png", "a"),
    ],
    scenario,
  )
}

// Sends a line on the named connection, which stays open, and returns the lines that come back.
fn send(connection: Str, line: Str) -> Text {
  write_bytes(connection, "{line}\n", 10s).bytes().utf8_lossy().trim_end()
}

fn receive(connection: Str) -> Text { write_bytes(connection, "", 1s).bytes().utf8_lossy() }

// ## Signing in

test "a reader signs in with their token" {
  with_server(() => {
    expect send("desk", ann) == "WELCOME ann"
    expect send("desk", "PING") == "PONG"
  })
}

test "a stranger is turned away, and their later lines aren't read" {
  with_server(() => {
    for (line, goodbye) in [("HELLO guess", "BYE denied\n"), ("PING", "BYE bad\n")] {
      reply = write_bytes(line, "{line}\n{ann}\n", 1s)
      expect reply.bytes() == goodbye
      expect reply.is_closed()
    }
  })
}

test "a line that's too long, or isn't text or a request, ends the connection" {
  with_server(() => {
    for at, line in [concat(["x".repeat(600)]), [0xff], concat(["DANCE"])] {
      expect send("desk-{at}", ann) == "WELCOME ann"
      reply = write_bytes("desk-{at}", concat([line, "\nPING\n"]), 1s)
      expect reply.bytes() == "BYE bad\n"
      expect reply.is_closed()
    }
  })
}

test "a reader's new display replaces their old one, and nobody else's" {
  with_server(() => {
    expect send("desk", ann) == "WELCOME ann"
    expect send("other", bo) == "WELCOME bo"
    expect send("pocket", ann) == "WELCOME ann"
    expect send("desk", "PING") == "BYE replaced"
    expect send("pocket", "PING") == "PONG"
    expect send("other", "PING") == "PONG"
  })
}

test "of the displays that sign in at once, just one is kept" {
  with_server(() => {
    simulate(only: [], () => { _ = tasks.map_index(3, i => send("desk-{i}", ann)) })
    replies = List.filled_by(3, i => send("desk-{i}", "PING"))
    expect replies.sorted() == ["BYE replaced", "BYE replaced", "PONG"]
  })
}

test "a display is told when it has been silent too long, or the server stops" {
  with_server(() => {
    expect send("desk", ann) == "WELCOME ann"
    wait(11m)
    expect receive("desk") == "BYE idle\n"

    expect send("pocket", ann) == "WELCOME ann"
    send_sigterm()
    expect receive("pocket") == "BYE stopping\n"
  })
}

// ## Reading

// Sends a line, and confirms each line and each drop that follows, as a display does. Returns the
// server's other messages.
fn settle(connection: Str, line: Str) -> Text {
  var to_send = "{line}", others = List<Text>()
  while not to_send.is_empty() {
    var answers = List<Text>()
    for message in send(connection, to_send).lines() {
      match message.words().list() {
        ["LINE", view, number, _, _, _, _, check] => answers.push("GOT {view} {number} {check}")
        ["DROP", view, number] => answers.push("DROPPED {view} {number}")
        else => others.push(message)
      }
    }

    to_send = answers.join("\n")
  }

  others.join("\n")
}

fn sign_in(connection: Str, hello: Str = ann) {
  expect send(connection, hello).starts_with("WELCOME")
}

test "opening a book sends the reader's line, and the lines around it" {
  with_server(() => {
    sign_in("desk")
    expect send("desk", "OPEN short 6 3").replace("\u{2800}", "_") == """
      OPENED 1 4
      AT 1 0 2 0.0
      LINE 1 0 0.0 1.0 word __⠠⠮ 273ba4ae
      LINE 1 1 1.0 2.0 paragraph ⠢⠙⠲ 20944c13
      LINE 1 2 2.0 3.0 word __⠠⠁ 25508855
      """
  })
}

test "a reader is told of each line that isn't there" {
  with_server(() => {
    sign_in("desk")
    _ = settle("desk", "OPEN cabs 9 3")
    expect settle("desk", "READ 1 -1") == "GAP 1 -1 start ⠉⠉⠉⠉⠉⠉⠉⠉⠉"
    expect settle("desk", "READ 1 1") == "AT 1 1 0 2.0"
    expect settle("desk", "READ 1 19 5") == "GAP 1 19 waiting ⠿⠿⠿⠿⠿⠿⠿⠿⠿\nAT 1 19 5 39.1"
    expect settle("desk", "READ 1 20") == "GAP 1 20 end ⠤⠤⠤⠤⠤⠤⠤⠤⠤"
  })
}

test "a book that can't be opened leaves the display with the one it had" {
  with_server(() => {
    sign_in("desk")
    expect settle("desk", "OPEN cabs 9 3 7.1") == "OPENED 1 20\nAT 1 3 5 7.1"
    for name in ["nothing", "empty", "latin", "cover.png", "../books/cabs"] {
      expect send("desk", "OPEN {name} 9 3") == "REFUSED book"
    }

    for width in [0, 256] {
      expect send("desk", "OPEN cabs {width} 3") == "REFUSED width"
    }

    for slots in [1, 1001] {
      expect send("desk", "OPEN cabs 9 {slots}") == "REFUSED slots"
    }

    expect send("desk", "OPEN cabs 9 3 40.0") == "REFUSED place"
    expect send("desk", "OPEN short 3 3") == "REFUSED narrow"
    expect settle("desk", "READ 1 4") == "AT 1 4 0 8.0"
  })
}

test "a line number from another view isn't followed" {
  with_server(() => {
    sign_in("desk")
    expect send("desk", "READ 0 0") == "STALE 0"
    _ = settle("desk", "OPEN cabs 9 3")
    _ = settle("desk", "OPEN cabs 20 3")
    expect send("desk", "READ 1 1") == "STALE 1"
  })
}

test "the server doesn't start with a table that it can't use" {
  files: List<(Str, [u8])> = [("bad.table", "anywhere a 1\nanywhere b 9"), ("books/a.txt", "a")]
  scenarios.run(
    main,
    autostart: false,
    settings: ["READERS=ann:0123456789abcdef"],
    files: files,
    () => {
      for (file, message) in [("bad.table", "line 2: write dots"), ("no.table", "can't read")] {
        since = scenarios.checkpoint()
        run = scenarios.start_command("--listen 127.0.0.1:8090 --table {file} --books books")
        expect run.wait_for_exit(1s) == 2
        expect since.was_logged(message)
      }
    },
  )
}
