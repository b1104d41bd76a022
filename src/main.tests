// These tests run the real main on a simulated network, disk and clock.
import tasks
import server/scenarios { send_sigterm, wait, write_bytes }

with scenarios

const ann = "HELLO ann-0123456789abcdef"
const bo = "HELLO bo-0123456789abcdef"

fn with_server(scenario: fn()) {
  scenarios.run(
    main,
    settings: [
      "READERS=ann:ann-0123456789abcdef,bo:bo-0123456789abcdef",
      "--listen",
      "127.0.0.1:8090",
    ],
    scenario,
  )
}

// Sends a line on the named connection, which stays open, and returns the lines that come back.
fn send(connection: Str, line: Str) -> Text {
  write_bytes(connection, "{line}\n", 10s).bytes().utf8_lossy().trim_end()
}

fn receive(connection: Str) -> Text { write_bytes(connection, "", 1s).bytes().utf8_lossy() }

// ## Signing in

test "a reader signs in with their token" {
  with_server(() => {
    expect send("desk", ann) == "WELCOME ann"
    expect send("desk", "PING") == "PONG"
  })
}

test "a stranger is turned away, and their later lines aren't read" {
  with_server(() => {
    for (line, goodbye) in [("HELLO guess", "BYE denied\n"), ("PING", "BYE bad\n")] {
      reply = write_bytes(line, "{line}\n{ann}\n", 1s)
      expect reply.bytes() == goodbye
      expect reply.is_closed()
    }
  })
}

test "a line that's too long, or isn't text or a request, ends the connection" {
  with_server(() => {
    for at, line in [concat(["x".repeat(600)]), [0xff], concat(["DANCE"])] {
      expect send("desk-{at}", ann) == "WELCOME ann"
      reply = write_bytes("desk-{at}", concat([line, "\nPING\n"]), 1s)
      expect reply.bytes() == "BYE bad\n"
      expect reply.is_closed()
    }
  })
}

test "a reader's new display replaces their old one, and nobody else's" {
  with_server(() => {
    expect send("desk", ann) == "WELCOME ann"
    expect send("other", bo) == "WELCOME bo"
    expect send("pocket", ann) == "WELCOME ann"
    expect send("desk", "PING") == "BYE replaced"
    expect send("pocket", "PING") == "PONG"
    expect send("other", "PING") == "PONG"
  })
}

test "of the displays that sign in at once, just one is kept" {
  with_server(() => {
    simulate(only: [], () => { _ = tasks.map_index(3, i => send("desk-{i}", ann)) })
    replies = List.filled_by(3, i => send("desk-{i}", "PING"))
    expect replies.sorted() == ["BYE replaced", "BYE replaced", "PONG"]
  })
}

test "a display is told when it has been silent too long, or the server stops" {
  with_server(() => {
    expect send("desk", ann) == "WELCOME ann"
    wait(11m)
    expect receive("desk") == "BYE idle\n"

    expect send("pocket", ann) == "WELCOME ann"
    send_sigterm()
    expect receive("pocket") == "BYE stopping\n"
  })
}
