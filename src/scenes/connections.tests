// Signing in, being replaced by another display, and the goodbye that each connection gets.
import fake_net { Network }
import net
import tasks
import server/scenarios { send_sigterm, set_disk_fault, wait, write_bytes, write_bytes_until }
import ./harness {
  ann, bo, read_to_word_15, receive, resumed_place, send, settle, sign_in, text_of, with_server,
}

with scenarios

// ## Signing in and leaving

test "a reader signs in with their token" {
  with_server(() => {
    expect send("desk", ann) == "WELCOME ann"
    expect send("desk", "PING") == "PONG"
  })
}

test "a stranger is turned away, and their later lines aren't read" {
  with_server(() => {
    for (line, goodbye) in [("HELLO guess", "BYE denied\n"), ("PING", "BYE bad\n")] {
      reply = write_bytes(line, "{line}\n{ann}\n", 1s)
      expect reply.bytes() == goodbye
      expect reply.is_closed()
    }
  })
}

test "a line that's too long, or isn't text or a request, ends the connection" {
  with_server(() => {
    for at, line in [concat(["x".repeat(600)]), [0xff], concat(["DANCE"])] {
      expect send("desk-{at}", ann) == "WELCOME ann"
      reply = write_bytes("desk-{at}", concat([line, "\nPING\n"]), 1s)
      expect reply.bytes() == "BYE bad\n"
      expect reply.is_closed()
    }
  })
}

test "a request may have 512 bytes and no more, and may end with CR LF" {
  with_server(() => {
    sign_in("desk")
    expect send("desk", "BACK 1".pad_end(512)) == "STALE 1"
    expect send("desk", "BACK 1\r") == "STALE 1"
    expect send("desk", "BACK 1".pad_end(513)) == "BYE bad"
  })
}

test "an empty line or a second HELLO ends the connection" {
  with_server(() => {
    sign_in("desk")
    expect send("desk", each("", ann)) == "BYE bad"
  })
}

test "a display is told when it has been silent too long, or the server stops" {
  with_server(() => {
    expect send("desk", ann) == "WELCOME ann"
    wait(11m)
    expect receive("desk") == "BYE idle\n"

    expect send("pocket", ann) == "WELCOME ann"
    send_sigterm()
    expect receive("pocket") == "BYE stopping\n"
  })
}

// ## Being replaced

test "a reader's new display replaces their old one, and nobody else's" {
  with_server(() => {
    expect send("desk", ann) == "WELCOME ann"
    expect send("other", bo) == "WELCOME bo"
    expect send("pocket", ann) == "WELCOME ann"
    expect send("desk", "PING") == "BYE replaced"
    expect send("pocket", "PING") == "PONG"
    expect send("other", "PING") == "PONG"
  })
}

test "of the displays that sign in at once, just one is kept" {
  with_server(() => {
    greetings = simulate(only: [], () => tasks.map_index(3, i => send("desk-{i}", ann)))
    heard = List.filled_by(3, i => {
      if greetings[i] != "WELCOME ann" { return copy greetings[i] }
      "{greetings[i]}\n{send("desk-{i}", "PING")}"
    })

    expect heard.sorted()
      == ["BYE replaced", "BYE replaced", "PONG"].map(last => "WELCOME ann\n{last}")
  })
}

test "a display that was put down stays replaced through a failing disk" {
  with_server(() => {
    read_to_word_15("desk")
    expect resumed_place("pocket") == "15.1"
    set_disk_fault(each(scenarios.DiskFault.error, :full))
    expect settle("pocket", "READ 1 4") == "AT 1 4 0 19.0 unsaved"
    set_disk_fault(:ok)
    wait(10s)
    expect send("desk", "READ 1 8") == "BYE replaced"
    expect settle("pocket", "READ 1 4") == "AT 1 4 0 19.0 saved"
  })
}

// What a display may have sent before it was put down.
table Remark | text: Str {
  ping       | "PING\n"
  open_small | "OPEN cabs 9 3\n"
  open_large | "OPEN long 255 1000\n"  // It's answered with about 25 KB.
  move       | "READ 1 1\n"
  nonsense   | "DANCE\n"
  half_line  | "PI"
  long_line  | "{"x".repeat(600)}\n"
}

type Remarks = List<Remark> where it.size <= 6
type Backlog = Int where 0 <= it <= 4

// What it does from then on. It never reads.
type Manner = silent | chattering | half_closed

test "whatever a replaced display does, its connection is gone in two seconds" (
  backlog: Backlog,
  remarks: Remarks,
  manner: Manner,
) {
  with_server(() => {
    socket = net.connect("127.0.0.1", scenarios.port)
    sent = List.filled(backlog, Remark.open_large) + remarks
    expect Net.write(socket, "{ann}\n{sent.map(remark => remark.text).join("")}") == :sent
    if manner is :half_closed { Net.shutdown(socket) }
    wait(10ms)

    replacement = net.connect("127.0.0.1", scenarios.port)
    expect Net.write(replacement, "{ann}\n") == :sent
    for _ in 0..20 {
      if manner is :chattering { _ = Net.write(socket, "PING\n") }
      wait(100ms)
    }

    expect Network.open(Int(fake_net.Side.server)) == 1
    expect Net.write(replacement, "PING\n") == :sent
  })
}

test "whatever a display sent behind a slow save, it's told of nothing but being replaced" {
  sync = each(600ms, 1.5s, 4s, 8s)
  remark = each(Remark.all)
  is_server_stopped = each(false, true)
  with_server(() => {
    read_to_word_15("desk")
    set_disk_fault(:slow(sync))
    _ = write_bytes("desk", "READ 1 8\n{remark.text}", 100ms)
    sign_in("pocket")
    (reply, _) = tasks.all(
      () => write_bytes_until("desk", "", 7s, so_far => so_far.is_closed()),
      () => if is_server_stopped { send_sigterm() },
    )

    expect reply.is_closed()
    for line in text_of(reply).lines() {
      if line.contains("BYE") { expect line == "BYE replaced" }
    }
  })
}
