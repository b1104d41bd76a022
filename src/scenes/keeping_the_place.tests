// A reader's place, through lost connections, other displays and crashes.
import tasks
import server/scenarios { close, power_loss, set_disk_fault, start, write_bytes }
import ./harness { bo, read_to_word_15, resumed_place, send, settle, sign_in, with_server }

with scenarios

test "the place survives a dropped connection, a power failure and other widths" {
  with_server(() => {
    read_to_word_15("desk")
    close("desk")
    power_loss()
    start([])

    sign_in("pocket")
    expect settle("pocket", "OPEN cabs 20 8") == "OPENED 1 9 resumed\nAT 1 3 5 15.1 saved"
    expect settle("pocket", "READ 1 3") == "AT 1 3 5 15.1 saved"
    expect settle("pocket", "OPEN cabs 5 2") == "OPENED 2 40 resumed\nAT 2 15 1 15.1 saved"
    expect settle("pocket", "OPEN cabs 9 3") == "OPENED 3 20 resumed\nAT 3 7 5 15.1 saved"
  })
}

test "each reader has their own place in each book" {
  with_server(() => {
    read_to_word_15("desk")
    expect settle("desk", "OPEN short 9 3 2.0") == "OPENED 2 3 new\nAT 2 1 2 2.0 saved"
    sign_in("other", bo)
    expect settle("other", "OPEN cabs 9 3 30.0") == "OPENED 1 20 new\nAT 1 15 0 30.0 saved"
    expect resumed_place("pocket") == "15.1"
  })
}

test "a display that was read while it was disconnected can say where it got to" {
  with_server(() => {
    read_to_word_15("desk")
    sign_in("desk-again")
    expect settle("desk-again", "OPEN cabs 9 3 16.0") == "OPENED 1 20 resumed\nAT 1 8 0 16.0 saved"
    expect resumed_place("pocket") == "16.0"
  })
}

test "a line that the display never confirmed isn't skipped" {
  with_server(() => {
    read_to_word_15("desk")
    expect send("desk", "READ 1 12").starts_with("GAP 1 12 waiting")
    expect resumed_place("pocket") == "15.1"
  })
}

test "a display that has been put down can't move the place behind the new one's back" {
  with_server(() => {
    read_to_word_15("desk")
    (reply, place) = simulate(only: [], () => {
      tasks.all(() => settle("desk", "READ 1 8"), () => resumed_place("pocket"))
    })

    expect place == if reply.contains("AT 1 8 0 16.0 saved") { "16.0" } else { "15.1" }
    expect resumed_place("later") == place
  })
}

test "whatever fails, a place that was called saved is kept" {
  with_server(() => {
    read_to_word_15("desk")
    reply = simulate(() => send("desk", "READ 1 8"))
    place = resumed_place("pocket")
    expect place == "16.0" or (place == "15.1" and not reply.contains(" saved"))
  })
}

test "a change of width on the old display can't move the place behind the new one's back" {
  with_server(() => {
    read_to_word_15("desk")
    (reply, place) = simulate(only: [], () => {
      tasks.all(() => send("desk", "OPEN cabs 20 3 30.1"), () => resumed_place("pocket"))
    })

    expect place == if reply.contains(" 30.1 saved") { "30.1" } else { "15.1" }
    expect resumed_place("later") == place
  })
}

test "whatever fails during a move and a change of width, a place that was called saved is kept" {
  with_server(() => {
    read_to_word_15("desk")
    reply = simulate(() => send("desk", "READ 1 8\nOPEN cabs 20 3"))
    power_loss()
    start([])
    place = resumed_place("pocket")
    expect reply.lines().all(line => not line.starts_with("AT") or line.contains(" 16.0 "))
    expect place == "16.0" or (place == "15.1" and not reply.contains(" saved"))
  })
}

test "a new display waits for a place that's still being saved" {
  with_server(() => {
    read_to_word_15("desk")
    set_disk_fault(:slow(2s))
    expect not write_bytes("desk", "READ 1 8\n", 500ms).contains("AT")
    close("desk")
    sign_in("pocket")
    expect settle("pocket", "OPEN cabs 20 3") == "OPENED 1 9 resumed\nAT 1 3 8 16.0 saved"
  })
}
