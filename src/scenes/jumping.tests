// Where FIND and SKIP take a reader, and what their display is told.
import server/scenarios { write_bytes }
import ./harness {
  exchange, none_row, open_tale, place_after, places_after, send, serve_one, settle, sign_in,
  text_of, waiting_row, with_server,
}
import ./holdings { lines_held }

with scenarios

// Leaves out the fields of a LINE that follow its number.
fn outline(messages: [Text]) -> List<Text> {
  messages.map(message => message.words().list().first_items(3).join(" "))
}

test "a search goes from match to match, and says when there are no more" {
  with_server(() => {
    open_tale("2")
    expect settle("desk", "FIND 1 next cab") == "FOUND 1 1 5\nAT 1 1 5 3.0 saved"

    messages = exchange("desk", "FIND 1 next cab")
    expect messages[0] == "FOUND 1 3 0" and messages.has("AT 1 3 0 6.0 saved")
    expect messages[1] == "GAP 1 3 waiting {waiting_row}"
    expect outline(messages[2..]) == ["DROP 1 2", "LINE 1 3", "DROP 1 1", "AT 1 3", "LINE 1 4"]

    expect places_after("FIND 1 next cab", 2) == "10.0 25.0"
    expect settle("desk", "FIND 1 next cab") == "NONE 1 {none_row}"
    expect settle("desk", "FIND 1 previous cab")
      == "FOUND 1 4 4\nGAP 1 4 waiting {waiting_row}\nAT 1 4 4 10.0 saved"
  })
}

test "a search finds the same words at any width" {
  with_server(() => {
    sign_in("desk")
    for at, width in [6, 12, 255] {
      _ = settle("desk", "OPEN tale {width} 3 0.0")
      expect places_after("FIND {at + 1} next the ca*", 5) == "2.0 9.0 19.0 24.0 NONE"
      expect place_after("FIND {at + 1} previous") == "NONE"
    }
  })
}

test "a zero-width space in a word divides its term" {
  with_server(() => {
    serve_one("a won\u{200b}der")
    _ = settle("desk", "OPEN one 20 3")
    expect place_after("FIND 1 next wonder") == "NONE"
    expect settle("desk", "FIND 1 next won der") == "FOUND 1 0 4\nAT 1 0 4 1.0 saved"
  })
}

test "an Arabic vowel sign and the dot of a Turkish capital count in a search" {
  (text, missed, found) =
    each(("x كِتَابُ y", "كِتَاب*", "كِتَابُ"), ("x İstanbul", "istanbul", "İSTANBUL"))

  with_server(() => {
    serve_one(text)
    _ = settle("desk", "OPEN one 40 3")
    expect place_after("FIND 1 next {missed}") == "NONE"
    expect place_after("FIND 1 next {found}") == "1.0"
  })
}

test "a skip goes by paragraphs or chapters" {
  with_server(() => {
    open_tale("3")
    expect places_after("SKIP 1 next paragraph", 5) == "2.0 15.0 17.0 25.0 NONE"
    expect place_after("BACK 1") == "NONE"

    _ = settle("desk", "OPEN tale 12 3 20.0")
    expect settle("desk", "SKIP 2 previous paragraph") == "FOUND 2 8 2\nAT 2 8 2 17.0 saved"
    expect settle("desk", "SKIP 2 previous chapter") == "FOUND 2 7 2\nAT 2 7 2 15.0 saved"
    expect places_after("SKIP 2 previous chapter", 2) == "0.0 NONE"
    expect place_after("BACK 2 2") == "17.0"
    expect settle("desk", "SKIP 1 next chapter") == "STALE 1"
  })
}

// Sends a jump to line 5 of "tale", and returns the GOT that the display hasn't sent yet.
fn jump_without_confirming() -> Text {
  reply = text_of(write_bytes("desk", "FIND 1 next cat\nDROPPED 1 1\n", 1s))
  expect reply.starts_with("FOUND 1 5 7\nGAP 1 5 waiting {waiting_row}\n")
  [.., "LINE", "1", "5", _, _, _, _, check] = reply.words().list() else panic("it said {reply}")
  "GOT 1 5 {check}"
}

test "a jump counts from the reader's place, and ends any earlier wait" {
  with_server(() => {
    open_tale("2")
    _ = jump_without_confirming()
    confirmation = jump_without_confirming()
    expect send("desk", "FIND 1 next dog").starts_with("NONE 1 ")
    expect send("desk", "{confirmation}\nPING") == "PONG"
    expect place_after("BACK 1") == "NONE"
    expect settle("desk", "OPEN tale 12 2") == "OPENED 2 13 resumed\nAT 2 0 2 0.0 saved"
  })
}

test "a jump in another view doesn't end the wait" {
  with_server(() => {
    open_tale("2")
    confirmation = jump_without_confirming()
    expect send("desk", "FIND 2 next dog") == "STALE 2"
    expect settle("desk", confirmation) == "AT 1 5 7 13.0 saved"
  })
}

test "skipping back through paragraphs is rereading, and searching back isn't" {
  (jump, first) = each(("SKIP 1 previous paragraph", 2), ("FIND 1 previous cab", 3))
  expect lines_held(["OPEN paras 9 4 10.0"] + List<Text>.filled(6, jump))
    == List.filled_by(4, at => first + at)
}
