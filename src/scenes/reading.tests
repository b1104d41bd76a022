// Opening a book and moving about in it: the lines and gaps that a display is sent.
import server/scenarios
import ../samples
import ./harness {
  exchange, read_to_word_15, restart_with, send, serve_one, settle, sign_in, with_server,
}
import ./holdings { lines_held }
import ./replies { numbers_sent }

with scenarios

// ## Lines and gaps

test "opening a book sends the reader's line, and the lines around it" {
  with_server(() => {
    sign_in("desk")
    expect send("desk", "OPEN short 6 3") == """
      OPENED 1 4 new
      AT 1 0 2 0.0 saved
      LINE 1 0 0.0 1.0 word __⠠⠮ 273ba4ae
      LINE 1 1 1.0 2.0 paragraph ⠢⠙⠲ 20944c13
      LINE 1 2 2.0 3.0 word __⠠⠁ 25508855
      """
  })
}

test "a reader is told of each line that isn't there" {
  with_server(() => {
    sign_in("desk")
    _ = settle("desk", "OPEN cabs 9 3")
    expect settle("desk", "READ 1 -1") == "GAP 1 -1 start _⠉⠉__⠉⠉__"
    expect settle("desk", "READ 1 1") == "AT 1 1 0 2.0 saved"
    expect settle("desk", "READ 1 19 5") == "GAP 1 19 waiting _⠿⠿__⠿⠿__\nAT 1 19 5 39.1 saved"
    expect settle("desk", "READ 1 20") == "GAP 1 20 end _⠤⠤__⠤⠤__"
  })
}

test "a row of dashes in a book doesn't feel like the end of the book" {
  with_server(() => {
    sign_in("desk")
    dashes = exchange("desk", "OPEN ruled 20 2")[3].words().list()[6]
    expect settle("desk", "READ 1 99").words().last() != dashes
  })
}

test "a line that ends inside a number doesn't feel like one that ends with a hyphen" {
  (text, wanted) = each(
    ("ISBN 9780141439761", "LINE 1 1 1.0 1.11 split ⠼⠊⠛⠓⠚⠁⠙⠁⠙⠉⠊⠐ 07110e7a"),
    ("ISBN 9780141439- gfa", "LINE 1 1 1.0 2.0 word ⠼⠊⠛⠓⠚⠁⠙⠁⠙⠉⠊⠤ ad323510"),
  )

  with_server(() => {
    serve_one(text)
    expect exchange("desk", "OPEN one 12 4")[3] == wanted
  })
}

test "the rest of a split number has no indicator, and a finger on dot 5 marks the cell before" {
  with_server(() => {
    serve_one("ISBN 9780141439761")
    expect exchange("desk", "OPEN one 12 4")[4] == "LINE 1 2 1.11 2.0 book ⠛⠋⠁ 6f52510a"
    expect settle("desk", "READ 1 1 11") == "AT 1 1 10 1.10 saved"
    expect settle("desk", "OPEN one 40 4") == "OPENED 2 1 resumed\nAT 2 0 19 1.10 saved"
  })
}

// The ending and the cells of each line that's sent for this opening.
fn lines_sent(opening: Str) -> Text {
  reply = send("desk", "OPEN {opening}")
  reply.lines()[2..].map(line => line.words().list()[5..7].join(" ")).join(", ")
}

test "a lone CR ends a line of the text, and U+2029 ends a paragraph" {
  two_paragraphs = "paragraph __⠕⠝⠑, book __⠞⠺⠕_⠹⠗⠑⠑"
  (text, wanted) = each(
    ("one\r\rtwo\rthree", two_paragraphs),
    ("one\u{2029}two three", two_paragraphs),
    ("one\r\ntwo\r\nthree", "book __⠕⠝⠑_⠞⠺⠕_⠹⠗⠑⠑"),
  )

  with_server(() => {
    serve_one(text)
    expect lines_sent("one 40 3") == wanted
  })
}

test "a zero-width space in a word is felt as the unknown sign" {
  with_server(() => {
    serve_one("a won\u{200b}der")
    expect lines_sent("one 20 3") == "book __⠁_⠺⠕⠝⠿⠿⠙⠻"
  })
}

test "a table's row that has both letters and punctuation is accepted, and isn't used" {
  with_server(() => {
    restart_with("english.table", "{samples.english_text}word to-day 123456")
    serve_one("to-day")
    expect lines_sent("one 20 3") == "book __⠞⠕⠤⠐⠙"
  })
}

test "a book that can't be opened leaves the display with the one it had" {
  with_server(() => {
    sign_in("desk")
    expect settle("desk", "OPEN cabs 9 3 7.1") == "OPENED 1 20 new\nAT 1 3 5 7.1 saved"
    for name in ["nothing", "empty", "latin", "cover.png", "../books/cabs"] {
      expect send("desk", "OPEN {name} 9 3") == "REFUSED book"
    }

    for width in [0, 256] {
      expect send("desk", "OPEN cabs {width} 3") == "REFUSED width"
    }

    for slots in [1, 1001] {
      expect send("desk", "OPEN cabs 9 {slots}") == "REFUSED slots"
    }

    expect send("desk", "OPEN cabs 9 3 40.0") == "REFUSED place"
    expect send("desk", "OPEN short 3 3") == "REFUSED narrow"
    expect settle("desk", "READ 1 4") == "AT 1 4 0 8.0 saved"
  })
}

test "an opening with several things wrong is refused for the first of them" {
  with_server(() => {
    sign_in("desk")
    expect send("desk", "OPEN nothing 0 1 99.0") == "REFUSED book"
    expect send("desk", "OPEN tale 0 1 99.0") == "REFUSED width"
    expect send("desk", "OPEN tale 2 1 99.0") == "REFUSED slots"
    expect send("desk", "OPEN tale 2 2 99.0") == "REFUSED place"
    expect send("desk", "OPEN tale 2 2") == "REFUSED narrow"

    // Naming a cell that the word lacks isn't wrong.
    expect settle("desk", "OPEN tale 12 4 4.9") == "OPENED 1 13 new\nAT 1 2 0 4.0 saved"
  })
}

test "a line number from another view isn't followed" {
  with_server(() => {
    sign_in("desk")
    expect send("desk", "READ 0 0") == "STALE 0"
    _ = settle("desk", "OPEN cabs 9 3")
    _ = settle("desk", "OPEN cabs 20 3")
    expect send("desk", "READ 1 1") == "STALE 1"
  })
}

// ## Lines ahead and behind

test "the next display is stocked for how the reader has been reading" {
  with_server(() => {
    read_to_word_15("desk")
    for number in reverse 0..=16 { _ = settle("desk", "READ 1 {number + 3}") }
    sign_in("pocket")
    expect numbers_sent(send("pocket", "OPEN cabs 9 5")) == "3 4 2 1 0"
  })
}

fn lines_held_after(slots: Int, moves: [Int]) -> List<Int> {
  lines_held(["OPEN cabs 9 {slots}"] + moves.map(line => "READ 1 {line}"))
}

test "a small display gets more lines behind a reader who goes back" {
  to_line_5: List<Int> = [10, 9, 8, 7, 6, 5]
  for (slots, at_line_5, at_line_4) in [(2, 5, 4), (3, 4, 3), (4, 4, 2), (5, 3, 2)] {
    expect lines_held_after(slots, to_line_5) == List.filled_by(slots, at => at_line_5 + at)
    expect lines_held_after(slots, to_line_5 + [4]) == List.filled_by(slots, at => at_line_4 + at)
  }
}

test "a small display gets more lines behind a reader who keeps going three on and two back" {
  moves = [3, 4, 5].flat_map(from => [1, 2, 3, 2, 1].map(step => from + step))
  expect lines_held_after(4, moves) == [4, 5, 6, 7]
  expect lines_held_after(5, moves) == [4, 5, 6, 7, 8]
}
