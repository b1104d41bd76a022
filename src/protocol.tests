expect parse("PING") == :ping

expect parse("OPEN alice 20 8")
  == :open(Open { book: "alice", width: 20, capacity: 8, place: none })

expect parse("OPEN alice 20 8 14.2") is some(:open(open))
  and open.place == Place { word: 14, cell: 2 }

expect parse("READ 1 -1") == :in_view(1, :report(-1, :read(none)))
expect parse("READ 1 5 12") == :in_view(1, :report(5, :read(12)))
expect parse("GOT 1 5 00ff00AA") == :in_view(1, :report(5, :got(0xff00aa)))
expect parse("AGAIN 1 5") == :in_view(1, :report(5, :again))
expect parse("DROPPED 2 5") == :in_view(2, :report(5, :dropped))
expect parse("KEPT 3 5") == :in_view(3, :report(5, :kept))
expect parse("FIND 1 next  the  ca* ") == :in_view(1, :jump(:find(:next, "the ca*")))
expect parse("FIND 1 previous") == :in_view(1, :jump(:find(:previous, "")))
expect parse("SKIP 2 previous chapter") == :in_view(2, :jump(:skip(:previous, :chapter)))
expect parse("BACK 2") == :in_view(2, :jump(:back(1)))
expect parse("BACK 2 0") == :in_view(2, :jump(:back(0)))

test "anything else isn't a request" {
  line = each(
    "",
    "ping",
    "OPEN alice 20",
    "OPEN alice wide 8",
    "OPEN alice 20 8 14",
    "OPEN alice 20 8 -1.0",
    "READ 1",
    "READ 1 5 -1",
    "READ 1 99999999999999999999",
    "GOT 1 5 100000000",
    "KEPT 1 5 5",
    "FIND 1",
    "FIND 1 cab",
    "FIND one next cab",
    "SKIP 1 next",
    "SKIP 1 Next chapter",
    "SKIP 1 next line",
    "SKIP 1 next chapter 2",
    "BACK",
    "BACK 1 -1",
    "BACK 1 two",
    "BACK 1 2 3",
  )
  expect parse(line) is none
}

// The check here was worked out with zlib.
test "a line ends with the CRC-32 of all that comes before it" {
  line = Line {
    from: Place { word: 30, cell: 0 },
    to: Place { word: 31, cell: 2 },
    ending: :split,
    dots: [1, 0, 3, 255, 16],
  }

  expect notice_text(2, 5, :line(7, line)) == "LINE 2 7 30.0 31.2 split ⠁\u{2800}⠃⣿⠐ dd07f645\n"
}

expect notice_text(2, 4, :drop(7)) == "DROP 2 7\n"
expect notice_text(2, 4, :gap(7, :waiting)) == "GAP 2 7 waiting \u{2800}⠿⠿\u{2800}\n"
expect notice_text(2, 4, :gap(-1, :start)) == "GAP 2 -1 start \u{2800}⠉⠉\u{2800}\n"
expect notice_text(2, 4, :gap(9, :end)) == "GAP 2 9 end \u{2800}⠤⠤\u{2800}\n"
expect notice_text(2, 4, :found(7, 3)) == "FOUND 2 7 3\n"
expect notice_text(2, 4, :not_found) == "NONE 2 \u{2800}⠒⠒\u{2800}\n"
