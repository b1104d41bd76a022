// The line that a display keeps so that BACK has no gap.
import server/scenarios { kill, start }
import ../samples
import ./harness { ann, bo, none_row, place_after, restart_with, waiting_row, with_server }
import ./holdings { display_for, lines_held }

with scenarios

test "the line that a search left stays on the display, so going back has no gap" {
  with_server(() => {
    var desk = display_for(ann)
    expect desk.after(["OPEN tale 12 4 4.2"]) == [1, 2, 3, 4]
    expect desk.settle("FIND 1 next cat")
      == "FOUND 1 5 7\nGAP 1 5 waiting {waiting_row}\nAT 1 5 7 13.0 saved"
    expect desk.lines() == [2, 4, 5, 6]
    expect desk.settle("BACK 1") == "FOUND 1 2 2\nAT 1 2 2 4.2 saved"
    expect desk.lines() == [1, 2, 3, 4]
    expect desk.traffic.filter(change => change is "+2" | "-2") == ["+2"]
  })
}

test "the return line takes a slot only once the reader is away, and a hole is a gap like any other" {
  with_server(() => {
    var desk = display_for(ann)
    expect desk.after(["OPEN tale 12 4 4.2", "FIND 1 next man"]) == [2, 3, 4, 5]
    expect desk.after(["READ 1 4"]) == [2, 3, 4, 5]
    expect desk.after(["READ 1 5"]) == [2, 4, 5, 6]
    expect desk.after(["READ 1 6"]) == [2, 5, 6, 7]
    if each(true, false) {
      expect desk.settle("READ 1 2") == "AT 1 2 0 4.0 saved"
    } else {
      expect desk.settle("READ 1 3") == "GAP 1 3 waiting {waiting_row}\nAT 1 3 0 6.0 saved"
    }

    expect place_after("BACK 1") == "4.2"
  })
}

test "a display that lacks the return line, after an opening or a BACK, is sent it last" {
  with_server(() => {
    var desk = display_for(ann)
    expect desk.after(["OPEN tale 12 4 4.2", "FIND 1 next cat", "FIND 1 next cat"]) == [5, 8, 9, 10]
    kill()
    start([])

    desk = display_for(ann, "desk-again")
    expect desk.settle("OPEN tale 20 4").ends_with("AT 1 5 17 20.0 saved")
    expect desk.traffic == ["+5", "+6", "+4", "+3"]
    expect desk.settle("BACK 1") == "FOUND 1 3 9\nAT 1 3 9 13.0 saved"
    expect desk.lines() == [1, 2, 3, 4] and desk.traffic.last() == "+1"
    expect desk.settle("BACK 1") == "FOUND 1 1 11\nAT 1 1 11 4.2 saved"
    expect desk.lines() == [0, 1, 2, 3]
  })
}

test "three slots don't keep the return line, at any width" {
  with_server(() => {
    var desk = display_for(ann)
    expect desk.after(["OPEN tale 12 3 4.2", "FIND 1 next cat"]) == [4, 5, 6]
    _ = desk.after(["FIND 1 next cat", "READ 1 10"])

    var pocket = display_for(ann, "pocket")
    expect pocket.after(["OPEN tale 40 3"]) == [3, 4, 5]
    expect pocket.traffic == ["+4", "+5", "+3"]
    expect pocket.settle("BACK 1").ends_with("AT 1 2 7 13.0 saved")
  })
}

test "a chapter skip makes a return line, and a paragraph skip or a failed search leaves it" {
  with_server(() => {
    var desk = display_for(ann)
    expect desk.after(["OPEN tale 12 4", "SKIP 1 next chapter"]) == [0, 6, 7, 8]
    _ = desk.settle("SKIP 1 next paragraph")
    expect desk.settle("SKIP 1 next paragraph").ends_with(" 25.0 saved")
    expect desk.lines() == [0, 10, 11, 12]

    desk.traffic.clear()
    expect desk.settle("FIND 1 next dog") == "NONE 1 {none_row}" and desk.traffic == []
  })
}

test "beside the return line, the slots are balanced as a smaller display's would be" {
  skips = List<Text>.filled(7, "SKIP 1 previous paragraph")
  expect lines_held(["OPEN paras 9 8 30.0", "FIND 1 previous cab"] + skips)
    == [19, 20, 21, 22, 23, 24, 25, 30]
}

test "another reader has no return line, and nor does a changed book" {
  with_server(() => {
    var desk = display_for(ann), other = display_for(bo, "other")
    expect desk.after(["OPEN tale 12 4 4.2", "FIND 1 next cat"]) == [2, 4, 5, 6]
    expect other.after(["OPEN tale 12 4 13.0"]) == [4, 5, 6, 7]

    restart_with("books/tale.txt", "{samples.tale} End")
    desk = display_for(ann, "desk-again")
    expect desk.settle("OPEN tale 12 4").starts_with("OPENED 1 13 changed")
    expect desk.lines() == [4, 5, 6, 7]
  })
}

test "a display with two slots keeps its line ahead after a search, and waits to go back" {
  with_server(() => {
    var desk = display_for(ann)
    expect desk.after(["OPEN tale 12 2 4.2", "FIND 1 next cat"]) == [5, 6]
    for number in [6, 7] {
      expect desk.settle("READ 1 {number}").starts_with("AT 1 {number} ")
    }

    expect desk.lines() == [7, 8]
    expect desk.settle("BACK 1") == "FOUND 1 2 2\nGAP 1 2 waiting {waiting_row}\nAT 1 2 2 4.2 saved"
    expect desk.lines() == [2, 3]
  })
}

test "three slots keep a line ahead and behind after a search, and a fourth brings the return line" {
  with_server(() => {
    var desk = display_for(ann)
    expect desk.after(["OPEN tale 12 3 4.2", "FIND 1 next cat"]) == [4, 5, 6]
    for number in [6, 5] {
      expect desk.settle("READ 1 {number}").starts_with("AT 1 {number} ")
    }

    expect desk.after(["OPEN tale 12 4"]) == [2, 4, 5, 6]
    expect desk.settle("BACK 2") == "FOUND 2 2 2\nAT 2 2 2 4.2 saved"
  })
}
