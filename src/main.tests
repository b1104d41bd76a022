// These tests run the real main on a simulated network, disk and clock.
import server/scenarios { close, kill, power_loss, set_disk_fault, start, wait, write_bytes }
import ./device { Device, Model, Step }
import ./samples { every_sequence }
import ./scenes/harness {
  ann, bo, exchange, none_row, open_on, open_tale, place_after, places_after, reopen_after_saving,
  restart_with, send, settings, settle, sign_in, text_of, waiting_row, with_server,
}
import ./scenes/holdings { display_for, lines_held }
import ./scenes/replies { arrival, final_at, parse_place }

with scenarios

// ## Starting

test "the server doesn't start with a table that it can't use" {
  files: List<(Str, [u8])> = [("bad.table", "anywhere a 1\nanywhere b 9"), ("books/a.txt", "a")]
  scenarios.run(
    main,
    autostart: false,
    settings: ["READERS=ann:0123456789abcdef"],
    files: files,
    () => {
      for (file, message) in [("bad.table", "line 2: write dots"), ("no.table", "can't read")] {
        since = scenarios.checkpoint()
        run = scenarios.start_command("--listen 127.0.0.1:8090 --table {file} --books books")
        expect run.wait_for_exit(1s) == 2
        expect since.was_logged(message)
      }
    },
  )
}

// ## Jumps

// Leaves out the fields of a LINE that follow its number.
fn outline(messages: [Text]) -> List<Text> {
  messages.map(message => message.words().list().first_items(3).join(" "))
}

test "a search goes from match to match, and says when there are no more" {
  with_server(() => {
    open_tale("2")
    expect settle("desk", "FIND 1 next cab") == "FOUND 1 1 5\nAT 1 1 5 3.0 saved"

    messages = exchange("desk", "FIND 1 next cab")
    expect messages[0] == "FOUND 1 3 0" and messages.has("AT 1 3 0 6.0 saved")
    expect messages[1] == "GAP 1 3 waiting {waiting_row}"
    expect outline(messages[2..]) == ["DROP 1 2", "LINE 1 3", "DROP 1 1", "AT 1 3", "LINE 1 4"]

    expect places_after("FIND 1 next cab", 2) == "10.0 25.0"
    expect settle("desk", "FIND 1 next cab") == "NONE 1 {none_row}"
    expect settle("desk", "FIND 1 previous cab")
      == "FOUND 1 4 4\nGAP 1 4 waiting {waiting_row}\nAT 1 4 4 10.0 saved"
  })
}

test "a search finds the same words at any width" {
  with_server(() => {
    sign_in("desk")
    for at, width in [6, 12, 255] {
      _ = settle("desk", "OPEN tale {width} 3 0.0")
      expect places_after("FIND {at + 1} next the ca*", 5) == "2.0 9.0 19.0 24.0 NONE"
      expect place_after("FIND {at + 1} previous") == "NONE"
    }
  })
}

test "a skip goes by paragraphs or chapters" {
  with_server(() => {
    open_tale("3")
    expect places_after("SKIP 1 next paragraph", 5) == "2.0 15.0 17.0 25.0 NONE"
    expect place_after("BACK 1") == "NONE"

    _ = settle("desk", "OPEN tale 12 3 20.0")
    expect settle("desk", "SKIP 2 previous paragraph") == "FOUND 2 8 2\nAT 2 8 2 17.0 saved"
    expect settle("desk", "SKIP 2 previous chapter") == "FOUND 2 7 2\nAT 2 7 2 15.0 saved"
    expect places_after("SKIP 2 previous chapter", 2) == "0.0 NONE"
    expect place_after("BACK 2 2") == "17.0"
    expect settle("desk", "SKIP 1 next chapter") == "STALE 1"
  })
}

// Sends a jump to line 5 of "tale", and returns the GOT that the display hasn't sent yet.
fn jump_without_confirming() -> Text {
  reply = text_of(write_bytes("desk", "FIND 1 next cat\nDROPPED 1 1\n", 1s))
  expect reply.starts_with("FOUND 1 5 7\nGAP 1 5 waiting {waiting_row}\n")
  [.., "LINE", "1", "5", _, _, _, _, check] = reply.words().list() else panic("it said {reply}")
  "GOT 1 5 {check}"
}

test "a jump counts from the reader's place, and ends any earlier wait" {
  with_server(() => {
    open_tale("2")
    _ = jump_without_confirming()
    confirmation = jump_without_confirming()
    expect send("desk", "FIND 1 next dog").starts_with("NONE 1 ")
    expect send("desk", "{confirmation}\nPING") == "PONG"
    expect place_after("BACK 1") == "NONE"
    expect settle("desk", "OPEN tale 12 2") == "OPENED 2 13 resumed\nAT 2 0 2 0.0 saved"
  })
}

test "a jump in another view doesn't end the wait" {
  with_server(() => {
    open_tale("2")
    confirmation = jump_without_confirming()
    expect send("desk", "FIND 2 next dog") == "STALE 2"
    expect settle("desk", confirmation) == "AT 1 5 7 13.0 saved"
  })
}

test "skipping back through paragraphs is rereading, and searching back isn't" {
  (jump, first) = each(("SKIP 1 previous paragraph", 2), ("FIND 1 previous cab", 3))
  expect lines_held(["OPEN paras 9 4 10.0"] + List<Text>.filled(6, jump))
    == List.filled_by(4, at => first + at)
}

// ## The way back

fn expect_bo_has_no_trail() {
  sign_in("other", bo)
  _ = settle("other", "OPEN tale 12 3")
  expect place_after("BACK 1", "other") == "NONE"
  close("other")
}

test "the trail leads back to the very cell, after a kill and on another display" {
  with_server(() => {
    open_tale("3 4.2")
    expect places_after("FIND 1 next cat", 2) == "13.0 20.0"
    _ = settle("desk", "READ 1 10")
    expect_bo_has_no_trail()
    kill()
    start([])
    expect_bo_has_no_trail()

    close("desk")
    sign_in("desk")
    expect settle("desk", "OPEN tale 40 3").ends_with("AT 1 4 21 21.0 saved")
    expect place_after("BACK 1 3") == "NONE"
    expect settle("desk", "BACK 1")
      == "FOUND 1 2 7\nGAP 1 2 waiting {"_⠿⠿_".repeat(10)}\nAT 1 2 7 13.0 saved"
    expect settle("desk", "BACK 1") == "FOUND 1 1 11\nAT 1 1 11 4.2 saved"
    expect place_after("BACK 1") == "NONE"
  })
}

test "the trail keeps the latest 50 cells" {
  with_server(() => {
    sign_in("desk")
    _ = settle("desk", "OPEN paras 9 3")
    expect places_after("FIND 1 next cab", 52).ends_with(" 52.0")
    for steps in ["51", "0", "9".repeat(30)] { expect place_after("BACK 1 {steps}") == "NONE" }
    expect settle("desk", "BACK 1 50").ends_with("AT 1 2 2 2.0 saved")
    expect place_after("BACK 1") == "NONE"
  })
}

// Ann jumps from the third cell of word 4 to word 13.
fn jump_from_word_4() {
  open_tale("3 4.2")
  expect place_after("FIND 1 next cat") == "13.0"
}

// Restarts the server with a file changed, and returns the status that "tale" opens with.
fn reopen_tale_with(file: Path, text: Str) -> Text {
  reopen_after_saving(file, text, "tale 12 3").words().get(3) else "none"
}

test "going back to where the reader already is uses up that step, for good" {
  with_server(() => {
    jump_from_word_4()
    _ = settle("desk", "OPEN tale 12 3 4.2")
    expect place_after("BACK 2") == "4.2"
    expect reopen_tale_with("books/tale.txt", samples.tale) == "resumed"
    expect place_after("BACK 1") == "NONE"
  })
}

test "a changed book has no trail, and the old one goes only with the old bookmark" {
  (request, wanted) = each(
    ("FIND 1 next dog", "4.2 NONE"),
    ("OPEN tale 40 3", "4.2 NONE"),
    ("SKIP 1 next paragraph", "NONE NONE"),
    ("FIND 1 next cat", "NONE NONE"),
    ("OPEN tale 12 3 13.0", "NONE NONE"),
  )

  with_server(() => {
    jump_from_word_4()
    expect reopen_tale_with("books/tale.txt", "{samples.tale} End") == "changed"
    expect place_after("BACK 1") == "NONE"
    _ = settle("desk", request)
    expect reopen_tale_with("books/tale.txt", samples.tale)
      == if wanted == "4.2 NONE" { "resumed" } else { "changed" }
    expect places_after("BACK 1", 2) == wanted
  })
}

test "a trail that's begun in a changed book has none of the old one" {
  with_server(() => {
    jump_from_word_4()
    _ = reopen_tale_with("books/tale.txt", "{samples.tale} End")
    expect place_after("FIND 1 next end") == "26.0"
    expect places_after("BACK 1", 2) == "13.0 NONE"
  })
}

test "the trail keeps its words when the table changes" {
  with_server(() => {
    jump_from_word_4()
    table_text = "{samples.english_text}word cab 1246\nword came 12456"
    expect reopen_tale_with("english.table", table_text) == "resumed"
    expect place_after("BACK 1") == "4.0"
  })
}

test "another display has the trail that the disk had no room for" {
  with_server(() => {
    open_tale("3 4.2")
    set_disk_fault(:full)
    expect settle("desk", "FIND 1 next cat").ends_with("AT 1 5 7 13.0 unsaved")
    wait(each(0s, 500ms, 1m))
    sign_in("pocket")
    _ = settle("pocket", "OPEN tale 40 3")
    expect settle("pocket", "BACK 1").ends_with("AT 1 1 11 4.2 unsaved")
  })
}

test "whatever fails, a jump's place and its trail are kept or lost together" {
  with_server(() => {
    open_tale("3 4.2")
    reply = simulate(() => send("desk", "FIND 1 previous cab"))
    power_loss()
    start([])
    place = final_at(open_on("pocket", "tale 40 3")).place
    expect place == "3.0" or (place == "4.2" and not reply.contains(" saved"))
    expect place_after("BACK 1", "pocket") == if place == "3.0" { "4.2" } else { "NONE" }
  })
}

type TaleWord = Int where 0 <= it <= 25
type Few = Int where 0 <= it <= 3

// The words of "tale" that each jump fits, and whether it adds to the trail.
table Leap | verb: Str | object: Str | words: List<Int>   | is_recorded: Bool {
  cab      | "FIND"    | "cab"       | [3, 6, 10, 25]     | true
  dog      | "FIND"    | "dog"       | []                 | true
  chapter  | "SKIP"    | "chapter"   | [0, 15]            | true
  section  | "SKIP"    | "paragraph" | [0, 2, 15, 17, 25] | false
}

type Outing =
  | leap(Leap, is_forward: Bool)
  | back(steps: Few)
  | read(line: Few, column: device.Column)
  | name_a_place(TaleWord, cell: Few)
  | pick_up(Model)
  | disk_fills
  | room_and_then_a_crash

type Outings = List<Outing> where it.size <= 16

// Where ann is in "tale" and the places that she has jumped from, as the server wrote them.
type Wanderer { view: Int = 0, slots: Int, place: Text = "0.0", trail: List<Text> = [] }

fn Wanderer.pick_up(edit self, model: Model) {
  close("desk")
  @view = 1
  @slots = model.slots
  expect final_at(open_on("desk", "tale {model.width} {model.slots}")).place == @place
}

fn Wanderer.follow(edit self, outing: Outing) {
  match outing {
    :leap(leap, is_forward) => {
      here = parse_place(@place).word
      (direction, word) = if is_forward {
        ("next", leap.words.filter(number => number > here).min())
      } else {
        ("previous", leap.words.filter(number => number < here).max())
      }

      reached = arrival(settle("desk", "{leap.verb} {@view} {direction} {leap.object}"))
      expect reached == word.map(number => "{number}.0")
      if reached is not none and leap.is_recorded { @trail.push(@place) }
      @place = reached else @place
    }
    :back(steps) => {
      reply = settle("desk", "BACK {@view} {steps}")
      if steps <= 1 and @slots >= 4 { expect not reply.contains("GAP") }
      reached = arrival(reply)
      expect reached == @trail.get(@trail.size - steps)
      if reached is not none { @trail.truncate(@trail.size - steps) }
      @place = reached else @place
    }
    :read(line, column) => @place = final_at(settle("desk", "READ {@view} {line} {column}")).place
    :name_a_place(word, cell) => {
      @view += 1
      @place = final_at(settle("desk", "OPEN tale 12 {@slots} {word}.{cell}")).place
    }
    :pick_up(model) => @pick_up(model)
    :disk_fills => set_disk_fault(:full, optional: true)
    :room_and_then_a_crash => {
      set_disk_fault(:ok)
      wait(30s)
      power_loss()
      start([])
      @pick_up(if @slots < 4 { :small } else { :large })
    }
  }
}

test "whatever comes between, going back retraces each jump to its very cell" (outings: Outings) {
  with_server(() => {
    var reader = Wanderer { view: 1, slots: each(3, 4) }
    open_tale("{reader.slots}")
    for outing in outings + [:room_and_then_a_crash] { reader.follow(outing) }
    for _ in 0..=reader.trail.size { reader.follow(:back(1)) }
  })
}

// ## The return line

test "the line that a search left stays on the display, so going back has no gap" {
  with_server(() => {
    var desk = display_for(ann)
    expect desk.after(["OPEN tale 12 4 4.2"]) == [1, 2, 3, 4]
    expect desk.settle("FIND 1 next cat")
      == "FOUND 1 5 7\nGAP 1 5 waiting {waiting_row}\nAT 1 5 7 13.0 saved"
    expect desk.lines() == [2, 4, 5, 6]
    expect desk.settle("BACK 1") == "FOUND 1 2 2\nAT 1 2 2 4.2 saved"
    expect desk.lines() == [1, 2, 3, 4]
    expect desk.traffic.filter(change => change is "+2" | "-2") == ["+2"]
  })
}

test "the return line takes a slot only once the reader is away, and a hole is a gap like any other" {
  with_server(() => {
    var desk = display_for(ann)
    expect desk.after(["OPEN tale 12 4 4.2", "FIND 1 next man"]) == [2, 3, 4, 5]
    expect desk.after(["READ 1 4"]) == [2, 3, 4, 5]
    expect desk.after(["READ 1 5"]) == [2, 4, 5, 6]
    expect desk.after(["READ 1 6"]) == [2, 5, 6, 7]
    if each(true, false) {
      expect desk.settle("READ 1 2") == "AT 1 2 0 4.0 saved"
    } else {
      expect desk.settle("READ 1 3") == "GAP 1 3 waiting {waiting_row}\nAT 1 3 0 6.0 saved"
    }

    expect place_after("BACK 1") == "4.2"
  })
}

test "a display that lacks the return line, after an opening or a BACK, is sent it last" {
  with_server(() => {
    var desk = display_for(ann)
    expect desk.after(["OPEN tale 12 4 4.2", "FIND 1 next cat", "FIND 1 next cat"]) == [5, 8, 9, 10]
    kill()
    start([])

    desk = display_for(ann, "desk-again")
    expect desk.settle("OPEN tale 20 4").ends_with("AT 1 5 17 20.0 saved")
    expect desk.traffic == ["+5", "+6", "+4", "+3"]
    expect desk.settle("BACK 1") == "FOUND 1 3 9\nAT 1 3 9 13.0 saved"
    expect desk.lines() == [1, 2, 3, 4] and desk.traffic.last() == "+1"
    expect desk.settle("BACK 1") == "FOUND 1 1 11\nAT 1 1 11 4.2 saved"
    expect desk.lines() == [0, 1, 2, 3]
  })
}

test "three slots don't keep the return line, at any width" {
  with_server(() => {
    var desk = display_for(ann)
    expect desk.after(["OPEN tale 12 3 4.2", "FIND 1 next cat"]) == [4, 5, 6]
    _ = desk.after(["FIND 1 next cat", "READ 1 10"])

    var pocket = display_for(ann, "pocket")
    expect pocket.after(["OPEN tale 40 3"]) == [3, 4, 5]
    expect pocket.traffic == ["+4", "+5", "+3"]
    expect pocket.settle("BACK 1").ends_with("AT 1 2 7 13.0 saved")
  })
}

test "a chapter skip makes a return line, and a paragraph skip or a failed search leaves it" {
  with_server(() => {
    var desk = display_for(ann)
    expect desk.after(["OPEN tale 12 4", "SKIP 1 next chapter"]) == [0, 6, 7, 8]
    _ = desk.settle("SKIP 1 next paragraph")
    expect desk.settle("SKIP 1 next paragraph").ends_with(" 25.0 saved")
    expect desk.lines() == [0, 10, 11, 12]

    desk.traffic.clear()
    expect desk.settle("FIND 1 next dog") == "NONE 1 {none_row}" and desk.traffic == []
  })
}

test "beside the return line, the slots are balanced as a smaller display's would be" {
  skips = List<Text>.filled(7, "SKIP 1 previous paragraph")
  expect lines_held(["OPEN paras 9 8 30.0", "FIND 1 previous cab"] + skips)
    == [19, 20, 21, 22, 23, 24, 25, 30]
}

test "another reader has no return line, and nor does a changed book" {
  with_server(() => {
    var desk = display_for(ann), other = display_for(bo, "other")
    expect desk.after(["OPEN tale 12 4 4.2", "FIND 1 next cat"]) == [2, 4, 5, 6]
    expect other.after(["OPEN tale 12 4 13.0"]) == [4, 5, 6, 7]

    restart_with("books/tale.txt", "{samples.tale} End")
    desk = display_for(ann, "desk-again")
    expect desk.settle("OPEN tale 12 4").starts_with("OPENED 1 13 changed")
    expect desk.lines() == [4, 5, 6, 7]
  })
}

test "a display with two slots keeps its line ahead after a search, and waits to go back" {
  with_server(() => {
    var desk = display_for(ann)
    expect desk.after(["OPEN tale 12 2 4.2", "FIND 1 next cat"]) == [5, 6]
    for number in [6, 7] {
      expect desk.settle("READ 1 {number}").starts_with("AT 1 {number} ")
    }

    expect desk.lines() == [7, 8]
    expect desk.settle("BACK 1") == "FOUND 1 2 2\nGAP 1 2 waiting {waiting_row}\nAT 1 2 2 4.2 saved"
    expect desk.lines() == [2, 3]
  })
}

test "three slots keep a line ahead and behind after a search, and a fourth brings the return line" {
  with_server(() => {
    var desk = display_for(ann)
    expect desk.after(["OPEN tale 12 3 4.2", "FIND 1 next cat"]) == [4, 5, 6]
    for number in [6, 5] {
      expect desk.settle("READ 1 {number}").starts_with("AT 1 {number} ")
    }

    expect desk.after(["OPEN tale 12 4"]) == [2, 4, 5, 6]
    expect desk.settle("BACK 2") == "FOUND 2 2 2\nAT 2 2 2 4.2 saved"
  })
}

// ## Messages that cross a change of width or a reconnection

type Steps = List<Step> where it.size <= 40

test "in any order of events, the reader keeps their place" (model: Model, steps: Steps) {
  with_server(() => {
    var display = Device(ann, model)
    for step in [Step.all_is_quiet] + steps + [:all_is_quiet] { display.step(step) }
  })
}

test "the reader keeps their place in every short race with a change of view" {
  set_time_limit(120s)
  move = each(Step.forward, Step.jump(9, 4))
  change = each(Step.resize(:tiny), Step.reconnect, Step.pick_up(:large))
  steps: List<Step> = [:back, :server_runs, :display_runs, :old_message_arrives]
  with_server(() => {
    var display = Device(ann, :small)
    for race in every_sequence(steps, 3) {
      for step in [Step.resize(:small), :all_is_quiet, :jump(4, 3), :all_is_quiet, move] {
        display.step(step)
      }

      for step in [race[0], change, race[1], race[2]] { display.step(step) }
      for step in [Step.all_is_quiet, :old_message_arrives, :all_is_quiet] { display.step(step) }
    }
  })
}

test "the reader keeps their place in every short race with a jump" {
  set_time_limit(120s)
  jump = each(device.Jump.skip_back, :find_next, :go_back)
  change = each(Step.forward, :ask_to(:find_nothing), :resize(:tiny), :reconnect)
  steps: List<Step> = [change, :server_runs, :display_runs]
  with_server(() => {
    var display = Device(ann, :small)
    for race in every_sequence(steps, 4) {
      // Line 2 begins a paragraph. It's been recalled, and the display hasn't heard so yet.
      for step in [Step.resize(:small), :all_is_quiet, :jump(3, 0), :all_is_quiet, :forward] {
        display.step(step)
      }

      for step in [Step.server_runs, :ask_to(jump)] { display.step(step) }
      for step in race { display.step(step) }
      display.step(:all_is_quiet)
    }
  })
}

test "the reader keeps their place in every short race for the return line's slot" {
  set_time_limit(120s)
  model = each(Model.tiny, :small, :tall)
  change = each(Step.jump(0, 3), :ask_to(:go_back), :ask_to(:find_next), :line_is_damaged)
  steps: List<Step> = [change, :server_runs, :display_runs]
  with_server(() => {
    var display = Device(ann, model)
    for race in every_sequence(steps, 4) {
      // Line 0 is the return line, and the server has just heard that the reader wants a far one.
      for step in [Step.all_is_quiet, :jump(0, 3), :all_is_quiet, :ask_to(:find_next)] {
        display.step(step)
      }

      for step in [Step.all_is_quiet, :jump(9, 0), :server_runs] { display.step(step) }
      for step in race { display.step(step) }
    }

    display.step(:all_is_quiet)
  })
}

test "a reader who moves to a gap before their jump is answered stays where they were" {
  with_server(() => {
    var display = Device(ann, each(Model.tiny, :large))
    for step in [Step.all_is_quiet, :ask_to(each(device.Jump.find_next, :skip_on)), :back] {
      display.step(step)
    }

    display.step(:all_is_quiet)
    expect display.server_place.word == 0
  })
}

test "a display that was put down with an unsaved move doesn't undo what was read on another" {
  with_server(() => {
    var display = Device(ann, :small)
    for step in [Step.all_is_quiet, :forward, :pick_up(:large), :all_is_quiet] {
      display.step(step)
    }

    for step in [Step.jump(4, 0), :all_is_quiet] { display.step(step) }
    reached = display.server_place
    for step in [Step.swap_displays, :all_is_quiet] { display.step(step) }
    expect display.server_place == reached
  })
}
