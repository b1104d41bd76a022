// The trail that jumps leave, and following it with BACK.
import server/scenarios { close, kill, power_loss, set_disk_fault, start, wait }
import ../samples
import ./driver { Model }
import ./harness {
  bo, open_on, open_tale, place_after, places_after, reopen_after_saving, send, settle, sign_in,
  with_server,
}
import ./replies { arrival, final_at, parse_place }

with scenarios

fn expect_bo_has_no_trail() {
  sign_in("other", bo)
  _ = settle("other", "OPEN tale 12 3")
  expect place_after("BACK 1", "other") == "NONE"
  close("other")
}

test "the trail leads back to the very cell, after a kill and on another display" {
  with_server(() => {
    open_tale("3 4.2")
    expect places_after("FIND 1 next cat", 2) == "13.0 20.0"
    _ = settle("desk", "READ 1 10")
    expect_bo_has_no_trail()
    kill()
    start([])
    expect_bo_has_no_trail()

    close("desk")
    sign_in("desk")
    expect settle("desk", "OPEN tale 40 3").ends_with("AT 1 4 21 21.0 saved")
    expect place_after("BACK 1 3") == "NONE"
    expect settle("desk", "BACK 1")
      == "FOUND 1 2 7\nGAP 1 2 waiting {"_⠿⠿_".repeat(10)}\nAT 1 2 7 13.0 saved"
    expect settle("desk", "BACK 1") == "FOUND 1 1 11\nAT 1 1 11 4.2 saved"
    expect place_after("BACK 1") == "NONE"
  })
}

test "the trail keeps the latest 50 cells" {
  with_server(() => {
    sign_in("desk")
    _ = settle("desk", "OPEN paras 9 3")
    expect places_after("FIND 1 next cab", 52).ends_with(" 52.0")
    for steps in ["51", "0", "9".repeat(30)] { expect place_after("BACK 1 {steps}") == "NONE" }
    expect settle("desk", "BACK 1 50").ends_with("AT 1 2 2 2.0 saved")
    expect place_after("BACK 1") == "NONE"
  })
}

// Ann jumps from the third cell of word 4 to word 13.
fn jump_from_word_4() {
  open_tale("3 4.2")
  expect place_after("FIND 1 next cat") == "13.0"
}

// Restarts the server with a file changed, and returns the status that "tale" opens with.
fn reopen_tale_with(file: Path, text: Str) -> Text {
  reopen_after_saving(file, text, "tale 12 3").words().get(3) else "none"
}

test "going back to where the reader already is uses up that step, for good" {
  with_server(() => {
    jump_from_word_4()
    _ = settle("desk", "OPEN tale 12 3 4.2")
    expect place_after("BACK 2") == "4.2"
    expect reopen_tale_with("books/tale.txt", samples.tale) == "resumed"
    expect place_after("BACK 1") == "NONE"
  })
}

test "a changed book has no trail, and the old one goes only with the old bookmark" {
  (request, wanted) = each(
    ("FIND 1 next dog", "4.2 NONE"),
    ("OPEN tale 40 3", "4.2 NONE"),
    ("SKIP 1 next paragraph", "NONE NONE"),
    ("FIND 1 next cat", "NONE NONE"),
    ("OPEN tale 12 3 13.0", "NONE NONE"),
  )

  with_server(() => {
    jump_from_word_4()
    expect reopen_tale_with("books/tale.txt", "{samples.tale} End") == "changed"
    expect place_after("BACK 1") == "NONE"
    _ = settle("desk", request)
    expect reopen_tale_with("books/tale.txt", samples.tale)
      == if wanted == "4.2 NONE" { "resumed" } else { "changed" }
    expect places_after("BACK 1", 2) == wanted
  })
}

test "a book whose line endings alone are changed has no trail until they're restored" {
  with_server(() => {
    _ = open_on("desk", "tale 12 4 4.2")
    _ = settle("desk", "FIND 1 next cat")
    expect reopen_after_saving("books/tale.txt", samples.tale.replace("\n", "\r\n"), "tale 12 4")
      == "OPENED 1 13 changed\nAT 1 5 7 13.0 saved"
    expect place_after("BACK 1") == "NONE"

    expect reopen_after_saving("books/tale.txt", samples.tale, "tale 12 4")
      == "OPENED 1 13 resumed\nAT 1 5 7 13.0 saved"
    expect settle("desk", "BACK 1") == "FOUND 1 2 2\nAT 1 2 2 4.2 saved"
  })
}

test "a trail that's begun in a changed book has none of the old one" {
  with_server(() => {
    jump_from_word_4()
    _ = reopen_tale_with("books/tale.txt", "{samples.tale} End")
    expect place_after("FIND 1 next end") == "26.0"
    expect places_after("BACK 1", 2) == "13.0 NONE"
  })
}

test "the trail keeps its words when the table changes" {
  with_server(() => {
    jump_from_word_4()
    table_text = "{samples.english_text}word cab 1246\nword came 12456"
    expect reopen_tale_with("english.table", table_text) == "resumed"
    expect place_after("BACK 1") == "4.0"
  })
}

test "another display has the trail that the disk had no room for" {
  with_server(() => {
    open_tale("3 4.2")
    set_disk_fault(:full)
    expect settle("desk", "FIND 1 next cat").ends_with("AT 1 5 7 13.0 unsaved")
    wait(each(0s, 500ms, 1m))
    sign_in("pocket")
    _ = settle("pocket", "OPEN tale 40 3")
    expect settle("pocket", "BACK 1").ends_with("AT 1 1 11 4.2 unsaved")
  })
}

test "whatever fails, a jump's place and its trail are kept or lost together" {
  with_server(() => {
    open_tale("3 4.2")
    reply = simulate(() => send("desk", "FIND 1 previous cab"))
    power_loss()
    start([])
    place = final_at(open_on("pocket", "tale 40 3")).place
    expect place == "3.0" or (place == "4.2" and not reply.contains(" saved"))
    expect place_after("BACK 1", "pocket") == if place == "3.0" { "4.2" } else { "NONE" }
  })
}

// ## Any order of events

type TaleWord = Int where 0 <= it <= 25
type Few = Int where 0 <= it <= 3

// The words of "tale" that each jump fits, and whether it adds to the trail.
table Leap | verb: Str | object: Str | words: List<Int>   | is_recorded: Bool {
  cab      | "FIND"    | "cab"       | [3, 6, 10, 25]     | true
  dog      | "FIND"    | "dog"       | []                 | true
  chapter  | "SKIP"    | "chapter"   | [0, 15]            | true
  section  | "SKIP"    | "paragraph" | [0, 2, 15, 17, 25] | false
}

type Outing =
  | leap(Leap, is_forward: Bool)
  | back(steps: Few)
  | read(line: Few, column: driver.Column)
  | name_a_place(TaleWord, cell: Few)
  | pick_up(Model)
  | disk_fills
  | room_and_then_a_crash

type Outings = List<Outing> where it.size <= 16

// Where ann is in "tale" and the places that she has jumped from, as the server wrote them.
type Wanderer { view: Int = 0, slots: Int, place: Text = "0.0", trail: List<Text> = [] }

fn Wanderer.pick_up(edit self, model: Model) {
  close("desk")
  @view = 1
  @slots = model.slots
  expect final_at(open_on("desk", "tale {model.width} {model.slots}")).place == @place
}

fn Wanderer.follow(edit self, outing: Outing) {
  match outing {
    :leap(leap, is_forward) => {
      here = parse_place(@place).word
      (direction, word) = if is_forward {
        ("next", leap.words.filter(number => number > here).min())
      } else {
        ("previous", leap.words.filter(number => number < here).max())
      }

      reached = arrival(settle("desk", "{leap.verb} {@view} {direction} {leap.object}"))
      expect reached == word.map(number => "{number}.0")
      if reached is not none and leap.is_recorded { @trail.push(@place) }
      @place = reached else @place
    }
    :back(steps) => {
      reply = settle("desk", "BACK {@view} {steps}")
      if steps <= 1 and @slots >= 4 { expect not reply.contains("GAP") }
      reached = arrival(reply)
      expect reached == @trail.get(@trail.size - steps)
      if reached is not none { @trail.truncate(@trail.size - steps) }
      @place = reached else @place
    }
    :read(line, column) => @place = final_at(settle("desk", "READ {@view} {line} {column}")).place
    :name_a_place(word, cell) => {
      @view += 1
      @place = final_at(settle("desk", "OPEN tale 12 {@slots} {word}.{cell}")).place
    }
    :pick_up(model) => @pick_up(model)
    :disk_fills => set_disk_fault(:full, optional: true)
    :room_and_then_a_crash => {
      set_disk_fault(:ok)
      wait(30s)
      power_loss()
      start([])
      @pick_up(if @slots < 4 { :small } else { :large })
    }
  }
}

test "whatever comes between, going back retraces each jump to its very cell" (outings: Outings) {
  with_server(() => {
    var reader = Wanderer { view: 1, slots: each(3, 4) }
    open_tale("{reader.slots}")
    for outing in outings + [:room_and_then_a_crash] { reader.follow(outing) }
    for _ in 0..=reader.trail.size { reader.follow(:back(1)) }
  })
}
