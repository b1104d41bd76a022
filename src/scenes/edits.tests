// Where a book opens once its text or the table has been edited.
import server/scenarios { close }
import ../samples
import ./driver { Model }
import ./harness {
  read_to_word_15, reopen_after_saving, restart_with, settle, sign_in, with_server,
}
import ./replies { final_at, parse_place }

with scenarios

test "a reader is told if the book has changed, and has their place back if it's restored" {
  with_server(() => {
    read_to_word_15("desk")
    expect reopen_after_saving("books/cabs.txt", "a cab")
      == "OPENED 1 1 changed\nAT 1 0 4 1.0 saved"
    expect reopen_after_saving("books/cabs.txt", "cab ".repeat(40))
      == "OPENED 1 20 resumed\nAT 1 7 5 15.1 saved"
  })
}

test "a reader who hasn't moved in a book that was cut short has their place back" {
  with_server(() => {
    read_to_word_15("desk")
    _ = reopen_after_saving("books/cabs.txt", "a cab")
    _ = settle("desk", each("OPEN cabs 20 3", "READ 1 1\nREAD 1 0"))
    expect reopen_after_saving("books/cabs.txt", "cab ".repeat(40))
      == "OPENED 1 20 resumed\nAT 1 7 5 15.1 saved"
  })
}

test "a reader is told of a change even if all their moves were made while disconnected" {
  with_server(() => {
    sign_in("desk")
    expect settle("desk", "OPEN cabs 9 20") == "OPENED 1 20 new\nAT 1 0 2 0.0 saved"
    expect reopen_after_saving("books/cabs.txt", "cab ".repeat(50))
      == "OPENED 1 25 changed\nAT 1 0 2 0.0 saved"
  })
}

test "a reader keeps their word when the table changes" {
  with_server(() => {
    read_to_word_15("desk")
    expect reopen_after_saving("english.table", "{samples.english_text}word cab 1246")
      == "OPENED 1 9 resumed\nAT 1 3 2 15.0 saved"
  })
}

// ## Any order of events

table Edition | word_count: Size {
  first       | 40
  cut_short   | 4
  extended    | 50
}

type EarlyWord = Int where 0 <= it <= 3

type Event =
  | restart_with(Edition)
  | reconnect
  | resize(Model)
  | visit_another_book
  | feel_the_start_and_return
  | move_to_another_line
  | name_a_place(EarlyWord)

type Events = List<Event> where it.size <= 12

// What ann has been shown of "cabs", and the text and word that she last chose for herself.
type Reading {
  edition: Edition = :first,
  view_and_line: (Int, Int) = (0, 0),
  chosen: (Edition, Int)? = none,  // Her first opening chooses the first word.
}

// Keeps track of where the reply leaves her, and returns that word.
fn Reading.note_arrival(edit self, reply: Str) -> Int {
  at = final_at(reply)
  expect at.is_saved
  @view_and_line = (at.view, at.line)
  parse_place(at.place).word
}

// Whatever else has happened, the book opens at the word that she chose, and she's warned just if
// she chose it in another text.
fn Reading.open(edit self, width: Int, named: Int? = none) {
  reply = settle("desk", "OPEN cabs {width} 3 {named.map(word => "{word}.0") else ""}")
  expect reply.words().get(3) == match @chosen {
    some((edition, _)) => if edition == @edition { "resumed" } else { "changed" }
    none => "new"
  }

  chosen = named.map(word => (@edition, word)) else @chosen else (@edition, 0)
  expect @note_arrival(reply) == min(chosen.1, @edition.word_count - 1)
  @chosen = chosen
}

fn Reading.reconnect(edit self) {
  close("desk")
  sign_in("desk")
  @open(9)
}

fn Reading.follow(edit self, event: Event) {
  (view, line) = @view_and_line
  match event {
    :restart_with(edition) => {
      restart_with("books/cabs.txt", "cab ".repeat(edition.word_count))
      @edition = edition
      @reconnect()
    }
    :reconnect => @reconnect()
    :resize(model) => @open(model.width)
    :visit_another_book => {
      _ = settle("desk", "OPEN short 9 3")
      @open(9)
    }
    :feel_the_start_and_return => _ = settle("desk", "READ {view} -1\nREAD {view} {line}")
    :move_to_another_line => {
      reply = settle("desk", "READ {view} {if line == 0 { 1 } else { 0 }}")
      @chosen = (@edition, @note_arrival(reply))
    }
    :name_a_place(word) => @open(9, word)
  }
}

test "however a book is edited, only the reader replaces their place" (events: Events) {
  with_server(() => {
    sign_in("desk")
    var reading = Reading {}
    reading.open(9, each(none, 15))
    for event in events + [:restart_with(:first)] { reading.follow(event) }
  })
}
