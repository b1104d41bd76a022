// Takes the server's replies apart, as README.md describes them. It doesn't use protocol.stet, so a
// slip there shows.
import ../book { Place }

pub data At { view: Int, line: Int, column: Int, place: Text, is_saved: Bool }

// Returns none if the message is of another kind.
pub fn parse_at(message: Str) -> At? {
  ["AT", view, line, column, place, safety] = message.words().list() else return none
  expect safety is "saved" | "unsaved"
  At {
    view: parse_int(view),
    line: parse_int(line),
    column: parse_int(column),
    place,
    is_saved: safety == "saved",
  }
}

// The AT that a reply has to end with.
pub fn final_at(reply: Str) -> At {
  parse_at(reply.cut_last('\n').1 else reply) else panic("it said {reply}")
}

// Returns the place in the reply's final AT, or none if the reply is a NONE.
pub fn arrival(reply: Str) -> Text? {
  if reply.words().list() is ["NONE", _, _] { none } else { final_at(reply).place }
}

pub fn parse_int(digits: Str) -> Int { digits.to_int() else panic("not a number") }

pub fn parse_place(place: Str) -> Place {
  (word, cell) = place.cut('.')
  Place { word: parse_int(word), cell: parse_int(cell else "") }
}

// The numbers of the lines in the reply to an OPEN.
pub fn numbers_sent(reply: Str) -> Text {
  reply.lines()[2..].map(line => line.words().get(2) else "").join(" ")
}
