// Proves that what the server remembers tells one reader's connections nothing about another
// reader. Nothing calls this code.
//
// Take two runs of the server in which the same calls are made for a reader, and the others do
// whatever they like. The two states start out alike for that reader, and the two functions below
// show that they stay so, and give that reader the same answers.
part of state

pub type Server { recent: Recent, state: State }

// All that places.stet asks of Memory and the store for a reader. It also lists the unsaved marks,
// but only in order to save and forget each.
pub type Call =
  | begin_turn(Text)
  | is_latest(Turn)
  | unsaved_in(Turn, Text)
  | note(Turn, Text, Bookmark)
  | forget(Mark)
  | bookmark(Turn, Text)
  | save_mark(Mark)

type Answer = turn(Turn) | yes_or_no(Bool) | bookmark(Bookmark?) | mark(Mark?) | done

fn reader_of(call: Call) -> Text {
  match call {
    :begin_turn(reader) => reader
    :is_latest(turn) | :unsaved_in(turn, _) | :note(turn, _, _) | :bookmark(turn, _) => turn.reader
    :forget(mark) | :save_mark(mark) => mark.reader
  }
}

// It can't fail, since a refusal could give something away too.
fn answer(edit server: Server, call: Call) -> Answer fails nothing {
  match call {
    :begin_turn(reader) => return :turn(server.recent.begin_turn(reader))
    :is_latest(turn) => return :yes_or_no(server.recent.is_latest(turn))
    :unsaved_in(turn, book) => return :bookmark(server.recent.unsaved_in(turn, book))
    :note(turn, book, bookmark) => return :mark(server.recent.note(turn, book, bookmark))
    :bookmark(turn, book) => return :bookmark(server.state.bookmark(turn, book))
    :forget(mark) => server.recent.forget(mark)
    :save_mark(mark) => server.state.save_mark(mark)
  }

  :done
}

// Everyone else's rows may differ in any way.
spec fn are_alike_for(reader: Str, a: Server, b: Server) -> Bool {
  a.recent.latest_turns.get(reader) == b.recent.latest_turns.get(reader)
    and a.recent.marks_made.get(reader) == b.recent.marks_made.get(reader)
    and every book: Text {
      a.recent.unsaved.get((reader, book)) == b.recent.unsaved.get((reader, book))
        and a.state.bookmarks.row((reader, book)) == b.state.bookmarks.row((reader, book))
        and a.state.mark_numbers.row((reader, book)) == b.state.mark_numbers.row((reader, book))
    }
}

pub fn answers_depend_only_on_own_rows(
  edit a: Server,
  edit b: Server,
  call: Call,
) -> ProofOnly<Bool> {
  claim result

  spec were_alike = are_alike_for(reader_of(call), a, b)
  is_same_answer = answer(edit a, call) == answer(edit b, call)
  proof_only(if were_alike { is_same_answer and are_alike_for(reader_of(call), a, b) })
}

pub fn others_leave_my_rows_alone(edit server: Server, me: Str, call: Call) -> ProofOnly<Bool> {
  claim result

  spec before = server
  _ = answer(edit server, call)
  proof_only(if reader_of(call) != me { are_alike_for(me, before, server) })
}
