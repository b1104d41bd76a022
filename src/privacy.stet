// Proves that the store tells one reader's connections nothing about another reader. Nothing calls
// this code.
//
// Take two runs of the server in which a reader makes the same calls, and the others do whatever
// they like. The two states start out alike for that reader, and the two functions below show that
// they stay so, and give that reader the same answers.
part of state

// All that a connection can ask of the store, with a case for each function of places.stet.
pub type Call = sign_in(Text) | is_latest(Turn) | find(Turn, Text) | save(Turn, Text, Bookmark)

type Answer = turn(Turn) | yes_or_no(Bool) | bookmark(Bookmark?)

fn reader_of(call: Call) -> Text {
  match call {
    :sign_in(reader) => reader
    :is_latest(turn) | :find(turn, _) | :save(turn, _, _) => turn.reader
  }
}

// It can't fail, since a refusal could give something away too.
fn answer(edit state: State, call: Call) -> Answer fails nothing {
  match call {
    :sign_in(reader) => :turn(state.begin_turn(reader))
    :is_latest(turn) => :yes_or_no(state.is_latest(turn))
    :find(turn, book) => :bookmark(state.bookmark(turn, book))
    :save(turn, book, bookmark) => :yes_or_no(state.save_bookmark(turn, book, bookmark))
  }
}

// Everyone else's rows may differ in any way.
spec fn are_alike_for(reader: Str, a: State, b: State) -> Bool {
  a.latest_turns.row(reader) == b.latest_turns.row(reader) and every book: Text {
    a.bookmarks.row((reader, book)) == b.bookmarks.row((reader, book))
  }
}

pub fn answers_depend_only_on_own_rows(
  edit a: State,
  edit b: State,
  call: Call,
) -> ProofOnly<Bool> {
  claim result

  spec were_alike = are_alike_for(reader_of(call), a, b)
  is_same_answer = answer(edit a, call) == answer(edit b, call)
  proof_only(if were_alike { is_same_answer and are_alike_for(reader_of(call), a, b) })
}

pub fn others_leave_my_rows_alone(edit state: State, me: Str, call: Call) -> ProofOnly<Bool> {
  claim result

  spec before = state
  _ = answer(edit state, call)
  proof_only(if reader_of(call) != me { are_alike_for(me, before, state) })
}
