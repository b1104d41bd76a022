// Two readers share a server, and neither can learn about the other or use up their room.
import server/scenarios { start, write_bytes }
import ./driver { Model }
import ./harness { bo, exchange, Reader, settings, with_server }

with scenarios

type Title = cabs | short | nothing
type FewWords = Int where 0 <= it <= 5

type Action =
  | sign_in
  | open(Title, Model)
  | open_at(Title, FewWords)
  | read(view: FewWords, line: FewWords)
  | jump(view: FewWords, jump: driver.Jump)

type Actions = List<(Reader, Action)> where it.size <= 24

// Returns all that the reader is sent, including the lines, which they confirm.
fn act(connection: Str, reader: Reader, action: Action) -> Text {
  line = match action {
    :sign_in => reader.hello()
    :open(title, model) => "OPEN {title.name} {model.width} {model.slots}"
    :open_at(title, word) => "OPEN {title.name} 9 3 {word}.0"
    :read(view, number) => "READ {view} {number}"
    :jump(view, jump) => jump.request.replace("#", "{view}")
  }

  exchange(connection, line).join("\n")
}

// Plays the actions on a new store, and returns all that bo is sent. At the end he opens each book,
// before and after a restart.
fn all_that_bo_hears(actions: [(Reader, Action)], data: Str) -> List<Text> {
  signing_in = [(Reader.ann, Action.sign_in), (:bo, :sign_in)]
  looking_around = Title.all.map(title => (Reader.bo, Action.open(title, :small)))
  var heard = List<Text>(), sign_ins = Map<Reader, Int>()
  for script in [actions + looking_around, looking_around] {
    start(settings + ["--data={data}"])
    for (reader, action) in signing_in + script {
      if action is :sign_in { sign_ins.increment(reader) }
      reply = act("{data}-{reader.name}-{sign_ins.get(reader) else 0}", reader, action)
      if reader is :bo { heard.push(reply) }
    }
  }

  heard
}

fn expect_ann_is_hidden(actions: [(Reader, Action)]) {
  with_server(() => {
    alone = all_that_bo_hears(actions.filter(((reader, _)) => reader is :bo), "alone")
    expect all_that_bo_hears(actions, "together") == alone
    expect alone[0] == "WELCOME bo" and alone.any(reply => reply.contains(" saved"))
  })
}

test "nothing that bo is sent depends on what ann has done" (actions: Actions) {
  expect_ann_is_hidden(actions)
}

test "nothing that bo is sent depends on ann when they take turns in the same book" {
  visit = [Action.open(:cabs, :small), :read(1, 5), :read(1, 4), :open_at(:short, 2), :sign_in]
  expect_ann_is_hidden(visit.flat_map(action => [(Reader.ann, action), (:bo, action)]))
}

test "nothing that bo is sent depends on ann when they jump about in the same book" {
  jumps = [driver.Jump.find_next, :skip_on, :go_back, :go_back].map(jump => Action.jump(1, jump))
  visit = [Action.open(:short, :small)] + jumps
  expect_ann_is_hidden(visit.flat_map(action => [(Reader.ann, action), (:bo, action)]))
}

// ## What one reader can hold

test "whatever readers do, the server keeps just each one's latest connection" (actions: Actions) {
  with_server(() => {
    var sign_ins = Map<Reader, Int>()
    for (reader, action) in [(Reader.ann, Action.sign_in), (:bo, :sign_in)] + actions {
      if action is :sign_in { sign_ins.increment(reader) }
      _ = act("{reader.name}-{sign_ins.get(reader) else 0}", reader, action)
    }

    for reader, latest in sign_ins {
      for number in 1..=latest {
        heard = write_bytes("{reader.name}-{number}", "", 1s)
        expect heard.is_closed() == (number < latest)
        expect heard.bytes() == if number < latest { "BYE replaced\n" } else { "" }
      }
    }
  })
}
