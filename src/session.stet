// Answers the requests of a display whose reader has signed in.
import cores
import server/listener
import ./balance { Habit }
import ./book { Book }
import ./layout { Layout, Width }
import ./library { Library }
import ./protocol { Open, Report, Request }
import ./state { Turn }
import ./stock { Capacity }
import ./view { View }

pub type Session { turn: Turn, books: read Library, view: View? = none }

pub fn Session.new(turn: Turn, books: Library) -> Session { Session { turn, books } }

// Why a book wasn't opened. The display is sent REFUSED and this name, and keeps the view it had.
type Refusal = book | width | slots | place | narrow | busy

pub fn Session.answer(edit self, edit connection: listener.Connection, request: Request) {
  match request {
    :ping => connection.send("PONG\n")
    :open(open) => @open(edit connection, open) catch Refusal(reason) {
      connection.send("REFUSED {reason.name}\n")
    }
    :report(view_id, number, report) => @report(edit connection, view_id, number, report)
  }
}

fn Session.open(edit self, edit connection: listener.Connection, open: Open) {
  book = @books.get(open.book) else fail Refusal.book
  width = Width.of(open.width) else fail Refusal.width
  capacity = Capacity.of(open.capacity) else fail Refusal.slots
  position = if open.place is some(place) {
    book.position_of(place) else fail Refusal.place
  } else {
    0
  }

  id = (@view?.id else 0) + 1
  var opened = View(id, wrap(book, width), capacity, position, Habit {})
  connection.send("OPENED {id} {opened.layout.line_count()}\n{at_text(opened)}")
  connection.send(restock_text(edit opened))
  @view = opened
}

// A long book takes a while, so this leaves the core free for other readers.
fn wrap(book: Frozen<Book>, width: Width) -> Layout fails Refusal {
  wrapped = cores.compute(() => layout.wrap(book, width)) catch _ { fail Refusal.narrow }
  wrapped else fail Refusal.busy
}

fn Session.report(
  edit self,
  edit connection: listener.Connection,
  view_id: Int,
  number: Int,
  report: Report,
) {
  if @view?.id != view_id { return connection.send("STALE {view_id}\n") }
  edit current = @view else panic("it has an id")
  outcome = current.note(number, report)
  if outcome is :gap(gap) {
    connection.send(protocol.notice_text(view_id, current.layout.width, :gap(number, gap)))
  }

  connection.send(restock_text(edit current))
  if outcome is :arrived { connection.send(at_text(current)) }
}

fn restock_text(edit current: View) -> Text {
  notices = current.restock()
  notices.map(notice => protocol.notice_text(current.id, current.layout.width, notice)).join("")
}

fn at_text(current: View) -> Text {
  column = current.layout.column_of(current.position)
  place = protocol.place_text(current.layout.book.place_at(current.position))
  "AT {current.id} {current.stock.reading} {column} {place}\n"
}
