// Answers the requests of a display whose reader has signed in.
import cores
import tasks
import server/listener
import ./balance { Habit }
import ./book { Book }
import ./bookmark { Bookmark }
import ./jumps { Jump }
import ./layout { Layout, Width }
import ./library { Library }
import ./places
import ./protocol { Action, Notice, Open, Refusal, Report, Request, Safety }
import ./state { Turn }
import ./stock { Capacity }
import ./view { Outcome, View }

data OpenBook {
  name: Text,
  view: View,

  // The reader's bookmark can't be worked out from the view, since it may be for another edition.
  bookmark: Bookmark,
}

pub type Session { turn: Turn, books: read Library, open_book: OpenBook? = none }
  claim if @open_book is some(current) {
    @books.get(current.name) is some(book)
      and identical(current.view.layout.book, book)
      and bookmark.position_in(book, current.bookmark) == current.view.position
      and bookmark.trail_in(book, current.bookmark) == current.view.trail
  }

pub fn Session.new(turn: Turn, books: Library) -> Session { Session { turn, books } }

pub fn Session.answer(edit self, edit connection: listener.Connection, request: Request) {
  claim @turn == old @turn

  // Each of these two has claims about what it saves and tells, and nothing gets round them.
  claim never uses places.save except [Session.open, Session.act]
  claim never uses at_text except [Session.open, Session.act]
  claim never uses protocol.at_text except [at_text]
  claim places.save.calls.size <= 1

  match request {
    :ping => connection.send(protocol.pong_text)
    :open(open) => @open(edit connection, open) catch Refusal(reason) {
      connection.send(protocol.refused_text(reason))
    }
    :in_view(view_id, action) => @act(edit connection, view_id, action)
  }
}

fn Session.open(edit self, edit connection: listener.Connection, open: Open) {
  claim @turn == old @turn

  // The display gets the book and the size that it asked for, or else keeps the view that it had.
  claim if succeeds {
    @open_book is some(OpenBook { name, view: opened, .. })
      and name == open.book
      and opened.layout.width == open.width
      and opened.stock.capacity == open.capacity
      and opened.id > ((old @open_book)?.view.id else 0)
  }

  claim if fails { identical(@open_book, old @open_book) }
  claim if fails Refusal(_) { places.save never called }

  // It opens at the place that the display named, or else at the very cell that it was showing, or
  // else at this reader's bookmark for this book.
  claim if succeeds and @open_book?.view is some(opened) {
    if open.place is some(place) {
      opened.layout.book.position_of(place) == opened.position
    } else if old @open_book is some(shown) and shown.name == open.book {
      opened.position == shown.view.position
    } else {
      any places.find(turn, name) returned saved {
        turn == @turn
          and name == open.book
          and opened.position == bookmark.position_in(opened.layout.book, saved)
      }
    }
  }

  // The trail is the one that the reader had in this book, even if the display names a place.
  claim if succeeds and @open_book?.view is some(opened) {
    if old @open_book is some(shown) and shown.name == open.book {
      opened.trail == shown.view.trail
    } else {
      any places.find(turn, name) returned saved {
        turn == @turn
          and name == open.book
          and opened.trail == bookmark.trail_in(opened.layout.book, saved)
      }
    }
  }

  // Unless the display names a place, a bookmark that the reader already has is left as it is.
  claim before save(_, _, _, kept) {
    if open.place is none {
      if old @open_book is some(shown) and shown.name == open.book {
        shown.bookmark == kept
      } else {
        any places.find(_, _) returned saved { saved is none or saved == kept }
      }
    }
  }

  // What's saved is the place that's shown, and it's saved before the display is told so.
  claim before at_text(shown, safety) { is_stored(old @turn, open.book, shown, safety) }
  claim if succeeds and @open_book?.view is some(opened) {
    any at_text(shown, _) returned _ { shown.position == opened.position }
  }

  book = @books.get(open.book) else fail Refusal.book
  width = Width.of(open.width) else fail Refusal.width
  capacity = Capacity.of(open.capacity) else fail Refusal.slots

  latest: Bookmark? = if @open_book is some(shown) and shown.name == open.book {
    copy shown.bookmark
  } else {
    places.find(@turn, open.book)
  }

  position = if open.place is some(place) {
    book.position_of(place) else fail Refusal.place
  } else {
    bookmark.position_in(book, latest)
  }

  id = (@open_book?.view.id else 0) + 1
  habit = latest?.habit else Habit {}
  trail = bookmark.trail_in(book, latest)
  var opened = View(id, wrap(book, width), capacity, position, habit, trail)
  status = bookmark.status(book, latest)
  connection.send(protocol.opened_text(id, opened.layout.line_count(), status))

  // Opening a changed book doesn't replace its bookmark, in case the change is a mistake.
  // It's saved even then, since it may not have reached the disk.
  kept = if open.place is none and latest is some(mark) { copy mark } else { Bookmark.of(opened) }
  safety = save(edit connection, @turn, open.book, kept)
  connection.send(at_text(opened, safety))
  connection.send(restock_text(edit opened))
  @open_book = OpenBook { name: open.book, view: opened, bookmark: kept }
}

// A long book takes a while, so this leaves the core free for other readers. It's isolated so that
// running out of memory costs the reader only this opening.
fn wrap(book: Frozen<Book>, width: Width) -> Layout fails Refusal {
  claim if succeeds { identical(result.book, book) and result.width == width }

  wrapped = tasks.isolated(() => cores.compute(() => layout.wrap(book, width))) catch e {
    match e {
      layout.TooNarrow(_) => fail Refusal.narrow
      tasks.StopReport { reason: :panic, .. } => panic("wrapping a book panicked")
      tasks.StopReport(_) => fail Refusal.busy
    }
  }

  wrapped else fail Refusal.busy
}

fn Session.act(edit self, edit connection: listener.Connection, view_id: Int, action: Action) {
  claim @turn == old @turn and @open_book?.name == (old @open_book)?.name
  claim places.save.calls.size <= 1

  // A request about another view changes nothing.
  claim if (old @open_book)?.view.id != view_id {
    identical(@open_book, old @open_book) and places.save never called
  }

  // The bookmark is replaced only by a move, or by a BACK to where the reader already was.
  claim if is_unmoved((old @open_book)?.view, @open_book?.view) {
    @open_book?.bookmark == (old @open_book)?.bookmark
      and every save(_, _, _, kept) returned _ { (old @open_book)?.bookmark == kept }
  }

  // Whenever the place or the trail changes, it's saved, and then the display is told.
  claim before at_text(shown, safety) {
    (old @open_book)?.name is some(name) and is_stored(old @turn, name, shown, safety)
  }

  claim if succeeds and not is_unmoved((old @open_book)?.view, @open_book?.view) {
    any at_text(shown, _) returned _ {
      shown.position == @open_book?.view.position and shown.trail == @open_book?.view.trail
    }
  }

  // Each jump in the open view is followed.
  claim if succeeds and (old @open_book)?.view.id == view_id and action is :jump(jump) {
    follow_jump(_, jump, _) returned _
  }

  if edit @open_book is some(open_book) and open_book.view.id == view_id {
    open_book.act(edit connection, @turn, action)
  } else {
    connection.send(protocol.stale_text(view_id))
  }
}

fn OpenBook.act(edit self, edit connection: listener.Connection, turn: Turn, action: Action) {
  position_before = @view.position
  trail_before = @view.trail
  (outcome, notices) = match action {
    :report(number, report) => follow_report(edit @view, number, report)
    :jump(jump) => {
      connection.flush()  // Earlier replies don't wait for a search.
      follow_jump(edit @view, jump, search(turn, @view, jump))
    }
  }

  if @view.position != position_before or @view.trail != trail_before {
    @bookmark = Bookmark.of(@view)
  }

  connection.send(notices_text(@view, notices))
  connection.send(restock_text(edit @view))
  if outcome is :arrived {
    safety = save(edit connection, turn, @name, @bookmark)
    connection.send(at_text(@view, safety))
  }
}

spec fn is_unmoved(before: View?, after: View?) -> Bool {
  after?.position == before?.position and after?.trail == before?.trail
}

// Returns the outcome, and what to tell the display ahead of any lines and its AT.
fn follow_report(edit current: View, number: Int, report: Report) -> (Outcome, List<Notice>) {
  outcome = current.note(number, report)
  (outcome, if outcome is :gap(gap) { [:gap(number, gap)] } else { [] })
}

fn follow_jump(edit current: View, jump: Jump, destination: Size?) -> (Outcome, List<Notice>) {
  proved require destination == current.destination(jump)

  // The answer is NONE with nothing changed, or FOUND and then an arrival or the waiting gap.
  claim match destination {
    none =>
      result.1 == [:not_found] and result.0 is not :arrived and is_unmoved(old current, current)
    some(position) => {
      number = current.layout.line_at(position)
      found = Notice.found(number, current.layout.column_of(position))
      if result.0 is :arrived {
        result.1 == [found] and current.position == position
      } else {
        result.1 == [found, :gap(number, :waiting)] and is_unmoved(old current, current)
      }
    }
  }

  position = destination else {
    current.stop_waiting()
    return (:noted, [:not_found])
  }

  number = current.layout.line_at(position)
  found = Notice.found(number, current.layout.column_of(position))
  outcome = current.jump_to(position, jump)
  (outcome, if outcome is :gap(gap) { [found, :gap(number, gap)] } else { [found] })
}

// A jump that may well cross the whole book leaves the core free for other readers. The other jumps
// are quick, and shouldn't queue behind other readers' searches.
fn search(turn: Turn, current: View, jump: Jump) -> Size? {
  claim if succeeds { result == current.destination(jump) }

  if jump is :skip(_, :paragraph) | :back(_) { return current.destination(jump) }

  if cores.compute(() => current.destination(jump)) is some(found) { return found }
  places.fail_if_replaced(turn)

  // If no helper will take it, it's done here after all, since NONE would be untrue.
  current.destination(jump)
}

// The store was last asked to keep a bookmark that opens this book at the view's very cell and with
// its trail, and `safety` says whether it did.
spec fn is_stored(turn: Turn, book_name: Str, shown: View, safety: Safety) -> Bool {
  last save(_, by, name, kept) returned answer
    and by == turn
    and name == book_name
    and bookmark.position_in(shown.layout.book, kept) == shown.position
    and bookmark.trail_in(shown.layout.book, kept) == shown.trail
    and safety == answer
}

fn save(
  edit connection: listener.Connection,
  turn: Turn,
  book_name: Str,
  latest: Bookmark,
) -> Safety {
  claim before places.save(by, name, kept) { by == turn and name == book_name and kept == latest }
  claim if succeeds { places.save returned result }

  connection.flush()  // Lines don't wait for the disk.
  places.save(turn, book_name, latest)
}

fn restock_text(edit current: View) -> Text {
  notices = current.restock()
  notices_text(current, notices)
}

fn notices_text(current: View, notices: [Notice]) -> Text {
  notices.map(notice => protocol.notice_text(current.id, current.layout.width, notice)).join("")
}

fn at_text(current: View, safety: Safety) -> Text {
  claim result.ends_with(if safety is :saved { " saved\n" } else { " unsaved\n" })

  column = current.layout.column_of(current.position)
  place = current.layout.book.place_at(current.position)
  protocol.at_text(current.id, current.stock.reading, column, place, safety)
}
