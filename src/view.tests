import ./samples { book_of }

// Each line has two words of three cells, so line n starts at position 6n. There are 20 lines.
fn view_at(position: Size, capacity: Capacity) -> View {
  book = Frozen.of(book_of("cab ".repeat(40)))
  View(1, layout.wrap(book, 9), capacity, position, Habit {}, Trail {})
}

fn View.restocked(edit self) -> Text {
  @restock()
    .map(notice => match notice {
      :line(number, _) => "+{number}"
      :drop(number) => "-{number}"
      else => panic("only lines and drops restock a display")
    })
    .join(" ")
}

fn View.got(edit self, number: Size) -> Outcome {
  @note(number, :got(protocol.check_of(@id, number, @layout.line(number))))
}

test "the stock moves along with the reader" {
  var view = view_at(33, 3)
  expect view.restocked() == "+5 +6 +4"
  for number in 4..=6 { expect view.got(number) == :noted }

  expect view.note(6, :read(none)) == :arrived and view.position == 36
  expect view.restocked() == "-4"
  expect view.note(4, :dropped) == :noted
  expect view.restocked() == "+7"
}

test "the place within a line changes only when a finger marks another" {
  var view = view_at(33, 3)
  _ = view.restock()
  _ = view.got(5)
  expect view.note(5, :read(none)) == :arrived and view.position == 33
  expect view.note(5, :read(1)) == :arrived and view.position == 31
}

test "a reader who asks for a far line is told to wait, and keeps their own until it's confirmed" {
  var view = view_at(33, 2)
  expect view.restocked() == "+5 +6"
  expect view.note(15, :read(4)) == :gap(:waiting)
  expect view.restocked() == "-6"
  _ = view.note(6, :dropped)
  expect view.restocked() == "+15" and view.position == 33

  expect view.got(15) == :arrived and view.position == 93
  expect view.restocked() == "-5"
}

test "a reader who stops waiting isn't moved when the line arrives" {
  var view = view_at(33, 3)
  _ = view.restock()
  _ = view.got(5)
  expect view.note(6, :read(none)) == :gap(:waiting)
  _ = view.note(each(5, -1), :read(none))
  expect view.got(6) == :noted and view.position == 33
}

test "a damaged line is sent again, and isn't read until it's confirmed" {
  var view = view_at(33, 3)
  _ = view.restock()
  expect view.note(6, each(Report.again, Report.got(0))) == :noted
  expect view.restocked() == "+6"
  expect view.note(6, :read(none)) == :gap(:waiting)
  expect view.restocked() == "-4 +6"
  expect view.got(6) == :arrived
}

test "each end of the book is signaled" {
  var view = view_at(0, 3)
  expect view.note(each(-1, Int.min_value()), :read(none)) == :gap(:start)
  expect view.note(each(20, Int.max_value()), :read(none)) == :gap(:end)
  expect view.note(20, :got(0)) == :noted
}

// ## Jumps

fn find_cab() -> Jump { :find(:next, "cab") }

// The display has confirmed lines 4, 5 and 6, and the reader is on line 5.
fn stocked_view() -> View {
  var view = view_at(33, 3)
  _ = view.restock()
  for number in 4..=6 { _ = view.got(number) }
  view
}

test "a jump arrives at its very cell once that line is confirmed" {
  var view = stocked_view()
  expect view.jump_to(40, find_cab()) == :arrived and view.position == 40
  expect view.jump_to(94, find_cab()) == :gap(:waiting) and view.position == 40
  expect view.restocked() == "-5 -4"
  _ = view.note(4, :dropped)
  expect view.restocked() == "+15"
  expect view.got(15) == :arrived and view.position == 94
  expect view.restocked() == "-6"
}

test "a jump to a line that's being recalled waits for the display's answer" {
  var view = stocked_view()
  _ = view.note(6, :read(none))
  expect view.restocked() == "-4"
  expect view.jump_to(27, find_cab()) == :gap(:waiting) and view.position == 36

  // The line's confirmation may have crossed the jump too.
  expect view.got(4) == :noted
  if each(true, false) {
    expect view.note(4, :dropped) == :noted
    expect view.restocked() == "+4"
    expect view.got(4) == :arrived
  } else {
    expect view.note(4, :kept) == :arrived
  }

  expect view.position == 27
}

test "a jump to a recalled line needn't wait if the reader is on it, since the display keeps it" {
  var view = stocked_view()
  _ = view.note(6, :read(none))
  expect view.restocked() == "-4"
  expect view.note(4, :read(none)) == :arrived
  expect view.jump_to(27, find_cab()) == :arrived
}

test "of the jumps, only a paragraph skip counts in the balance" {
  (jump, rereads) = each(
    (Jump.skip(:previous, :paragraph), 1),
    (Jump.skip(:previous, :chapter), 0),
    (Jump.find(:previous, "cab"), 0),
  )

  var view = stocked_view()
  expect view.jump_to(24, jump) == :arrived
  expect view.habit.went_back.size == rereads and view.habit.rereads() == rereads
}

// ## The return line

// Answers each line and drop until there are no more, and returns the lines that are then held.
fn View.settle(edit self) -> List<Size> {
  for _ in 0..100 {
    notices = @restock()
    if notices.is_empty() { return @stock.slots.keys().sorted() }
    left = @line_left()
    for notice in notices {
      match notice {
        :line(number, _) => _ = @got(number)
        :drop(number) => {
          expect number != left or @stock.capacity < 4
          _ = @note(number, :dropped)
        }
        else => panic("only lines and drops restock a display")
      }
    }
  }

  panic("the two sides never stop talking")
}

fn View.line_left(self) -> Size? { @trail.places.last().map(place => place.word / 2) }

// What a display of this size holds for a reader who has the same place and habit, and no trail.
fn View.lines_without_trail(self, slots: Int) -> List<Size> {
  var other = View(1, @layout, slots, @position, @habit, Trail {})
  other.settle()
}

fn View.lines_wanted(self) -> List<Size> {
  anyway = @lines_without_trail(@stock.capacity)
  left = @line_left() else return anyway
  if @stock.capacity < 4 or anyway.has(left) { return anyway }
  (@lines_without_trail(@stock.capacity - 1) + [left]).sorted()
}

type FewSlots = Int where 2 <= it <= 9
type LineNumber = Int where 0 <= it <= 19
type FewSteps = Int where 1 <= it <= 3
type Move = read(LineNumber) | line_back | find(LineNumber) | back(FewSteps)

test "after any moves, the display holds the return line and what the balance has room for" (
  slots: FewSlots,
  moves: List<Move>,
) {
  var view = view_at(33, slots)
  _ = view.settle()
  for move in moves {
    wanted = match move {
      :read(number) => number * 6
      :line_back => max(view.stock.reading - 1, 0) * 6
      :find(number) => number * 6 + 3
      :back(steps) => view.destination(:back(steps)) else continue
    }

    outcome = match move {
      :read(_) | :line_back => view.note(wanted / 6, :read(0))
      :find(_) => view.jump_to(wanted, find_cab())
      :back(steps) => view.jump_to(wanted, :back(steps))
    }

    if move is :back(1) and slots >= 4 { expect outcome == :arrived }
    expect view.settle() == view.lines_wanted() and view.position == wanted
  }
}

test "a line that's being recalled as it becomes the return line ends up on the display" {
  var view = view_at(33, 4)
  _ = view.settle()
  _ = view.jump_to(36, find_cab())
  _ = view.jump_to(94, find_cab())
  expect view.settle() == [6, 14, 15, 16]

  // The reader goes back, returns to line 15 and jumps from it, all before its DROP is answered.
  expect view.jump_to(36, :back(1)) == :arrived
  expect view.restocked() == "-16 -15 -14"
  expect view.note(15, :read(none)) == :arrived
  expect view.jump_to(36, find_cab()) == :arrived
  _ = view.note(15, each(Report.dropped, :kept))
  for number in [16, 14] { _ = view.note(number, :dropped) }
  expect view.settle() == [5, 6, 7, 15]
}
