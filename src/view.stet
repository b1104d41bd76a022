// One book as it's open on one display: the reader's place, and the lines that it holds.
import ./balance { Habit }
import ./jumps { Jump }
import ./layout { Layout }
import ./protocol { Gap, Notice, Report }
import ./stock { Capacity, Stock }
import ./trail { Trail }

// A line that the reader has asked for, and where on it their finger is, if the display can tell.
// If they asked by a jump, the column is the cell that it found.
data Target { number: Size, column: Size?, jump: Jump? = none }

pub type View {
  pub readonly id: Int,  // Line numbers mean something only within one view.
  pub readonly layout: Layout,
  pub readonly position: Size,
  pub readonly habit: Habit,
  pub readonly trail: Trail,
  pub readonly stock: Stock,
  awaited: Target? = none,
}
  // The line that has the reader's place always has a slot, since a Stock keeps one for `reading`.
  claim @layout.is_in_line(@position, @stock.reading)
  claim if @awaited is some(target) { target.number < @layout.line_count() }

pub fn View.new(
  id: Int,
  take layout: Layout,
  capacity: Capacity,
  position: Size,
  habit: Habit,
  trail: Trail,
) -> View {
  proved require position < layout.book.cells.size

  // The place isn't moved to the start of its line, or it would drift with each change of width.
  claim result.position == position and identical(result.layout, layout)
  claim result.id == id and result.habit == habit and result.stock.capacity == capacity
  claim result.trail == trail
  claim result.awaited is none
  claim every line: Size { not result.stock.is_confirmed(line) }

  stock = Stock(capacity, layout.line_at(position))
  View { id, layout, position, habit, trail, stock }
}

// `arrived` means that the reader is on the line that they asked for.
pub type Outcome = noted | arrived | gap(Gap)

pub fn View.note(edit self, number: Int, report: Report) -> Outcome {
  claim identical(@layout, old @layout) and @stock.capacity == old @stock.capacity
  claim @id == old @id

  // A reader who asks for a line is either on it, or is told why not.
  claim if report is :read(_) {
    if number < 0 {
      result == :gap(:start)
    } else if number >= @layout.line_count() {
      result == :gap(:end)
    } else if (old @stock).is_confirmed(number) {
      result == :arrived
    } else {
      result == :gap(:waiting)
    }
  }

  // The place moves only to a line that the display has confirmed.
  claim if result is :arrived {
    @stock.reading == number and @stock.is_confirmed(@stock.reading)
  } else {
    @position == old @position
  }

  // It moves only to what the reader last asked for, and there to the cell under their finger.
  spec asked = if report is :read(column) { column } else { (old @awaited)?.column }
  claim if result is :arrived {
    (report is :read(_) or (old @awaited)?.number == number)
      and @position == match asked {
        some(column) => @layout.position_at(number, column)
        none => if number == old @stock.reading { old @position } else { @layout.starts[number] }
      }
  }

  // Only a jump's arrival changes the trail.
  spec jump = if report is :read(_) { none } else { (old @awaited)?.jump }
  claim if result is :arrived { @records(old self, jump) } else { @trail == old @trail }

  // A jump arrives just when the display is sure to hold its line, whichever report settles that.
  claim if jump is not none and (old @awaited)?.number == number {
    (result is :arrived) == is_sure(@stock, number, old @stock.reading)
  }

  // A request waits until the reader arrives, or asks for something else.
  claim match (report, result) {
    (:read(column), :gap(:waiting)) => @awaited == Target { number, column }
    (:read(_), _) | (_, :arrived) => @awaited is none
    else => @awaited == old @awaited
  }

  // The right check for the awaited line ends the wait, if that line has a slot. A jump may have to
  // wait for the answer to a recall too.
  claim if (old @awaited)?.number == number and (old @stock).slots.has(number) {
    if report == :got(protocol.check_of(@id, number, @layout.line(number))) {
      result == :arrived or ((old @awaited)?.jump is not none and @stock.is_recalled(number))
    }
  }

  // Only the right check confirms a line.
  claim every line: Size {
    if @stock.is_confirmed(line) and not (old @stock).is_confirmed(line) {
      line == number and report == :got(protocol.check_of(@id, line, @layout.line(line)))
    }
  }

  if not (0 <= number < @layout.line_count()) {
    if report is not :read(_) { return :noted }
    @awaited = none
    return :gap(if number < 0 { :start } else { :end })
  }

  match report {
    :read(column) => return @ask_for(Target { number, column })
    :got(check) => @confirm(number, check)
    :again => @stock.send_again(number)
    :dropped => @stock.note_dropped(number)
    :kept => @stock.note_kept(number)
  }

  if @awaited is some(target) and target.number == number and @can_arrive_at(target) {
    return @arrive_at(target)
  }

  :noted
}

// The display has confirmed this line, and either is on it or hasn't been asked to drop it.
spec fn is_sure(stock: Stock, number: Int, reading: Size) -> Bool {
  Size.of(number) is some(line)
    and stock.is_confirmed(line)
    and (line == reading or not stock.is_recalled(line))
}

// The trail and the balance are as they should be after arriving by this jump, or by a READ.
pub spec fn View.records(self, before: View, jump: Jump?) -> Bool {
  match jump {
    none | some(:skip(_, :paragraph)) => @trail == before.trail
    some(:find(_, _) | :skip(_, :chapter)) => @habit == before.habit
      and @trail.is_after_leaving(before.trail, before.layout.book.place_at(before.position))
    some(:back(steps)) => @habit == before.habit and @trail.is_after_retracing(before.trail, steps)
  }
}

// A jump counts from the reader's place, and not from a line that's being waited for.
pub fn View.destination(self, jump: Jump) -> Size? {
  jumps.destination(@layout.book, @position, @trail, jump)
}

// Asks for the cell that a jump has found, as a READ would.
pub fn View.jump_to(edit self, position: Size, jump: Jump) -> Outcome {
  proved require position < @layout.book.cells.size
  claim identical(@layout, old @layout) and @stock.capacity == old @stock.capacity
  claim @id == old @id

  // It arrives now if the display is sure to hold the line. Otherwise that very cell is waited for.
  spec number = (old @layout).line_at(position)
  claim if is_sure(old @stock, number, old @stock.reading) {
    result == :arrived and @position == position and @records(old self, jump) and @awaited is none
  } else {
    result == :gap(:waiting)
      and @position == old @position
      and @trail == old @trail
      and @habit == old @habit
      and @awaited is some(Target { number: line, column: some(column), jump: awaited_jump })
      and line == number
      and awaited_jump == jump
      and @layout.position_at(number, column) == position
  }

  // Asking for a line doesn't confirm it.
  claim every line: Size { @stock.is_confirmed(line) == (old @stock).is_confirmed(line) }

  @ask_for(Target { number: @layout.line_at(position), column: @layout.column_of(position), jump })
}

pub fn View.stop_waiting(edit self) { @awaited = none }

fn View.ask_for(edit self, target: Target) -> Outcome {
  proved require target.number < @layout.line_count()

  if @can_arrive_at(target) { return @arrive_at(target) }

  // It may have been sent, but too damaged for the display to ask for it by its number.
  if not @stock.is_confirmed(target.number) { @stock.send_again(target.number) }
  @awaited = target
  :gap(:waiting)
}

fn View.confirm(edit self, number: Size, check: u32) {
  proved require number < @layout.line_count()

  if check == protocol.check_of(@id, number, @layout.line(number)) {
    @stock.confirm(number)
  } else {
    @stock.send_again(number)
  }
}

// A display that sends READ has moved, and so keeps that line if it's recalled. But it learns where
// a jump goes only after it has answered any recall, so that answer has to be waited for.
fn View.can_arrive_at(self, target: Target) -> Bool {
  may_be_dropped = target.jump is not none
    and target.number != @stock.reading
    and @stock.is_recalled(target.number)
  @stock.is_confirmed(target.number) and not may_be_dropped
}

fn View.arrive_at(edit self, target: Target) -> Outcome {
  proved require target.number < @layout.line_count() and @stock.is_confirmed(target.number)

  position = if target.column is some(column) {
    @layout.position_at(target.number, column)
  } else if target.number == @stock.reading {
    @position
  } else {
    @layout.starts[target.number]
  }

  // A move that the trail records isn't rereading, even if it goes back.
  match target.jump {
    none | some(:skip(_, :paragraph)) => @habit.note_move(@stock.reading, target.number)
    some(:find(_, _) | :skip(_, :chapter)) => @trail.add(@layout.book.place_at(@position))
    some(:back(steps)) => @trail.retrace(steps)
  }

  @stock.move_to(target.number)
  @position = position
  @awaited = none
  :arrived
}

// The line that has the latest cell of the trail, where BACK would go.
fn View.return_line(self) -> Size? { @layout.line_at(try @destination(:back(1))) }

// Returns what to tell the display, to bring its lines closer to the plan.
pub fn View.restock(edit self) -> List<Notice> {
  claim @position == old @position and identical(@layout, old @layout)
  claim @id == old @id and @habit == old @habit and @awaited == old @awaited
  claim @stock.capacity == old @stock.capacity and @trail == old @trail

  // Sending a line doesn't confirm it.
  claim every line: Size { @stock.is_confirmed(line) == (old @stock).is_confirmed(line) }

  // The display is never asked to drop the line that has the reader's place.
  claim every notice in result {
    if notice is :drop(number) { not @layout.is_in_line(@position, number) }
  }

  // Each line that's sent has a slot, and is the book's line of that number.
  claim every notice in result {
    if notice is :line(number, line) {
      @stock.slots.has(number) and number < @layout.line_count() and line == @layout.line(number)
    }
  }

  // On four slots or more, the line that BACK goes to isn't recalled, and has been sent once each
  // recall is answered.
  claim if @stock.capacity >= 4 and @destination(:back(1)) is some(left) {
    not result.has(:drop(@layout.line_at(left)))
      and if @stock.has_no_recalls() { @stock.is_sent(@layout.line_at(left)) }
  }

  // Keeping it never crowds out a line that the reader is waiting for.
  claim if @awaited is some(target) {
    not result.has(:drop(target.number))
      and if @stock.has_no_recalls() { @stock.is_sent(target.number) }
  }

  // Nor does it crowd out the next line, or on three slots or more, the one before.
  claim every number in 0..@layout.line_count() {
    is_near =
      number == @stock.reading + 1 or (number == @stock.reading - 1 and @stock.capacity >= 3)
    if is_near and @awaited is none {
      not result.has(:drop(number)) and if @stock.has_no_recalls() { @stock.is_sent(number) }
    }
  }

  focus = @awaited?.number else @stock.reading
  plan = balance.plan(
    @stock.reading,
    focus,
    @layout.line_count(),
    @stock.capacity,
    @habit,
    @return_line(),
  )
  var notices = @stock.recall_all_but(plan).map(number => Notice.drop(number))
  for number in @stock.fill(plan) { notices.push(:line(number, @layout.line(number))) }

  // With nothing recalled, each slot has a line of the plan. So a full display has all of them.
  prove if @stock.has_no_recalls() {
    every number in plan { @stock.slots.has(number) }
  } by {
    pigeonhole(@stock.slots.keys(), number => number, plan)
  }

  notices
}
