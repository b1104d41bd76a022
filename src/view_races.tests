// Races one View, with no server around it, against a display that only holds lines and reads them.
// The link delays and damages lines, and the reader doesn't wait, so their moves cross its
// messages.
import crc
import ./balance { Habit }
import ./layout
import ./protocol
import ./samples { book_of, every_sequence }
import ./trail { Trail }
import ./view { View }

data HeldLine { from: Text, to: Text }

type Link {
  server: View,
  to_display: Deque<Text> = Deque(),
  to_server: Deque<Text> = Deque(),
  held: Map<Int, HeldLine> = Map(),
  current: Int = 0,
  wanted: Int = 0,  // It isn't `current` while the reader is feeling a gap.
}

fn Link.new(slots: Int) -> Link {
  wrapped = layout.wrap(Frozen.of(book_of(samples.mixed)), 7)
  var link = Link { server: View(1, wrapped, slots, 0, Habit {}, Trail {}) }
  link.restock()
  link
}

fn Link.restock(edit self) {
  for notice in @server.restock() { @to_display.push_back(protocol.notice_text(1, 7, notice)) }
}

fn Link.run_server(edit self) {
  message = @to_server.pop_front() else return
  some(:in_view(1, :report(number, report))) = protocol.parse(message) else panic("not a report")
  _ = @server.note(number, report)
  @restock()
}

fn Link.go_to(edit self, number: Int) {
  @wanted = number
  if @held.has(number) { @current = number }
  @to_server.push_back("READ 1 {number}")
}

fn Link.run_display(edit self, is_damaged: Bool = false) {
  sent = @to_display.pop_front() else return
  message = if is_damaged { sent.replace(".", ",") } else { sent }
  words = message.words().list()
  number = words[2].to_int() else panic("not a number")
  match words {
    ["LINE", _, _, from, to, _, _, check] => {
      if crc.crc32(0, message.cut_last(' ').0).hex(8) != check {
        if not @held.has(number) { @to_server.push_back("AGAIN 1 {number}") }
        return
      }

      @held[number] = HeldLine { from, to }
      @to_server.push_back("GOT 1 {number} {check}")
      if number == @wanted { @current = number }
    }
    ["DROP", _, _] => if number == @current {
      @to_server.push_back("KEPT 1 {number}")
    } else {
      @held.swap_remove(number)
      @to_server.push_back("DROPPED 1 {number}")
    }
    else => panic("not a notice")
  }

  expect @held.size <= @server.stock.capacity
}

fn Link.settle(edit self) {
  for _ in 0..10_000 {
    @run_display()
    @run_server()
    if @to_display.is_empty() and @to_server.is_empty() { return }
  }

  panic("the two sides never stop talking")
}

// Once nothing is on its way, the two sides agree, and the display is full of lines that join up.
fn Link.check_at_rest(self) {
  count = @server.layout.line_count()
  if 0 <= @wanted < count { expect @current == @wanted }
  expect @server.stock.reading == @current and @held.has(@current)

  numbers = @held.keys().sorted()
  expect numbers.size == min(@server.stock.capacity, count)
  expect numbers == @server.stock.slots.keys().map(number => Int(number)).sorted()
  for at in 1..numbers.size {
    expect numbers[at] == numbers[at - 1] + 1
    expect @held.get(numbers[at])?.from == @held.get(numbers[at - 1])?.to
  }
}

type Slots = Int where 2 <= it <= 6
type LineNumber = Int where -1 <= it <= 14

type Step =
  | forward
  | back
  | read(LineNumber)
  | server_runs
  | display_runs
  | line_is_damaged
  | all_is_quiet

fn Link.step(edit self, step: Step) {
  match step {
    :forward => @go_to(@wanted + 1)
    :back => @go_to(@wanted - 1)
    :read(number) => @go_to(number)
    :server_runs => @run_server()
    :display_runs => @run_display()
    :line_is_damaged => @run_display(is_damaged: true)
    :all_is_quiet => {
      @settle()
      @check_at_rest()
    }
  }
}

test "in any order of events, the display ends up stocked around the reader" (
  slots: Slots,
  steps: List<Step>,
) {
  var link = Link(slots)
  for step in steps { link.step(step) }
  link.step(:all_is_quiet)
}

test "the display ends up stocked around the reader in every short race with a recall" {
  set_time_limit(120s)
  steps: List<Step> = [:forward, :back, :server_runs, :display_runs, :line_is_damaged]
  var ready = Link(each(2, 3))
  for step in [Step.read(5), :all_is_quiet, :forward, :server_runs] { ready.step(step) }
  for race in every_sequence(steps, 5) {
    var link = copy ready
    for step in race { link.step(step) }
    link.step(:all_is_quiet)
  }
}
