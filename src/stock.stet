// The server's record of the lines that a display holds, or will hold once they arrive.
//
// The reader moves among those lines without waiting for the server, so they may reach a line just
// as the server decides to discard it. So the server only *recalls* a line, which is the protocol's
// DROP. The display answers whether it dropped the line, and the slot stays taken until then.
must only panic explicitly

// How many lines a display has room for, which the protocol calls its slots. It needs one for the
// line being read, and another to fetch the next.
pub type Capacity = Int where 2 <= it <= 1_000

pub type Delivery = due | sent | confirmed
pub data Slot { delivery: Delivery = :due, is_recalled: Bool = false }

pub type Stock {
  pub readonly capacity: Capacity,
  pub readonly reading: Size,
  pub readonly slots: Map<Size, Slot>,  // by line number
}
  claim @slots.size <= @capacity
  claim @slots.has(@reading)

pub fn Stock.new(capacity: Capacity, reading: Size) -> Stock {
  var slots = Map<Size, Slot>()
  slots[reading] = Slot {}
  Stock { capacity, reading, slots }
}

pub fn Stock.is_confirmed(self, number: Size) -> Bool {
  @slots.get(number) is some(slot) and slot.delivery is :confirmed
}

pub fn Stock.is_recalled(self, number: Size) -> Bool {
  @slots.get(number) is some(slot) and slot.is_recalled
}

// The display has answered each recall.
pub spec fn Stock.has_no_recalls(self) -> Bool {
  every _, slot in @slots { not slot.is_recalled }
}

pub spec fn Stock.is_sent(self, number: Size) -> Bool {
  @slots.get(number) is some(slot) and slot.delivery is not :due
}

pub fn Stock.move_to(edit self, number: Size) {
  proved require @is_confirmed(number)

  @reading = number
}

// ## What the display reports

pub fn Stock.confirm(edit self, number: Size) {
  if edit @slots.get(number) is some(slot) { slot.delivery = :confirmed }
}

pub fn Stock.send_again(edit self, number: Size) {
  if edit @slots.get(number) is some(slot) { slot.delivery = :due }
}

pub fn Stock.note_kept(edit self, number: Size) {
  if edit @slots.get(number) is some(slot) { slot.is_recalled = false }
}

// A display that drops the line being read is at fault, and gets it back.
pub fn Stock.note_dropped(edit self, number: Size) {
  if not (@slots.get(number) is some(slot) and slot.is_recalled) { return }
  if number == @reading { @slots[number] = Slot {} } else { @slots.swap_remove(number) }
}

// ## What the server asks

// Returns the lines to recall, which are those that aren't in the plan and haven't been recalled.
pub fn Stock.recall_all_but(edit self, plan: [Size]) -> List<Size> {
  claim not result.has(@reading)
  claim every number in result { not plan.has(number) }
  claim every number, slot in @slots { number == @reading or plan.has(number) or slot.is_recalled }
  claim every line: Size { @is_confirmed(line) == (old self).is_confirmed(line) }

  planned = Set.of(plan)
  numbers = @slots.keys().filter(number => {
    number != @reading and not planned.has(number) and @slots.get(number)?.is_recalled == false
  })

  for at, number in numbers {
    invariant every done in numbers[..at] { @is_recalled(done) }
    invariant every line: Size { @slots.has(line) == (old @slots).has(line) }
    invariant every line: Size { @is_recalled(line) or not (old self).is_recalled(line) }

    if edit @slots.get(number) is some(slot) { slot.is_recalled = true }
  }

  numbers
}

// Gives the free slots to the first lines of the plan that lack one, and returns the lines to send.
pub fn Stock.fill(edit self, plan: [Size]) -> List<Size> {
  claim every number in result { @slots.has(number) and plan.has(number) }
  claim every line: Size { @is_confirmed(line) == (old self).is_confirmed(line) }

  // Lines are only added, and only from the plan, until it's all there or the display is full.
  claim every line: Size { @is_recalled(line) == (old self).is_recalled(line) }
  claim every number, _ in @slots { (old @slots).has(number) or plan.has(number) }
  claim @slots.size == @capacity or every number in plan { @slots.has(number) }

  // None of the plan's lines is left unsent, unless it's being recalled.
  claim every number in plan {
    @slots.get(number) != Slot { delivery: :due, is_recalled: false }
  }

  var numbers = List<Size>()
  for number in plan {
    if not @slots.has(number) and @slots.size < @capacity { @slots[number] = Slot {} }

    // A copy that was sent after a recall would arrive once the display had given up the slot.
    if @slots.get(number) == Slot { delivery: :due, is_recalled: false } {
      @slots[number] = Slot { delivery: :sent }
      numbers.push(number)
    }
  }

  numbers
}
