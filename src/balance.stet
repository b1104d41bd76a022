// Chooses the lines that a display should hold. A reader who often goes back gets more behind them.
import ./stock { Capacity }

const moves_remembered = 16

// The line being read, the next and the one before all come ahead of a return line.
const fewest_slots_for_a_return_line = 4

// Whether each of the reader's latest moves went back, oldest first.
pub data Habit { went_back: List<Bool> = [] } where went_back.size <= moves_remembered

pub fn Habit.note_move(edit self, from: Size, to: Size) {
  if to == from { return }
  @went_back = @went_back.last_items(moves_remembered - 1) + [to < from]
}

pub fn Habit.rereads(self) -> Size { @went_back.count(is_back => is_back) }

// How many of the slots are for lines behind the reader. One is for their line, and the rest are
// for lines ahead.
fn slots_behind(capacity: Capacity, habit: Habit) -> Size {
  // Whatever the habit, there's a line ahead, and one behind if there's room for both.
  claim result <= capacity - 2
  claim if capacity >= 3 { result >= 1 }

  // Within those limits, the lines behind get at least the share of the spare slots that going back
  // has of the moves, and not a whole slot more.
  spec share = (capacity - 1) * habit.rereads()
  claim result == capacity - 2 or result * 16 >= share
  claim result <= 1 or (result - 1) * 16 < share

  if capacity == 2 { return 0 }
  ((capacity - 1) * habit.rereads()).ceil_div(moves_remembered).clamp(1, capacity - 2)
}

pub proof fn rereading_never_leaves_less_behind(capacity: Capacity, seldom: Habit, often: Habit) {
  require seldom.rereads() <= often.rereads()
  claim slots_behind(capacity, seldom) <= slots_behind(capacity, often)
}

// Returns the lines to hold, with the most urgent first. They surround `focus`, which is the line
// being read unless the reader is waiting for another. The return line takes a slot from them, if
// there's one to spare and it isn't one of them already.
pub fn plan(
  reading: Size,
  focus: Size,
  line_count: Size,
  capacity: Capacity,
  habit: Habit,
  return_line: Size? = none,
) -> List<Size> {
  proved require reading < line_count and focus < line_count
  proved require if return_line is some(line) { line < line_count }
  claim result.has(reading) and result.has(focus)
  claim result.size <= capacity
  claim every number in result { number < line_count }
  claim if capacity >= 4 and return_line is some(line) { result.has(line) }

  // Whatever else is kept, a reader who isn't waiting has their next line, and the one before if
  // there are three slots.
  claim if focus == reading and reading + 1 < line_count { result.has(reading + 1) }
  claim if focus == reading and reading > 0 and capacity >= 3 { result.has(reading - 1) }

  nearby = lines_around(reading, focus, line_count, capacity, habit)
  kept = return_line else return nearby
  if capacity < fewest_slots_for_a_return_line or nearby.has(kept) { return nearby }
  lines_around(reading, focus, line_count, capacity - 1, habit) + [kept]
}

fn lines_around(
  reading: Size,
  focus: Size,
  line_count: Size,
  capacity: Capacity,
  habit: Habit,
) -> List<Size> {
  proved require reading < line_count and focus < line_count
  claim result.has(reading) and result.has(focus)
  claim result.size <= capacity
  claim every number in result { number < line_count }
  claim if focus == reading and reading + 1 < line_count { result.has(reading + 1) }
  claim if focus == reading and reading > 0 and capacity >= 3 { result.has(reading - 1) }

  // Near either end of the book, the slots that one side can't use go to the other.
  first = max(min(focus - slots_behind(capacity, habit), line_count - capacity), 0)
  end = min(first + capacity, line_count)

  var numbers: List<Size> = [focus]
  numbers.push_unique(reading)
  for distance in 1..capacity {
    invariant if focus == reading and distance > 1 {
      (reading + 1 == line_count or numbers.has(reading + 1))
        and (reading == 0 or capacity == 2 or numbers.has(reading - 1))
    }

    for number in [focus + distance, focus - distance] {
      if first <= number < end and number != reading and numbers.size < capacity {
        numbers.push(number)
      }
    }
  }

  numbers
}
