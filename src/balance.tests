import sim

fn habit_after(lines: [Size]) -> Habit {
  var habit = Habit {}
  for at in 1..lines.size { habit.note_move(lines[at - 1], lines[at]) }
  habit
}

fn around(line: Size, habit: Habit) -> List<Size> { plan(line, line, 100, 7, habit) }

test "a reader who never goes back has one line behind them, and the nearest lines come first" {
  expect around(50, Habit {}) == [50, 51, 49, 52, 53, 54, 55]
}

test "the balance follows the reader's latest moves" {
  rereading = List<Size>.filled_by(17, at => at % 2)
  expect around(50, habit_after(rereading)).sorted() == [47, 48, 49, 50, 51, 52, 53]

  backward = List<Size>.filled_by(17, at => 20 - at)
  expect around(50, habit_after(backward)).sorted() == [45, 46, 47, 48, 49, 50, 51]

  forward = List<Size>.filled_by(16, at => 5 + at)
  expect around(50, habit_after(backward + forward)) == around(50, Habit {})
}

expect habit_after([3, 3, 3]) == Habit {}

test "no slot is wasted at either end of the book" {
  expect around(0, Habit {}) == [0, 1, 2, 3, 4, 5, 6]
  expect around(99, Habit {}) == [99, 98, 97, 96, 95, 94, 93]
  expect plan(1, 1, 3, 7, Habit {}) == [1, 2, 0]
}

test "the line being read keeps its slot while the reader waits for a distant one" {
  expect plan(5, 80, 100, 4, Habit {}) == [80, 5, 81, 79]
  expect plan(5, 99, 100, 2, Habit {}) == [99, 5]
}

test "the return line comes last, and takes one slot from the lines around the reader" {
  expect plan(50, 50, 100, 4, Habit {}, return_line: 9) == [50, 51, 49, 9]
  expect plan(5, 80, 100, 4, Habit {}, return_line: 9) == [80, 5, 81, 9]
}

test "the return line changes nothing if it's one of the lines around the reader" {
  expect plan(50, 50, 100, 4, Habit {}, return_line: each(49..=52)) == [50, 51, 49, 52]
}

test "a plan for two or three slots has no return line" {
  expect plan(50, 50, 100, 3, Habit {}, return_line: 9) == [50, 51, 49]
  expect plan(5, 80, 100, 3, Habit {}, return_line: 9) == [80, 5, 81]
  expect plan(50, 50, 100, 2, Habit {}, return_line: 9) == [50, 51]
  expect plan(50, 9, 100, 2, Habit {}, return_line: 9) == [9, 50]
  expect plan(50, 51, 100, 2, Habit {}, return_line: 9) == [51, 50]
}

type Few = Int where 0 <= it <= 12

test "a plan fills the display, and has no line twice" (a: Few, b: Few, more: Few, habit: Habit) {
  line_count = max(a, b) + 1 + more
  capacity = Capacity(2 + Sim.below(10))
  for return_line in [none] + List<Size?>.filled_by(line_count, line => line) {
    numbers = plan(a, b, line_count, capacity, habit, return_line)
    expect numbers.size == min(capacity, line_count)
    expect Set.of(numbers).size == numbers.size
  }
}
