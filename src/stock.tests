// The reader is on line 5, and the display has confirmed lines 4 to 6.
fn full_stock() -> Stock {
  var stock = Stock(3, 5)
  expect stock.fill([5, 6, 4, 7]) == [5, 6, 4]
  for number in 4..=6 { stock.confirm(number) }
  stock
}

test "a slot is used again only once the display has dropped its line" {
  var stock = full_stock()
  stock.move_to(6)
  expect stock.recall_all_but([6, 7, 5]) == [4]
  expect stock.recall_all_but([6, 7, 5]) == []
  expect stock.fill([6, 7, 5]) == []

  stock.note_dropped(4)
  expect stock.fill([6, 7, 5]) == [7]
  expect not stock.is_confirmed(7)
}

test "a reader may reach a line that's being recalled, and it stays" {
  var stock = full_stock()
  expect stock.recall_all_but([5, 6, 7]) == [4]
  stock.move_to(4)
  stock.note_kept(4)
  expect stock.recall_all_but([]) == [5, 6]
  expect stock.is_confirmed(4)
}

test "a display that drops the line being read gets it again" {
  var stock = full_stock()
  expect stock.recall_all_but([5, 6]) == [4]
  stock.move_to(4)
  stock.note_dropped(4)
  expect stock.fill([4, 3]) == [4]
}

test "a line is sent again on request, but not while it's being recalled" {
  var stock = full_stock()
  expect stock.recall_all_but([5, 6]) == [4]
  for number in [4, 6] { stock.send_again(number) }
  expect stock.fill([5, 6, 4]) == [6]

  stock.note_dropped(4)
  expect stock.fill([5, 6, 4]) == [4]
}

test "reports that nobody asked for change nothing" {
  var stock = full_stock()
  stock.confirm(9)
  stock.send_again(9)
  stock.note_kept(9)
  stock.note_dropped(6)
  expect stock == full_stock()
}
