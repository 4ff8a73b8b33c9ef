import ./record { outcomes_with }

pub fn logbook_with(take outcomes: List<Outcome>) -> Logbook {
  Logbook { career: Frozen.of(Career.new(0)), outcomes: Frozen.of(outcomes) }
}

test "the picked row stops at either end" {
  var book = logbook_with(outcomes_with([(0, 1), (0, 1), (0, 1)])), rows = List<Size>()
  for step in [-1, 1, 1, 1, -1] {
    book.move_down(step)
    rows.push(book.row)
  }

  expect rows == [0, 1, 2, 2, 1]
}
