import ./helpers { Cuts, cut_forecast, row }

test "any table can be entered cell by cell, and then another over it" (tables: [[Cuts; 6]; 2]) {
  var desk = Desk.new()
  for cuts in tables {
    wanted = cut_forecast(cuts)
    for chances in wanted.rows {
      for size in Surf.all { desk.enter(chances.percent(size)) }
    }

    expect desk.draft == wanted and desk.beach == :drongo and desk.size == :flat
  }
}

test "when a row is typed again, its older numbers give way" {
  var desk = Desk.new()
  for percent in [10, 10, 80] { desk.enter(percent) }
  desk.move_right(-3)
  for percent in [60, 30] { desk.enter(percent) }
  expect desk.draft.at(:drongo) == row(60, 30, 10, 0)
}

test "what was typed holds nothing in another row, or once the row is evened out" {
  var desk = Desk.new()
  desk.enter(40)
  if each(false, true) { desk.reset_row() } else { desk.move_down(1) }
  desk.enter(70)
  expect desk.draft.at(desk.beach) == row(10, 70, 10, 10)
}

// Sets a chance, or evens out the row if there's none.
fn Desk.edit_at(edit self, beach: Beach, size: Surf, percent: Percent?) {
  if beach != @beach { @move_down(Int(beach) - Int(@beach)) }
  @move_right(Int(size) - Int(@size))
  if percent is some(chance) { @set(chance) } else { @reset_row() }
}

test "a beach's chances depend only on its own edits, whatever is done between them" (
  edits: List<(Beach, Surf, Percent?)>,
) {
  var together = Desk.new(), apart = Beach.all.map(_ => Desk.new())
  for (beach, size, percent) in edits {
    together.edit_at(beach, size, percent)
    apart[Int(beach)].edit_at(beach, size, percent)
    for at, desk in apart { expect together.draft.rows[at] == desk.draft.rows[at] }
  }
}

test "a nudge stops at 0 and at 100" {
  var desk = Desk.new()
  for _ in 0..30 { desk.nudge(5) }
  expect desk.draft.at(:drongo) == row(100, 0, 0, 0)
  for _ in 0..30 { desk.nudge(-5) }
  expect desk.draft.at(:drongo) == row(0, 34, 33, 33)
  desk.reset_row()
  expect desk.draft == Forecast.even()
}

test "the cursor wraps around the table" {
  var desk = Desk.new()
  desk.move_down(-1)
  desk.move_right(-1)
  expect desk.beach == :lost_thong and desk.size == :wild
}
