// Which screen is shown, and what each key does there.
import extra/term_ui as ui
import extra/tui { Frame }
import ./app { App }
import ./desk { Desk }
import ./screens/morning_page
import ./screens/paint { key_bar, page_columns, page_rows, title_bar }

// This runs again after every key or timer, so the state changes only inside a handler.
pub fn show(edit game: App) {
  ui.with_size((columns, rows) => {
    if columns < page_columns or rows < page_rows {
      ui.text(
        "Call the Surf needs {page_columns} by {page_rows}. Enlarge the window, or press Ctrl-C to quit."
      )
      return
    }

    desk_keys(edit game.desk)
    if ui.is_pressed(:char('q')) { ui.quit() }
    ui.canvas((edit frame) => {
      var page = Frame.new((page_columns, page_rows))
      draw(edit page, game)
      frame.put_frame((columns - page_columns) / 2, (rows - page_rows) / 2, page)
    })
  })
}

fn draw(edit page: Frame, game: App) {
  title_bar(edit page, "Morning", game.season.points())
  morning_page.draw(edit page, game.season.morning(), game.desk)
  key_bar(edit page, [("arrows", "move"), ("0-9", "tens"), ("+ -", "five"), ("q", "quit")])
}

fn desk_keys(edit work: Desk) {
  if ui.is_pressed(:up) { work.move_down(-1) }
  if ui.is_pressed(:down) { work.move_down(1) }
  if ui.is_pressed(:left) or ui.is_pressed(:backspace) { work.move_right(-1) }
  if ui.is_pressed(:right) { work.move_right(1) }
  if ui.is_pressed(:char(' ')) { work.start_next_row() }
  for tens, digit in "0123456789".bytes {
    if ui.is_pressed(:char(Char(digit))) { work.enter(tens * 10) }
  }

  if ui.is_pressed(:char('+')) or ui.is_pressed(:char('=')) { work.nudge(5) }
  if ui.is_pressed(:char('-')) { work.nudge(-5) }
  if ui.is_pressed(:char(']')) { work.nudge(1) }
  if ui.is_pressed(:char('[')) { work.nudge(-1) }
  if ui.is_pressed(:char('a')) { work.set(100) }
  if ui.is_pressed(:char('x')) { work.reset_row() }
}
