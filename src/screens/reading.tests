// Reads a page as a player would, for the pages' tests.
import extra/tui { Frame }

pub fn drawn(draw: fn(edit Frame)) -> Frame {
  var page = Frame.new((80, 24))
  draw(edit page)
  page
}

// Returns exactly `width` characters of one row.
pub fn cells(page: Frame, row: Size, left: Size = 0, width: Size = 80) -> List<Char> {
  text = page.text()
  copy (text.lines().get(row) else "").pad_end(80).char_list()[left..left + width]
}

// The same as text, with single spaces between its words.
pub fn words_at(page: Frame, row: Size, left: Size = 0, width: Size = 80) -> Text {
  cells(page, row, left, width).map(cell => "{cell}").join("").words().list().join(" ")
}
