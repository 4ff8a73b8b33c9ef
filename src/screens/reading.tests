// Reads a page as a player would, for the pages' tests.
import extra/tui { Color, Frame }
import ../coast { Beach }

pub const changed_message = "Your career has changed on disk. Quit and start again."

pub fn drawn(draw: fn(edit Frame)) -> Frame {
  var page = Frame.new((80, 24))
  draw(edit page)
  page
}

// Returns exactly `width` characters of one row.
pub fn cells(page: Frame, row: Size, left: Size = 0, width: Size = 80) -> List<Char> {
  text = page.text()
  copy (text.lines().get(row) else "").pad_end(80).char_list()[left..left + width]
}

// The same as text, with single spaces between its words.
pub fn words_at(page: Frame, row: Size, left: Size = 0, width: Size = 80) -> Text {
  single_spaced(cells(page, row, left, width).map(cell => "{cell}").join(""))
}

pub fn single_spaced(text: Str) -> Text { text.words().list().join(" ") }

// Returns the colour of each piece of a row that has this text, from left to right.
pub fn colors_of(page: Frame, row: Size, text: Str) -> List<Color> {
  page.runs()[row].filter(run => run.text.contains(text)).map(run => run.style.color)
}

// Returns the first line that has this text, with single spaces between its words.
pub fn line_with(screen: Str, text: Str) -> Text {
  line =
    screen.lines().first_where(each => each.contains(text)) else panic("no {text} in\n{screen}")
  single_spaced(line)
}

// Reads a beach's chances and who'll go there from the morning's table, as in "0/60/40/0 Shaz".
pub fn table_row(page: Frame, beach: Beach) -> Text {
  row = 9 + Int(beach)
  chances = words_at(page, row, 16, 31).replace("% ", "/").trim_suffix("%")
  "{chances} {words_at(page, row, 68, 12)}"
}

// Reads how many calls were sound, timid and overconfident from the summary.
pub fn mark_counts(summary: Frame) -> List<Text> {
  [2, 3, 4].map(row => words_at(summary, row, 52, 3))
}
