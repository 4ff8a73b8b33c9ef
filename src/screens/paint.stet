// The colours and small drawings that the screens share.
import system { FsError }
import extra/tui { Color, Frame, Style }
import ../chances { Chances }
import ../score { Points }
import ../surf { Surf }

pub const page_columns = 80
pub const page_rows = 24

pub const plain = Style {}
pub const bold = Style { bold: true }
pub const faint = Style { dim: true }
pub const accent = Style { color: :numbered(38) }
const banner = Style { color: :numbered(231), background: :numbered(24) }
const alarm = Style { color: :numbered(231), background: :numbered(124), bold: true }

table surf_color(size: Surf) -> Color {
  :flat  => :numbered(245)
  :small => :numbered(39)
  :good  => :numbered(41)
  :wild  => :numbered(203)
}

// These tell the sizes apart on a terminal without colour.
table surf_shade(size: Surf) -> Str {
  :flat  => "░"
  :small => "▒"
  :good  => "▓"
  :wild  => "█"
}

pub fn surf_style(size: Surf) -> Style { Style { color: surf_color(size) } }

pub fn title_bar(edit page: Frame, heading: Str, points: Points) {
  page.put(0, 0, " CALL THE SURF".pad_end(page_columns), Style { ..banner, bold: true })
  centered(edit page, page_columns / 2, 0, heading, banner)
  right_aligned(edit page, page_columns - 1, 0, "Score {signed(points)}", banner)
}

pub fn save_failure_bar(edit page: Frame, reason: FsError) {
  message = if reason is :changed {
    "Your career has changed on disk. Quit and start again."
  } else {
    "Couldn't save your career: {reason}. Try again."
  }

  page.put(0, 1, " {message}".pad_end(page_columns), alarm)
}

// Each hint is a key and what it does.
pub fn key_bar(edit page: Frame, hints: [(Str, Str)]) {
  page.put(0, page_rows - 1, " ".repeat(page_columns), banner)
  page.put(0, page_rows - 1, " ", banner)
  for (key, action) in hints {
    page.append(key, Style { ..banner, color: :numbered(222), bold: true })
    page.append(" {action}  ", banner)
  }
}

pub fn rule(edit page: Frame, row: Int, title: Str) {
  page.put(0, row, "─".repeat(page_columns), faint)
  page.put(1, row, " {title} ", bold)
}

pub fn chances_bar(edit page: Frame, column: Int, row: Int, width: Size, chances: Chances) {
  var total = 0, drawn = 0
  for size in Surf.all {
    total += chances.percent(size)
    end = (total * width + 50) / 100
    page.put(column + drawn, row, surf_shade(size).repeat(end - drawn), surf_style(size))
    drawn = end
  }
}

pub fn centered(edit page: Frame, middle: Int, row: Int, text: Str, style: Style) {
  page.put(middle - text.char_count() / 2, row, text, style)
}

pub fn right_aligned(edit page: Frame, end: Int, row: Int, text: Str, style: Style) {
  page.put(end - text.char_count(), row, text, style)
}

pub fn signed(points: Points) -> Text {
  digits = points.text().without_trailing_zeros()
  if points > 0 { "+{digits}" } else { digits }
}
