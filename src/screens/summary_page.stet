// The season's score and rank, and how often the published chances came true.
import extra/tui { Frame, Style }
import ../bands { Band, bands_of }
import ../calls { Mark }
import ../coast { Beach }
import ../ranks { rank }
import ../reveals { Reveal }
import ./marks { mark_label, mark_style, mark_symbol }
import ./paint { accent, bold, faint, plain, rule, signed }

pub fn draw(edit page: Frame, finished: Reveal) {
  page.put(2, 2, "The locals call you a ", plain)
  page.append(rank(finished.points, finished.best_points).title, Style { ..accent, bold: true })
  page.put(2, 4, "You scored {signed(finished.points)}.", bold)
  page.put(2, 5, "The true odds would have scored {signed(finished.best_points)}.", plain)
  page.put(2, 6, "To replay this season, pass --seed {finished.seed}", faint)

  for at, mark in Mark.all {
    count = Beach.all.sum(beach => finished.calls_at(beach).count(call => call.mark() == mark))
    page.put(52, 2 + at, "{count}".pad_start(3), bold)
    page.append(" {mark_symbol(mark)} {mark_label(mark)}", mark_style(mark))
  }

  rule(edit page, 8, "How often your chances came true, at the beaches that were visited")
  for at, band in bands_of(finished.visited_calls()) { draw_band(edit page, 10 + 2 * at, band) }
  page.put(
    2,
    21,
    "If high chances came true more often than you said, be bolder. If less, hedge.",
    faint,
  )
}

fn draw_band(edit page: Frame, row: Int, band: Band) {
  page.put(2, row, "{band.low}-{band.high}%", bold)
  if band.count == 0 {
    return page.put(14, row, "not said at a visited beach", faint)
  }

  page.put(2, row + 1, band.count.with_noun("time", "times"), faint)
  draw_percent(edit page, row, "you said", band.said / band.count, "▒")
  draw_percent(edit page, row + 1, "came true", band.came_true * 100 / band.count, "█")
}

fn draw_percent(edit page: Frame, row: Int, label: Str, percent: Size, shade: Str) {
  page.put(14, row, label.pad_end(10) + "{percent}% ".pad_start(5), plain)
  page.append(shade.repeat(percent / 2), accent)
}
