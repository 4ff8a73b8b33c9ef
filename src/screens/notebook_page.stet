// One beach's past reports, either summed up below the morning's table or listed in full.
import extra/tui { Frame, Style }
import ../coast { Beach }
import ../notebook { Entry, average_gain, by_likeness }
import ../season { day_count }
import ../surf { metres, size_of }
import ../weather { Conditions, Direction, Morning, Tide, Wind }
import ./paint { accent, bold, faint, plain, rule, surf_style }

const summary_row = 16
const similar_days = 5

const legend = """
  ×1.5 means that the waves were one and a half times the height of the swell.
  In the morning's •SE ×1.5(4), the (4) is how many reports were averaged.
  A dot marks today's tide and wind, and each swell direction that a buoy reads.
  """

pub fn draw_summary(edit page: Frame, beach: Beach, entries: [Entry], morning: Morning) {
  rule(edit page, summary_row, "{beach.title}: {entries.size.with_noun("report", "reports")}")
  if entries.is_empty() {
    page.put(
      2,
      summary_row + 2,
      "Nobody has been here yet. To learn its habits, give it a chance that would",
      plain,
    )
    page.put(2, summary_row + 3, "persuade one of the surfers.", plain)
    return
  }

  page.put(
    2,
    summary_row + 1,
    "by swell      by tide       by wind       days most like today",
    faint,
  )
  for at, direction in Direction.all {
    is_today = morning.readings.any(swell => swell.direction == direction)
    matching = entries.filter(entry => entry.conditions.swell.direction == direction)
    draw_average(edit page, 2, at, direction.label, is_today, matching)
  }

  for at, tide in Tide.all {
    matching = entries.filter(entry => entry.conditions.tide == tide)
    draw_average(edit page, 16, at, tide.name, tide == morning.tide, matching)
  }

  for at, wind in Wind.all {
    matching = entries.filter(entry => entry.conditions.wind == wind)
    draw_average(edit page, 30, at, wind.label, wind == morning.wind, matching)
  }

  similar = by_likeness(entries, morning.if_right(:shelf))
  for at, entry in similar.first_items(similar_days) {
    draw_entry(edit page, 44, summary_row + 2 + at, entry)
  }
}

pub fn draw_list(edit page: Frame, beach: Beach, entries: [Entry]) {
  rule(edit page, 2, "{beach.title}: {entries.size.with_noun("report", "reports")}")
  per_column = day_count.ceil_div(2)
  for at, entry in entries {
    column = 1 + 40 * (at / per_column)
    row = 5 + at % per_column
    page.put(column, 4, "day swell   tide wind     waves", faint)
    page.put(column, row, "{entry.day}".pad_start(3), faint)
    draw_entry(edit page, column + 4, row, entry)
  }

  for at, line in legend.lines() { page.put(2, 20 + at, line, faint) }
}

fn draw_average(
  edit page: Frame,
  column: Int,
  line: Int,
  label: Str,
  is_today: Bool,
  entries: [Entry],
) {
  style = if is_today { Style { ..accent, bold: true } } else { plain }
  page.put(column - 1, summary_row + 2 + line, if is_today { "•" } else { " " }, style)
  page.append(label.pad_end(5), style)
  gain = average_gain(entries) else return page.append("?", style)
  page.append("×{gain.to_fixed(1)}", style)
  page.append("({entries.size})", faint)
}

fn draw_entry(edit page: Frame, column: Int, row: Int, entry: Entry) {
  Conditions { swell, tide, wind } = entry.conditions
  size = size_of(entry.waves)
  page.put(column, row, "{metres(swell.height)} {swell.direction.label.pad_end(3)}", plain)
  page.append("{tide.name.pad_end(5)}{wind.label}  ", plain)
  page.append("×{entry.gain().to_fixed(1)} ", bold)
  page.append("{metres(entry.waves)} {size.name}", surf_style(size))
}
