// A mark for every beach on every day, and a closer look at one of them.
import extra/tui { Frame, Style }
import ../calls { Mark }
import ../chances { Chances }
import ../coast { Beach }
import ../reveals { Reveal }
import ../season { day_count }
import ../surf { Surf, metres, size_of }
import ../verdicts { verdict }
import ./marks { mark_label, mark_style, mark_symbol, verdict_label, verdict_style }
import ./paint { bold, chances_bar, faint, plain, right_aligned, rule, surf_style }

// `day` counts from 0.
pub fn draw(edit page: Frame, finished: Reveal, chosen: Beach, day: Size) {
  page.put(2, 2, "day", faint)
  for first in 0..day_count by 7 { page.put(day_column(first), 2, "{first + 1}", faint) }
  for at, beach in Beach.all {
    row = 3 + 2 * at
    calls = finished.calls_at(beach)
    page.put(2, row, beach.title, bold)
    judgement = verdict(calls)
    page.put(3, row + 1, verdict_label(judgement), verdict_style(judgement))
    for index, call in calls {
      style = Style { ..mark_style(call.mark()), reverse: beach == chosen and index == day }
      page.put(day_column(index), row, mark_symbol(call.mark()), style)
    }
  }

  page.put(0, 15, "  ", plain)
  for mark in Mark.all {
    page.append("{mark_symbol(mark)} {mark_label(mark)}   ", mark_style(mark))
  }

  draw_call(edit page, finished, chosen, day)
}

fn day_column(day: Size) -> Int { 18 + 2 * day + day / 7 }

fn draw_call(edit page: Frame, finished: Reveal, beach: Beach, day: Size) {
  call = finished.calls_at(beach)[day]
  today = finished.truth.days[day].conditions
  outcome = size_of(call.waves)
  rule(edit page, 17, "{beach.title}, day {day + 1}: {mark_label(call.mark())}")
  page.put(2, 18, "{metres(today.swell.height)} from {today.swell.direction.label}, ", plain)
  page.append("{today.tide.name} tide, wind from {today.wind.label}. It was ", plain)
  page.append("{outcome.name.upper_ascii()} {metres(call.waves)}", surf_style(outcome))
  for size in Surf.all {
    right_aligned(edit page, cell_end(size), 19, size.name, surf_style(size))
  }

  draw_chances(edit page, 20, "You said", call.said)
  draw_chances(edit page, 21, "True odds", call.odds)
}

fn draw_chances(edit page: Frame, row: Int, label: Str, shown: Chances) {
  page.put(2, row, label, plain)
  for size in Surf.all {
    right_aligned(edit page, cell_end(size), row, "{shown.percent(size)}%", surf_style(size))
  }

  chances_bar(edit page, 48, row, 28, shown)
}

fn cell_end(size: Surf) -> Int { 21 + 8 * Int(size) }
