// The buoys, the surfers and the table of chances.
import extra/tui { Frame, Style }
import ../coast { Beach }
import ../desk { Desk }
import ../surf { Surf, metres }
import ../surfers { Surfer, visitors, wants }
import ../weather { Buoy, Morning }
import ./paint { accent, bold, chances_bar, faint, plain, right_aligned, surf_style }

const table_row = 9

pub fn draw(edit page: Frame, morning: Morning, work: Desk) {
  draw_weather(edit page, morning)
  draw_surfers(edit page)
  for size in Surf.all {
    right_aligned(edit page, cell_end(size) - 1, table_row - 2, size.name, Style {
      ..surf_style(size),
      bold: true,
    })

    right_aligned(edit page, cell_end(size) - 1, table_row - 1, size.heights, faint)
  }

  page.put(68, table_row - 1, "who'll go", faint)
  for beach in Beach.all { draw_row(edit page, beach, work) }
}

fn draw_weather(edit page: Frame, morning: Morning) {
  for at, buoy in Buoy.all {
    swell = morning.reading(buoy)
    page.put(2, 2 + at, buoy.title.pad_end(13), plain)
    page.append("{metres(swell.height)} from {swell.direction.label.pad_end(3)}", bold)
    page.append(swell.direction.arrow, accent)
    page.append("  right {buoy.quarters * 25}% of days", faint)
  }

  page.put(2, 5, "On the coast ", plain)
  page.append("{morning.tide.name} tide, wind from {morning.wind.label}", bold)
}

fn draw_surfers(edit page: Frame) {
  for at, surfer in Surfer.all {
    sizes = Surf.all.filter(size => wants(surfer, size)).map(size => size.name)
    page.put(54, 2 + at, surfer.title.pad_end(5), plain)
    page.append("needs {surfer.needs}% {sizes.join("+")}", faint)
  }
}

fn draw_row(edit page: Frame, beach: Beach, work: Desk) {
  row = table_row + Int(beach)
  chances = work.draft.at(beach)
  is_current = beach == work.beach
  if is_current {
    page.put(0, row, "▸ {beach.title}", bold)
  } else {
    page.put(2, row, beach.title, plain)
  }

  for size in Surf.all {
    style = Style { ..surf_style(size), reverse: is_current and size == work.size }
    right_aligned(edit page, cell_end(size), row, "{chances.percent(size)}% ".pad_start(6), style)
  }

  chances_bar(edit page, 47, row, 20, chances)
  names = visitors(work.draft, beach).map(surfer => surfer.title)
  if names.is_empty() {
    page.put(68, row, "nobody", faint)
  } else {
    page.put(68, row, names.join(", "), bold)
  }
}

fn cell_end(size: Surf) -> Int { 22 + 8 * Int(size) }
