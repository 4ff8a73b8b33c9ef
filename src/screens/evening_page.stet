// The reports that came back, and what they scored.
import extra/tui { Frame, Style }
import ../coast { Beach }
import ../season { Evening }
import ../surf { Height, Surf, metres, size_of }
import ../surfers { Surfer, visitors }
import ./paint { bold, faint, plain, right_aligned, signed, surf_style }

const sea_columns = 16
const eighths: [Str; 9] = [" ", "▁", "▂", "▃", "▄", "▅", "▆", "▇", "█"]

table remarks(surfer: Surfer, size: Surf) -> [Str; 2] {
  :shaz | :flat  => ["Twelve kids, no waves. We built sandcastles.", "Taught paddling. Again."]
  :shaz | :small => ["Every grommet stood up. Beauty!", "Gentle as you like. Even the dads got one."]
  :shaz | :good  => ["Too big for the class. I snuck in a couple.", "Lovely, but not for six-year-olds."]
  :shaz | :wild  => ["You sent CHILDREN to this?", "Nobody got off the bus."]
  :davo | :flat  => ["Took a sickie for a lake.", "I've seen more swell in a schooner."]
  :davo | :small => ["Ankle biters. The pie was all right.", "Should've brought the log."]
  :davo | :good  => ["Absolutely pumping. I owe you a beer.", "Barrels all arvo. Tell no one."]
  :davo | :wild  => ["I now own two halves of a board.", "Got flogged. Still sneezing sand."]
  :kez  | :flat  => ["Three hours' drive to see my reflection.", "I towed the jet ski here for this?"]
  :kez  | :small => ["I've had rougher baths.", "Cute. Where's the rest of it?"]
  :kez  | :good  => ["Pretty. Wasn't scared once.", "Fine, if you like fun."]
  :kez  | :wild  => ["Thought I'd die. Best day of the year.", "Mountains, mate. Moving mountains."]
  :minh | :flat  => ["Just me and a pelican. Neither of us surfed.", "Finished my book."]
  :minh | :small => ["Little peelers, and not a footprint.", "Long slow rides till sunset."]
  :minh | :good  => ["Perfect, and only the dolphins saw.", "Had it all to myself. Arms like noodles."]
  :minh | :wild  => ["Now I see why it was empty.", "Watched from the dunes, thanks."]
}

// `day` varies the remarks, and `time` rolls the waves along.
pub fn draw(edit page: Frame, evening: Evening, day: Size, time: Duration) {
  today = evening.conditions
  page.put(2, 2, "It came in at ", plain)
  page.append("{metres(today.swell.height)} from {today.swell.direction.label}", bold)
  page.append(", with {today.tide.name} tide and wind from {today.wind.label}.", plain)
  right_aligned(edit page, 79, 2, "Today {signed(evening.points())}", bold)

  for at, beach in Beach.all {
    row = 4 + 3 * at
    (some(height), some(points)) = (evening.report(beach), evening.points_at(beach)) else {
      page.put(20, row, "{beach.title.pad_end(14)}no report", faint)
      page.put(2, row + 1, "{"· ".repeat(sea_columns / 2)}  Nobody went.", faint)
      continue
    }

    size = size_of(height)
    draw_sea(edit page, row, height, time.float_seconds() * 2.0 + F64(at))
    page.put(20, row, beach.title.pad_end(14), bold)
    page.append("{size.name.upper_ascii()} {metres(height)}", Style {
      ..surf_style(size),
      bold: true,
    })

    page.put(49, row, "you gave that {evening.forecast.at(beach).percent(size)}%", plain)
    right_aligned(edit page, 79, row, signed(points), bold)

    present = visitors(evening.forecast, beach)
    speaker = present[day / 2 % present.size]
    page.put(20, row + 1, "{speaker.title}: ", faint)
    page.append(remarks(speaker, size)[day % 2], Style { italic: true })
  }
}

// Draws two rows of waves. A crest of 2.5 m reaches the top.
fn draw_sea(edit page: Frame, row: Int, height: Height, phase: F64) {
  style = surf_style(size_of(height))
  for column in 0..sea_columns {
    crest = (1.0 + (F64(column) * 0.7 - phase).sin()) / 2.0
    level = (1.0 + crest * crest * F64(min(height, 25)) * 0.6).to_int_clamped(1, 16)
    page.put(2 + column, row, eighths[max(level - 8, 0)], style)
    page.put(2 + column, row + 1, eighths[min(level, 8)], style)
  }
}
