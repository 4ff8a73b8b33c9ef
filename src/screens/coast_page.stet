// The coastline as it really was, with each beach's habits below it.
import extra/tui { Frame, Style }
import ../coast { Beach, Habits, Mouth, Seabed }
import ../reveals { Reveal }
import ../verdicts { verdict }
import ../weather { Direction }
import ./marks { verdict_label, verdict_style }
import ./paint { bold, centered, faint, plain }

const map_row = 1
const bay_columns = 13

const bush = Style { color: :numbered(64), background: :numbered(22) }
const sand = Style { color: :numbered(222), background: :numbered(179) }
const sea = Style { color: :numbered(231), background: :numbered(25) }

// In these pictures # is bush, : is sand, ~ is surf and * is where the swell comes in. Those that
// face east are drawn as the mirror image of those that face west.
fn shore(facing: Direction, mouth: Mouth) -> [Str; 6] {
  match (facing, mouth) {
    (:south, :wide) => [
      "####:::::####",
      "#:::     :::#",
      "   ~~~~~~~   ",
      "    ~~~~~    ",
      "      *      ",
      "             ",
    ]
    (:south, :narrow) => [
      "####:::::####",
      "###: ~~~ :###",
      " ### ~~~ ### ",
      " #### ~ #### ",
      "  ###   ###  ",
      "      *      ",
    ]
    (:south_west | :south_east, :wide) => [
      "#:::#########",
      "    :::######",
      " ~~~   ::####",
      "   ~~~~  :## ",
      "  *   ~~  #  ",
      "             ",
    ]
    (:south_west | :south_east, :narrow) => [
      "#####::::####",
      "##### ~~ :###",
      " ###~~~  :###",
      "   ~~ ###### ",
      "  *  ######  ",
      "             ",
    ]
    (:west | :east, :wide) => [
      "#######:#####",
      "     ~~ :####",
      "    ~~~ :### ",
      "  * ~~~ :### ",
      "     ~~ :##  ",
      "        ##   ",
    ]
    (:west | :east, :narrow) => [
      "#############",
      "   #####:####",
      "      ~~ :## ",
      " * ~~~~~ :## ",
      "    ####:### ",
      "      #####  ",
    ]
  }
}

table offshore(seabed: Seabed) -> [Str; 2] {
  :shoal  => ["   ^ ^^ ^^   ", "    ^^ ^     "]
  :sand   => ["             ", "             "]
  :canyon => ["     ===     ", "    =====    "]
}

table seabed_label(seabed: Seabed) -> Str {
  :shoal  => "shoal"
  :sand   => "open sand"
  :canyon => "canyon"
}

pub fn draw(edit page: Frame, finished: Reveal) {
  for at, beach in Beach.all {
    habits = finished.truth.coast[at]
    left = 1 + bay_columns * at
    middle = left + bay_columns / 2
    draw_bay(edit page, left, habits)
    centered(edit page, middle, map_row + 1, beach.title, Style {
      ..bush,
      color: :numbered(231),
      bold: true,
    })

    centered(edit page, middle, 12, "{habits.facing.label} swell", bold)
    centered(edit page, middle, 13, "{habits.tide.name} tide", bold)
    centered(edit page, middle, 14, "{habits.wind.label} wind", bold)
    centered(edit page, middle, 15, "{habits.mouth.name} bay", plain)
    centered(edit page, middle, 16, seabed_label(habits.seabed), plain)

    calls = finished.calls_at(beach)
    visits = calls.count(call => call.was_seen)
    centered(edit page, middle, 18, visits.with_noun("visit", "visits"), faint)
    judgement = verdict(calls)
    centered(edit page, middle, 19, verdict_label(judgement), verdict_style(judgement))
  }

  page.put(
    2,
    21,
    "Each beach is biggest in the swell, tide and wind below it. A narrow bay gets",
    faint,
  )
  page.put(
    2,
    22,
    "little from other angles. A canyon ▒ boosts a swell, and a shoal ^ saps it.",
    faint,
  )
}

fn draw_bay(edit page: Frame, left: Int, habits: Habits) {
  var lines: List<Str> = ["#############", "#############"]
  lines.extend(shore(habits.facing, habits.mouth))
  lines.extend(offshore(habits.seabed))
  is_mirrored = habits.facing is :south_east | :east
  for row, line in lines {
    for at, symbol in line.bytes {
      (glyph, style): (Str, Style) = match symbol {
        '#' => ("░", bush)
        ':' => ("█", sand)
        '~' => ("~", sea)
        '*' => (habits.facing.arrow, Style { ..sea, bold: true })
        '^' => ("^", Style { ..sea, color: :numbered(180) })
        '=' => ("▒", Style { ..sea, color: :numbered(17) })
        else => (" ", sea)
      }

      column = if is_mirrored { bay_columns - 1 - at } else { at }
      page.put(left + column, map_row + row, glyph, style)
    }
  }
}
