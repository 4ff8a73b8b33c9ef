import extra/tui { Color }
import ../chances { Chances }
import ../reveals { Manner, play, reveal_of_one_beach }
import ../verdicts { Verdict }
import ./reading { cells, drawn, words_at }

// What's written in one beach's column of the page.
fn below(page: Frame, beach: Size, row: Size) -> Text { words_at(page, row, 1 + 13 * beach, 13) }

fn bay_picture(habits: Habits) -> List<List<Char>> {
  page = drawn((edit blank) => draw_bay(edit blank, 0, habits))
  List.filled_by(10, row => cells(page, 1 + row, 0, 13))
}

fn land(picture: [List<Char>], from: Size, to: Size) -> Int {
  picture.sum(line => line[from..to].count(cell => cell is '░' | '█'))
}

const open_beach = Habits { facing: :south, mouth: :wide, seabed: :sand, tide: :low, wind: :north }

test "each beach has its own bay, with its true habits below it" {
  (_, finished) = play(each(0..5), (_, _) => Chances.even())
  page = drawn((edit blank) => draw(edit blank, finished))
  for at, habits in finished.truth.coast {
    expect below(page, at, 2).contains(Beach.all[at].title)
    expect List.filled_by(5, line => below(page, at, 12 + line)) == [
      match habits.facing {
        :west => "W swell"
        :south_west => "SW swell"
        :south => "S swell"
        :south_east => "SE swell"
        :east => "E swell"
      },
      match habits.tide {
        :low => "low tide"
        :mid => "mid tide"
        :high => "high tide"
      },
      match habits.wind {
        :north => "N wind"
        :east => "E wind"
        :south => "S wind"
        :west => "W wind"
      },
      match habits.mouth {
        :narrow => "narrow bay"
        :wide => "wide bay"
      },
      match habits.seabed {
        :shoal => "shoal"
        :sand => "open sand"
        :canyon => "canyon"
      },
    ]
    expect List.filled_by(8, row => cells(page, 3 + row, 1 + 13 * at, 13))
      == bay_picture(habits)[2..]
  }
}

test "a bay opens toward its swell, whose arrow points into it" {
  // West is on the left. `side` is -1 for the left, and 1 for the right.
  (facing, arrow, side): (Direction, Char, Int) = each(
    (:west, '→', -1),
    (:south_west, '↗', -1),
    (:south, '↑', 0),
    (:south_east, '↖', 1),
    (:east, '←', 1),
  )

  picture = bay_picture(Habits { ..open_beach, facing, mouth: each(Mouth.all) })
  expect picture.filter_map(line => line.find(arrow)).map(column => (column - 6).sign()) == [side]
  expect (land(picture, 0, 6) - land(picture, 7, 13)).sign() == side
}

test "a narrow bay is more closed in than a wide one" {
  wide = Habits { ..open_beach, facing: each(Direction.all) }
  expect land(bay_picture(Habits { ..wide, mouth: :narrow }), 0, 13)
    > land(bay_picture(wide), 0, 13)
}

test "shoals and canyons are drawn as the key says" {
  seabed = each(Seabed.all)
  picture = bay_picture(Habits { ..open_beach, seabed })
  expect picture.any(line => line.has('^')) == (seabed is :shoal)
  expect picture.any(line => line.has('▒')) == (seabed is :canyon)
  page = drawn((edit blank) => draw(edit blank, reveal_of_one_beach(:esky, :honest)))
  expect page.text().contains("A canyon ▒ boosts a swell, and a shoal ^ saps it.")
}

test "the bush is green, the sand is yellow and the sea is blue" {
  page = drawn((edit blank) => draw_bay(edit blank, 0, open_beach))
  (glyph, background): (Text, Color) =
    each(("░", :numbered(22)), ("█", :numbered(179)), ("~", :numbered(25)))
  runs = page.runs().flat_map(line => line.filter(run => run.text.contains(glyph)))
  expect not runs.is_empty() and runs.all(run => run.style.background == background)
}

test "the verdict below a beach says how it was forecast" {
  (manner, expected): (Manner, Text) = each(
    (:honest, "well read"),
    (:hedging, "too timid"),
    (:reckless, "too sure"),
    (:brief, "barely seen"),
  )

  finished = reveal_of_one_beach(:esky, manner)
  page = drawn((edit blank) => draw(edit blank, finished))
  visits = finished.calls_at(:esky).count(call => call.was_seen)
  for at, beach in Beach.all {
    expect (below(page, at, 18), below(page, at, 19))
      == if beach is :esky { ("{visits} visits", expected) } else { ("0 visits", "never looked") }
  }
}

test "every verdict leaves a gap between its bay and the next" {
  expect verdict_label(each(Verdict.all)).char_count() < bay_columns
}
