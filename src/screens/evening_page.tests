import ../chances { Chances }
import ../forecast { Forecast }
import ../helpers { row }
import ../season { Day }
import ../weather { Morning, Swell }
import ./reading { drawn, words_at }

// Kez, Davo, Minh and Shaz go to the first, second, fourth and last beaches.
fn sample_evening() -> Evening {
  swell = Swell { height: 23, direction: :south_west }
  morning = Morning { readings: [swell; 3], tide: :high, wind: :east }
  Day { morning, conditions: morning.if_right(:shelf), waves: [20, 4, 15, 9, 15, 19] }.evening(
    Forecast {
      rows: [
        row(10, 0, 20, 70),
        row(20, 10, 70, 0),
        Chances.even(),
        row(30, 35, 35, 0),
        Chances.even(),
        row(0, 90, 10, 0),
      ],
    }
  )
}

test "each report is beside its own beach, with the chance that it was given and its points" {
  page = drawn((edit blank) => draw(edit blank, sample_evening(), 1, 0s))
  expect words_at(page, 2)
    == "It came in at 2.3 m from SW, with high tide and wind from E. Today -53.5"
  expect List.filled_by(6, at => words_at(page, 4 + 3 * at, 20, 60)) == [
    "Cape Drongo WILD 2.0 m you gave that 70% +61",
    "Dead Ute Bay FLAT 0.4 m you gave that 20% -39",
    "Galah Gap no report",
    "Esky Rocks SMALL 0.9 m you gave that 35% +11.5",
    "Pavlova Cove no report",
    "Lost Thong GOOD 1.9 m you gave that 10% -87",
  ]
}

test "a remark comes from someone who was there, about the surf that they found" {
  day = each(1..5)
  page = drawn((edit blank) => draw(edit blank, sample_evening(), day, 0s))
  visits: List<(Size, Surfer, Surf)> = [
    (0, :kez, :wild),
    (1, :davo, :flat),
    (3, :minh, :small),
    (5, :shaz, :good),
  ]
  for (at, surfer, size) in visits {
    expect remarks(surfer, size)
      .any(remark => words_at(page, 5 + 3 * at, 20, 60) == "{surfer.title}: {remark}")
  }
}
