import ../surf { Height }
import ../weather { Swell }
import ./reading { drawn, words_at }

fn report(day: Size, direction: Direction, tide: Tide, wind: Wind, waves: Height) -> Entry {
  Entry {
    day,
    conditions: Conditions { swell: Swell { height: 20, direction }, tide, wind },
    waves,
  }
}

// Every swell is 2 m, so the gains are 0.2, 0.4, 1.0, 2.0, 1.4 and 0.6.
fn reports() -> List<Entry> {
  [
    report(1, :west, :high, :south, 4),
    report(2, :west, :low, :south, 8),
    report(5, :south, :low, :west, 20),
    report(9, :south, :low, :north, 40),
    report(10, :south_east, :low, :north, 28),
    report(27, :south, :high, :north, 12),
  ]
}

const today = Morning {
  readings: [
    Swell { height: 20, direction: :south },
    Swell { height: 20, direction: :south_west },
    Swell { height: 20, direction: :south },
  ],
  tide: :low,
  wind: :north,
}

fn column(page: Frame, left: Size, width: Size) -> List<Text> {
  List.filled_by(5, line => words_at(page, 18 + line, left, width))
}

test "each line averages just its own reports, and a dot marks today's" {
  page = drawn((edit blank) => draw_summary(edit blank, :galah, reports(), today))
  expect words_at(page, 16).contains(" Galah Gap: 6 reports ")
  expect [1, 15, 29].map(left => words_at(page, 17, left, 14)) == ["by swell", "by tide", "by wind"]
  expect column(page, 1, 14) == ["W ×0.3(2)", "•SW ?", "•S ×1.2(3)", "SE ×1.4(1)", "E ?"]
  expect column(page, 15, 14) == ["•low ×1.2(4)", "mid ?", "high ×0.4(2)", "", ""]
  expect column(page, 29, 14) == ["•N ×1.3(3)", "E ?", "S ×0.3(2)", "W ×1.0(1)", ""]
}

test "the five days most like today are listed, the closest first" {
  page = drawn((edit blank) => draw_summary(edit blank, :galah, reports(), today))
  expect column(page, 44, 36) == [
    "2.0 m S low N ×2.0 4.0 m wild",
    "2.0 m S low W ×1.0 2.0 m wild",
    "2.0 m SE low N ×1.4 2.8 m wild",
    "2.0 m S high N ×0.6 1.2 m good",
    "2.0 m W low S ×0.4 0.8 m small",
  ]
}

test "the full list has every report in order, with its day" {
  entries = List.filled_by(27, at => report(at + 1, :east, :mid, :west, 20 + 2 * at))
  page = drawn((edit blank) => draw_list(edit blank, :galah, entries))
  for at in 0..27 {
    (gain, height) = (10 + at, 20 + 2 * at)
    expect words_at(page, 5 + at % 14, 40 * (at / 14), 40)
      == "{at + 1} 2.0 m E mid W ×{gain / 10}.{gain % 10} {height / 10}.{height % 10} m wild"
  }
}

test "the dot and the bracket are explained in full, between 28 reports and the keys" {
  entries = List.filled_by(28, at => report(at + 1, :south_east, :high, :west, 8))
  page = drawn((edit blank) => draw_list(edit blank, :galah, entries))
  expect words_at(page, 18)
    == "14 2.0 m SE high W ×0.4 0.8 m small 28 2.0 m SE high W ×0.4 0.8 m small"
  expect List.filled_by(5, line => words_at(page, 19 + line)) == [
    "",
    "×1.5 means that the waves were one and a half times the height of the swell.",
    "In the morning's •SE ×1.5(4), the (4) is how many reports were averaged.",
    "A dot marks today's tide and wind, and each swell direction that a buoy reads.",
    "",
  ]
}
