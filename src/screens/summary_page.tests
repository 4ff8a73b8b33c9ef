import ../helpers { Cuts, cut_row, row }
import ../reveals { Manner, play, reveal_of_one_beach, reveal_of_one_row, with_points }
import ../surf { Surf }
import ./reading { drawn, words_at }

test "the summary ranks the score against the true odds' score" {
  (percent, title) = each(
    (0, "Blow-in"),
    (11, "Grommet"),
    (26, "Weekend Warrior"),
    (41, "Local"),
    (56, "Legend of the Coast"),
  )

  finished = reveal_of_one_beach(:esky, :honest)
  points = (finished.best_points * percent).div(100, :down)
  page = drawn((edit blank) => draw(edit blank, with_points(finished, points)))
  expect words_at(page, 2, 0, 50) == "The locals call you a {title}"
  expect words_at(page, 4, 0, 50) == "You scored {signed(points)}."
  expect words_at(page, 5, 0, 50)
    == "The true odds would have scored {signed(finished.best_points)}."
}

test "the summary counts each mark" {
  finished = reveal_of_one_beach(:esky, each(Manner.all))
  page = drawn((edit blank) => draw(edit blank, finished))
  marks = Beach.all.flat_map(beach => finished.calls_at(beach).map(call => call.mark()))
  lines: List<(Mark, Text)> = [
    (:sound, "● sound"),
    (:timid, "▼ timid"),
    (:overconfident, "▲ overconfident"),
    (:unseen, "· nobody went"),
    (:missed, "* good surf missed"),
  ]
  for at, (mark, label) in lines {
    expect words_at(page, 2 + at, 52, 28) == "{marks.count(other => other == mark)} {label}"
  }
}

test "a band shows what was said above what came true" {
  band = Band { low: 35, high: 54, count: 20, said: 800, came_true: 2 }
  page = drawn((edit blank) => draw_band(edit blank, 0, band))
  expect words_at(page, 0) == "35-54% you said 40% {"▒".repeat(20)}"
  expect words_at(page, 1) == "20 times came true 10% {"█".repeat(5)}"
}

test "the bands run from the lowest chances to the highest, each with its own count" {
  finished = reveal_of_one_row(1, :esky, row(5, 20, 75, 0))
  page = drawn((edit blank) => draw(edit blank, finished))
  expect List.filled_by(5, at => words_at(page, 10 + 2 * at, 0, 80)) == [
    "0-14% you said 2% ▒",
    "15-34% you said 20% {"▒".repeat(10)}",
    "35-54% not said at a visited beach",
    "55-74% not said at a visited beach",
    "75-100% you said 75% {"▒".repeat(37)}",
  ]
  expect List.filled_by(5, at => words_at(page, 11 + 2 * at, 0, 14))
    == ["56 times", "28 times", "", "", "28 times"]
}

test "each band speaks only of the chances at visited beaches" (seed: u32, cuts: [Cuts; 6]) {
  (played, finished) = play(seed, (_, beach) => cut_row(cuts[Int(beach)]))
  page = drawn((edit blank) => draw(edit blank, finished))
  visited = Beach.all.filter(beach => played.evenings[0].report(beach) is not none)
  said = visited.flat_map(beach => Surf.all.map(size => cut_row(cuts[Int(beach)]).percent(size)))
  for at, (low, high) in [(0, 14), (15, 34), (35, 54), (55, 74), (75, 100)] {
    within = said.filter(percent => low <= percent <= high)
    shown = (words_at(page, 10 + 2 * at, 14, 66), words_at(page, 11 + 2 * at, 0, 14))
    if within.is_empty() {
      expect shown == ("not said at a visited beach", "")
    } else {
      expect shown.0.starts_with("you said {within.sum() / within.size}%")
      expect shown.1 == "{28 * within.size} times"
    }
  }
}
