import ./career { career_of }
import ./helpers { only_at, row }

// Seed 7 with 0064 at Cape Drongo every day, and then the next seeds with 1441.
pub fn sample_career(seasons: Size) -> Career {
  career_of(List.filled_by(seasons, at => {
    (u32(7 + at), if at == 0 { row(0, 0, 60, 40) } else { row(10, 40, 40, 10) })
  }))
}

// Outcomes with these scores and true odds' scores.
pub fn outcomes_with(scores: [(Points, Points)]) -> List<Outcome> {
  List.filled_by(scores.size, at => Outcome {
    number: at + 1,
    seed: u32(100 + at),
    share: Share { points: scores[at].0, best_points: scores[at].1 },
    sound_calls: 0,
    visited_calls: 0,
  })
}

test "each finished season has its score, share and sound calls" {
  outcomes = outcomes_of(sample_career(6))
  expect outcomes.map(outcome => (outcome.number, outcome.seed))
    == [(1, 7), (2, 8), (3, 9), (4, 10), (5, 11), (6, 12)]
  expect outcomes.map(outcome => outcome.share.points) == [-916, 168, 228, 108, -132, -192]
  expect outcomes.map(outcome => outcome.share.percent()) == [-25, 3, 6, 2, -4, -5]
  expect outcomes.map(outcome => outcome.sound_calls) == [2, 2, 4, 5, 3, 3]
  expect outcomes.all(outcome => outcome.visited_calls == 28)
  expect outcomes[0].share.best_points == 3670.68 and find_best(outcomes) == 2
}

test "a season joins the record on its last day, and only once" {
  var career = Career.new(7)
  career.publish(List.filled(27, only_at(:drongo, row(0, 0, 60, 40))))
  expect outcomes_of(career) == []
  career.publish([only_at(:drongo, row(0, 0, 60, 40))])
  record = outcomes_of(career)
  expect record.size == 1
  career.begin_season(8)
  expect outcomes_of(career) == record
}

test "a share is rounded down" {
  (points, expected): (Points, Int) =
    each((0, 0), (9.99, 0), (10, 1), (-0.01, -1), (-10, -1), (-10.01, -2), (1200, 120))
  expect Share { points, best_points: 1000 }.percent() == expected
}

test "the best season goes by exact share, and is the earliest in a tie" {
  expect find_best(outcomes_with([(61, 1000), (62, 1000), (200, 4000)])) == 1
  expect find_best(outcomes_with([(10, 1000), (50, 1000), (100, 2000)])) == 1
  expect find_best(outcomes_with([(-50, 1000), (-60, 2000), (-40, 1000)])) == 1
}

test "a group's share is of its totals, and isn't an average" {
  expect total_share(outcomes_with([(100, 100), (0, 900)])).percent() == 10
}
