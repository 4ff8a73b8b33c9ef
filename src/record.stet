// How each finished season of a career went, and how the seasons compare.
import ./career { Career, Played }
import ./reveals { Reveal }
import ./score { Points }

const recent_seasons = 5

// A score beside what the true odds would have scored, which slow/true_odds.stet shows is positive
// for every seed that a career can draw.
pub data Share { points: Points, best_points: Points } where best_points > 0

// `number` counts from 1.
pub data Outcome { number: Size, seed: u32, share: Share, sound_calls: Size, visited_calls: Size }

pub fn Share.percent(self) -> Int {
  // It's rounded down, even below zero.
  claim result * @best_points.units <= 100 * @points.units < (result + 1) * @best_points.units

  (100 * @points.units).floor_div(@best_points.units)
}

fn Share.beats(self, other: Share) -> Bool {
  @points.units * other.best_points.units > other.points.units * @best_points.units
}

// One for each finished season, the earliest first.
pub fn outcomes_of(career: Career) -> List<Outcome> {
  claim result.size == career.finished().size
  claim every at, outcome in result {
    outcome.number == at + 1 and outcome.seed == career.finished()[at].seed
  }

  var outcomes = List<Outcome>()
  for at, played in career.finished() { outcomes.push(Outcome.of(at + 1, played)) }
  outcomes
}

fn Outcome.of(number: Size, played: Played) -> Outcome {
  finished = replay_to_reveal(played)
  calls = finished.visited_calls()
  Outcome {
    number,
    seed: played.seed,
    share: Share { points: finished.points, best_points: finished.best_points },
    sound_calls: calls.count(call => call.mark() is :sound),
    visited_calls: calls.size,
  }
}

pub fn reveal_of(career: Career, outcome: Outcome) -> Reveal {
  replay_to_reveal(career.finished()[outcome.number - 1])
}

fn replay_to_reveal(played: Played) -> Reveal {
  Reveal.of(played.seed, played.replay()) else panic("the season is finished")
}

// Returns the position of the highest exact share, the first in a tie.
pub fn find_best(outcomes: [Outcome]) -> Size {
  require not outcomes.is_empty()
  claim result < outcomes.size
  claim every outcome in outcomes { not is_higher(outcome.share, outcomes[result].share) }
  claim every at in 0..result { is_higher(outcomes[result].share, outcomes[at].share) }

  var best: Size = 0
  for at, outcome in outcomes {
    if outcome.share.beats(outcomes[best].share) { best = at }
  }

  best
}

spec fn is_higher(a: Share, b: Share) -> Bool {
  a.points.units * b.best_points.units - b.points.units * a.best_points.units > 0
}

// Returns the earlier seasons, and then the latest five.
pub fn split_recent(outcomes: [Outcome]) -> ([Outcome], [Outcome]) {
  claim result.0 + result.1 == outcomes and result.1.size == min(outcomes.size, 5)

  first_recent = max(outcomes.size - recent_seasons, 0)
  (outcomes[..first_recent], outcomes[first_recent..])
}

pub fn total_share(outcomes: [Outcome]) -> Share {
  require not outcomes.is_empty()

  Share {
    points: outcomes.sum(outcome => outcome.share.points),
    best_points: outcomes.sum(outcome => outcome.share.best_points),
  }
}
