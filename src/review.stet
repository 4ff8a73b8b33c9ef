// Judges a finished season's forecasts against what was hidden.
import ./calls { Call }
import ./chances { Percent }
import ./coast { Beach }
import ./forecast { Forecast }
import ./score { Points }
import ./season { Season, Truth }
import ./surf { Surf, size_of }

// `best_points` is the score for publishing the true odds every day.
pub type Review {
  pub readonly truth: Truth,
  pub readonly best_points: Points,
  calls: List<List<Call>>,
}

// Returns none until the season is over.
pub fn Review.of(played: Season) -> Review? {
  claim if result is some(judged) {
    played.revealed() == judged.truth
  } else {
    not played.is_over()
  }

  truth = try played.revealed()
  var calls = Beach.all.map(_ => List<Call>()), best_points: Points = 0
  for at, evening in played.evenings {
    day = truth.days[at]
    var best = Forecast.even()
    for index, beach in Beach.all {
      best.at(beach) = truth.coast[index].true_odds(day.morning)
      calls[index].push(Call {
        said: evening.forecast.at(beach),
        odds: best.at(beach),
        waves: day.waves[index],
        was_seen: evening.report(beach) is not none,
      })
    }

    best_points += day.evening(best).points()
  }

  Review { truth, best_points, calls }
}

// There's one for each day, in order.
pub fn Review.calls_at(self, beach: Beach) -> [Call] { @calls[Int(beach)] }

// The chances from `low` to `high` that were published for visited beaches. `said` is their sum,
// and `came_true` is how many of them did.
pub data Band { low: Percent, high: Percent, count: Size = 0, said: Size = 0, came_true: Size = 0 }

pub fn Review.bands(self) -> List<Band> {
  ranges: List<(Percent, Percent)> = [(0, 14), (15, 34), (35, 54), (55, 74), (75, 100)]
  var bands = ranges.map(((low, high)) => Band { low, high })
  for call in @calls.flat_map(calls => calls.filter(call => call.was_seen)) {
    for size in Surf.all {
      said = call.said.percent(size)
      edit band = bands.first_where(each => said <= each.high) else panic("the bands reach 100")
      band.count += 1
      band.said += said
      if size == size_of(call.waves) { band.came_true += 1 }
    }
  }

  bands
}

pub table Rank | title: Str            | percent_of_best: Percent {
  blow_in      | "Blow-in"             | 0
  grommet      | "Grommet"             | 10
  weekender    | "Weekend Warrior"     | 25
  local        | "Local"               | 40
  legend       | "Legend of the Coast" | 55
}

pub fn rank(points: Points, best_points: Points) -> Rank {
  Rank.all.last_where(each => points * 100 >= best_points * each.percent_of_best) else :blow_in
}
