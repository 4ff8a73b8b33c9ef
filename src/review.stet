// Judges a finished season's forecasts against what was hidden.
import ./calls { Call }
import ./coast { Beach }
import ./forecast { Forecast }
import ./score { Points }
import ./season { Season, Truth }

// `best_points` is the score for publishing the true odds every day.
pub type Review {
  pub readonly truth: Truth,
  pub readonly best_points: Points,
  calls: List<List<Call>>,
}

// Returns none until the season is over.
pub fn Review.of(played: Season) -> Review? {
  claim if result is some(judged) {
    played.revealed() == judged.truth
  } else {
    not played.is_over()
  }

  truth = try played.revealed()
  var calls = Beach.all.map(_ => List<Call>()), best_points: Points = 0
  for at, evening in played.evenings {
    day = truth.days[at]
    var best = Forecast.even()
    for index, beach in Beach.all {
      best.at(beach) = truth.coast[index].true_odds(day.morning)
      calls[index].push(Call {
        said: evening.forecast.at(beach),
        odds: best.at(beach),
        waves: day.waves[index],
        was_seen: evening.report(beach) is not none,
      })
    }

    best_points += day.evening(best).points()
  }

  Review { truth, best_points, calls }
}

// There's one for each day, in order.
pub fn Review.calls_at(self, beach: Beach) -> [Call] { @calls[Int(beach)] }

pub fn Review.visited_calls(self) -> List<Call> {
  @calls.flat_map(calls => calls.filter(call => call.was_seen))
}
