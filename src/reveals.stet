// All that a finished season's three pages show, whether it has just ended or is long past.
import ./calls { Call }
import ./coast { Beach }
import ./forecast { Forecast }
import ./score { Points }
import ./season { Season, Truth }

pub type Reveal {
  pub readonly seed: u32,
  pub readonly truth: Truth,
  pub readonly points: Points,
  // The score for publishing the true odds every day.
  pub readonly best_points: Points,
  calls: List<List<Call>>,
}

// Returns none until the season is over.
pub fn Reveal.of(seed: u32, played: Season) -> Reveal? {
  claim if result is some(finished) {
    played.revealed() == finished.truth
      and finished.seed == seed
      and finished.points == played.points()
  } else {
    not played.is_over()
  }

  truth = try played.revealed()
  var calls = Beach.all.map(_ => List<Call>()), best_points: Points = 0
  for at, evening in played.evenings {
    day = truth.days[at]
    var best = Forecast.even()
    for index, beach in Beach.all {
      best.at(beach) = truth.coast[index].true_odds(day.morning)
      calls[index].push(Call {
        said: evening.forecast.at(beach),
        odds: best.at(beach),
        waves: day.waves[index],
        was_seen: evening.report(beach) is not none,
      })
    }

    best_points += day.evening(best).points()
  }

  Reveal { seed, truth, points: played.points(), best_points, calls }
}

// There's one for each day, in order.
pub fn Reveal.calls_at(self, beach: Beach) -> [Call] { @calls[Int(beach)] }

pub fn Reveal.visited_calls(self) -> List<Call> {
  @calls.flat_map(calls => calls.filter(call => call.was_seen))
}
