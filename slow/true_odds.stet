// A share divides by what the true odds would have scored. This checks that that's positive for
// every seed that a career can draw. Run it with `stet run slow/true_odds.stet` if a rule changes.
import cores
import /src/app { random_seeds }
import /src/career { Career }
import /src/forecast { Forecast }
import /src/record { outcomes_of }
import /src/score { Points }
import /src/season { day_count }

fn best_points(seed: u32) -> Points {
  var career = Career.new(seed)
  career.publish(List.filled(day_count, Forecast.even()))
  outcomes_of(career)[0].share.best_points
}

// A Share panics if it isn't.
fn main() {
  scores = cores.map(List.filled_by(random_seeds, seed => u32(seed)), seed => best_points(seed))
  lowest = scores.min() else panic("there are seeds")
  Console.print("The true odds never score less than {lowest}.")
}
