// Judges a finished season's forecasts against what was hidden.
import ./calls { Call, Mark }
import ./chances { Chances, Lean, Percent }
import ./coast { Beach }
import ./forecast { Forecast }
import ./score { Points, expected_loss, expected_score }
import ./season { Season, Truth }
import ./surf { Height, Surf, size_of }

const visits_to_judge = 7

pub type Verdict = never_looked | barely_looked | well_read | too_timid | too_sure | hit_and_miss

// `best_points` is the score for publishing the true odds every day.
pub type Review {
  pub readonly truth: Truth,
  pub readonly best_points: Points,
  calls: List<List<Call>>,
}

// Returns none until the season is over.
pub fn Review.of(played: Season) -> Review? {
  claim if result is some(judged) {
    played.revealed() == judged.truth
  } else {
    not played.is_over()
  }

  truth = try played.revealed()
  var calls = Beach.all.map(_ => List<Call>()), best_points: Points = 0
  for at, evening in played.evenings {
    day = truth.days[at]
    var best = Forecast.even()
    for index, beach in Beach.all {
      best.at(beach) = truth.coast[index].true_odds(day.morning)
      calls[index].push(Call {
        said: evening.forecast.at(beach),
        odds: best.at(beach),
        waves: day.waves[index],
        was_seen: evening.report(beach) is not none,
      })
    }

    best_points += day.evening(best).points()
  }

  Review { truth, best_points, calls }
}

// There's one for each day, in order.
pub fn Review.calls_at(self, beach: Beach) -> [Call] { @calls[Int(beach)] }

pub fn verdict(calls: [Call]) -> Verdict {
  claim (result is :never_looked) == not calls.any(call => call.was_seen)
  claim (result is :barely_looked) == (1 <= calls.count(call => call.was_seen) < 7)

  // From seven visits on, it takes more than half to be well read. Otherwise the commoner fault
  // wins, so long as its remedy would have paid.
  claim if calls.count(call => call.was_seen) >= 7 {
    if 2 * marked(calls, :sound) > calls.count(call => call.was_seen) {
      result is :well_read
    } else if marked(calls, :timid) > marked(calls, :overconfident)
        and expected_gain(calls, :bolder) > 0 {
      result is :too_timid
    } else if marked(calls, :timid) < marked(calls, :overconfident)
        and expected_gain(calls, :hedge) > 0 {
      result is :too_sure
    } else {
      result is :hit_and_miss
    }
  }

  visits = calls.count(call => call.was_seen)
  if visits == 0 { return :never_looked }
  if visits < visits_to_judge { return :barely_looked }
  if 2 * calls.count(call => call.mark() is :sound) > visits { return :well_read }

  timid = calls.count(call => call.mark() is :timid)
  overconfident = calls.count(call => call.mark() is :overconfident)
  if timid > overconfident and loss_saved(calls, :bolder) > 0 { return :too_timid }
  if overconfident > timid and loss_saved(calls, :hedge) > 0 { return :too_sure }
  :hit_and_miss
}

// The same calls count, whoever the new numbers would have persuaded.
fn loss_saved(calls: [Call], lean: Lean) -> Int {
  claim result == expected_gain(calls, lean)

  calls.sum(call => if call.was_seen {
    expected_loss(call.odds, call.said) - expected_loss(call.odds, call.said.leaned(lean))
  } else {
    0
  })
}

spec fn marked(calls: [Call], mark: Mark) -> Int { calls.count(call => call.mark() == mark) }

// Nobody is steered toward a key that the true odds wouldn't expect to gain them points.
pub proof fn advice_pays(calls: [Call]) {
  claim if verdict(calls) is :too_timid { expected_gain(calls, :bolder) > 0 }
  claim if verdict(calls) is :too_sure { expected_gain(calls, :hedge) > 0 }
}

// What one press on each visited call would have added to the score that the true odds expect.
spec fn expected_gain(calls: [Call], lean: Lean) -> Int {
  calls.sum(call => if call.was_seen {
    expected_score(call.odds, call.said.leaned(lean)) - expected_score(call.odds, call.said)
  } else {
    0
  })
}

// Nobody is praised for a beach unless most of their calls there were near the true odds.
pub proof fn praise_is_earned(calls: [Call]) {
  require verdict(calls) is :well_read
  claim 2 * calls.count(call => call.was_seen and is_near(call))
    > calls.count(call => call.was_seen)
}

spec fn is_near(call: Call) -> Bool {
  every size: Surf { -25 < call.said.percent(size) - call.odds.percent(size) < 25 }
}

// The chances from `low` to `high` that were published for visited beaches. `said` is their sum,
// and `came_true` is how many of them did.
pub data Band { low: Percent, high: Percent, count: Size = 0, said: Size = 0, came_true: Size = 0 }

pub fn Review.bands(self) -> List<Band> {
  ranges: List<(Percent, Percent)> = [(0, 14), (15, 34), (35, 54), (55, 74), (75, 100)]
  var bands = ranges.map(((low, high)) => Band { low, high })
  for call in @calls.flat_map(calls => calls.filter(call => call.was_seen)) {
    for size in Surf.all {
      said = call.said.percent(size)
      edit band = bands.first_where(each => said <= each.high) else panic("the bands reach 100")
      band.count += 1
      band.said += said
      if size == size_of(call.waves) { band.came_true += 1 }
    }
  }

  bands
}

pub table Rank | title: Str            | percent_of_best: Percent {
  blow_in      | "Blow-in"             | 0
  grommet      | "Grommet"             | 10
  weekender    | "Weekend Warrior"     | 25
  local        | "Local"               | 40
  legend       | "Legend of the Coast" | 55
}

pub fn rank(points: Points, best_points: Points) -> Rank {
  Rank.all.last_where(each => points * 100 >= best_points * each.percent_of_best) else :blow_in
}
