import ./chances { Chances, Percent }
import ./helpers { Cuts, cut_row, only_at, row }
import ./notebook { Entry, by_likeness, entries_for }
import ./ranks { rank }
import ./surf { Surf, size_of }
import ./surfers { is_visited }
import ./weather { Buoy, Morning }

pub fn play(seed: Int, forecaster: fn(Season, Beach) -> Chances) -> (Season, Reveal) {
  var played = Season.new(seed)
  while not played.is_over() {
    expect Reveal.of(u32(seed), played) is none
    var draft = Forecast.even()
    for beach in Beach.all { draft.at(beach) = forecaster(played, beach) }
    played.publish(draft)
  }

  finished = Reveal.of(u32(seed), played) else panic("the season is over")
  (played, finished)
}

// The reveal of a season in which one beach had this row every day, and the rest were even.
pub fn reveal_of_one_row(seed: Int, chosen: Beach, chances: Chances) -> Reveal {
  play(seed, (_, beach) => only_at(chosen, chances).at(beach)).1
}

pub fn with_points(finished: Reveal, points: Points) -> Reveal { Reveal { ..finished, points } }

pub type Manner = honest | hedging | reckless | brief

// The reveal of a season in which one beach was forecast in this manner, and nobody was sent
// elsewhere.
pub fn reveal_of_one_beach(chosen: Beach, manner: Manner) -> Reveal {
  (_, first) = play(3, (_, _) => Chances.even())
  (_, finished) = play(3, (now, beach) => {
    if beach != chosen { return Chances.even() }
    odds = first.truth.coast[Int(beach)].true_odds(now.morning())
    match manner {
      :honest => odds
      :hedging => {
        hedged = Surf.all.map(size => (odds.percent(size) + 75) / 4)
        row(100 - hedged[1..].sum(), hedged[1], hedged[2], hedged[3])
      }
      :reckless => if odds.percent(:wild) < 50 { row(0, 0, 0, 100) } else { row(0, 100, 0, 0) }
      :brief => if now.evenings.size < 6 { row(0, 50, 50, 0) } else { Chances.even() }
    }
  })

  finished
}

test "playing the true odds earns the best score, with no call faulted" {
  seed = each(0..5)
  (_, first) = play(seed, (_, _) => Chances.even())
  (played, finished) =
    play(seed, (now, beach) => first.truth.coast[Int(beach)].true_odds(now.morning()))
  expect played.points() == first.best_points
  expect finished.calls.all(calls => calls.all(call => call.mark() is :sound | :unseen | :missed))
}

// Scales each buoy's reading by the gains of the three most similar days, as a player might.
fn from_notebook(entries: [Entry], morning: Morning) -> Chances {
  if entries.size < 3 { return row(15, 30, 40, 15) }
  var percents: [Percent; 4] = [5, 9, 9, 5]
  for buoy in Buoy.all {
    for at, entry in by_likeness(entries, morning.if_right(buoy)).first_items(3) {
      height = (entry.gain() * F64(morning.reading(buoy).height)).round().to_int_clamped(0, 999)
      percents[Int(size_of(height))] += buoy.quarters * [9, 6, 3][at]
    }
  }

  row(percents[0], percents[1], percents[2], percents[3])
}

test "learning from the notebook pays, and a fixed guess doesn't" {
  var learned: Points = 0, guessed: Points = 0, best: Points = 0
  for seed in 0..20 {
    (learner, finished) =
      play(seed, (now, beach) => from_notebook(entries_for(now.evenings, beach), now.morning()))
    learned += learner.points()
    guessed += play(seed, (_, _) => row(20, 40, 30, 10)).0.points()
    best += finished.best_points
  }

  expect rank(guessed, best) == :blow_in and learned * 4 > best
}

test "each call has its own day's numbers, odds and waves, and whether anyone went" (
  seed: u32,
  cuts: [Cuts; 6],
) {
  (played, finished) =
    play(seed, (now, beach) => cut_row(cuts[(now.evenings.size + Int(beach)) % 6]))
  for at, beach in Beach.all {
    expect finished.calls_at(beach) == List.filled_by(28, day => Call {
      said: cut_row(cuts[(day + at) % 6]),
      odds: finished.truth.coast[at].true_odds(finished.truth.days[day].morning),
      waves: finished.truth.days[day].waves[at],
      was_seen: is_visited(played.evenings[day].forecast, beach),
    })
  }
}
