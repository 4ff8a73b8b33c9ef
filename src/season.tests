import ./helpers { Cuts, cut_forecast, row }
import ./surf { Surf }
import ./surfers { is_visited }

fn played(seed: Int, forecast: Forecast) -> Season {
  var season = Season.new(seed)
  for _ in 0..28 {
    expect season.revealed() is none
    season.publish(forecast)
  }

  season
}

test "whatever is published, a seed reveals the same coast and waves" (seed: Int, cuts: [Cuts; 6]) {
  expect played(seed, cut_forecast(cuts)).revealed() == Season.new(seed).truth
}

test "in any sea, the same numbers bring reports from the same beaches" (
  seed: Int,
  cuts: [Cuts; 6],
) {
  forecast = cut_forecast(cuts)
  season = played(seed, forecast)
  for at, evening in season.evenings {
    for beach in Beach.all {
      waves = season.truth.days[at].waves[Int(beach)]
      expect evening.report(beach) == if is_visited(forecast, beach) { waves } else { none }
    }
  }
}

test "every day's waves follow from one buoy and the revealed habits" (seed: Int) {
  truth = Season.new(seed).truth
  for day in truth.days {
    expect day.morning.readings.has(day.conditions.swell)
    expect (day.morning.tide, day.morning.wind) == (day.conditions.tide, day.conditions.wind)
    for at, habits in truth.coast {
      expect habits.waves(day.conditions, 0) <= day.waves[at] <= habits.waves(day.conditions, 24)
    }
  }
}

test "only the beaches that were visited are scored" {
  forecast = Forecast { rows: [row(0, 0, 100, 0); 6] }
  day = Day { ..Season.new(1).truth.days[0], waves: [15, 15, 3, 15, 15, 15] }
  evening = day.evening(forecast)
  expect Beach.all.map(beach => evening.points_at(beach)) == [none, 75, -125, none, none, none]
  expect evening.points() == -50
}

test "no size of surf is rare, and none is a safe guess" {
  sizes = List.filled_by(50, seed => Season.new(seed).truth).flat_map(truth => {
    truth.days.flat_map(day => day.waves.map(height => size_of(height)))
  })

  for size in Surf.all {
    expect 10 <= sizes.count(found => found == size) * 100 / sizes.size <= 40
  }
}
