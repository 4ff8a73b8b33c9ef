import ./coast { Habits }
import ./helpers { Cuts, cut_forecast, row }
import ./surf { Surf }
import ./surfers { is_visited }

fn played(seed: Int, forecast: Forecast) -> Season {
  var season = Season.new(seed)
  for _ in 0..28 {
    expect season.revealed() is none
    season.publish(forecast)
  }

  season
}

// Returns a season that would have shown the same as this one so far, with all the rest drawn
// again. A beach keeps its habits only if no others are found that would explain its reports.
pub fn lookalike(real: Season, edit rng: Rng, has_seen_morning: Bool) -> Season {
  others = List.filled_by(20, _ => draw_coast(edit rng)).flat_map(beaches => beaches)
  beaches = Beach.all.map(beach => {
    others.first_where(habits => real.evenings.all(evening => explains(habits, evening, beach)))
      else real.truth.coast[Int(beach)]
  })

  var days = List.filled_by(day_count, _ => Day.draw(edit rng, beaches))
  for at, evening in real.evenings {
    days[at] = day_with(edit rng, beaches, real.truth.days[at].morning, evening.conditions)
    for index, report in evening.reports {
      if report is some(waves) { days[at].waves[index] = waves }
    }
  }

  if has_seen_morning {
    morning = real.morning()
    conditions = morning.draw_conditions(edit rng)
    days[real.evenings.size] = day_with(edit rng, beaches, morning, conditions)
  }

  var made = Season { truth: Truth { coast: beaches, days } }
  for evening in real.evenings { made.publish(evening.forecast) }
  expect made.truth != real.truth
  made
}

fn explains(habits: Habits, evening: Evening, beach: Beach) -> Bool {
  waves = evening.report(beach) else return true
  any banks in 0..bank_count { habits.waves(evening.conditions, banks) == waves }
}

fn day_with(edit rng: Rng, beaches: Coast, morning: Morning, conditions: Conditions) -> Day {
  var waves: [Height; beach_count] = [0; beach_count]
  for at, habits in beaches { waves[at] = habits.waves(conditions, rng.below(bank_count)) }
  Day { morning, conditions, waves }
}

test "whatever is published, a seed reveals the same coast and waves" (seed: Int, cuts: [Cuts; 6]) {
  expect played(seed, cut_forecast(cuts)).revealed() == Season.new(seed).truth
}

test "in any sea, the same numbers bring reports from the same beaches" (
  seed: Int,
  cuts: [Cuts; 6],
) {
  forecast = cut_forecast(cuts)
  season = played(seed, forecast)
  for at, evening in season.evenings {
    for beach in Beach.all {
      waves = season.truth.days[at].waves[Int(beach)]
      expect evening.report(beach) == if is_visited(forecast, beach) { waves } else { none }
    }
  }
}

test "every day's waves follow from one buoy and the revealed habits" (seed: Int) {
  truth = Season.new(seed).truth
  for day in truth.days {
    expect day.morning.readings.has(day.conditions.swell)
    expect (day.morning.tide, day.morning.wind) == (day.conditions.tide, day.conditions.wind)
    for at, habits in truth.coast {
      expect habits.waves(day.conditions, 0) <= day.waves[at] <= habits.waves(day.conditions, 24)
    }
  }
}

test "only the beaches that were visited are scored" {
  forecast = Forecast { rows: [row(0, 0, 100, 0); 6] }
  day = Day { ..Season.new(1).truth.days[0], waves: [15, 15, 3, 15, 15, 15] }
  evening = day.evening(forecast)
  expect Beach.all.map(beach => evening.points_at(beach)) == [none, 75, -125, none, none, none]
  expect evening.points() == -50
}

test "no size of surf is rare, and none is a safe guess" {
  sizes = List.filled_by(50, seed => Season.new(seed).truth).flat_map(truth => {
    truth.days.flat_map(day => day.waves.map(height => size_of(height)))
  })

  for size in Surf.all {
    expect 10 <= sizes.count(found => found == size) * 100 / sizes.size <= 40
  }
}

// The seeds are fixed, so these counts are the same on every run. Each is allowed four standard
// deviations, which any fair way of drawing the days would meet.
fn is_near(count: Int, expected: F64) -> Bool {
  (F64(count) - expected).abs() <= 4.0 * expected.sqrt()
}

test "surf turns up as often as its true odds say, whether they're long or short" {
  // For each size, and each fifth of the way from 0% to 100%.
  var happened = [[0; 5]; 4], percents = [[0; 5]; 4]
  for seed in 0..300 {
    truth = Season.new(seed).truth
    for day in truth.days {
      for at, habits in truth.coast {
        odds = habits.true_odds(day.morning)
        for index, size in Surf.all {
          band = min(odds.percent(size) / 20, 4)
          percents[index][band] += odds.percent(size)
          if size_of(day.waves[at]) == size { happened[index][band] += 1 }
        }
      }
    }
  }

  for index in 0..4 {
    for band in 0..5 {
      expect is_near(happened[index][band], F64(percents[index][band]) / 100.0)
    }
  }
}

test "the banks lie each of their 25 ways equally often" {
  var lies = List<Int>()
  for seed in 0..2000 {
    truth = Season.new(seed).truth
    for day in truth.days {
      for at, habits in truth.coast {
        // The waves only show how the banks lay if no two ways give the same height.
        heights = List.filled_by(25, banks => habits.waves(day.conditions, banks))
        if Set.of(heights).size < 25 { continue }
        lies.push(heights.find(day.waves[at]) else panic("no banks give these waves"))
      }
    }
  }

  expect lies.size > 2000
  for banks in 0..25 {
    expect is_near(lies.count(each => each == banks), F64(lies.size) / 25.0)
  }
}

// 1 if the banks made the waves bigger than usual, -1 if smaller, and otherwise 0.
fn Truth.luck(self, day: Size, beach: Size) -> Int {
  (@days[day].waves[beach] - @coast[beach].waves(@days[day].conditions, 12)).sign()
}

test "the banks at one beach say nothing of those at the next, or of tomorrow's" {
  (days_on, beaches_on) = each((0, 1), (1, 0))
  var agreed = 0, compared = 0
  for seed in 0..100 {
    truth = Season.new(seed).truth
    for day in 0..27 {
      for beach in 0..5 {
        product = truth.luck(day, beach) * truth.luck(day + days_on, beach + beaches_on)
        if product != 0 { compared += 1 }
        if product > 0 { agreed += 1 }
      }
    }
  }

  expect compared > 5000 and is_near(agreed, F64(compared) / 2.0)
}

test "different seeds deal different seasons" (seed: u32) {
  other = seed +% each(1, 1000, 65536)
  expect Season.new(seed).truth != Season.new(other).truth
}
