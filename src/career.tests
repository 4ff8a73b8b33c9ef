import ./chances { Chances }
import ./helpers { Cuts, cut_forecast, only_at, row }

// A career of finished seasons, each with its seed and the row that Cape Drongo had every day.
pub fn career_of(seasons: [(u32, Chances)]) -> Career {
  var career = Career.new(seasons[0].0)
  for at, (seed, chances) in seasons {
    if at > 0 { career.begin_season(seed) }
    career.publish(List.filled(day_count, only_at(:drongo, chances)))
  }

  career
}

pub fn with_current_seed(career: Career, seed: u32) -> Career {
  Career { ..career, current: Played { ..career.current, seed } }
}

test "after every day, a replay is the season that was played" (
  seed: u32,
  tables: List<[Cuts; 6]>,
) {
  var career = Career.new(seed), season = Season.new(seed)
  for cuts in tables.first_items(day_count) {
    career.publish([cut_forecast(cuts)])
    season.publish(cut_forecast(cuts))
    expect career.current.replay() == season
  }
}

test "a career remembers every seed that it has had" {
  var career = career_of([(7, row(0, 0, 60, 40)), (9, Chances.even())])
  career.begin_season(3)
  expect List.filled_by(12, seed => u32(seed)).filter(seed => career.has_had(seed)) == [3, 7, 9]
  expect career.earlier.map(played => played.seed) == [7, 9] and career.current.forecasts == []
}
