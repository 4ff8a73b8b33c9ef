import ./forecast { Forecast }
import ./weather { Direction, Swell, Tide, Wind }

fn conditions(direction: Direction, tide: Tide, wind: Wind) -> Conditions {
  Conditions { swell: Swell { height: 20, direction }, tide, wind }
}

fn sample_evenings() -> List<Evening> {
  days: List<(Conditions, Height?)> = [
    (conditions(:west, :high, :south), 5),
    (conditions(:south, :low, :north), none),
    (conditions(:south, :low, :west), 30),
    (conditions(:south_east, :mid, :north), 25),
  ]
  days.map(((day, waves)) => Evening {
    forecast: Forecast.even(),
    conditions: day,
    reports: [none, none, waves, none, none, none],
  })
}

test "a beach's entries are its own reports, with their days" {
  entries = entries_for(sample_evenings(), :galah)
  expect entries.map(entry => (entry.day, entry.gain())) == [(1, 0.25), (3, 1.5), (4, 1.25)]
  expect average_gain(entries) == 1.0
  expect average_gain(entries_for(sample_evenings(), :esky)) is none
}

test "the most similar day comes first" {
  entries = by_likeness(entries_for(sample_evenings(), :galah), conditions(:south, :low, :north))
  expect entries.map(entry => entry.day) == [3, 4, 1]
}
