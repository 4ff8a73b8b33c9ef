test "the outer buoys roughly agree with the shelf buoy" (seed: u32) {
  var rng = random.new(seed)
  morning = Morning.draw(edit rng)
  shelf = morning.reading(:shelf)
  for reading in morning.readings {
    expect reading.direction.steps_from(shelf.direction) <= 1
    expect (reading.height - shelf.height).abs() <= (shelf.height * 3).ceil_div(10)
  }
}

test "each buoy is right as often as it's said to be" {
  morning = Morning {
    readings: [
      Swell { height: 10, direction: :south },
      Swell { height: 11, direction: :south },
      Swell { height: 12, direction: :south },
    ],
    tide: :low,
    wind: :north,
  }

  var rng = random.new(1)
  days = List.filled_by(4000, _ => morning.draw_conditions(edit rng))
  (buoy, expected): (Buoy, Int) = each((:shelf, 2000), (:bight, 1000), (:strait, 1000))
  expect (days.count(day => day == morning.if_right(buoy)) - expected).abs() < 100
}

test "winds wrap around the compass" {
  expect Wind.all.map(wind => wind.steps_from(:north)) == [0, 1, 2, 1]
}

test "mornings bring every swell direction, with every tide and wind" {
  var rng = random.new(1)
  mornings = List.filled_by(1000, _ => Morning.draw(edit rng))
  kinds = mornings.map(morning => (morning.reading(:shelf).direction, morning.tide, morning.wind))
  expect Set.of(kinds).size == 5 * 3 * 4
}
