import ./helpers { row }
import ./weather { Swell }

const habits = Habits { facing: :south, mouth: :wide, seabed: :sand, tide: :low, wind: :north }

const ideal = Conditions {
  swell: Swell { height: 20, direction: :south },
  tide: :low,
  wind: :north,
}

const usual_banks = 12

test "direction, tide and wind each change the waves" {
  expect habits.waves(ideal, usual_banks) == 29  // 2 m × 1.05 × 1.2 × 1.15
  from_west = Swell { height: 20, direction: :west }
  expect habits.waves(Conditions { ..ideal, swell: from_west }, usual_banks) == 19
  expect habits.waves(Conditions { ..ideal, tide: :high }, usual_banks) == 17
  expect habits.waves(Conditions { ..ideal, wind: :south }, usual_banks) == 19
}

test "the mouth, the seabed and the banks each scale the waves" {
  // This swell is large enough that rounding hides nothing.
  swells =
    Direction.all.map(direction => Conditions { ..ideal, swell: Swell { height: 1000, direction } })
  wide = Habits { ..habits, facing: :west }
  narrow = Habits { ..wide, mouth: :narrow }
  expect swells.map(day => wide.waves(day, usual_banks)) == [1449, 1232, 942, 652, 435]
  expect swells.map(day => narrow.waves(day, usual_banks)) == [1666, 1014, 507, 290, 145]
  expect Seabed.all.map(seabed => Habits { ..wide, seabed }.waves(swells[0], usual_banks))
    == [1104, 1449, 1863]
  expect [0, 24].map(banks => wide.waves(swells[0], banks)) == [1101, 1797]  // 24% either way
}

test "no day beats the one that a beach likes" (
  beach: Habits,
  direction: Direction,
  tide: Tide,
  wind: Wind,
  banks: Banks,
) {
  best = Conditions {
    swell: Swell { height: 30, direction: beach.facing },
    tide: beach.tide,
    wind: beach.wind,
  }

  other = Conditions { swell: Swell { height: 30, direction }, tide, wind }
  expect other == best or beach.waves(other, banks) < beach.waves(best, banks)
}

test "the true odds weigh each buoy" {
  morning = Morning {
    readings: [
      Swell { height: 40, direction: :south },
      Swell { height: 9, direction: :south },
      Swell { height: 1, direction: :south },
    ],
    tide: :low,
    wind: :north,
  }

  expect habits.true_odds(morning) == row(25, 0, 25, 50)
}

test "what happens was always possible by the true odds" (beach: Habits, seed: u32, banks: Banks) {
  var rng = random.new(seed)
  morning = Morning.draw(edit rng)
  size = size_of(beach.waves(morning.draw_conditions(edit rng), banks))
  expect beach.true_odds(morning).percent(size) > 0
}

test "every swell, tide and wind suits some beach" (seed: u32) {
  var rng = random.new(seed)
  beaches = draw_coast(edit rng)
  expect Direction.all.all(direction => beaches.any(beach => beach.facing == direction))
  expect Tide.all.all(tide => beaches.any(beach => beach.tide == tide))
  expect Wind.all.all(wind => beaches.any(beach => beach.wind == wind))
}

test "a beach's name says nothing of its habits" {
  var rng = random.new(1)
  at = each(0..beach_count)
  dealt = List.filled_by(100, _ => draw_coast(edit rng)[at])
  expect Set.of(dealt.map(beach => beach.facing)).size == 5
  expect Set.of(dealt.map(beach => (beach.mouth, beach.seabed))).size == 2 * 3
  expect Set.of(dealt.map(beach => (beach.tide, beach.wind))).size == 3 * 4
}
