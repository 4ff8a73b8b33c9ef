import ./helpers { Cuts, cut_forecast, row }

// Shaz's, Davo's, Kez's and Minh's.
fn destinations(forecast: Forecast) -> List<Beach?> {
  Surfer.all.map(surfer => surfer.destination(forecast))
}

test "nobody goes out for an even forecast, or a flat one" {
  chances = each(Chances.even(), row(100, 0, 0, 0))
  expect Beach.all.all(beach => not is_visited(Forecast { rows: [chances; 6] }, beach))
}

test "each surfer is persuaded at their own chance, and not below it" {
  (chances, expected): (Chances, List<Surfer>) = each(
    (row(61, 39, 0, 0), []),
    (row(60, 40, 0, 0), [:shaz]),
    (row(61, 0, 39, 0), []),
    (row(60, 0, 40, 0), [:davo]),
    (row(71, 0, 0, 29), []),
    (row(70, 0, 0, 30), [:kez]),
    (row(41, 30, 29, 0), []),
    (row(40, 30, 30, 0), [:minh]),
    (row(0, 50, 50, 0), [:shaz, :davo]),
  )

  var forecast = Forecast.even()
  forecast.at(:esky) = chances
  expect visitors(forecast, :esky) == expected
}

test "in a tie, everyone stays near home" {
  expect destinations(Forecast { rows: [row(0, 50, 50, 0); 6] })
    == [:pavlova, :dead_ute, none, :galah]
}

test "nobody passes up a better chance, and Minh surfs alone" (cuts: [Cuts; 6], surfer: Surfer) {
  forecast = cut_forecast(cuts)
  chosen = surfer.destination(forecast)
  best = chosen.map(beach => surfer.hope(forecast.at(beach))) else (surfer.needs - 1)
  for beach in Beach.all {
    if surfer is :minh and visitors(forecast, beach).any(other => other is not :minh) {
      expect chosen != beach
    } else {
      expect surfer.hope(forecast.at(beach)) <= best
    }
  }
}
