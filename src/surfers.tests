import ./helpers { Cuts, cut_forecast, only_at, row }

// Shaz's, Davo's, Kez's and Minh's.
fn destinations(forecast: Forecast) -> List<Beach?> {
  Surfer.all.map(surfer => surfer.destination(forecast))
}

test "nobody goes out for an even forecast, or a flat one" {
  chances = each(Chances.even(), row(100, 0, 0, 0))
  expect Beach.all.all(beach => not is_visited(Forecast { rows: [chances; 6] }, beach))
}

test "each surfer is persuaded at their own chance, and not below it" {
  (chances, expected): (Chances, List<Surfer>) = each(
    (row(61, 39, 0, 0), []),
    (row(60, 40, 0, 0), [:shaz]),
    (row(61, 0, 39, 0), []),
    (row(60, 0, 40, 0), [:davo]),
    (row(71, 0, 0, 29), []),
    (row(70, 0, 0, 30), [:kez]),
    (row(41, 30, 29, 0), []),
    (row(40, 30, 30, 0), [:minh]),
    (row(0, 50, 50, 0), [:shaz, :davo]),
  )

  expect visitors(only_at(:esky, chances), :esky) == expected
}

test "in a tie, everyone stays near home" {
  expect destinations(Forecast { rows: [row(0, 50, 50, 0); 6] })
    == [:pavlova, :dead_ute, none, :galah]
  expect destinations(Forecast { rows: [row(0, 0, 0, 100); 6] }) == [none, none, :lost_thong, none]
}

test "of two equal beaches, the nearer wins, and then the western one" {
  (surfer, chances, chosen, passed_up): (Surfer, Chances, Beach, Beach) = each(
    (:shaz, row(50, 50, 0, 0), :esky, :lost_thong),
    (:shaz, row(50, 50, 0, 0), :lost_thong, :galah),
    (:davo, row(50, 0, 50, 0), :drongo, :galah),
    (:kez, row(50, 0, 0, 50), :esky, :drongo),
    (:minh, row(30, 35, 35, 0), :dead_ute, :esky),
    (:minh, row(30, 35, 35, 0), :drongo, :pavlova),
    (:minh, row(30, 35, 35, 0), :esky, :drongo),
  )

  var forecast = only_at(chosen, chances)
  forecast.at(passed_up) = chances
  expect surfer.destination(forecast) == chosen
}

test "nobody passes up a better chance, and Minh surfs alone" (cuts: [Cuts; 6], surfer: Surfer) {
  forecast = cut_forecast(cuts)
  chosen = surfer.destination(forecast)
  wanted: [List<Surf>; 4] = [[:small], [:good], [:wild], [:small, :good]]
  hopes = forecast.rows.map(chances => wanted[Int(surfer)].sum(size => chances.percent(size)))
  best = chosen.map(beach => hopes[Int(beach)]) else [39, 39, 29, 59][Int(surfer)]
  for beach in Beach.all {
    if surfer is :minh and visitors(forecast, beach).any(other => other is not :minh) {
      expect chosen != beach
    } else {
      expect hopes[Int(beach)] <= best
    }
  }
}
