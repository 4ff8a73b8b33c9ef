// Shorthand that several modules' tests use.
import ./chances { Chances, Percent }
import ./coast { Beach }
import ./forecast { Forecast }

pub fn row(flat: Percent, small: Percent, good: Percent, wild: Percent) -> Chances {
  Chances.from([flat, small, good, wild]) else panic("a test's row doesn't add up to 100")
}

// A table with this row at one beach, and the rest even.
pub fn only_at(beach: Beach, chances: Chances) -> Forecast {
  var forecast = Forecast.even()
  forecast.at(beach) = chances
  forecast
}

// Three cuts divide 100 into a row, so generated cuts can give any row at all.
pub type Cuts = [Percent; 3]

pub fn cut_row(cuts: Cuts) -> Chances {
  at = cuts.sorted()
  row(at[0], at[1] - at[0], at[2] - at[1], 100 - at[2])
}

pub fn cut_forecast(cuts: [Cuts; 6]) -> Forecast {
  var made = Forecast.even()
  for at, row_cuts in cuts { made.rows[at] = cut_row(row_cuts) }
  made
}
