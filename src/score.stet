// Points for a forecast, by the Brier score.
import ./chances { Chances }
import ./surf { Surf }

// Points are never rounded, since a forecaster could then gain by shading a number.
pub type Points = Decimal(2)

// An even forecast misses by this much, whatever happens.
const even_miss = 7500

pub fn points(chances: Chances, outcome: Surf) -> Points {
  // Points are hundredths of what was gained on an even forecast.
  claim result.units == 7500 - miss(chances, outcome)

  Points.units(even_miss - miss(chances, outcome))
}

// The squared distance from a forecast that was certain and right.
fn miss(chances: Chances, outcome: Surf) -> Int {
  Surf.all.sum(size => {
    gap = chances.percent(size) - if size == outcome { 100 } else { 0 }
    gap * gap
  })
}

// The total, in hundredths of a point, over 100 days that turn out as the forecaster believes.
pub spec fn expected_score(belief: Chances, published: Chances) -> Int {
  belief.percent(:flat) * points(published, :flat).units
    + belief.percent(:small) * points(published, :small).units
    + belief.percent(:good) * points(published, :good).units
    + belief.percent(:wild) * points(published, :wild).units
}

// How much less than `belief` itself these numbers can expect to score, in the same units.
pub fn expected_loss(belief: Chances, published: Chances) -> Int {
  claim result == expected_score(belief, belief) - expected_score(belief, published)

  100 * Surf.all.sum(size => {
    gap = belief.percent(size) - published.percent(size)
    gap * gap
  })
}

// Anyone who publishes something other than what they believe can expect to score less.
pub proof fn honesty_scores_best(belief: Chances, published: Chances) {
  require published != belief
  claim expected_score(belief, published) < expected_score(belief, belief)

  // What's lost is a sum of squares.
  prove expected_score(belief, belief) - expected_score(belief, published)
    == 100 * (
      squared_gap(belief, published, :flat) + squared_gap(belief, published, :small)
        + squared_gap(belief, published, :good) + squared_gap(belief, published, :wild)
    )
}

spec fn squared_gap(a: Chances, b: Chances, size: Surf) -> Int {
  square(a.percent(size) - b.percent(size))
}

spec fn square(n: Int) -> Int {
  claim if n == 0 { result == 0 } else { result > 0 }

  n * n
}
