// Points for a forecast, by the Brier score.
import ./chances { Chances }
import ./surf { Surf }

// An even forecast misses by this much, whatever happens.
const even_miss = 7500

pub fn points(chances: Chances, outcome: Surf) -> Int {
  // Points are hundredths of what was gained on an even forecast, to the nearest whole one.
  claim -50 < result * 100 - (7500 - miss(chances, outcome)) <= 50

  (even_miss - miss(chances, outcome) + 50).floor_div(100)
}

// The squared distance from a forecast that was certain and right.
fn miss(chances: Chances, outcome: Surf) -> Int {
  Surf.all.sum(size => {
    gap = chances.percent(size) - if size == outcome { 100 } else { 0 }
    gap * gap
  })
}

spec fn expected_miss(belief: Chances, published: Chances) -> Int {
  belief.percent(:flat) * miss(published, :flat)
    + belief.percent(:small) * miss(published, :small)
    + belief.percent(:good) * miss(published, :good)
    + belief.percent(:wild) * miss(published, :wild)
}

// Nobody can expect to gain by publishing something other than what they believe.
pub proof fn honesty_scores_best(belief: Chances, published: Chances) {
  claim expected_miss(belief, belief) <= expected_miss(belief, published)

  // What's lost is a sum of squares.
  prove expected_miss(belief, published) - expected_miss(belief, belief)
    == 100 * (
      squared_gap(belief, published, :flat) + squared_gap(belief, published, :small)
        + squared_gap(belief, published, :good) + squared_gap(belief, published, :wild)
    )
}

spec fn squared_gap(a: Chances, b: Chances, size: Surf) -> Int {
  square(a.percent(size) - b.percent(size))
}

spec fn square(n: Int) -> Int {
  claim result >= 0

  n * n
}
