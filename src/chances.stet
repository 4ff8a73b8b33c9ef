// One beach's row of the forecast: a percentage for each size of surf.
import bytes { Bytes }
import ./surf { Surf }

pub type Percent = Int where 0 <= it <= 100

pub type Chances { percents: [Percent; 4] }
  claim @percents[0] + @percents[1] + @percents[2] + @percents[3] == 100

pub Chances is Bytes

pub fn Chances.even() -> Chances { Chances { percents: [25, 25, 25, 25] } }

// Takes the chances of flat, small, good and wild surf, in that order.
pub fn Chances.from(percents: [Percent; 4]) -> Chances? {
  claim match result {
    some(row) =>
      [row.percent(:flat), row.percent(:small), row.percent(:good), row.percent(:wild)] == percents
    none => percents.sum() != 100
  }

  if percents[0] + percents[1] + percents[2] + percents[3] != 100 { return none }
  Chances { percents }
}

pub fn Chances.percent(self, size: Surf) -> Percent { @percents[Int(size)] }

// The type's claim is about what's stored. This is about what other modules read.
pub proof fn adds_up(row: Chances) { claim Surf.all.sum(size => row.percent(size)) == 100 }

// Sets one chance, and has the others make up the difference. Those in `held` change only when the
// rest can't make it up, and then the earliest first, so that a row can be typed one number at a
// time.
pub fn Chances.set(edit self, size: Surf, percent: Percent, held: [Surf] = []) {
  claim @percent(size) == percent
  claim never panics
  claim terminates

  while @percent(size) < percent {
    decreases percent - @percent(size)

    @move_point(@giver(size, held), size)
  }

  while @percent(size) > percent {
    decreases @percent(size) - percent

    @move_point(size, @taker(size, held))
  }
}

fn Chances.giver(self, size: Surf, held: [Surf]) -> Surf {
  givers = Surf.all.filter(other => other != size and @percent(other) > 0)
  givers.min_by(other => (held.find(other) else -1, -@percent(other)))
    else panic("a chance below 100 leaves some for the others")
}

fn Chances.taker(self, size: Surf, held: [Surf]) -> Surf {
  takers = Surf.all.filter(other => other != size)
  takers.min_by(other => (held.find(other) else -1, @percent(other)))
    else panic("there are other sizes")
}

fn Chances.move_point(edit self, from: Surf, to: Surf) {
  @percents[Int(from)] -= 1
  @percents[Int(to)] += 1
}

// A way to change a whole row, and how much of each chance's distance from 25 it leaves.
pub table Lean | twentieths: Int {
  hedge        | 16
  bolder       | 25
}

// Returns the row that's nearest to the exact figures. Rounding each of those wouldn't add up to
// 100, and some may be below 0, so this deals out the points one at a time.
pub fn Chances.leaned(self, lean: Lean) -> Chances {
  claim is_fairly_dealt(self, lean, result.percents)
  claim never panics

  var dealt: [Percent; 4] = [0, 0, 0, 0]
  for count in 0..100 {
    invariant dealt[0] + dealt[1] + dealt[2] + dealt[3] == count

    // The size that gets a point was the furthest short, so it's now at most a point ahead.
    invariant is_fairly_dealt(self, lean, dealt)

    dealt[Int(@next_in_line(lean, dealt))] += 1
  }

  Chances { percents: dealt }
}

// The size that's furthest short of its figure. In a tie, it's the one that the lean favours.
fn Chances.next_in_line(self, lean: Lean, dealt: [Percent; 4]) -> Surf {
  Surf.all.max_by(size => {
    figure = 20 * 25 + lean.twentieths * (@percent(size) - 25)
    (figure - 20 * dealt[Int(size)], figure - 20 * @percent(size))
  }) else panic("there are four sizes")
}

// How far a chance is above its exact figure, in twentieths of a point. The distance from 25
// shrinks by a fifth, or grows by a quarter.
spec fn excess(row: Chances, lean: Lean, size: Surf, percent: Int) -> Int {
  distance = 20 * (row.percent(size) - 25)
  20 * (percent - 25) - match lean {
    :hedge => distance - distance / 5
    :bolder => distance + distance / 4
  }
}

// No point would be nearer to the figures if it were moved to another size.
spec fn is_fairly_dealt(row: Chances, lean: Lean, dealt: [Percent; 4]) -> Bool {
  every from in Surf.all {
    every to in Surf.all {
      dealt[Int(from)] == 0
        or excess(row, lean, from, dealt[Int(from)]) - excess(row, lean, to, dealt[Int(to)]) <= 20
    }
  }
}

spec fn squared_error(row: Chances, lean: Lean, after: Chances) -> Int {
  Surf.all.sum(size => {
    miss = excess(row, lean, size, after.percent(size))
    miss * miss
  })
}

pub proof fn no_row_is_nearer(row: Chances, lean: Lean, other: Chances) {
  claim squared_error(row, lean, row.leaned(lean)) <= squared_error(row, lean, other)

  best = row.leaned(lean)
  misses = Surf.all.map(size => excess(row, lean, size, best.percent(size)))
  least = min(min(misses[0], misses[1]), min(misses[2], misses[3]))
  each_point_costs(misses[0], other.percent(:flat) - best.percent(:flat), least)
  each_point_costs(misses[1], other.percent(:small) - best.percent(:small), least)
  each_point_costs(misses[2], other.percent(:good) - best.percent(:good), least)
  each_point_costs(misses[3], other.percent(:wild) - best.percent(:wild), least)
}

// A point that's added to any size costs at least as much as one that's taken from any size saves.
proof fn each_point_costs(miss: Int, points: Int, least: Int) {
  require least <= miss and (points >= 0 or miss <= least + 20)
  claim (miss + 20 * points) * (miss + 20 * points) >= miss * miss + 40 * (least + 10) * points
}

pub proof fn hedging_stays_between(row: Chances, size: Surf) {
  claim min(row.percent(size), 25) <= row.leaned(:hedge).percent(size) <= max(row.percent(size), 25)
}

pub proof fn leaning_keeps_the_order(row: Chances, lean: Lean, less: Surf, more: Surf) {
  require row.percent(less) < row.percent(more)
  claim row.leaned(lean).percent(less) <= row.leaned(lean).percent(more)
}

pub proof fn even_stays_even(lean: Lean) { claim Chances.even().leaned(lean) == Chances.even() }

// Someone who asks to be bolder never gets less on their favourite, or more on their longest shot.
pub proof fn boldness_never_backs_down(row: Chances, size: Surf) {
  claim if every other: Surf { row.percent(other) <= row.percent(size) } {
    row.leaned(:bolder).percent(size) >= row.percent(size)
  }

  claim if every other: Surf { row.percent(other) >= row.percent(size) } {
    row.leaned(:bolder).percent(size) <= row.percent(size)
  }
}
