// One beach's row of the forecast: a percentage for each size of surf.
import bytes { Bytes }
import ./surf { Surf }

pub type Percent = Int where 0 <= it <= 100

pub type Chances { percents: [Percent; 4] }
  claim @percents[0] + @percents[1] + @percents[2] + @percents[3] == 100

pub Chances is Bytes

pub fn Chances.even() -> Chances { Chances { percents: [25, 25, 25, 25] } }

// Takes the chances of flat, small, good and wild surf, in that order.
pub fn Chances.from(percents: [Percent; 4]) -> Chances? {
  claim match result {
    some(row) =>
      [row.percent(:flat), row.percent(:small), row.percent(:good), row.percent(:wild)] == percents
    none => percents.sum() != 100
  }

  if percents[0] + percents[1] + percents[2] + percents[3] != 100 { return none }
  Chances { percents }
}

pub fn Chances.percent(self, size: Surf) -> Percent { @percents[Int(size)] }

// The type's claim is about what's stored. This is about what other modules read.
pub proof fn adds_up(row: Chances) { claim Surf.all.sum(size => row.percent(size)) == 100 }

// Sets one chance, and has the others make up the difference. Those in `held` change only when the
// rest can't make it up, and then the earliest first, so that a row can be typed one number at a
// time.
pub fn Chances.set(edit self, size: Surf, percent: Percent, held: [Surf] = []) {
  claim @percent(size) == percent
  claim never panics
  claim terminates

  while @percent(size) < percent {
    decreases percent - @percent(size)

    @move_point(@giver(size, held), size)
  }

  while @percent(size) > percent {
    decreases @percent(size) - percent

    @move_point(size, @taker(size, held))
  }
}

fn Chances.giver(self, size: Surf, held: [Surf]) -> Surf {
  givers = Surf.all.filter(other => other != size and @percent(other) > 0)
  givers.min_by(other => (held.find(other) else -1, -@percent(other)))
    else panic("a chance below 100 leaves some for the others")
}

fn Chances.taker(self, size: Surf, held: [Surf]) -> Surf {
  takers = Surf.all.filter(other => other != size)
  takers.min_by(other => (held.find(other) else -1, @percent(other)))
    else panic("there are other sizes")
}

fn Chances.move_point(edit self, from: Surf, to: Surf) {
  @percents[Int(from)] -= 1
  @percents[Int(to)] += 1
}

// A way to change a whole row, and how much of each chance's distance from 25 it leaves.
pub table Lean | twentieths: Int {
  hedge        | 16
  bolder       | 25
}

// Returns the row that's nearest to the exact figures. Rounding each of those wouldn't add up to
// 100, and some may be below 0, so this deals out the points one at a time.
pub fn Chances.leaned(self, lean: Lean) -> Chances {
  var dealt: [Percent; 4] = [0, 0, 0, 0]
  for _ in 0..100 { dealt[Int(@next_in_line(lean, dealt))] += 1 }
  Chances { percents: dealt }
}

// The size that's furthest short of its figure. In a tie, it's the one that the lean favours.
fn Chances.next_in_line(self, lean: Lean, dealt: [Percent; 4]) -> Surf {
  Surf.all.max_by(size => {
    figure = 20 * 25 + lean.twentieths * (@percent(size) - 25)
    (figure - 20 * dealt[Int(size)], figure - 20 * @percent(size))
  }) else panic("there are four sizes")
}
