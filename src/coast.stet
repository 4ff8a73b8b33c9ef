// The six beaches, and the hidden habits that turn a swell into their waves.
import random { Rng }
import ./chances { Chances, Percent }
import ./surf { Height, Surf, size_of }
import ./weather { Buoy, Conditions, Direction, Morning, Tide, Wind, pick }

// From west to east.
pub table Beach | title: Str {
  drongo        | "Cape Drongo"
  dead_ute      | "Dead Ute Bay"
  galah         | "Galah Gap"
  esky          | "Esky Rocks"
  pavlova       | "Pavlova Cove"
  lost_thong    | "Lost Thong"
}

pub const beach_count = Beach.all.size

// Every gain is a percentage of the swell's height. An array of them is indexed by how many steps
// the day is from what suits the beach best.
pub table Mouth | gains: [Size; 5] {
  narrow        | [115, 70, 35, 20, 10]
  wide          | [100, 85, 65, 45, 30]
}

pub table Seabed | gain: Size {
  shoal          | 80
  sand           | 105
  canyon         | 135
}

const tide_gains: [Size; 3] = [120, 90, 70]
const wind_gains: [Size; 3] = [115, 95, 75]

// The sandbanks shift overnight, so the same conditions never quite give the same waves. There are
// 25 ways for them to lie, which with the buoys' quarters makes 100 equally likely days.
pub const bank_count = 25
pub type Banks = Int where 0 <= it < bank_count

pub data Habits { facing: Direction, mouth: Mouth, seabed: Seabed, tide: Tide, wind: Wind }

pub fn Habits.waves(self, conditions: Conditions, banks: Banks) -> Height {
  gain = @mouth.gains[conditions.swell.direction.steps_from(@facing)] * @seabed.gain
    * tide_gains[conditions.tide.steps_from(@tide)] * wind_gains[conditions.wind.steps_from(@wind)]
    * (76 + 2 * banks)
  whole = 100.pow(5)
  (conditions.swell.height * gain + whole / 2) / whole
}

// What someone who knew these habits would forecast from the same buoys.
pub fn Habits.true_odds(self, morning: Morning) -> Chances {
  claim every size: Surf {
    result.percent(size)
      == 2 * banks_giving(self, morning.if_right(:shelf), size, 25)
        + banks_giving(self, morning.if_right(:bight), size, 25)
        + banks_giving(self, morning.if_right(:strait), size, 25)
  }

  var percents: [Percent; 4] = [0; 4]
  for at, buoy in Buoy.all {
    invariant every size: Surf {
      percents[Int(size)]
        == 2 * banks_giving(self, morning.if_right(:shelf), size, if at > 0 { 25 } else { 0 })
          + banks_giving(self, morning.if_right(:bight), size, if at > 1 { 25 } else { 0 })
          + banks_giving(self, morning.if_right(:strait), size, if at > 2 { 25 } else { 0 })
    }

    spec before = percents
    for banks in 0..bank_count {
      invariant every size: Surf {
        percents[Int(size)]
          == before[Int(size)]
            + buoy.quarters * banks_giving(self, morning.if_right(buoy), size, banks)
      }

      percents[Int(size_of(@waves(morning.if_right(buoy), banks)))] += buoy.quarters
    }
  }

  Chances.from(percents) else panic("four quarters of 25 banks make 100")
}

// How many of the first `count` ways for the banks to lie give surf of this size.
spec fn banks_giving(habits: Habits, conditions: Conditions, size: Surf, count: Int) -> Int {
  if not 0 < count <= bank_count { return 0 }
  banks_giving(habits, conditions, size, count - 1)
    + if size_of(habits.waves(conditions, count - 1)) == size { 1 } else { 0 }
}

// In the order of `Beach.all`.
pub type Coast = List<Habits> where it.size == beach_count

// Habits are dealt like cards, so that every coast has some of each kind.
pub fn draw_coast(edit rng: Rng) -> Coast {
  facings = deal(edit rng, Direction.all)
  mouths = deal(edit rng, Mouth.all)
  seabeds = deal(edit rng, Seabed.all)
  tides = deal(edit rng, Tide.all)
  winds = deal(edit rng, Wind.all)
  List.filled_by(beach_count, at => Habits {
    facing: facings[at],
    mouth: mouths[at],
    seabed: seabeds[at],
    tide: tides[at],
    wind: winds[at],
  })
}

fn deal<T: Copy>(edit rng: Rng, kinds: [T]) -> List<T> {
  var cards = copy kinds
  while cards.size < beach_count { cards.push(pick(edit rng, kinds)) }
  rng.shuffle(edit cards)
  cards
}
