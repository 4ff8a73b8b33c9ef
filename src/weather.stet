// The swell, tide and wind, and what the buoys say of them each morning.
import random { Rng }
import ./surf { Height }

// Where a swell comes from. The coast looks south, so these run from left to right on a map.
pub table Direction | label: Str | arrow: Str {
  west              | "W"        | "→"
  south_west        | "SW"       | "↗"
  south             | "S"        | "↑"
  south_east        | "SE"       | "↖"
  east              | "E"        | "←"
}

pub type Tide = low | mid | high

// Where the wind comes from, in order around the compass.
pub table Wind | label: Str {
  north        | "N"
  east         | "E"
  south        | "S"
  west         | "W"
}

// The swell that reaches the coast is the one that one of the buoys read. `quarters` is how many
// days in four that's this buoy.
pub table Buoy | title: Str    | quarters: Size {
  shelf        | "Shelf buoy"  | 2
  bight        | "Bight buoy"  | 1
  strait       | "Strait buoy" | 1
}

pub data Swell { height: Height, direction: Direction } where height > 0

// All that the forecaster knows of the day ahead.
pub data Morning { readings: [Swell; 3], tide: Tide, wind: Wind }

// What really reached the coast.
pub data Conditions { swell: Swell, tide: Tide, wind: Wind }

pub fn Morning.reading(self, buoy: Buoy) -> Swell { @readings[Int(buoy)] }

pub fn Morning.if_right(self, buoy: Buoy) -> Conditions {
  Conditions { swell: @reading(buoy), tide: @tide, wind: @wind }
}

pub fn Morning.draw(edit rng: Rng) -> Morning {
  // The lower of two draws makes big days rare.
  height = min(rng.between(8, 45), rng.between(8, 45))
  shelf = Swell { height, direction: pick(edit rng, Direction.all) }
  Morning {
    readings: [shelf, shelf.draw_nearby(edit rng), shelf.draw_nearby(edit rng)],
    tide: pick(edit rng, Tide.all),
    wind: pick(edit rng, Wind.all),
  }
}

pub fn Morning.draw_conditions(self, edit rng: Rng) -> Conditions {
  @if_right(pick(edit rng, Buoy.all.flat_map(buoy => List.filled(buoy.quarters, buoy))))
}

fn Swell.draw_nearby(self, edit rng: Rng) -> Swell {
  Swell {
    height: @height * rng.between(70, 130) / 100,
    direction: pick(edit rng, Direction.all.filter(other => other.steps_from(@direction) <= 1)),
  }
}

pub fn Direction.steps_from(self, other: Direction) -> Size { (Int(self) - Int(other)).abs() }

pub fn Tide.steps_from(self, other: Tide) -> Size { (Int(self) - Int(other)).abs() }

// Counts quarter turns, by the shorter way around.
pub fn Wind.steps_from(self, other: Wind) -> Size {
  turns = (Int(self) - Int(other)).abs()
  min(turns, Wind.all.size - turns)
}

pub fn pick<T: Copy>(edit rng: Rng, items: [T]) -> T {
  require items.size > 0

  items[rng.below(items.size)]
}
