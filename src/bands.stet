// How often the published chances came true, from the lowest chances to the highest.
import ./calls { Call }
import ./chances { Percent }
import ./surf { Surf, size_of }

// The chances from `low` to `high` that were published for visited beaches. `said` is their sum,
// and `came_true` is how many of them did.
pub data Band { low: Percent, high: Percent, count: Size = 0, said: Size = 0, came_true: Size = 0 }

pub fn bands_of(visited: [Call]) -> List<Band> {
  ranges: List<(Percent, Percent)> = [(0, 14), (15, 34), (35, 54), (55, 74), (75, 100)]
  var bands = ranges.map(((low, high)) => Band { low, high })
  for call in visited {
    for size in Surf.all {
      said = call.said.percent(size)
      edit band = bands.first_where(each => said <= each.high) else panic("the bands reach 100")
      band.count += 1
      band.said += said
      if size == size_of(call.waves) { band.came_true += 1 }
    }
  }

  bands
}
