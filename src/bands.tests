import ./chances { Chances }
import ./helpers { row }
import ./reveals { reveal_of_one_row }

test "the bands count the chances at visited beaches only" {
  finished = reveal_of_one_row(1, :esky, row(0, 20, 80, 0))
  sizes = finished.truth.days.map(day => size_of(day.waves[3]))
  bands = bands_of(finished.visited_calls())
  expect bands.map(band => (band.count, band.said))
    == [(56, 0), (28, 560), (0, 0), (0, 0), (28, 2240)]
  expect bands[1].came_true == sizes.count(size => size is :small)
  expect bands[4].came_true == sizes.count(size => size is :good)
}

test "a chance on the edge of a band is counted in the right one" {
  (chances, counts): (Chances, List<Int>) = each(
    (row(14, 15, 54, 17), [28, 56, 28, 0, 0]),
    (row(34, 0, 55, 11), [56, 28, 0, 28, 0]),
    (row(35, 0, 65, 0), [56, 0, 28, 28, 0]),
    (row(26, 0, 74, 0), [56, 28, 0, 28, 0]),
    (row(25, 0, 75, 0), [56, 28, 0, 0, 28]),
  )

  finished = reveal_of_one_row(1, :esky, chances)
  expect bands_of(finished.visited_calls()).map(band => Int(band.count)) == counts
}
