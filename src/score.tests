import ./helpers { Cuts, cut_row, row }

test "an even forecast scores nothing" { expect points(Chances.even(), each(Surf.all)) == 0 }

test "being sure wins 75 or loses 125" {
  expect Surf.all.map(size => points(row(0, 0, 100, 0), size)) == [-125, -125, 75, -125]
}

test "a hedged forecast wins and loses less" {
  expect Surf.all.map(size => points(row(0, 30, 60, 10), size)) == [-71, -11, 49, -51]
}

test "no forecast does better or worse than being sure" (cuts: Cuts, outcome: Surf) {
  expect -125 <= points(cut_row(cuts), outcome) <= 75
}

// When points were rounded, this lie gained 0.4 of a point a day.
test "shading a chance by one doesn't pay" {
  (honest, shaded) = (row(0, 0, 40, 60), row(0, 0, 39, 61))
  expect points(shaded, :good) == 0.58 and points(shaded, :wild) == 44.58
  expect points(shaded, :good) * 40 + points(shaded, :wild) * 60
    < points(honest, :good) * 40 + points(honest, :wild) * 60
}
