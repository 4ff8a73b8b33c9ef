import ./helpers { Cuts, cut_row, row }

test "a row that doesn't add up to 100 is refused" {
  expect Chances.from([25, 25, 25, each(24, 26)]) is none
}

test "raising a chance takes from the largest, and lowering one gives to the smallest" {
  var chances = Chances.even()
  chances.set(:good, 70)
  expect chances == row(10, 10, 70, 10)
  chances.set(:small, 30)
  expect chances == row(10, 30, 50, 10)
  chances.set(:good, 40)
  expect chances == row(15, 30, 40, 15)
}

test "a held chance gives way only when the rest have run out" {
  var chances = row(10, 10, 70, 10)
  chances.set(:wild, 40, held: [:good])
  expect chances == row(0, 0, 60, 40)
}

test "any edits leave 100 in all" (edits: List<(Surf, Percent, List<Surf>)>) {
  var chances = Chances.even()
  for (size, percent, held) in edits {
    chances.set(size, percent, held)
    expect chances.percent(size) == percent
    expect Surf.all.sum(other => chances.percent(other)) == 100
  }
}

test "any row can be typed over another, from left to right" (cuts: Cuts, start: (Surf, Percent)) {
  wanted = cut_row(cuts)
  var chances = Chances.even()
  chances.set(start.0, start.1)
  for typed, size in Surf.all { chances.set(size, wanted.percent(size), Surf.all[..typed]) }
  expect chances == wanted
}

test "hedging takes a fifth off each distance from 25, and being bolder adds a quarter" {
  (bold, hedged) = each(
    (row(0, 60, 40, 0), row(5, 53, 37, 5)),
    (row(100, 0, 0, 0), row(85, 5, 5, 5)),
    (Chances.even(), Chances.even()),
  )
  expect bold.leaned(:hedge) == hedged and hedged.leaned(:bolder) == bold
}

test "the points that rounding leaves over go to the nearest figures" {
  // The figures are 13.8, 22.6, 31.4 and 32.2, and then 1.25, 17.5, 37.5 and 43.75.
  expect row(11, 22, 33, 34).leaned(:hedge) == row(14, 23, 31, 32)
  expect row(6, 19, 35, 40).leaned(:bolder) == row(1, 17, 38, 44)
  expect row(24, 26, 25, 25).leaned(each(Lean.all)) == row(24, 26, 25, 25)
}

test "a tied point goes the way of the lean, and then to the left" {
  // The figures are 31.4, 23.4, 22.6 and 22.6, and then 47.4, 19.4, 15.4 and 17.8.
  expect row(33, 23, 22, 22).leaned(:hedge) == row(31, 23, 23, 23)
  expect row(53, 18, 13, 16).leaned(:hedge) == row(47, 19, 16, 18)
  expect row(23, 27, 25, 25).leaned(:bolder) == row(22, 28, 25, 25)
  expect row(22, 22, 22, 34).leaned(:hedge) == row(23, 23, 22, 32)
  expect row(15, 15, 15, 55).leaned(:bolder) == row(13, 12, 12, 63)
}

test "being bolder stops a chance at 0, and the others share the difference" {
  expect row(0, 60, 40, 0).leaned(:bolder) == row(0, 63, 37, 0)
  expect row(0, 26, 37, 37).leaned(:bolder) == row(0, 24, 38, 38)
  expect row(1, 5, 14, 80).leaned(:bolder) == row(0, 0, 9, 91)

  stuck = each(row(0, 0, 0, 100), row(0, 50, 50, 0))
  expect stuck.leaned(:bolder) == stuck
}
