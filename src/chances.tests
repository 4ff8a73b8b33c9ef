import ./helpers { Cuts, cut_row, row }

test "a row that doesn't add up to 100 is refused" {
  expect Chances.from([25, 25, 25, each(24, 26)]) is none
}

test "raising a chance takes from the largest, and lowering one gives to the smallest" {
  var chances = Chances.even()
  chances.set(:good, 70)
  expect chances == row(10, 10, 70, 10)
  chances.set(:small, 30)
  expect chances == row(10, 30, 50, 10)
  chances.set(:good, 40)
  expect chances == row(15, 30, 40, 15)
}

test "a held chance gives way only when the rest have run out" {
  var chances = row(10, 10, 70, 10)
  chances.set(:wild, 40, held: [:good])
  expect chances == row(0, 0, 60, 40)
}

test "any edits leave 100 in all" (edits: List<(Surf, Percent, List<Surf>)>) {
  var chances = Chances.even()
  for (size, percent, held) in edits {
    chances.set(size, percent, held)
    expect chances.percent(size) == percent
    expect Surf.all.sum(other => chances.percent(other)) == 100
  }
}

test "any row can be typed over another, from left to right" (cuts: Cuts, start: (Surf, Percent)) {
  wanted = cut_row(cuts)
  var chances = Chances.even()
  chances.set(start.0, start.1)
  for typed, size in Surf.all { chances.set(size, wanted.percent(size), Surf.all[..typed]) }
  expect chances == wanted
}
