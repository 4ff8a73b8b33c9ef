import ./helpers { Cuts, cut_row, row }

pub fn seen(said: Chances, odds: Chances) -> Call { Call { said, odds, waves: 15, was_seen: true } }

test "a call is marked against the true odds" {
  expect seen(row(0, 0, 100, 0), row(0, 24, 76, 0)).mark() == :sound
  expect seen(row(0, 0, 100, 0), row(0, 25, 75, 0)).mark() == :overconfident
  expect seen(row(45, 45, 10, 0), row(30, 30, 40, 0)).mark() == :overconfident
  expect seen(row(0, 24, 76, 0), row(0, 0, 100, 0)).mark() == :sound
  expect seen(row(0, 25, 75, 0), row(0, 0, 100, 0)).mark() == :timid
  expect seen(row(0, 50, 50, 0), row(0, 0, 100, 0)).mark() == :timid
  expect seen(Chances.even(), row(0, 0, 100, 0)).mark() == :timid
}

test "a call that was surer than the true odds isn't timid" {
  expect seen(row(0, 90, 10, 0), row(27, 73, 0, 0)).mark() == :overconfident
  expect seen(row(20, 70, 10, 0), row(48, 52, 0, 0)).mark() == :overconfident
  expect seen(row(0, 50, 40, 10), row(25, 50, 25, 0)).mark() == :overconfident
}

test "a call isn't sound once any size has 25 points too many" {
  expect seen(row(0, 0, 76, 24), row(0, 20, 80, 0)).mark() == :sound
  expect seen(row(0, 0, 75, 25), row(0, 20, 80, 0)).mark() == :timid
  expect seen(row(0, 0, 60, 40), row(0, 20, 80, 0)).mark() == :timid
  expect seen(row(0, 55, 20, 25), row(10, 50, 40, 0)).mark() == :overconfident
  expect seen(Chances.even(), row(0, 33, 33, 34)).mark() == :timid
  expect seen(Chances.even(), row(1, 33, 33, 33)).mark() == :sound
}

test "a call that's far out, and exactly as sure as the true odds, is overconfident" {
  expect seen(row(0, 15, 60, 25), row(15, 25, 60, 0)).mark() == :overconfident
}

test "a size counts as backed above 25%, and sizes that are backed equally count together" {
  expect seen(row(40, 25, 25, 10), row(20, 20, 19, 41)).mark() == :timid
  expect seen(row(38, 26, 26, 10), row(20, 20, 20, 40)).mark() == :overconfident
  expect seen(row(50, 50, 0, 0), row(25, 55, 20, 0)).mark() == :timid
  expect seen(row(50, 50, 0, 0), row(26, 55, 19, 0)).mark() == :sound
}

test "bad luck is never blamed on the forecaster" (cuts: Cuts, waves: Height) {
  expect Call { said: cut_row(cuts), odds: cut_row(cuts), waves, was_seen: true }.mark() == :sound
}

test "good surf that nobody saw was missed" {
  call = Call { said: Chances.even(), odds: Chances.even(), waves: 15, was_seen: false }
  expect call.mark() == :missed and Call { ..call, waves: each(0, 9, 20) }.mark() == :unseen
}

// The rule from NOTES.md, worked from the size that was backed most down to the least.
fn plain_mark(said: Chances, odds: Chances) -> Mark {
  pairs = Surf.all.map(size => (said.percent(size), odds.percent(size))).sorted().reversed()
  var excess = 0
  for at, (given, due) in pairs {
    excess += given - due
    is_tied_with_next = pairs.get(at + 1)?.0 == given
    if given > 25 and not is_tied_with_next and excess >= 25 { return :overconfident }
  }

  if not pairs.any(((given, due)) => due - given >= 25 or given - due >= 25) { return :sound }
  for at, due in pairs.map(pair => pair.1).sorted_by(due => -due) {
    if pairs[at].0 != due {
      return if pairs[at].0 < due { :timid } else { :overconfident }
    }
  }

  :overconfident
}

test "any call gets the mark that the plain rule gives" (said: Cuts, odds: Cuts) {
  expect seen(cut_row(said), cut_row(odds)).mark() == plain_mark(cut_row(said), cut_row(odds))
}
