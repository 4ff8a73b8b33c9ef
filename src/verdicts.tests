import ./calls { seen }
import ./chances { Chances }
import ./helpers { row }
import ./reveals { reveal_of_one_row }

test "a beach's verdict needs seven visits, and leaves out the days when nobody went" {
  timid = seen(row(20, 20, 40, 20), row(0, 0, 100, 0))
  sound = seen(Chances.even(), Chances.even())
  expect verdict([Call { ..timid, was_seen: false }]) == :never_looked
  expect verdict([timid; 6]) == :barely_seen
  expect verdict(List.filled(3, sound) + List.filled(4, timid)) == :too_timid
  expect verdict(List.filled(4, timid) + List.filled(4, sound)) == :too_timid

  too_sure = seen(row(0, 0, 100, 0), Chances.even())
  unseen = List.filled(20, Call { ..sound, was_seen: false })
  expect verdict(List.filled(4, too_sure) + List.filled(4, timid)) == :hit_and_miss
  expect verdict(unseen + List.filled(4, too_sure) + List.filled(3, timid)) == :too_sure
  expect verdict(unseen + List.filled(4, sound) + List.filled(3, timid)) == :well_read
  expect verdict(unseen + List.filled(6, too_sure)) == :barely_seen
}

test "a beach is well read only if more than half of its calls were sound" {
  (sound, timid, overconfident, expected): (Size, Size, Size, Verdict) = each(
    (7, 0, 0, :well_read),
    (3, 2, 2, :hit_and_miss),
    (4, 3, 3, :hit_and_miss),
    (15, 0, 13, :well_read),
    (14, 0, 14, :too_sure),
    (14, 8, 6, :too_timid),
    (14, 7, 7, :hit_and_miss),
  )

  calls = List.filled(sound, seen(Chances.even(), Chances.even()))
    + List.filled(timid, seen(row(20, 20, 40, 20), row(0, 0, 100, 0)))
    + List.filled(overconfident, seen(row(0, 0, 100, 0), Chances.even()))
  expect verdict(calls) == expected
}

test "a beach is hit and miss if its fault's remedy would only have tied" {
  // Neither of the timid rows can be bolder, and hedging the last moves no point.
  (said, odds, mark): (Chances, Chances, Mark) = each(
    (Chances.even(), row(0, 0, 100, 0), :timid),
    (row(0, 50, 50, 0), row(0, 0, 100, 0), :timid),
    (row(26, 26, 24, 24), row(0, 0, 50, 50), :overconfident),
  )

  expect seen(said, odds).mark() == mark and verdict([seen(said, odds); 7]) == :hit_and_miss
}

test "a remedy is tried on every visited call, whatever its mark, and on no other" {
  timid = List.filled(7, seen(row(20, 20, 40, 20), row(0, 20, 60, 20)))
    + List.filled(7, seen(row(24, 24, 28, 24), row(0, 0, 100, 0)))
  expect verdict(timid) == :too_timid

  wrong = List.filled(6, seen(row(70, 10, 10, 10), row(0, 0, 100, 0)))
  expect verdict(timid + wrong) == :hit_and_miss
  expect verdict(timid + wrong.map(call => Call { ..call, was_seen: false })) == :too_timid

  too_sure = List.filled(7, seen(row(50, 25, 25, 0), row(25, 25, 25, 25)))
  sound = List.filled(7, seen(row(0, 0, 77, 23), row(0, 0, 100, 0)))
  expect verdict(too_sure) == :too_sure and verdict(too_sure + sound) == :hit_and_miss
}

test "a remedy's gain is in ten-thousandths of a point" {
  (seed, said, lean, gain): (Int, Chances, Lean, Int) =
    each((31, row(10, 20, 30, 40), :hedge, -9_8000), (7, row(20, 40, 20, 20), :bolder, 6_8400))
  finished = reveal_of_one_row(seed, :drongo, said)
  expect gain_from(finished.calls_at(:drongo), lean) == gain
}
