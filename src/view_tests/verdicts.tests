// The verdict that the reveal gives each beach.
import system { FakeDisk }
import ../career { career_of }
import ../helpers { row }
import ../screens/reading { colors_of, mark_counts, words_at }
import ../view { Player, at_reveal }

with Fs, Disk, FileInfo, FileControl = FakeDisk.new()

// "Too timid" and "too sure" are only said where b or h would have been expected to gain.
test "the coastline and the calls page give the verdict that the marks and their remedy call for" {
  (seed, keys, mornings, counts, points, expected): (u32, Text, Size, List<Text>, Text, Text) =
    each(
      (7, "0550", 6, ["2", "3", "1"], "+50", "barely seen"),
      (7, "0730", 7, ["4", "1", "2"], "+179", "well read"),
      (7, "0730", 8, ["4", "1", "3"], "+96", "too sure"),
      (7, "0640", 28, ["6", "6", "16"], "+84", "too sure"),
      (7, "2422", 28, ["3", "15", "10"], "+196", "too timid"),
      (7, "0640", 8, ["4", "2", "2"], "+64", "hit and miss"),  // The faults are equally common.
      (7, "0550", 7, ["3", "3", "1"], "+75", "hit and miss"),  // This row can't be bolder.
      (24, "1441", 28, ["3", "13", "12"], "-312", "hit and miss"),  // Being bolder would have lost.
      (31, "1234", 28, ["4", "11", "13"], "+160", "hit and miss"),  // So would hedging.
    )

  var player = at_reveal(keys, mornings, seed)
  coastline = player.frame_after("")
  expect words_at(coastline, 0).ends_with("Score {points}")
  expect words_at(coastline, 19) == expected + " never looked".repeat(5)
  expect words_at(player.frame_after(" "), 4) == expected
  expect mark_counts(player.frame_after(" ")) == counts
}

test "hit and miss is amber, which no visited call's mark is" {
  var player = at_reveal("0640", 8)
  expect colors_of(player.frame_after(""), 19, "hit and miss") == [:numbered(178)]
  expect colors_of(player.frame_after(" "), 4, "hit and miss") == [:numbered(178)]
}

test "a past season's reveal has the same verdicts, and its row is as it was" {
  var player = Player.in_career(career_of([(24, row(10, 40, 40, 10))]))
  expect words_at(player.frame_after(" Nc"), 7) == "▸ 1 24 -312 -9% Blow-in 3 of 28"
  expect words_at(player.frame_after("\r"), 19).starts_with("hit and miss ")
  expect words_at(player.frame_after(" "), 4) == "hit and miss"
}
