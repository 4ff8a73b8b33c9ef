// The verdict that the reveal gives each beach.
import system { FakeDisk }
import ../career { career_of }
import ../helpers { row }
import ../screens/reading { colors_of, mark_counts, words_at }
import ../view { Player, at_reveal }

with Fs, Disk, FileInfo, FileControl = FakeDisk.new()

test "the coastline and the calls page give the verdict that the marks call for" {
  (keys, mornings, counts, expected): (Text, Size, List<Text>, Text) = each(
    ("0730", 7, ["4", "1", "2"], "well read"),
    ("0730", 8, ["4", "1", "3"], "too sure"),
    ("0640", 8, ["4", "2", "2"], "hit and miss"),
    ("2422", 28, ["3", "15", "10"], "too timid"),
    ("0550", 7, ["3", "3", "1"], "hit and miss"),  // This row can't be bolder.
    ("0550", 6, ["2", "3", "1"], "barely seen"),
  )

  var player = at_reveal(keys, mornings)
  expect words_at(player.frame_after(""), 19) == expected + " never looked".repeat(5)
  expect words_at(player.frame_after(" "), 4) == expected
  expect mark_counts(player.frame_after(" ")) == counts
}

test "too timid and too sure are only said where b or h would have been expected to gain" {
  (seed, keys, expected, counts, points): (u32, Text, Text, List<Text>, Text) = each(
    (24, "1441", "hit and miss", ["3", "13", "12"], "-312"),
    (31, "1234", "hit and miss", ["4", "11", "13"], "+160"),
    (7, "2422", "too timid", ["3", "15", "10"], "+196"),
    (7, "0640", "too sure", ["6", "6", "16"], "+84"),
  )

  var player = Player.new(seed)
  coastline = player.frame_after("{keys}\r ".repeat(28))
  expect words_at(coastline, 0).ends_with("Score {points}")
  expect words_at(coastline, 19) == expected + " never looked".repeat(5)
  expect words_at(player.frame_after(" "), 4) == expected
  expect mark_counts(player.frame_after(" ")) == counts
}

test "hit and miss is amber, which no visited call's mark is" {
  var player = at_reveal("0640", 8)
  expect colors_of(player.frame_after(""), 19, "hit and miss") == [:numbered(178)]
  expect colors_of(player.frame_after(" "), 4, "hit and miss") == [:numbered(178)]
}

test "a past season's reveal has the same verdicts, and its row is as it was" {
  var player = Player.in_career(career_of([(24, row(10, 40, 40, 10))]))
  expect words_at(player.frame_after(" Nc"), 7) == "▸ 1 24 -312 -9% Blow-in 3 of 28"
  expect words_at(player.frame_after("\r"), 19).starts_with("hit and miss ")
  expect words_at(player.frame_after(" "), 4) == "hit and miss"
}
