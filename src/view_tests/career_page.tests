// The career page, and the past seasons that it opens.
import system { FakeDisk }
import extra/tui { Frame }
import ../record { sample_career }
import ../screens/reading { line_with, words_at }
import ../view { Player, down, left, right, up }

with Fs, Disk, FileInfo, FileControl = FakeDisk.new()

test "c does nothing in practice, or on an evening, the notebook or the help page" {
  (is_career, keys) = each((false, ""), (false, "Gy"), (true, "\r"), (true, "n"), (true, "?"))
  var player = if is_career { Player.in_career() } else { Player.new() }
  before = player.press(keys)
  expect player.press("c") == before and not before.lines()[23].contains("career")
}

test "a career's longest key bars have room for c" {
  var player = Player.in_career()
  expect words_at(player.frame_after(each("", "Gy ")), 23).ends_with(" c career q quit")
}

test "Esc returns from the career page to just where it was opened" {
  var player = Player.in_career(sample_career(2))
  before = player.frame_after(each(" ", "  {down}{left}", "   ", " N144", " N\r {up}+")).runs()
  expect player.press("c{down}9 NGyn?\x1b").contains("Your career")
  expect player.press("\r {up}{up}{right}9cNGy\r").contains("Pavlova Cove, day 2:")
  expect player.press("\x1b").contains("▸      1 ")
  expect player.frame_after("\x1b").runs() == before
}

test "a season that was given up has one row, before and after a restart" {
  var player = Player.in_career()
  page = player.frame_after("0640\r ".repeat(8) + "0640Gyc")
  expect [7, 8].map(row => words_at(page, row)) == ["▸ 1 7 +64 1% Blow-in 4 of 8", ""]
  player.restart()
  expect player.press(" c") == page.text()
  _ = player.press("\x1b")
  expect player.press("Nc").lines()[1..] == page.text().lines()[1..]
}

test "a past season opens with its own score, and leaves the morning as it was" {
  var player = Player.in_career(sample_career(6))
  morning = player.frame_after(" N1441")
  expect words_at(morning, 9).contains(" 10% 40% 40% 10% ")
  coastline = player.press("c" + down.repeat(5) + "\r")
  expect line_with(coastline, "The coastline").ends_with("Score -916")

  summary = player.press("  ")
  expect summary.contains("You scored -916.") and summary.contains("would have scored +3670.68.")
  expect player.press("N") == summary
  expect player.frame_after("\x1b\x1b").runs() == morning.runs()
}

test "each past season's pages are as they were first seen, but for the keys" {
  tour = ["", " ", "{down}{left}", " "]
  var player = Player.in_career(), first_seen = List<List<Frame>>()
  for keys in ["0640 6040", "", "   064{left}[ 5005"] {
    _ = player.press("{keys}\r ".repeat(9) + "Gy")
    first_seen.push(tour.map(step => player.frame_after(step)))
    _ = player.press("N")
  }

  player.restart()
  _ = player.press("0550\r c")
  for pages in first_seen.reversed() {
    _ = player.press("\r")
    for at, step in tour {
      expect player.frame_after(step).runs()[..23] == pages[at].runs()[..23]
    }

    _ = player.press("\x1b")
    _ = player.press(down)
  }
}
