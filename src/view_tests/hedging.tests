// The keys that hedge a row or make it bolder: h, b, H and B.
import system { FakeDisk }
import ../coast { Beach }
import ../screens/reading { line_with, table_row, words_at }
import ../view { Player, down, right, screen_after, up }

with Fs, Disk, FileInfo, FileControl = FakeDisk.new()

test "h hedges the cursor's beach, b takes it back, and the bar and who'll go follow" {
  var player = Player.new()
  typed = player.frame_after("0640{up}")
  page = player.frame_after("h")
  expect table_row(page, :drongo) == "5/53/37/5 Shaz"
  expect words_at(page, 9, 47, 20) == "░▒▒▒▒▒▒▒▒▒▒▒▓▓▓▓▓▓▓█"
  expect player.game.desk.beach == :drongo and player.game.desk.size == :flat
  expect player.frame_after("b").runs() == typed.runs()
  expect table_row(typed, :drongo) == "0/60/40/0 Shaz, Davo"
}

test "each press of h or b goes on from the numbers on the screen" {
  var player = Player.new()
  expect ["a", "h", "h", "bb"].map(keys => table_row(player.frame_after(keys), :drongo))
    == ["100/0/0/0 nobody", "85/5/5/5 nobody", "73/9/9/9 nobody", "100/0/0/0 nobody"]
}

test "h and b round to whole percents" {
  var player = Player.new()
  expect table_row(player.frame_after("1441{up}b"), :drongo) == "6/44/44/6 Shaz, Davo"
  expect table_row(player.frame_after("h"), :drongo) == "10/40/40/10 Shaz, Davo"
}

test "hedging again and again stops just short of even" {
  var player = Player.new()
  page = player.frame_after("1441{up}" + "h".repeat(8))
  expect table_row(page, :drongo) == "23/27/27/23 nobody"
  expect player.frame_after("h").runs() == page.runs()
}

test "being bolder again and again breaks a tie toward the left" {
  var player = Player.new()
  _ = player.press("1333{up}")
  expect ["b", "b", "b"].map(key => table_row(player.frame_after(key), :drongo))
    == ["6/32/31/31 Kez", "1/34/33/32 Kez", "0/35/33/32 Kez"]
}

test "H and B change every beach that isn't even, wherever the cursor is" {
  var player = Player.new()
  typed = player.frame_after("06401441")
  page = player.frame_after("H")
  expect Beach.all.map(beach => table_row(page, beach))
    == ["5/53/37/5 Shaz", "13/37/37/13 Minh"] + List<Text>.filled(4, "25/25/25/25 nobody")
  expect words_at(page, 11).starts_with("▸ Galah Gap")
  expect player.frame_after("b").runs() == page.runs()
  expect player.frame_after("B").runs() == typed.runs()
}

test "h and b change just one beach, and H and B all six" {
  (key, leaned) = each(("h", "13/37/37/13 "), ("b", "6/44/44/6 "))
  cursor = each(Beach.all)
  var player = Player.new()
  _ = player.press("1441".repeat(6) + down.repeat(Int(cursor)) + right)
  var other = Player.of(player.game)
  (one, all) = (player.frame_after(key), other.frame_after(key.upper_ascii()))
  for beach in Beach.all {
    expect table_row(one, beach).starts_with(if beach == cursor { leaned } else { "10/40/40/10 " })
    expect table_row(all, beach).starts_with(leaned)
  }

  for desk in [player.game.desk, other.game.desk] {
    expect desk.beach == cursor and desk.size == :small
  }
}

test "after a hedge, the chance that was typed longest ago still gives way" {
  var player = Player.new()
  page = player.frame_after("0640{up}{each("h", "H", "hbh", "HBH")}{right}+")
  expect table_row(page, :drongo) == "0/58/37/5 Shaz"
}

test "h, b, H and B do nothing on another page, or while a question is open" {
  (open, close) = each(("n", "n"), ("?", " "), ("G", "n"), ("q", "n"), ("c", "\x1b"))
  var player = Player.in_career()
  morning = player.press(each("0640", "1441") + up)
  opened = player.press(open)
  expect opened != morning
  expect player.press(each("h", "b", "H", "B")) == opened
  expect player.press(close) == morning
}

test "h, b, H and B do nothing on an evening or the reveal" {
  var player = Player.new()
  before = player.press("1441" + each("\r", "Gy", "Gy ", "Gy  "))
  expect player.press(each("h", "b", "H", "B")) == before
}

test "a hedged row is what's published and scored" {
  screen = screen_after("0640{up}h\r")
  expect line_with(screen, "Cape Drongo").contains(" SMALL ")
  expect line_with(screen, "Cape Drongo").contains("you gave that 53%")
  expect line_with(screen, "Evening of day 1 ").ends_with("Score +38.72")
}

test "in a career, h, b, H and B leave an even table even, so q doesn't ask" {
  var player = Player.in_career()
  before = player.press("")
  for key in ["h", "b", "H", "B"] { expect player.press(key) == before }
  _ = player.press("q")
  expect player.session.has_quit()
}

test "in a career, a hedged table is saved only by Enter" {
  var player = Player.in_career()
  before = player.press("")
  _ = player.press("0640{up}hbHBh")
  player.restart()
  expect player.press("") == before

  _ = player.press("0640{up}h\r")
  player.restart()
  expect line_with(player.press(""), "Evening of day 1 ").ends_with("Score +38.72")
}
