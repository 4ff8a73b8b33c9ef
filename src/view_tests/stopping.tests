// Quitting with q, and giving up a season with G.
import system { FakeDisk }
import ../view { Player, at_reveal, down, up }

with Fs, Disk, FileInfo, FileControl = FakeDisk.new()

test "q asks first only when a season would be lost" {
  var player = Player.new()
  before = player.press(each("\r ", "\r", "\r ".repeat(27) + "\r"))
  expect player.press("q9\r").contains("won't be saved")
  expect player.press(each("n", "\x1b")) == before and not player.session.has_quit()
  _ = player.press("qy")
  expect player.session.has_quit()

  var finished = at_reveal()
  _ = finished.press("q")
  expect finished.session.has_quit()
}

test "in a career, q doesn't ask if the morning's table is even" {
  var player = Player.in_career()
  _ = player.press(each("", "?", "0640\r", "0640\r ", "\r +-{down}", "\r 144x", "1441Gy") + "q")
  expect player.session.has_quit()
}

test "in a career, q asks while any beach's chances aren't even" {
  var player = Player.in_career()
  before = player.press(each("1441", "\r {up}]", "1441n", "1441?", "1441c"))
  expect player.press("q").contains("This morning's table won't be saved.")
  expect player.press(each("n", "\x1b")) == before and not player.session.has_quit()
  _ = player.press("qy")
  expect player.session.has_quit()
}

test "giving up publishes even tables from today on, whatever was typed" {
  days = each(0, 8, 27)
  var player = Player.new(), patient = at_reveal("0640", days)
  expect player.press("0640\r ".repeat(days) + "0640{down}G").contains("Give up this season?")
  expect player.press("y") == patient.press("")
  expect player.game.season == patient.game.season
  for _ in 0..3 {
    expect player.frame_after(" ").runs() == patient.frame_after(" ").runs()
  }
}

test "n or Esc takes back G, and no other key answers it" {
  var player = Player.new()
  before = player.frame_after("0640\r 144").runs()
  expect player.press("G9\r q?G").contains("Give up this season?")
  expect player.frame_after(each("n", "\x1b")).runs() == before
}

test "G works only on a morning" {
  var player = Player.new()
  before = player.press(each("\r", "?", "n", "Gy"))
  expect player.press("Gy") == before
}
