// Nothing that's hidden shows before the reveal.
import random
import system { FakeDisk }
import ../app { App, twin_of }
import ../career { Career }
import ../record { sample_career }
import ../season { day_count }
import ../view { Player, down, up }

with Fs, Disk, FileInfo, FileControl = FakeDisk.new()

// Gives these keys to the game and to its twin, and expects the same text and colours from both.
fn expect_no_leak(game: App, edit rng: random.Rng, presses: [Text]) {
  var real = Player.of(game)
  var twin = Player.of(twin_of(game, edit rng))
  for keys in presses {
    (shown, other) = (real.frame_after(keys), twin.frame_after(keys))
    expect shown.text() == other.text() and shown.runs() == other.runs()
  }
}

test "until the reveal, no screen depends on anything that's hidden" {
  (seed, table_keys): (u32, List<Text>) = each(
    (1, [""]),      // Nobody ever goes out.
    (2, ["0550"]),  // One beach has all the reports.
    (3, [" 0640", "", "   5005", "0460  3340", "", "     5500", "    5050"]),
  )

  each_beach: List<Text> = List.filled(6, down)
  morning_tour =
    each_beach + ["n"] + each_beach + ["\x1b", "0550", "0005", "?", " ", "q", "n", "G", "n"]
  var player = Player.new(seed), rng = random.new(0)
  for day in 0..day_count {
    expect_no_leak(player.game, edit rng, morning_tour)
    expect player.press("{table_keys[day % table_keys.size]}\r").contains("Evening of")
    expect_no_leak(player.game, edit rng, ["", "?", " ", "q", "n"])
    _ = player.press(" ")
  }
}

test "no other key gives anything away either" {
  days = each(0, 5, 27)
  var player = Player.new(), rng = random.new(0)
  _ = player.press("0550\r ".repeat(days))
  for _ in ["morning", "evening"] {
    _ = player.press("")
    for event in player.session.active_events() {
      // These two move on to the next stage, where more is rightly shown.
      if event is :key(:enter | :char(' '), _) { continue }
      var real = Player.of(player.game)
      var twin = Player.of(twin_of(player.game, edit rng))
      real.session.send_event(event)
      twin.session.send_event(event)
      expect real.frame_after("").runs() == twin.frame_after("").runs()
    }

    _ = player.press("\r")
  }
}

test "neither the career's pages nor a failed save give away the season that's being played" {
  days = each(0, 5, 27)
  var player = Player.in_career(sample_career(2)), rng = random.new(0)
  _ = player.press(" N" + "0550\r ".repeat(days))
  Fs.free_bytes = 0
  career_tour: List<Text> = ["c", "\r", " ", " ", "\x1b", down, "\r", " ", " ", "\x1b", "\x1b"]
  expect_no_leak(player.game, edit rng, career_tour + ["0550", "\r", "G", "y", "c", "q"])
}

test "c says so if no season is finished, and doesn't give away the seed" {
  var player = Player.in_career(Career.new(654321))
  screen = player.press("\r ".repeat(each(0, 27)) + "c{down}{up}\r")
  expect screen.contains("No season is finished") and not screen.contains("654321")
}
