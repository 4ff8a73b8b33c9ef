// What the morning shows, and typing in its table.
import extra/term_ui as ui
import ../coast { Beach }
import ../screens/reading { line_with, single_spaced, words_at }
import ../surf { Surf }
import ../view { Player, down, left, right, screen_after, up }

test "the morning shows each buoy's reading, the tide and the wind" {
  var player = Player.new()
  screen = player.press("")
  morning = player.game.season.morning()
  for at, buoy in ["Shelf", "Bight", "Strait"] {
    swell = morning.readings[at]
    expect line_with(screen, buoy)
      .contains("{swell.height / 10}.{swell.height % 10} m from {swell.direction.label} ")
  }

  expect screen.contains("{morning.tide.name} tide, wind from {morning.wind.label}")
}

test "the morning states the rules that the game keeps" {
  var player = Player.new()
  page = player.frame_after("")
  expect List.filled_by(3, at => words_at(page, 2 + at, 32, 22))
    == ["right 50% of days", "right 25% of days", "right 25% of days"]
  expect List.filled_by(4, at => words_at(page, 2 + at, 54, 26)) == [
    "Shaz needs 40% small",
    "Davo needs 40% good",
    "Kez needs 30% wild",
    "Minh needs 60% small+good",
  ]
  expect words_at(page, 7) == "flat small good wild"
  expect words_at(page, 8, 0, 47) == "0-0.4 0.5-0.9 1-1.9 2 m+"
}

test "each morning starts from an even table" {
  screen = screen_after("0550\r ")
  expect screen.contains("Morning of day 2 of 28") and screen.count("nobody") == 6
}

test "the cursor marks the cell that a key would set, and each row has its own bar" {
  var player = Player.new()
  page = player.frame_after("0550" + "1261{up}{left}{left}")
  expect ui.highlighted_text(page).trim() == "60%" and words_at(page, 10).starts_with("▸ Dead Ute")
  expect [9, 10].map(row => words_at(page, row, 47, 20))
    == ["▒▒▒▒▒▒▒▒▒▒▓▓▓▓▓▓▓▓▓▓", "░░▒▒▒▒▓▓▓▓▓▓▓▓▓▓▓▓██"]
}

test "the table shows who its numbers would persuade" {
  screen = screen_after("0550")
  expect line_with(screen, "Cape Drongo").ends_with("Shaz, Davo")
  expect line_with(screen, "Galah Gap").ends_with("nobody")
}

test "each key edits the table" {
  (keys, expected): (Text, Text) = each(
    ("1261", "Cape Drongo 10% 20% 60% 10%"),
    ("{right}{right}7", "Cape Drongo 10% 10% 70% 10%"),
    ("9\x7f1", "Cape Drongo 10% 30% 30% 30%"),
    ("{down}+=+", "Dead Ute Bay 40% 20% 20% 20%"),
    ("5 -[", "Dead Ute Bay 19% 27% 27% 27%"),
    ("]]]", "Cape Drongo 28% 24% 24% 24%"),
    ("{up}{left}a", "Lost Thong 0% 0% 0% 100%"),
    ("0091", "Cape Drongo 0% 0% 90% 10%"),
    ("ax", "Cape Drongo 25% 25% 25% 25%"),
  )
  expect single_spaced(screen_after(keys)).contains(expected)
}

test "Backspace after a beach's last digit goes back to that digit" {
  screen = screen_after("5313\x7f1")
  expect line_with(screen, "Dead Ute Bay").contains(" 25% 25% 25% 25% ")
  expect line_with(screen, "Cape Drongo").contains(" 50% 30% 10% 10% ")
}

test "from any cell, Backspace retraces the digits that were typed, and changes no chance" {
  var player = Player.new(), visited = List<(Beach, Surf)>()
  _ = player.press(down.repeat(each(0..6)) + right.repeat(each(0..4)))
  for digit in "14410550".chars {
    visited.push((player.game.desk.beach, player.game.desk.size))
    _ = player.press("{digit}")
  }

  typed = player.game.desk.draft
  for cell in visited.reversed() {
    _ = player.press("\x7f")
    expect (player.game.desk.beach, player.game.desk.size) == cell
    expect player.game.desk.draft == typed
  }
}

test "a typed chance is still held after a look at another beach" {
  look = each("{down}{up}", "n{down}{up}n")
  expect line_with(screen_after("08{look}3"), "Cape Drongo").contains(" 0% 70% 30% 0% ")
}

test "after any keys, the chances on the screen add up to 100" (choices: List<u8>, is_late: Bool) {
  keys = "0 1 3 5 9 + - [ ] a x h b H B n N ? q G y".split(' ').list()
    + [up, down, left, right, " ", "\r", "\r "]
  var player = Player.new()
  if is_late {
    for _ in 0..2 * 27 { player.game.advance() }
  }

  for choice in choices {
    screen = player.press(keys[choice % keys.size])
    if not screen.contains("Morning of") or player.game.question is not none { continue }
    for line in screen.lines()[9..15] {
      expect line.words().filter_map(word => (try word.strip_suffix("%")).to_int()).sum() == 100
    }
  }
}
