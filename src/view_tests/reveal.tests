// The reveal's three pages, and going on to a new season.
import ../app { App }
import ../desk { Desk }
import ../screens/reading { line_with, mark_counts, words_at }
import ../season { day_count }
import ../surf { Surf }
import ../view { Player, at_reveal, left, right, up }

test "the coastline appears after the last evening, with each beach's true habits" {
  var player = at_reveal()
  screen = player.press("")
  beaches = player.game.season.revealed()?.coast else panic("the season is over")
  expect line_with(screen, "swell") == beaches.map(each => "{each.facing.label} swell").join(" ")
  expect line_with(screen, "tide") == beaches.map(each => "{each.tide.name} tide").join(" ")
  expect line_with(screen, "wind") == beaches.map(each => "{each.wind.label} wind").join(" ")
  expect screen.count("never looked") == 5 and screen.count("28 visits") == 1
}

test "the season that's revealed is the one that was dealt before any key" {
  var untouched = App.new(7).season
  for _ in 0..day_count { untouched.publish(Desk.new().draft) }
  expect at_reveal().game.season.revealed() == untouched.revealed()
}

test "any call can be set beside its true odds and its waves" {
  var player = at_reveal()
  expect line_with(player.press(" "), "You said").starts_with("You said 0% 50% 50% 0% ")

  expect player.press(right).contains("Cape Drongo, day 2:")
  screen = player.press("{up}{left}{left}")
  truth = player.game.season.revealed() else panic("the season is over")
  odds = truth.coast[5].true_odds(truth.days[27].morning)
  height = truth.days[27].waves[5]
  expect screen.contains("Lost Thong, day 28")
  expect line_with(screen, "It was").ends_with("{height / 10}.{height % 10} m")
  expect line_with(screen, "True odds")
    .contains(Surf.all.map(size => "{odds.percent(size)}%").join(" "))
}

test "giving wild surf ten times its chance isn't sound" {
  var player = at_reveal("0064")
  screen = player.press(" " + right.repeat(10))
  expect screen.contains("Cape Drongo, day 11: timid ")
  expect line_with(screen, "You said").starts_with("You said 0% 0% 60% 40% ")
  expect line_with(screen, "True odds").starts_with("True odds 0% 13% 83% 4% ")
  expect player.press(left.repeat(2)).contains("Cape Drongo, day 9: sound ")
  expect player.press(right.repeat(6)).contains("Cape Drongo, day 15: sound ")
  expect mark_counts(player.frame_after(" ")) == ["2", "4", "22"]
}

test "the summary has the score and the seed, and leads back to the coastline" {
  var player = at_reveal()
  screen = player.press("  ")
  expect line_with(screen, "You scored").contains("{player.game.season.points().to_int(:down)}.")
  expect screen.contains("--seed 7") and screen.count("56 times") == 2
  expect player.press(" ").contains("The coastline")
}

test "the summary has the player's own score, and not the true odds'" {
  var player = Player.new()
  expect player.press("\r ".repeat(28) + "  ").contains("You scored 0.")
}

test "the summary ends with advice for both faults" {
  var player = at_reveal("0064")
  expect words_at(player.frame_after("  "), 21)
    == "If high chances came true more often than you said, be bolder. If less, hedge."
}

test "the summary doesn't deny a chance that was given where nobody went" {
  var player = Player.new()
  page = player.frame_after("1441\r Gy  ")
  expect [12, 16, 18].map(row => words_at(page, row))
    == ["15-34%", "55-74%", "75-100%"].map(band => "{band} not said at a visited beach")
  expect [11, 15].map(row => words_at(page, row, 0, 14)) == ["2 times", "2 times"]
}

test "a new season has a new seed and an empty notebook" {
  var player = at_reveal()
  screen = player.press("N")
  expect screen.contains("Morning of day 1 ") and screen.contains("Cape Drongo: 0 reports")
  expect player.game.seed == 8
}
