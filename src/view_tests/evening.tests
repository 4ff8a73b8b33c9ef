// Publishing a table, and the evening's reports and points.
import ../screens/reading { line_with, table_row, words_at }
import ../season { day_count }
import ../surf { metres }
import ../view { Player, left, screen_after }

test "holding Enter publishes only one day" {
  expect screen_after("\r\r\r\r").contains("Evening of day 1 ")
}

test "the evening has a report from the beach that was visited, and no other" {
  var player = Player.new()
  screen = player.press("0550\r")
  height = player.game.season.evenings[0].report(:drongo) else panic("no report")
  (chance, points) = if 5 <= height <= 19 { (50, "+25") } else { (0, "-75") }
  expect line_with(screen, "Cape Drongo")
    .ends_with("{height / 10}.{height % 10} m you gave that {chance}% {points}")
  expect line_with(screen, "Evening of day 1 of 28").ends_with("Score {points}")
  expect screen.count("no report") == 5
}

test "points that aren't whole are shown in full" {
  // Seed 7 opens with small surf at Cape Drongo.
  (keys, points) =
    each(("064{left}[", "+43.78"), ("0640", "+43"), ("6040", "-77"), ("046{left}+", "-9.5"))
  screen = screen_after("{keys}\r")
  expect line_with(screen, "Evening of").ends_with("Score {points}")
  expect line_with(screen, "It came in").ends_with("Today {points}")
  expect line_with(screen, "Cape Drongo").ends_with("% {points}")
}

test "two surfers at one beach take turns to remark on it" {
  var player = Player.new(), remarks = List<Text>()
  for _ in 0..4 {
    expect table_row(player.frame_after("0550"), :drongo) == "0/50/50/0 Shaz, Davo"
    remarks.push(words_at(player.frame_after("\r"), 5, 20, 60))
    _ = player.press(" ")
  }

  expect remarks.map(remark => "{remark.cut(':').0}") == ["Shaz", "Davo", "Davo", "Shaz"]
  expect remarks[1] == "Davo: I now own two halves of a board."
}

test "each day shows its own readings and reports, and adds their points to the score" {
  var player = Player.new(), mornings = List<Text>(), evenings = List<Text>()
  for _ in 0..day_count {
    mornings.push(player.press(""))
    evenings.push(player.press("0550 5005\r"))
    _ = player.press(" ")
  }

  truth = player.game.season.revealed() else panic("the season is over")
  var total = 0
  for at, day in truth.days {
    for index, buoy in ["Shelf", "Bight", "Strait"] {
      swell = day.morning.readings[index]
      expect line_with(mornings[at], buoy)
        .contains("{metres(swell.height)} from {swell.direction.label} {swell.direction.arrow}")
    }

    expect line_with(evenings[at], "Cape Drongo").contains(" {metres(day.waves[0])} ")
    expect line_with(evenings[at], "Galah Gap").contains(" {metres(day.waves[2])} ")
    total += if 5 <= day.waves[0] < 20 { 25 } else { -75 }
    total += if 5 <= day.waves[2] < 20 { -75 } else { 25 }
    expect line_with(evenings[at], "Evening of day {at + 1} ")
      .ends_with("Score {if total > 0 { "+" } else { "" }}{total}")
  }
}
