// The notebook, both below the morning's table and on its own page.
import ../coast { Beach }
import ../screens/reading { line_with, words_at }
import ../season { Evening, day_count }
import ../view { Player, down, up }
import ../weather { Direction, Tide, Wind }

// What a line of the notebook should end with, for these evenings.
fn average_at(beach: Beach, evenings: [Evening]) -> Text {
  gains = evenings.filter_map(evening => {
    F64(try evening.reports[Int(beach)]) / F64(evening.conditions.swell.height)
  })

  if gains.is_empty() {
    " ?"
  } else {
    " ×{(gains.sum() / F64(gains.size)).to_fixed(1)}({gains.size})"
  }
}

test "the notebook fills only for the beach that was visited" {
  var player = Player.new()
  screen = player.press("0550\r ")
  evening = player.game.season.evenings[0]
  height = evening.report(:drongo) else panic("no report")
  gain = (F64(height) / F64(evening.conditions.swell.height)).to_fixed(1)
  expect screen.contains("Cape Drongo: 1 report ") and screen.count("×{gain}(1)") == 3

  unvisited = player.press(down)
  expect unvisited.contains("Nobody has been here yet") and not unvisited.contains("×")
}

test "all season, each beach's notebook averages its own reports" {
  var player = Player.new(each(1, 2))
  for day in 1..day_count {
    _ = player.press(["0640 6040 5005", "   0640 6040", " 0550    3340"][day % 3] + "\r ")
    seen = player.game.season.evenings
    for beach in Beach.all {
      page = player.frame_after(if beach is :drongo { "" } else { down })
      if seen.all(evening => evening.report(beach) is none) { continue }
      for at, direction in Direction.all {
        expect words_at(page, 18 + at, 1, 14).ends_with(
          average_at(beach, seen.filter(was => was.conditions.swell.direction == direction))
        )
      }

      for at, tide in Tide.all {
        expect words_at(page, 18 + at, 15, 14)
          .ends_with(average_at(beach, seen.filter(was => was.conditions.tide == tide)))
      }

      for at, wind in Wind.all {
        expect words_at(page, 18 + at, 29, 14)
          .ends_with(average_at(beach, seen.filter(was => was.conditions.wind == wind)))
      }
    }

    _ = player.press(down)
  }
}

test "the full notebook has room for every report, and leaves the draft alone" {
  var player = Player.new()
  expect player.press("0550\r ".repeat(27) + "1261{up}n9\r").lines()[5..20].join("").count("×")
    == 27
  expect line_with(player.press("\x1b"), "Cape Drongo").contains("10% 20% 60% 10%")
}

test "the full notebook follows the chosen beach, and n closes it" {
  var player = Player.new()
  expect player.press("0550 5005\r 0550\r n").contains("Cape Drongo: 2 reports ")
  expect player.press(down).contains("Dead Ute Bay: 0 reports ")
  expect player.press(down).contains("Galah Gap: 1 report ")
  expect player.press("n").contains("Morning of day 3 ")
}
