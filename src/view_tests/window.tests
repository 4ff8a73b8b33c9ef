// What every page shares: the window's size, the colours of the surf, and help.
import extra/tui { Color }
import ../screens/reading { colors_of, line_with, words_at }
import ../season { day_count }
import ../surf { Surf, size_of }
import ../view { Player, screen_after }

// Grey, blue, green and red, from flat to wild.
const surf_colors: [Color; 4] = [:numbered(245), :numbered(39), :numbered(41), :numbered(203)]

test "a window that's too small says so, and takes no keys until it's enlarged" {
  var player = Player.new()
  player.session.resize(each((79, 24), (80, 23)))
  expect player.press("a\r").contains("needs 80 by 24")
  player.session.resize((120, 40))
  expect line_with(player.press(""), "Cape Drongo").contains("25% 25% 25% 25%")
}

test "in a larger window, the page is in the middle" {
  var player = Player.new()
  page = player.press("1441").lines().map(line => "{line.trim_end()}")
  player.session.resize((100, 30))
  expect player.press("").lines()[3..27].map(line => "{line.trim_end()}")
    == page.map(line => if line.is_empty() { "" } else { " ".repeat(10) + line })
}

test "each size of surf has its own colour, on every page" {
  var player = Player.new(), found = Set<Surf>()
  for day in 0..day_count {
    morning = player.frame_after("1441")
    expect Surf.all.flat_map(size => colors_of(morning, 7, size.name)) == surf_colors
    expect colors_of(morning, 9, "%") == surf_colors
    expect ["░", "▒", "▓", "█"].flat_map(shade => colors_of(morning, 9, shade)) == surf_colors

    evening = player.frame_after("\r")
    size = size_of(player.game.season.evenings[day].report(:drongo) else panic("no report"))
    color = surf_colors[Int(size)]
    found.add(size)
    expect colors_of(evening, 4, size.name.upper_ascii()) == [color]
    expect colors_of(evening, 5, "▁") == [color]
    _ = player.press(" ")
    if day < 14 {
      expect colors_of(player.frame_after("n"), 5 + day, size.name) == [color]
      _ = player.press("n")
    }
  }

  calls = player.frame_after(" ")
  expect found.size == 4 and colors_of(calls, 18, "SMALL") == [surf_colors[1]]
  expect Surf.all.flat_map(size => colors_of(calls, 19, size.name)) == surf_colors
  expect colors_of(calls, each(20, 21), "%") == surf_colors
}

test "help opens over the forecast, and leaves it as it was" {
  var player = Player.new()
  before = player.press("1261")
  expect player.press("?9\r").contains("How to play")
  expect player.press(each(" ", "\x1b")) == before
}

test "the help page lists c and G" {
  expect screen_after("?").contains("c       your career, unless practising")
  expect screen_after("?").contains("G       give up this season")
}

test "the help page has room for the whole briefing and every key" {
  var player = Player.new()
  page = player.frame_after("?")
  expect words_at(page, 14).ends_with("Typing 1441 gets a visit.")
  expect [0, 40].flat_map(side => List.filled_by(7, at => words_at(page, 16 + at, side, 40))) == [
    "arrows move around the table",
    "0-9 set 0% to 90%, and move on",
    "+ - five more or fewer",
    "] [ one more or fewer",
    "a all 100%",
    "Space start the next beach",
    "x even out this beach",
    "h H hedge this beach, or all six",
    "b B be bolder here, or at all six",
    "n read this beach's reports",
    "Enter publish the forecast",
    "c your career, unless practising",
    "G give up this season",
    "? bring this page back",
  ]
  expect words_at(page, 23) == "Space go on q quit"
}
