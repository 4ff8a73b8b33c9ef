// Carrying on a career after a restart, and what's shown when a save fails.
import io
import system { FakeDisk }
import ../app { App }
import ../career { career_of }
import ../career_folder { saved_file }
import ../chances { Chances }
import ../desk { Desk }
import ../screens/reading { changed_message, line_with, mark_counts, words_at }
import ../season { day_count }
import ../view { Player, down, left, up }

with Fs, Disk, FileInfo, FileControl = FakeDisk.new()

test "a restart opens on the last evening, and goes on from there" {
  var player = Player.in_career()
  _ = player.press("0640\r ".repeat(3) + "1441")
  player.restart()
  evening = player.press("")
  expect line_with(evening, "Evening of day 3 ").ends_with("Score +9")
  expect line_with(evening, "Cape Drongo").contains("SMALL 0.7 m")

  morning = player.press(" ")
  expect morning.contains("Morning of day 4 ") and morning.contains("Cape Drongo: 3 reports ")
  expect line_with(morning, "Shelf buoy").contains("1.1 m from SW")
  expect player.game.desk.draft == Desk.new().draft
}

test "a season with a restart after every step looks just as it does in one sitting" {
  var stopping = Player.in_career(), steady = Player.new()
  for day in 0..day_count {
    keys = ["0640 6040 5005", "   064{left}[ 6040", ""][day % 3] + "\r"
    evening = steady.frame_after(keys).runs()
    expect stopping.frame_after(keys).runs() == evening
    stopping.restart()
    expect stopping.frame_after("").runs() == evening
    _ = stopping.press(" ")
    stopping.restart()
    expect stopping.press(" ").lines()[..23] == steady.press(" ").lines()[..23]
  }

  expect stopping.game.stage == steady.game.stage
}

test "a season that was given up stays given up" {
  var player = Player.in_career()
  _ = player.press("0640\r ".repeat(8) + "0640Gy")
  summary = player.frame_after("  ")
  expect summary.text().contains("You scored +64.") and mark_counts(summary) == ["4", "2", "2"]
  player.restart()
  expect line_with(player.press(""), "Evening of day 28 ").ends_with("Score +64")
  expect player.press("   ") == summary.text()
}

test "a career's next seed is a random one that it hasn't had, and is saved at once" {
  var player = Player.in_career(career_of([(3, Chances.even()), (7, Chances.even())]))
  for seed in [7, 3, 654321] { Random.below.answer_next(seed) }
  morning = player.press(" N")
  expect morning.contains("Morning of day 1 ") and not morning.contains("654321")
  expect player.game.season == App.new(654321).season
  player.restart()
  expect player.press("") == morning
}

test "if a forecast can't be saved, the morning stays, and Enter tries again" {
  var player = Player.in_career()
  _ = player.press("0640")
  Fs.free_bytes = 0
  screen = player.press("\r")
  expect line_with(screen, "Morning of day 1 ").ends_with("Score 0")
  expect line_with(screen, "Cape Drongo").contains(" 0% 60% 40% 0% ")
  expect screen.contains("Couldn't save your career")

  Fs.free_bytes = 1_000_000
  expect line_with(player.press("\r"), "Evening of day 1 ").ends_with("Score +43")
  expect not player.press(" ").contains("Couldn't save")
}

test "a save that fails adds a message to the screen, and changes nothing else" {
  (keys, step) = each(("0640\r 144", "\r"), ("0640\r 144", "Gy"), ("Gy", "N"), ("Gy {down}", "N"))
  var player = Player.in_career(), before = player.frame_after(keys).runs()
  Fs.free_bytes = 0
  page = player.frame_after(step)
  expect words_at(page, 1) == "Couldn't save your career: the disk is full. Try again."
  before[1] = page.runs()[1]
  expect page.runs() == before

  Fs.free_bytes = 1_000_000
  screen = player.press(step)
  expect not screen.contains("Couldn't save") and screen.lines()[0] != page.text().lines()[0]
}

test "while the career's file is away nothing is saved, and saving works once it's back" {
  (keys, step, next) = each(
    ("1441", "\r", "Evening of day 1 "),
    ("1441", "Gy", "The coastline"),
    ("Gy", "N", "Morning of day 1 "),
  )

  var player = Player.in_career(), before = player.frame_after(keys).runs()
  io.rename(saved_file, "elsewhere")
  page = player.frame_after(step)
  expect words_at(page, 1) == changed_message
  before[1] = page.runs()[1]
  expect page.runs() == before and io.list_names("state") == []

  io.rename("elsewhere", saved_file)
  screen = player.press(step)
  expect screen.contains(next) and not screen.contains(changed_message)
}

test "a failed save's message is on no page over the morning, and stays until a save works" {
  var player = Player.in_career()
  _ = player.press("GyN")
  io.rename(saved_file, "elsewhere")
  expect words_at(player.frame_after("1441\r"), 1) == changed_message

  visits: List<(Text, Text, List<Text>)> = [
    ("n", "Notebook", ["\x1b"]),
    ("?", "How to play", [" "]),
    ("c", "Your career", ["\x1b"]),
    ("c\r", "The coastline", ["\x1b", "\x1b"]),
  ]
  for (open, heading, close) in visits {
    page = player.frame_after(open)
    expect words_at(page, 0).contains(heading) and not page.text().contains(changed_message)
    for key in close { _ = player.press(key) }
    expect words_at(player.frame_after(""), 1) == changed_message
  }

  io.rename("elsewhere", saved_file)
  expect words_at(player.frame_after(up), 1) == changed_message
  evening = player.press("\r")
  expect evening.contains("Evening of day 1 ") and not evening.contains(changed_message)
  morning = player.press(" ")
  expect morning.contains("Morning of day 2 ") and not morning.contains(changed_message)
}
