import io
import system { FakeDisk }
import extra/tui { Color }
import ./app { twin_of }
import ./career { Career, career_of }
import ./career_folder { Fault, file_of, reopened, saved, saved_file, with_fault }
import ./chances { Chances }
import ./record { sample_career }
import ./screens/reading {
  changed_message, colors_of, line_with, mark_counts, single_spaced, table_row, words_at,
}
import ./season { Evening }

with Fs, Disk, FileInfo, FileControl = FakeDisk.new()

pub const up = "\x1b[A"
pub const down = "\x1b[B"
pub const right = "\x1b[C"
pub const left = "\x1b[D"

// A Session runs the view with no terminal.
pub data Player { game: App, session: ui.Session }

pub fn Player.of(take game: App) -> Player { Player { game, session: ui.Session.new((80, 24)) } }

pub fn Player.new(seed: u32 = 7) -> Player { Player.of(App.new(seed)) }

// By default, it's a new career whose first seed is 7.
pub fn Player.in_career(career: Career = Career.new(7)) -> Player {
  Player.of(App.resume(saved(career)))
}

// Forgets all that isn't on the disk.
pub fn Player.restart(edit self) { self = Player.of(App.resume(reopened())) }

// Returns the text on the screen after these keys.
pub fn Player.press(edit self, keys: Str) -> Text { @frame_after(keys).text() }

pub fn Player.frame_after(edit self, keys: Str) -> Frame {
  @session.send_keys(keys)
  edit game = @game
  @session.render((edit provider) => with ui.View = edit provider { show(edit game) })
}

pub fn screen_after(keys: Str) -> Text {
  var player = Player.new()
  player.press(keys)
}

// A player who has just finished a season, after typing these keys on its first mornings and
// leaving the rest even. By default, only Cape Drongo was ever visited.
pub fn at_reveal(keys: Str = "0550", mornings: Size = 28) -> Player {
  var player = Player.new()
  _ = player.press("{keys}\r ".repeat(mornings) + "\r ".repeat(28 - mornings))
  player
}

test "a restart opens on the last evening, and goes on from there" {
  var player = Player.in_career()
  _ = player.press("0640\r ".repeat(3) + "1441")
  player.restart()
  evening = player.press("")
  expect line_with(evening, "Evening of day 3 ").ends_with("Score +9")
  expect line_with(evening, "Cape Drongo").contains("SMALL 0.7 m")

  morning = player.press(" ")
  expect morning.contains("Morning of day 4 ") and morning.contains("Cape Drongo: 3 reports ")
  expect line_with(morning, "Shelf buoy").contains("1.1 m from SW")
  expect player.game.desk.draft == Desk.new().draft
}

test "a season with a restart after every step looks just as it does in one sitting" {
  var stopping = Player.in_career(), steady = Player.new()
  for day in 0..day_count {
    keys = ["0640 6040 5005", "   064{left}[ 6040", ""][day % 3] + "\r"
    evening = steady.frame_after(keys).runs()
    expect stopping.frame_after(keys).runs() == evening
    stopping.restart()
    expect stopping.frame_after("").runs() == evening
    _ = stopping.press(" ")
    stopping.restart()
    expect stopping.press(" ").lines()[..23] == steady.press(" ").lines()[..23]
  }

  expect stopping.game.stage == steady.game.stage
}

test "a season that was given up stays given up" {
  var player = Player.in_career()
  _ = player.press("0640\r ".repeat(8) + "0640Gy")
  summary = player.frame_after("  ")
  expect summary.text().contains("You scored +64.") and mark_counts(summary) == ["4", "2", "2"]
  player.restart()
  expect line_with(player.press(""), "Evening of day 28 ").ends_with("Score +64")
  expect player.press("   ") == summary.text()
}

test "a career's next seed is a random one that it hasn't had, and is saved at once" {
  var player = Player.in_career(career_of([(3, Chances.even()), (7, Chances.even())]))
  for seed in [7, 3, 654321] { Random.below.answer_next(seed) }
  morning = player.press(" N")
  expect morning.contains("Morning of day 1 ") and not morning.contains("654321")
  expect player.game.season == App.new(654321).season
  player.restart()
  expect player.press("") == morning
}

test "if a forecast can't be saved, the morning stays, and Enter tries again" {
  var player = Player.in_career()
  _ = player.press("0640")
  Fs.free_bytes = 0
  screen = player.press("\r")
  expect line_with(screen, "Morning of day 1 ").ends_with("Score 0")
  expect line_with(screen, "Cape Drongo").contains(" 0% 60% 40% 0% ")
  expect screen.contains("Couldn't save your career")

  Fs.free_bytes = 1_000_000
  expect line_with(player.press("\r"), "Evening of day 1 ").ends_with("Score +43")
  expect not player.press(" ").contains("Couldn't save")
}

test "a save that fails adds a message to the screen, and changes nothing else" {
  (keys, step) = each(("0640\r 144", "\r"), ("0640\r 144", "Gy"), ("Gy", "N"), ("Gy {down}", "N"))
  var player = Player.in_career(), before = player.frame_after(keys).runs()
  Fs.free_bytes = 0
  page = player.frame_after(step)
  expect words_at(page, 1) == "Couldn't save your career: the disk is full. Try again."
  before[1] = page.runs()[1]
  expect page.runs() == before

  Fs.free_bytes = 1_000_000
  screen = player.press(step)
  expect not screen.contains("Couldn't save") and screen.lines()[0] != page.text().lines()[0]
}

test "after any keys, failed saves and restarts, the disk has all that was seen" (
  choices: List<u8>,
) {
  keys = ["0640", "\r", " ", "\r ", "Gy", "N", "c", "\x1b", down, "?"]
  var player = Player.in_career(), seen = Map<u32, List<Evening>>()
  seen[7] = []
  for choice in choices.first_items(40) {
    match choice % 13 {
      10 => player.restart()
      11 => Fs.free_bytes = 0
      12 => Fs.free_bytes = 1_000_000
      else => _ = player.press(keys[choice % 13])
    }

    evenings = player.game.season.evenings
    earlier = seen.get(player.game.seed) else []
    expect evenings.first_items(earlier.size) == earlier
    seen[player.game.seed] = evenings
  }

  career = reopened().career
  expect (career.earlier + [career.current]).map(played => (played.seed, played.replay().evenings))
    == seen.map((seed, evenings) => (seed, evenings))
}

test "while the career's file is away nothing is saved, and saving works once it's back" {
  (keys, step, next) = each(
    ("1441", "\r", "Evening of day 1 "),
    ("1441", "Gy", "The coastline"),
    ("Gy", "N", "Morning of day 1 "),
  )

  var player = Player.in_career(), before = player.frame_after(keys).runs()
  io.rename(saved_file, "elsewhere")
  page = player.frame_after(step)
  expect words_at(page, 1) == changed_message
  before[1] = page.runs()[1]
  expect page.runs() == before and io.list_names("state") == []

  io.rename("elsewhere", saved_file)
  screen = player.press(step)
  expect screen.contains(next) and not screen.contains(changed_message)
}

fn career_on_disk() -> List<u8>? { Fs.files.get(saved_file) }

fn progress(game: App) -> (u32, Size) { (game.seed, game.season.evenings.size) }

// Types a table and publishes it, gives up or starts a season, with this fault on the disk.
fn Player.try_to_save(edit self, choice: u8, fault: Fault) -> Text {
  if @game.stage is :evening { _ = @press(" ") }
  keys = if @game.stage is :morning { ["0640\r", "1441\r", "Gy"][choice % 3] } else { "N" }
  with_fault(fault, () => @press(keys))
}

// A key that saves, or something that's done to the file behind the game's back. `restore` picks
// any file that there has been, and `put_back` the one that the game left.
type DiskStep = save(u8, Fault) | remove | restore(u8) | put_back

test "whatever is done to the file, a copy saves over its own career and no other" (
  steps: List<DiskStep>,
) {
  var player = Player.in_career()
  var own: List<List<u8>?> = [career_on_disk()]
  var files = own + [file_of(sample_career(1)), file_of(Career.new(8)), concat(["junk"])]
  for step in steps.first_items(30) {
    match step {
      :remove => put_on_disk(none)
      :restore(choice) => put_on_disk(files[choice % files.size])
      :put_back => put_on_disk(own[own.size - 1])
      :save(choice, fault) => {
        (found, before) = (career_on_disk(), progress(player.game))
        screen = player.try_to_save(choice, fault)
        expect screen.contains(changed_message) == not own.has(found)
        if not own.has(found) {
          expect career_on_disk() == found and progress(player.game) == before
          continue
        }

        expect (progress(player.game) != before) == (fault is :healthy)
        if fault is :healthy { own.clear() }
        own.push(career_on_disk())
        files.push(career_on_disk())
      }
    }
  }
}

fn put_on_disk(contents: List<u8>?) {
  if contents is some(file) { io.save(saved_file, file) } else { io.remove(saved_file) }
}
