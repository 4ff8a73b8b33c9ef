// A player who presses the view's keys and reads its screens. The tests that use it are in
// view_tests/, in a file for each page or rule. Those that need the real main are in main.tests
// and sittings.tests.
import ./career { Career }
import ./career_folder { reopened, saved }

pub const up = "\x1b[A"
pub const down = "\x1b[B"
pub const right = "\x1b[C"
pub const left = "\x1b[D"

// A Session runs the view with no terminal.
pub data Player { game: App, session: ui.Session }

pub fn Player.of(take game: App) -> Player { Player { game, session: ui.Session.new((80, 24)) } }

pub fn Player.new(seed: u32 = 7) -> Player { Player.of(App.new(seed)) }

// By default, it's a new career whose first seed is 7. The test's file has to provide a FakeDisk.
pub fn Player.in_career(career: Career = Career.new(7)) -> Player {
  Player.of(App.resume(saved(career)))
}

// Forgets all that isn't on the disk.
pub fn Player.restart(edit self) { self = Player.of(App.resume(reopened())) }

// Returns the text on the screen after these keys.
pub fn Player.press(edit self, keys: Str) -> Text { @frame_after(keys).text() }

pub fn Player.frame_after(edit self, keys: Str) -> Frame {
  @session.send_keys(keys)
  edit game = @game
  @session.render((edit provider) => with ui.View = edit provider { show(edit game) })
}

pub fn screen_after(keys: Str) -> Text {
  var player = Player.new()
  player.press(keys)
}

// A player who has just finished a season, after typing these keys on its first mornings and
// leaving the rest even. By default, only Cape Drongo was ever visited.
pub fn at_reveal(keys: Str = "0550", mornings: Size = 28, seed: u32 = 7) -> Player {
  var player = Player.new(seed)
  _ = player.press("{keys}\r ".repeat(mornings) + "\r ".repeat(28 - mornings))
  player
}
