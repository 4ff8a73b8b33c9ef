// Runs the built program, PROGRAM, on a terminal of its own, with the script's folder as its home.
import exec
import io
import settings
import tasks
import extra/tui

// `screen` is a terminal emulator.
pub type Game { child: exec.Child, screen: tui.Pane }

// XDG_STATE_HOME is relative, so the game should ignore it.
pub fn Game.start(working_folder: Path = ".", columns: Size = 80) -> Game {
  program = settings.program("PROGRAM") else panic("PROGRAM isn't set")
  options = exec.Start {
    input: :terminal,
    output: :terminal,
    error: :terminal,
    rows: 24,
    columns,
    folder: working_folder,
    settings: [
      exec.EnvVar { name: "XDG_STATE_HOME", value: "state" },
      exec.any_env("HOME", io.real_path(".")),
    ],
    input_permit: exec.any_input(),
  }

  :started(child) = exec.start(program, options) else panic("it didn't start")
  Game { child, screen: tui.Pane.new(columns, 24, 0) }
}

// Types the keys, and plays the program's output until the screen shows `text`.
pub fn Game.press(edit self, keys: Str, text: Str) {
  terminal = Exec.stream(@child, :input) else panic("it has no terminal")
  terminal.add(keys.bytes)
  while not @screen.frame(0).text().contains(text) {
    output = tasks.limit_waits(10s, () => terminal.next()) catch _ { none }
    _ = @screen.push(output else panic("it didn't show {text}, but {@screen.frame(0).text()}"))
  }
}

pub fn Game.exits_with(edit self, keys: Str, expected: Int) -> Bool {
  terminal = Exec.stream(@child, :input) else panic("it has no terminal")
  terminal.add(keys.bytes)

  // Read to the end, since it can't end while the terminal's buffer is full.
  while tasks.limit_waits(10s, () => terminal.next()) is not none {}
  exec.wait_for_end(@child) is :exited(code) and code == expected
}

pub fn Game.kill(self) {
  _ = Exec.signal(@child, :kill, false)
  _ = exec.wait_for_end(@child)
}
