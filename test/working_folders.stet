// Starts the built program in two folders, with a relative XDG_STATE_HOME, and expects one career.
import io
import ./game { Game }

const stray_career: Path = "there/state/call-the-surf/career"

fn main() {
  io.make_folders("here")
  io.make_folders("there/state/call-the-surf")
  io.save(stray_career, "left by an older version")

  var first = Game.start("here")
  first.press("", "How to play")
  first.press(" 1441\r", "Evening of day 1 ")
  if not first.exits_with("q", 0) { panic("it didn't end cleanly") }

  var second = Game.start("there")
  second.press("", "Evening of day 1 ")
  second.press(" 1441\r", "Evening of day 2 ")
  if not second.exits_with("q", 0) { panic("it didn't end cleanly") }

  if not io.exists(".local/state/call-the-surf/career") { panic("the career isn't under HOME") }
  if not io.list_names("here").is_empty() { panic("a working folder gained something") }
  if io.read_text(stray_career) != "left by an older version" { panic("a stray career changed") }
}
