// Plays 500 seasons of the built program, and then tries a second copy, a kill and a restart.
import ./game { Game }

fn main() {
  var first = Game.start()
  first.press("", "How to play")
  first.press(" ", "Morning of day 1 ")
  for _ in 0..500 {
    first.press("Gy", "The coastline")
    first.press("N", "Morning of day 1 ")
  }

  first.press("0640\r", "Evening of day 1 ")

  var refused = Game.start(columns: 500)  // So that the folder's name doesn't wrap.
  refused.press("", "state/call-the-surf: the career is in use")
  if not refused.exits_with("", 1) { panic("a second copy didn't exit with 1") }
  first.kill()

  began = Clock.monotonic()
  var second = Game.start()
  second.press("", "Evening of day 1 ")
  took = Clock.monotonic() - began
  if took >= 1s { panic("it took {took} to start") }

  second.press(" c", "500 seasons, newest first")
  second.press("\r", "The coastline")
  if not second.exits_with("q", 0) { panic("it didn't end cleanly") }
}
