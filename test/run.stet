// Plays a whole season of the built program.
import ./game { Game }

fn main() {
  var game = Game.start()
  game.press("", "How to play")
  game.press(" ", "Shelf buoy")
  game.press("0550", "Shaz, Davo")
  game.press("\r " + "14411441\r ".repeat(27), "never looked")
  game.press("  ", "The locals call you")
  if not game.exits_with("q", 0) { panic("it didn't end cleanly") }
}
