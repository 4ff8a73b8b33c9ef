// The briefing that opens the game, and that ? brings back.
import extra/tui { Frame }
import ./paint { accent, plain, rule }

const briefing = """
  G'day. You're the new forecaster for six beaches. Each has its own hidden
  taste in swell direction, tide and wind, and keeps it all season.

  Every morning, one of three buoys has read the swell that will arrive. Give
  each beach its chances of flat, small, good and wild surf. When you set one
  chance, the others move to keep the total at 100.

  Four surfers read your numbers, and each goes where their kind of surf looks
  likeliest, if it's likely enough. Minh keeps away from the other three. Only
  visited beaches report back, and only they are scored. Being sure wins 75 or
  loses 125, and an even spread is worth 0.

  You start out knowing nothing, so take a punt. Typing 1441 gets a visit.
  """

const keys: [(Str, Str); 14] = [
  ("arrows", "move around the table"),
  ("0-9", "set 0% to 90%, and move on"),
  ("+ -", "five more or fewer"),
  ("] [", "one more or fewer"),
  ("a", "all 100%"),
  ("Space", "start the next beach"),
  ("x", "even out this beach"),
  ("h H", "hedge this beach, or all six"),
  ("b B", "be bolder here, or at all six"),
  ("n", "read this beach's reports"),
  ("Enter", "publish the forecast"),
  ("c", "your career, unless practising"),
  ("G", "give up this season"),
  ("?", "bring this page back"),
]

pub fn draw(edit page: Frame) {
  for at, line in briefing.lines() { page.put(2, 2 + at, line, plain) }
  rule(edit page, 15, "Morning keys")
  for at, (key, action) in keys {
    page.put(2 + 40 * (at / 7), 16 + at % 7, key.pad_end(8), accent)
    page.append(action, plain)
  }
}
