import extra/term_ui as ui
import extra/tui { Color }
import ../helpers { row }
import ../reveals { Manner, reveal_of_one_beach }
import ./reading { colors_of, drawn, words_at }

table look_of(mark: Mark) -> (Str, Str) {
  :sound         => ("●", "sound")
  :timid         => ("▼", "timid")
  :overconfident => ("▲", "overconfident")
  :unseen        => ("·", "nobody went")
  :missed        => ("*", "good surf missed")
}

test "each beach has its verdict, and a mark for each day that the key explains" {
  (manner, expected): (Manner, Text) =
    each((:honest, "well read"), (:hedging, "too timid"), (:reckless, "too sure"))
  finished = reveal_of_one_beach(:esky, manner)
  page = drawn((edit blank) => draw(edit blank, finished, :drongo, 0))
  expect words_at(page, 15) == "● sound ▼ timid ▲ overconfident · nobody went * good surf missed"
  for at, beach in Beach.all {
    marks = finished.calls_at(beach).map(call => look_of(call.mark()).0)
    expect words_at(page, 3 + 2 * at) == "{beach.title} {marks.join(" ")}"
    expect words_at(page, 4 + 2 * at) == if beach is :esky { expected } else { "never looked" }
  }

  for day in [1, 8, 15, 22] { expect words_at(page, 2, day_column(day - 1), 2) == "{day}" }
}

test "a mark, its key and its verdict share a colour" {
  // Green, blue and red.
  (manner, symbol, color): (Manner, Text, Color) = each(
    (:honest, "●", :numbered(41)),
    (:hedging, "▼", :numbered(39)),
    (:reckless, "▲", :numbered(203)),
  )

  finished = reveal_of_one_beach(:esky, manner)
  page = drawn((edit blank) => draw(edit blank, finished, :drongo, 0))
  expect colors_of(page, 15, symbol) == [color]
  expect colors_of(page, 9, symbol).has(color)
    and colors_of(page, 9, symbol).all(other => other == color)
  expect colors_of(page, 10, verdict_label(verdict(finished.calls_at(:esky)))) == [color]
}

test "the chosen call is picked out, and set beside its odds and its day" {
  finished = reveal_of_one_beach(:esky, each(Manner.hedging, :reckless))
  beach = each(Beach.esky, :drongo)
  for day, call in finished.calls_at(beach) {
    page = drawn((edit blank) => draw(edit blank, finished, beach, day))
    (symbol, label) = look_of(call.mark())
    expect ui.highlighted_text(page).trim() == symbol
    expect words_at(page, 17).contains(" {beach.title}, day {day + 1}: {label} ")

    today = finished.truth.days[day].conditions
    expect words_at(page, 18)
      == "{metres(today.swell.height)} from {today.swell.direction.label}, {today.tide.name} tide, "
        + "wind from {today.wind.label}. "
        + "It was {size_of(call.waves).name.upper_ascii()} {metres(call.waves)}"
    expect words_at(page, 19) == "flat small good wild"
    expect words_at(page, 20, 0, 47) == "You said {percents(call.said)}"
    expect words_at(page, 21, 0, 47) == "True odds {percents(call.odds)}"
  }
}

fn percents(shown: Chances) -> Text { Surf.all.map(size => "{shown.percent(size)}%").join(" ") }

test "a bar gives each size its share" {
  page = drawn((edit blank) => draw_chances(edit blank, 0, "You said", row(10, 20, 30, 40)))
  expect words_at(page, 0, 48, 28) == "░".repeat(3) + "▒".repeat(5) + "▓".repeat(9) + "█".repeat(11)
}
