// Which screen is shown, and what each key does there.
import io
import extra/term_ui as ui
import extra/tui { Frame }
import ./app { App }
import ./bookmark { Bookmark }
import ./career_list { CareerList }
import ./desk { Desk }
import ./notebook { entries_for }
import ./reveals { Reveal }
import ./score { Points }
import ./screens/career_page
import ./screens/evening_page
import ./screens/help_page
import ./screens/morning_page
import ./screens/notebook_page
import ./screens/paint { key_bar, page_columns, page_rows, save_failure_bar, title_bar }
import ./screens/reveal_pages
import ./season { day_count }

// This runs again after every key or timer, so the state changes only inside a handler.
pub fn show(edit game: App) {
  ui.with_size((columns, rows) => {
    if columns < page_columns or rows < page_rows {
      ui.text(
        "Call the Surf needs {page_columns} by {page_rows}. Enlarge the window, or press Ctrl-C to quit."
      )
      return
    }

    match (game.overlay, game.stage) {
      (some(:help), _) => show_help(edit game)
      (some(:notebook), _) => show_notebook(edit game)
      (none, _) if game.career_list is not none => show_career(edit game)
      (none, :morning) => show_morning(edit game)
      (none, :evening) => show_evening(edit game)
      (none, :over(finished)) => show_reveal(edit game, finished)
    }

    if ui.is_pressed(:char('?')) { game.overlay = :help }
    if ui.is_pressed(:char('q')) {
      if game.would_lose_work() { game.question = :quit } else { ui.quit() }
    }

    match game.question {
      some(:quit) => confirm_quit(edit game)
      some(:give_up) => confirm_give_up(edit game)
      none => {}
    }
  })
}

// If the step can't be saved, the game stays where it was, and remembers why.
fn take_step(edit game: App, step: fn(edit App) fails io.Error) {
  game.save_failure = none
  step(edit game) catch e { game.save_failure = e.reason }
}

fn confirm_quit(edit game: App) {
  ui.dialog("quit", "Quit?", () => {
    lost = if game.saved is none { "This season" } else { "This morning's table" }
    ui.text("{lost} won't be saved.")
    if ui.is_pressed(:char('y'), help: "quit") { ui.quit() }
    offer_to_keep_playing(edit game)
  })
}

fn confirm_give_up(edit game: App) {
  ui.dialog("give up", "Give up this season?", () => {
    ui.text("Today and every day that's left will be published as even tables.")
    if ui.is_pressed(:char('y'), help: "give up") {
      game.question = none
      take_step(edit game, App.give_up)
    }

    offer_to_keep_playing(edit game)
  })
}

fn offer_to_keep_playing(edit game: App) {
  if ui.is_pressed(:char('n'), help: "keep playing") or ui.is_pressed(:escape) {
    game.question = none
  }

  ui.key_help()
}

fn show_help(edit game: App) {
  show_page(
    game.season.points(),
    "How to play",
    [("Space", "go on"), ("q", "quit")],
    help_page.draw,
  )
  if ui.is_pressed(:char(' ')) or ui.is_pressed(:escape) { game.overlay = none }
}

fn show_morning(edit game: App) {
  heading = "Morning of day {game.season.evenings.size + 1} of {day_count}"
  hints: List<(Str, Str)> = [
    ("0-9", "tens"),
    ("+ -", "five"),
    ("Enter", "publish"),
    ("n", "notebook"),
    ("?", "help"),
  ]
  show_stage(game, heading, hints + leaving_hints(game), (edit page) => {
    morning = game.season.morning()
    beach = game.desk.beach
    morning_page.draw(edit page, morning, game.desk)
    notebook_page.draw_summary(edit page, beach, entries_for(game.season.evenings, beach), morning)
  })

  desk_keys(edit game.desk)
  career_key(edit game)
  if ui.is_pressed(:char('n')) { game.overlay = :notebook }
  if ui.is_pressed(:char('G')) { game.question = :give_up }
  if ui.is_pressed(:enter) { take_step(edit game, App.advance) }
}

fn show_notebook(edit game: App) {
  beach = game.desk.beach
  show_page(game.season.points(), "Notebook", [("↑ ↓", "beach"), ("Esc", "back")], (edit page) => {
    notebook_page.draw_list(edit page, beach, entries_for(game.season.evenings, beach))
  })

  beach_keys(edit game.desk)
  if ui.is_pressed(:escape) or ui.is_pressed(:char('n')) { game.overlay = none }
}

fn show_evening(edit game: App) {
  _ = ui.every("waves", 120ms)
  time = ui.elapsed()
  day = game.season.evenings.size
  hints = [("Space", "go on"), ("q", "quit")]
  show_stage(game, "Evening of day {day} of {day_count}", hints, (edit page) => {
    evening_page.draw(edit page, game.season.evenings[day - 1], day, time)
  })

  // If this were Enter, holding that key would publish blank forecasts for the rest of the season.
  if ui.is_pressed(:char(' ')) { take_step(edit game, App.advance) }
}

fn show_reveal(edit game: App, finished: Reveal) {
  place = game.bookmark
  hints = bookmark_hints(place) + [("N", "new season")] + leaving_hints(game)
  show_stage(game, reveal_pages.heading(place), hints, (edit page) => {
    reveal_pages.draw(edit page, finished, place)
  })

  bookmark_keys(edit game.bookmark)
  career_key(edit game)
  if ui.is_pressed(:char('N')) { take_step(edit game, App.advance) }
}

fn show_career(edit game: App) {
  points = game.season.points()
  edit list = game.career_list else panic("the career page is open")
  if list.opened is some(past) {
    show_past_reveal(past, edit list.bookmark)
    if ui.is_pressed(:escape) { list.opened = none }
    return
  }

  hints = [("↑ ↓", "season"), ("Enter", "open"), ("Esc", "back")]
  show_page(points, "Your career", hints, (edit page) => career_page.draw(edit page, list))
  if ui.is_pressed(:up) { list.move_down(-1) }
  if ui.is_pressed(:down) { list.move_down(1) }
  if ui.is_pressed(:enter) { list.open_row() }
  if ui.is_pressed(:escape) { game.career_list = none }
}

fn show_past_reveal(past: Reveal, edit place: Bookmark) {
  hints = bookmark_hints(place) + [("Esc", "back")]
  show_page(past.points, reveal_pages.heading(place), hints, (edit page) => {
    reveal_pages.draw(edit page, past, place)
  })

  bookmark_keys(edit place)
}

// Shows the page of the stage that the season is at. That's where a step is tried again, so it says
// why the last one failed, and the pages that open over it don't.
fn show_stage(game: App, heading: Str, hints: [(Str, Str)], draw: fn(edit Frame)) {
  show_page(game.season.points(), heading, hints, (edit page) => {
    draw(edit page)
    if game.save_failure is some(reason) { save_failure_bar(edit page, reason) }
  })
}

// Shows a page between the title and the keys, in the middle of the window.
fn show_page(points: Points, heading: Str, hints: [(Str, Str)], draw: fn(edit Frame)) {
  ui.canvas((edit frame) => {
    var page = Frame.new((page_columns, page_rows))
    title_bar(edit page, heading, points)
    draw(edit page)
    key_bar(edit page, hints)
    frame.put_frame((frame.columns - page_columns) / 2, (frame.rows - page_rows) / 2, page)
  })
}

// The last hints of a morning or the reveal.
fn leaving_hints(game: App) -> List<(Str, Str)> {
  if game.saved is none { [("q", "quit")] } else { [("c", "career"), ("q", "quit")] }
}

fn career_key(edit game: App) {
  kept = game.saved else return
  if ui.is_pressed(:char('c')) { game.career_list = CareerList.of(kept.career) }
}

fn bookmark_hints(place: Bookmark) -> List<(Str, Str)> {
  turn = ("Space", "next page")
  if place.chapter is :calls { [("arrows", "pick a call"), turn] } else { [turn] }
}

fn bookmark_keys(edit place: Bookmark) {
  if place.chapter is :calls {
    if ui.is_pressed(:up) { place.move_beach(-1) }
    if ui.is_pressed(:down) { place.move_beach(1) }
    if ui.is_pressed(:left) { place.move_day(-1) }
    if ui.is_pressed(:right) { place.move_day(1) }
  }

  if ui.is_pressed(:char(' ')) { place.turn_chapter() }
}

fn beach_keys(edit work: Desk) {
  if ui.is_pressed(:up) { work.move_down(-1) }
  if ui.is_pressed(:down) { work.move_down(1) }
}

fn desk_keys(edit work: Desk) {
  beach_keys(edit work)
  if ui.is_pressed(:left) { work.move_right(-1) }
  if ui.is_pressed(:right) { work.move_right(1) }
  if ui.is_pressed(:backspace) { work.step_back() }
  if ui.is_pressed(:char(' ')) { work.start_next_row() }
  for tens, digit in "0123456789".bytes {
    if ui.is_pressed(:char(Char(digit))) { work.enter(tens * 10) }
  }

  if ui.is_pressed(:char('+')) or ui.is_pressed(:char('=')) { work.nudge(5) }
  if ui.is_pressed(:char('-')) { work.nudge(-5) }
  if ui.is_pressed(:char(']')) { work.nudge(1) }
  if ui.is_pressed(:char('[')) { work.nudge(-1) }
  if ui.is_pressed(:char('a')) { work.set(100) }
  if ui.is_pressed(:char('x')) { work.reset_row() }
  if ui.is_pressed(:char('h')) { work.lean_row(:hedge) }
  if ui.is_pressed(:char('b')) { work.lean_row(:bolder) }
  if ui.is_pressed(:char('H')) { work.lean_table(:hedge) }
  if ui.is_pressed(:char('B')) { work.lean_table(:bolder) }
}
