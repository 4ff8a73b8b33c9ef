// surf [--seed N]
//
// Runs Call the Surf on the terminal until the player quits.
import cli
import file_changes { Snapshot }
import io
import screen_io { ScreenIo }
import terminal
import extra/term_ui as ui
import ./app { App, random_seed }
import ./career_folder { Refusal, SavedCareer }
import ./view

// Call the Surf: forecast a season of waves at six beaches, and learn their hidden habits.
data Options is cli.Cli {
  seed: u32?,  // practise on this season, and leave the career alone
}

// A file is only ever written by a call that first checks what it holds, and only from the two
// functions whose claims say what that may be.
claim never uses files except [
  files.read,
  io.make_folders,
  io.lock,
  io.sync,
  Snapshot.replace_if_unchanged,
]

claim never uses Snapshot.replace_if_unchanged except [SavedCareer.open, SavedCareer.change_to]

// How long the program has to finish after a signal such as SIGTERM.
const time_to_stop = 5s

// Takes over the terminal, runs the view until it ends, and then puts the terminal back.
fn run_on_screen(edit app: App) -> ui.Ending {
  (ending, received) = terminal.full_screen(time_to_stop, screen => with ScreenIo = screen.io() {
    ui.run(
      edit app,
      ui.Options { uses_mouse: false },
      (edit draft, edit provider) => with ui.View = edit provider { view.show(edit draft) },
    )
  })

  // If a signal stopped the program, it exits by that signal once main has returned.
  if received is some(signal) { Signals.exit_with_signal(signal) }
  ending
}

fn play(take app: App) -> u8 {
  if app.stage is :morning { app.overlay = :help }
  ending = run_on_screen(edit app) catch e {
    return io.report(1, "surf: can't use the terminal: {e}")
  }

  match ending {
    :quit => 0
    :interrupted => 130  // as a shell reports Ctrl-C
  }
}

fn play_career(folder: Path) -> u8 {
  // Which career it is never depends on the folder that the game starts in.
  proved require folder.display().starts_with("/")

  _lock = career_folder.lock(folder)
  play(App.resume(SavedCareer.open(folder, random_seed())))
}

fn main() -> u8 {
  options = cli.read<Options>("surf") catch e { return cli.report(e) }
  if options.seed is some(seed) { return play(App.new(seed)) }

  folder = career_folder.find() else return io.report(
    1,
    "surf: can't make the career's folder: set HOME or XDG_STATE_HOME to an absolute path",
  )
  play_career(folder) catch refusal {
    io.print_error("surf: {folder.display()}: {refusal.explanation()}")
    1
  }
}
