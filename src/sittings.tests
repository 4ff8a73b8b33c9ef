// Runs copies of the real main on a simulated machine, whose disk outlasts them.
import io
import tasks
import extra/tui
import server/scenarios {
  HostProcess, becomes_true, main_host, power_loss, read_file_bytes, remove_file, set_disk_fault,
  start_command, wait, write_file,
}
import ./career { Career }
import ./career_folder { file_of }
import ./main
import ./record { sample_career }
import ./screens/reading { changed_message, single_spaced }

const folder = "/home/kim/.local/state/call-the-surf"
const file = "{folder}/career"

fn at_home(scene: fn()) {
  scenarios.run(main.main, autostart: false, settings: ["HOME=/home/kim"], scene)
}

fn start(arguments: Str = "") -> HostProcess { start_command(arguments, has_terminal: true) }

fn frame(game: HostProcess) -> tui.Frame {
  var pane = tui.Pane.new(80, 24, 0)
  _ = pane.push(game.terminal_output().bytes)
  pane.frame(0)
}

fn screen(game: HostProcess) -> Text { frame(game).text() }

// Types the keys, and waits for the screen to show the text.
fn press(game: HostProcess, keys: Str, expected: Str) {
  game.type_text(keys)
  _ = becomes_true(2s, () => screen(game).contains(expected))
  expect screen(game).contains(expected)
}

fn kill(game: HostProcess) {
  game.signal(:kill)
  _ = game.wait_for_exit(1s)
}

fn disk() -> Map<Text, List<u8>> { main_host().edit_disk(disk => disk.files) }

fn expect_refusal(reason: Str) {
  before = disk()
  refused = start_command("")
  expect refused.wait_for_exit(1s) == 1 and refused.stdout() == ""
  expect refused.stderr().starts_with("surf: {folder}: {reason}")
  expect disk() == before
}

test "the first day in README.md runs as it's shown there" with scenarios {
  steps: List<(Text, List<Text>)> = [
    (
      " ",
      [
        "Shelf buoy   4.2 m from E  ←  right 50% of days     Shaz needs 40% small",
        "Bight buoy   3.4 m from E  ←  right 25% of days     Davo needs 40% good",
        "Strait buoy  3.3 m from E  ←  right 25% of days     Kez  needs 30% wild",
        "On the coast low tide, wind from S                  Minh needs 60% small+good",
      ],
    ),
    ("1441", ["Cape Drongo     10%     40%     40%     10%  ░░▒▒▒▒▒▒▒▒▓▓▓▓▓▓▓▓██ Shaz, Davo"]),
    (
      "\r",
      [
        "CALL THE SURF               Evening of day 1 of 28                   Score +21",
        "It came in at 3.3 m from E, with low tide and wind from S.          Today +21",
        "Cape Drongo   SMALL 0.6 m    you gave that 40%          +21",
        "Shaz: Gentle as you like. Even the dads got one.",
      ],
    ),
  ]

  at_home(() => {
    game = start("--seed 7")
    for (keys, lines) in steps {
      press(game, keys, lines[0])
      for line in lines { expect screen(game).contains(line) }
    }
  })
}

test "after the highest seed, practice goes on to seed 0" with scenarios {
  at_home(() => {
    press(start("--seed 4294967295"), " GyNGy  ", "To replay this season, pass --seed 0 ")
  })
}

test "a bad seed exits with 2, and makes no career's folder" with scenarios {
  (seed, reason) = each(
    ("4294967296", "--seed must be from 0 to 4294967295"),
    ("-1", "--seed must be from 0 to 4294967295"),
    ("x", "--seed has to be an integer"),
  )

  at_home(() => {
    refused = start_command("--seed {seed}")
    expect refused.wait_for_exit(1s) == 2 and refused.stderr().contains(reason)
    expect not main_host().edit_disk(disk => disk.folders.has(folder))
  })
}

test "a leaves the cursor where it is, and q doesn't ask on the first morning of practice"
    with scenarios {
  at_home(() => {
    game = start("--seed 7")
    press(game, " 00a0", "▸ Cape Drongo      0%      0%      0%    100%")
    game.type_text("q")
    expect game.wait_for_exit(1s) == 0
  })
}

test "a career that has published nothing opens on the help page, with the same morning"
    with scenarios {
  at_home(() => {
    first = start()
    press(first, "", "How to play")
    press(first, " ", "Morning of day 1 ")
    morning = screen(first)
    first.type_text("q")
    expect first.wait_for_exit(1s) == 0

    second = start()
    press(second, "", "How to play")
    press(second, " ", morning)
    press(second, "c", "No season is finished")
    press(second, "\x1b", morning)
    press(second, "1441q", "This morning's table won't be saved.")
  })
}

test "however it's stopped, the game opens on the last evening" with scenarios {
  at_home(() => {
    write_file(file, file_of(Career.new(7)))
    first = start()
    press(first, " " + "0640\r ".repeat(3), "Morning of day 4 ")
    match each(0..5) {
      0 => first.type_text("q")
      1 => first.type_text("\x03")
      2 => first.signal(:hup)
      3 => first.signal(:kill)
      else => power_loss()
    }

    wait(1s)
    second = start()
    press(second, "", "Evening of day 3 ")
    expect screen(second).contains("SMALL 0.7 m") and screen(second).contains("Score +9")
  })
}

test "XDG_STATE_HOME comes before HOME, unless it's empty or relative" with scenarios {
  (state, expected) = each(("/state", "/state/call-the-surf/career"), ("", file), ("state", file))
  scenarios.run(
    main.main,
    autostart: false,
    settings: ["HOME=/home/kim", "XDG_STATE_HOME={state}"],
    () => {
      press(start(), "", "How to play")
      expect disk().keys() == [expected]
    },
  )
}

test "while one copy has the career, another can only practise" with scenarios {
  at_home(() => {
    first = start()
    press(first, " 0640\r", "Evening of day 1 ")
    expect_refusal("the career is in use")

    before = disk()
    practice = start("--seed 7")
    press(practice, " 0640\r cGy  ", "--seed 7")
    press(practice, "cNGy  ", "--seed 8")
    expect disk() == before

    kill(first)
    press(start(), "", "Evening of day 1 ")
  })
}

test "junk is refused and left alone, and practice still works" with scenarios {
  at_home(() => {
    first = start()
    press(first, " 0640\r", "Evening of day 1 ")
    kill(first)
    junk = each("", "junk", "junk\n".repeat(100))
    for path in disk().keys() { write_file(path, junk) }
    expect_refusal("can't read the career")
    press(start("--seed 7"), " 0640\r", "Score +43")
    expect read_file_bytes(file) == junk.bytes
  })
}

test "the game doesn't start if its folder can't be made" with scenarios {
  at_home(() => {
    write_file(each("/home/kim/.local", folder), "a file")
    expect_refusal("can't make the career's folder")
  })
}

test "the game doesn't start if its first season can't be saved" with scenarios {
  at_home(() => {
    main_host().edit_disk((edit disk) => disk.folders[folder] = true)
    set_disk_fault(:full)
    expect_refusal("can't save the career")
  })
}

test "with no home, or only relative ones, there's only practice" with scenarios {
  settings: List<Str> = each([], ["HOME=kim"], ["HOME=kim", "XDG_STATE_HOME=state"])
  scenarios.run(main.main, autostart: false, settings: settings, () => {
    refused = start_command("")
    expect refused.wait_for_exit(1s) == 1 and refused.stderr().contains("HOME")
    press(start("--seed 7"), "", "How to play")
    expect disk().is_empty()
  })
}

test "an open copy leaves alone a career that's put back over its own" with scenarios {
  at_home(() => {
    first = start()
    press(first, " GyNGyNGyNc", "3 seasons")
    kill(first)
    backup = read_file_bytes(file) else panic("there's no career")
    remove_file(file)

    second = start()
    press(second, " ", "Morning of day 1 ")
    write_file(file, backup)
    press(second, "1441\r", changed_message)
    refused = screen(second)
    expect refused.contains("Morning of day 1 ")
    expect single_spaced(refused).contains("Cape Drongo 10% 40% 40% 10%")
    press(second, "G", "Give up this season?")
    press(second, "y", refused)
    expect read_file_bytes(file) == backup

    kill(second)
    press(start(), " c", "3 seasons")
  })
}

test "swapping the folder doesn't let two copies publish the same day" with scenarios {
  at_home(() => {
    write_file(file, file_of(Career.new(7)))
    first = start()
    press(first, " ", "Morning of day 1 ")
    main_host().run_function(() => io.rename("/home/kim/.local/state", "/home/kim/old"))
    write_file(file, file_of(Career.new(7)))

    second = start()
    press(second, " 1441\r", "Score +21")
    press(first, each("0640\r", "1441\r"), changed_message)
    expect screen(first).contains("Morning of day 1 ")

    kill(first)
    kill(second)
    press(start(), "", "Score +21")
  })
}

fn type_until(game: HostProcess, keys: Str, outcomes: [Str]) {
  game.type_text(keys)
  _ = becomes_true(1m, () => {
    game.exit_code() is not none or outcomes.any(text => screen(game).contains(text))
  })
}

// Starts a copy, presses Esc and then the keys, and returns its title bar once it has an outcome.
fn sitting(keys: Str) -> Text {
  game = start()
  type_until(game, "\x1b", ["Morning of day", "Evening"])
  type_until(game, keys, ["Evening", "Couldn't save"])
  title = screen(game).lines().first() else ""
  kill(game)
  single_spaced(title)
}

// Esc closes the help page, but doesn't leave an evening. So these publish day 1 or nothing.
const first_days: [Str; 2] = ["0640\r", "6040\r"]

fn expect_first_day_stands(titles: [Text]) {
  power_loss()
  evening = sitting("\r")
  expect evening.contains("Evening of day 1 ")
  for title in titles {
    if title.contains("Evening") { expect title == evening }
  }
}

test "whatever fails, a day whose reports were seen can't be published again" with scenarios {
  at_home(() => {
    write_file(file, file_of(Career.new(7)))
    expect_first_day_stands(simulate(() => first_days.map(keys => sitting(keys))))
  })
}

test "copies that start together can't both publish a day" with scenarios {
  at_home(() => {
    titles = simulate(only: [], () => tasks.map(first_days, keys => sitting(keys)))
    expect titles.any(title => title.contains("Evening"))
    expect_first_day_stands(titles)
  })
}

test "Option-Left and Alt-Enter leave the table alone, and Esc still closes the notebook"
    with scenarios {
  at_home(() => {
    game = start("--seed 7")
    press(game, " 0640\x1b[A", "▸ Cape Drongo")
    wait(1s)
    morning = screen(game)
    expect single_spaced(morning).contains("Cape Drongo 0% 60% 40% 0%")
    for key in ["b", "H", "\r"] {
      game.type_text("\x1b{key}")
      wait(1s)
      expect screen(game) == morning
    }

    press(game, "n", "Notebook")
    press(game, "\x1b", morning)
  })
}

test "an arrow or Backspace that's pressed with Alt doesn't even move the cursor" with scenarios {
  at_home(() => {
    game = start("--seed 7")
    press(game, " 0640\x1b[A", "▸ Cape Drongo")
    wait(1s)
    morning = frame(game).runs()
    for key in ["\x1b[1;3A", "\x1b[1;3B", "\x1b[1;3C", "\x1b[1;3D", "\x1b\x7f"] {
      game.type_text(key)
      wait(1s)
      expect frame(game).runs() == morning
    }

    // So the comparison can see the cursor.
    game.type_text("\x1b[C")
    wait(1s)
    expect frame(game).runs() != morning
  })
}

test "on every page, a character or Enter does nothing if it's pressed with Alt" with scenarios {
  // Nobody goes out on this evening, so it has no waves that move.
  (keys, heading) = each(
    (" N?", "How to play"),
    (" N0640\x1b[A", "Morning of day 1 "),
    (" Nn", "Notebook"),
    (" NG", "Give up this season?"),
    (" N0640q", "Quit?"),
    (" N\r", "Evening of day 1 "),
    (" ", "The coastline"),
    ("  ", "Your calls"),
    ("   ", "Your season"),
    (" c", "Your career"),
    (" c\r", "The coastline"),
  )

  at_home(() => {
    write_file(file, file_of(sample_career(1)))
    game = start()
    press(game, keys, heading)
    wait(1s)
    before = (screen(game), disk())
    for key in List.filled_by(95, at => Char(u8(32 + at))) + ['\r', 'é'] {
      game.type_text("\x1b{key}")
      wait(200ms)
      expect (screen(game), disk()) == before and game.exit_code() is none
    }
  })
}
