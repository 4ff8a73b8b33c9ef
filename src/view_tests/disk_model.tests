// Generated runs of keys, restarts and trouble with the disk, against a plain model of what's
// saved.
import io
import system { FakeDisk }
import ../app { App }
import ../career { Career }
import ../career_folder { Fault, file_of, reopened, saved_file, with_fault }
import ../record { sample_career }
import ../screens/reading { changed_message }
import ../season { Evening }
import ../view { Player, down }

with Fs, Disk, FileInfo, FileControl = FakeDisk.new()

// A key that saves, or something that's done to the file behind the game's back. `restore` picks
// any file that there has been, and `put_back` the one that the game left.
type DiskStep = save(u8, Fault) | remove | restore(u8) | put_back

fn career_on_disk() -> List<u8>? { Fs.files.get(saved_file) }

fn put_on_disk(contents: List<u8>?) {
  if contents is some(file) { io.save(saved_file, file) } else { io.remove(saved_file) }
}

fn progress(game: App) -> (u32, Size) { (game.seed, game.season.evenings.size) }

// Types a table and publishes it, gives up or starts a season, with this fault on the disk.
fn Player.try_to_save(edit self, choice: u8, fault: Fault) -> Text {
  if @game.stage is :evening { _ = @press(" ") }
  keys = if @game.stage is :morning { ["0640\r", "1441\r", "Gy"][choice % 3] } else { "N" }
  with_fault(fault, () => @press(keys))
}

test "after any keys, failed saves and restarts, the disk has all that was seen" (
  choices: List<u8>,
) {
  keys = ["0640", "\r", " ", "\r ", "Gy", "N", "c", "\x1b", down, "?"]
  var player = Player.in_career(), seen = Map<u32, List<Evening>>()
  seen[7] = []
  for choice in choices.first_items(40) {
    match choice % 13 {
      10 => player.restart()
      11 => Fs.free_bytes = 0
      12 => Fs.free_bytes = 1_000_000
      else => _ = player.press(keys[choice % 13])
    }

    evenings = player.game.season.evenings
    earlier = seen.get(player.game.seed) else []
    expect evenings.first_items(earlier.size) == earlier
    seen[player.game.seed] = evenings
  }

  career = reopened().career
  expect (career.earlier + [career.current]).map(played => (played.seed, played.replay().evenings))
    == seen.map((seed, evenings) => (seed, evenings))
}

test "whatever is done to the file, a copy saves over its own career and no other" (
  steps: List<DiskStep>,
) {
  var player = Player.in_career()
  var own: List<List<u8>?> = [career_on_disk()]
  var files = own + [file_of(sample_career(1)), file_of(Career.new(8)), concat(["junk"])]
  for step in steps.first_items(30) {
    match step {
      :remove => put_on_disk(none)
      :restore(choice) => put_on_disk(files[choice % files.size])
      :put_back => put_on_disk(own[own.size - 1])
      :save(choice, fault) => {
        (found, before) = (career_on_disk(), progress(player.game))
        screen = player.try_to_save(choice, fault)
        expect screen.contains(changed_message) == not own.has(found)
        if not own.has(found) {
          expect career_on_disk() == found and progress(player.game) == before
          continue
        }

        expect (progress(player.game) != before) == (fault is :healthy)
        if fault is :healthy { own.clear() }
        own.push(career_on_disk())
        files.push(career_on_disk())
      }
    }
  }
}
