import codec
import system { FakeDisk, FakeEnv }
import ./career { with_current_seed }
import ./helpers { Cuts, cut_forecast, only_at, row }

with Fs, Disk, FileInfo, FileControl = FakeDisk.new(), Env = FakeEnv.new()

pub const saved_file = "state/career"

// Puts this career on the disk, and opens it.
pub fn saved(career: Career) -> SavedCareer {
  io.make_folders("state")
  io.save(saved_file, encode(career))
  reopened()
}

pub fn file_of(career: Career) -> List<u8> { encode(career) }

pub fn reseeded(kept: SavedCareer, seed: u32) -> SavedCareer {
  SavedCareer { ..kept, career: Frozen.of(with_current_seed(kept.career.value, seed)) }
}

// Opens the career as the next start would.
pub fn reopened() -> SavedCareer { SavedCareer.open("state", 7) }

// When the disk is `full`, a save changes nothing. When it's `unsynced`, the new file is in place
// before the save fails.
pub type Fault = healthy | full | unsynced

pub fn with_fault<R: Owned>(fault: Fault, work: fn() -> R) -> R {
  room = Fs.free_bytes
  if fault is :full { Fs.free_bytes = 0 }
  if fault is :unsynced { Fs.syncs_before_failure = 1 }
  outcome = work()
  (Fs.free_bytes, Fs.syncs_before_failure) = (room, none)
  outcome
}

test "a career is saved when it begins, and then keeps its seed" {
  _lock = lock("state")
  expect SavedCareer.open("state", 12).career.value == Career.new(12)
  expect SavedCareer.open("state", 13).career.value == Career.new(12)
}

test "what's published is there at the next start" (seed: u32, cuts: [Cuts; 6]) {
  var kept = saved(Career.new(seed))
  kept.publish([cut_forecast(cuts)])
  expect reopened().career.current.forecasts == [cut_forecast(cuts)]
  kept.publish(List.filled(27, Forecast.even()))
  kept.begin_season(seed +% 5)
  expect reopened().career == kept.career and kept.career.earlier.size == 1
}

test "a save that fails changes nothing" {
  var kept = saved(Career.new(7))
  Fs.free_bytes = 0
  expect kept.publish([Forecast.even()]) fails io.Error { reason: :full, .. }
  expect kept.career.value == Career.new(7) and reopened().career == kept.career
}

test "a save that fails may have gone through, and the next one still works" {
  var kept = saved(Career.new(7))
  with_fault(:unsynced, () => kept.publish([Forecast.even()]) catch _ {})
  expect kept.career.value == Career.new(7)
  expect reopened().career.current.forecasts == [Forecast.even()]

  next = each(Forecast.even(), only_at(:drongo, row(0, 60, 40, 0)))
  kept.publish([next])
  Disk.restart(each(0..9))
  expect reopened().career.current.forecasts == [next]
}

test "a save that failed doesn't excuse another copy's save of the same table" {
  var first = saved(Career.new(7)), second = reopened()
  with_fault(:full, () => first.publish([Forecast.even()]) catch _ {})
  second.publish([Forecast.even()])
  expect first.publish([only_at(:drongo, row(0, 60, 40, 0))]) fails io.Error {
    reason: :changed,
    ..,
  }

  expect reopened().career == second.career
}

test "a save that seemed to fail stands if a swapped folder has let another copy see it" {
  var first = saved(Career.new(7))
  with_fault(:unsynced, () => first.publish([Forecast.even()]) catch _ {})
  io.rename("state", "elsewhere")
  io.make_folders("state")
  io.copy_file("elsewhere/career", saved_file)
  seen = reopened().career
  expect first.publish([only_at(:drongo, row(0, 60, 40, 0))]) fails io.Error {
    reason: :changed,
    ..,
  }

  expect reopened().career == seen

  first.publish([Forecast.even()])
  expect first.career == seen
  first.publish([Forecast.even()])
  expect reopened().career == first.career
}

test "a career counts as changed if its folder is gone, or something else is in its place" {
  var kept = saved(Career.new(7))
  io.rename("state", "elsewhere")
  match each(0..3) {
    0 => {}
    1 => io.save("state", "notes")
    else => io.make_folders(saved_file)
  }

  before = (copy Fs.files, copy Fs.folders)
  expect kept.publish([Forecast.even()]) fails io.Error { reason: :changed, .. }
  expect (Fs.files, Fs.folders) == before
}

test "whichever calls fail, a copy never takes its own save for a change" {
  var kept = saved(Career.new(7))
  calls = each(0..60)
  Fs.failing_calls = [calls] + List.filled(each(0, 9), 0)
  kept.publish([Forecast.even()]) catch _ {}

  // So no call was left out.
  if calls == 59 { expect Fs.failing_calls.size > 0 and Fs.failing_calls[0] > 0 }

  Fs.failing_calls = []
  kept.publish([only_at(:drongo, row(0, 60, 40, 0))])
  expect reopened().career == kept.career
}

test "only one copy has the folder at a time" {
  first = lock("state")
  expect lock("state") fails :in_use
  _ = take first
  _ = lock("state")
}

test "a file in the folder's place is refused" {
  io.save("state", "notes")
  expect lock("state") fails :no_folder(_)
}

test "a career that can't be read is refused, and isn't replaced" {
  _ = saved(Career.new(12))
  Fs.denied = [saved_file]
  expect reopened() fails :unreadable(_)
  Fs.denied = []
  expect reopened().career.value == Career.new(12)
}

test "a file that's cut short, or has any one byte changed, is refused and left alone" {
  var career = Career.new(7)
  career.publish([only_at(:drongo, row(0, 60, 40, 0))])
  whole = encode(career)
  io.make_folders("state")
  for at in 0..whole.size {
    var changed = copy whole
    changed[at] ^= 1
    for damaged in [changed, copy whole[..at]] {
      io.save(saved_file, damaged)
      expect reopened() fails :damaged
      expect io.read(saved_file) == damaged and io.list_names("state") == ["career"]
    }
  }
}

test "a file from the first version that saved careers still opens" {
  var career = Career.new(7)
  career.publish([only_at(:drongo, row(0, 60, 40, 0))])
  file = "5d799fae82bf62eaa082050ee9eca101af99a6010f2f44003c2800"
    + "441919191944191919194419191919441919191944191919190760"
  expect decode(codec.from_hex(file) else panic("that's hex")) == career
}
