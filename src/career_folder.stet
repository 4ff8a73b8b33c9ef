// Keeps a career on disk, in one file that's replaced whole at each change.
import bytes
import crc
import file_changes { Snapshot }
import io
import settings
import system { Stat }
import ./career { Career, carries_on }
import ./forecast { Forecast }
import ./own_saves { OwnSaves }

// Why a career can't be played.
pub type Refusal = no_folder(io.Error) | in_use | unreadable(io.Error) | damaged | unsaved(io.Error)

pub fn Refusal.explanation(self) -> Text {
  match self {
    :no_folder(e) => "can't make the career's folder: {e.reason}"
    :in_use => "the career is in use by another copy of the game"
    :unreadable(e) => "can't read the career: {e.reason}"
    :damaged => "can't read the career: it's damaged, or from a newer version of the game"
    :unsaved(e) => "can't save the career: {e.reason}"
  }
}

// A career that changes only once the change is safely on disk. It's Frozen because the interface
// copies its state at every key.
pub type SavedCareer {
  folder: Path,
  // Tells the folder that was locked from one that's later put in its place. It's none if the
  // folder was moved away just after it was locked, and then no folder counts as the locked one.
  locked_folder: Stat?,
  pub readonly career: Frozen<Career>,
  own: OwnSaves,
}
  claim every method { carries_on((old @career).value, @career.value) }

// Returns none if neither variable is set to an absolute path.
pub fn find() -> Path? {
  if_absolute(settings.path("XDG_STATE_HOME/call-the-surf"))
    else if_absolute(settings.path("HOME/.local/state/call-the-surf"))
}

fn if_absolute(take folder: Path?) -> Path? {
  if folder is some(path) and path.display().starts_with("/") { folder } else { none }
}

// Makes the folder if it's missing, and keeps other copies out until the lock is dropped. Locking
// the folder itself leaves nothing in it.
pub fn lock(folder: Path) -> io.Lock {
  io.make_folders(folder) catch e { fail Refusal.no_folder(e) }
  io.lock("{folder}/", 0s) catch e {
    fail if e.reason is :busy { Refusal.in_use } else { Refusal.unreadable(e) }
  }
}

// Reads the career, or begins one with this seed if there's none. Hold the folder's lock first.
pub fn SavedCareer.open(folder: Path, first_seed: u32) -> SavedCareer {
  claim before Snapshot.replace_if_unchanged(seen, _, _, _) { seen.bytes is none }
  claim if succeeds {
    result.own.unconfirmed.is_empty() and decode(result.own.confirmed.value) == result.career.value
  }

  file = file_in(folder)
  locked_folder = io.stat(folder) catch e { fail Refusal.unreadable(e) }
  found = file_changes.snapshot(file) catch e { fail Refusal.unreadable(e) }
  if found.bytes is some(contents) {
    career = decode(contents) else fail Refusal.damaged

    // The last copy may have stopped before its save was durable. If that day were shown now, a
    // power cut could still take it back.
    io.sync(folder) catch e { fail Refusal.unsaved(e) }
    return SavedCareer {
      folder,
      locked_folder,
      career: Frozen.of(career),
      own: OwnSaves.of(contents),
    }
  }

  career = Career.new(first_seed)
  contents = encode(career)
  found.replace_if_unchanged(file, contents) catch e { fail Refusal.unsaved(e) }
  SavedCareer { folder, locked_folder, career: Frozen.of(career), own: OwnSaves.of(contents) }
}

pub fn SavedCareer.publish(edit self, forecasts: [Forecast]) {
  claim @career.earlier == (old @career).earlier
    and @career.current.seed == (old @career).current.seed
  claim if succeeds {
    @career.current.forecasts == (old @career).current.forecasts + forecasts
  }

  claim if succeeds {
    Snapshot.replace_if_unchanged(_, _, encode(@career.value), _) returned _
  }

  var next = copy @career.value
  next.publish(forecasts)
  @change_to(next)
}

pub fn SavedCareer.begin_season(edit self, seed: u32) {
  proved require not @career.has_had(seed)
  claim if succeeds {
    Snapshot.replace_if_unchanged(_, _, encode(@career.value), _) returned _
  }

  var next = copy @career.value
  next.begin_season(seed)
  @change_to(next)
}

// Fails with :changed if the file isn't this copy's own. The lock can't rule that out, since it
// only keeps out other copies, and only until the folder is replaced.
fn SavedCareer.change_to(edit self, take next: Career) {
  proved require carries_on(@career.value, next)
  claim before Snapshot.replace_if_unchanged(seen, _, _, _) {
    seen.bytes is some(held)
      and (held == (old @own).confirmed.value
        or any tried in (old @own).unconfirmed { tried.value == held })
  }

  claim if succeeds {
    @own.confirmed.value == encode(@career.value) and @own.unconfirmed.is_empty()
  } else {
    @own.confirmed == (old @own).confirmed and every tried in @own.unconfirmed {
      (old @own).unconfirmed.has(tried) or tried.value == encode(old next)
    }
  }

  file = file_in(@folder)
  contents = encode(next)
  found = look_at(file)
  is_allowed = match @own.permission(found.bytes, contents) {
    :granted => true
    :only_in_locked_folder => @is_in_locked_folder()
    :refused => false
  }

  if not is_allowed { fail io.error(file, :changed) }

  found.replace_if_unchanged(file, contents) catch e {
    if could_have_gone_through(e, file, contents) { @own.add_unconfirmed(contents) }
    fail e
  }

  @career = Frozen.of(next)
  @own = OwnSaves.of(contents)
}

fn file_in(folder: Path) -> Path { "{folder}/career" }

// Reads the file during play. These three errors mean that something else is in the place of the
// folder or the file. So the career is gone, and telling the player to try again wouldn't help.
fn look_at(file: Path) -> Snapshot {
  file_changes.snapshot(file) catch e {
    fail if e.reason is :not_folder | :is_folder | :not_file { io.error(file, :changed) } else { e }
  }
}

// Says whether the path still leads to the folder that was locked.
fn SavedCareer.is_in_locked_folder(self) -> Bool {
  @locked_folder is some(locked) and io.stat(@folder) is some(now) and now.is_same_file(locked)
}

// If a failed save plainly didn't go through, the same bytes can only turn up later because another
// copy has published that day, and shown its reports. So they mustn't count as this copy's own.
fn could_have_gone_through(failure: io.Error, file: Path, contents: [u8]) -> Bool {
  if failure.reason is :changed { return false }
  (io.read(file) == contents) catch _ { true }
}

// A checksum comes first, since a damaged seed would otherwise read as a different season.
fn encode(career: Career) -> List<u8> {
  body = bytes.encode(career)
  concat([crc.crc32(0, body).be_bytes(), body])
}

fn decode(contents: [u8]) -> Career? {
  checksum = try contents.be32(0)
  if checksum != crc.crc32(0, contents[4..]) { return none }
  bytes.try_decode<Career>(contents[4..])
}

pub proof fn a_career_reads_back(career: Career) { claim decode(encode(career)) == career }
