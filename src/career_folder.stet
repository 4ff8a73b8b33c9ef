// Keeps a career on disk, in one file that's replaced whole at each change.
import bytes
import crc
import io
import settings
import ./career { Career, carries_on }
import ./forecast { Forecast }

// Why a career can't be played.
pub type Refusal = no_folder(io.Error) | in_use | unreadable(io.Error) | damaged | unsaved(io.Error)

pub fn Refusal.explanation(self) -> Text {
  match self {
    :no_folder(e) => "can't make the career's folder: {e.reason}"
    :in_use => "the career is in use by another copy of the game"
    :unreadable(e) => "can't read the career: {e.reason}"
    :damaged => "can't read the career: it's damaged, or from a newer version of the game"
    :unsaved(e) => "can't save the career: {e.reason}"
  }
}

// A career that changes only once the change is safely on disk. It's Frozen because the interface
// copies its state at every key.
pub type SavedCareer { folder: Path, pub readonly career: Frozen<Career> }
  claim every method { carries_on((old @career).value, @career.value) }

// Returns none if neither variable is set.
pub fn find() -> Path? {
  settings.path("XDG_STATE_HOME/call-the-surf")
    else settings.path("HOME/.local/state/call-the-surf")
}

// Makes the folder if it's missing, and keeps other copies out until the lock is dropped. Locking
// the folder itself leaves nothing in it.
pub fn lock(folder: Path) -> io.Lock {
  io.make_folders(folder) catch e { fail Refusal.no_folder(e) }
  io.lock("{folder}/", 0s) catch e {
    fail if e.reason is :busy { Refusal.in_use } else { Refusal.unreadable(e) }
  }
}

// Reads the career, or begins one with this seed if there's none. Hold the folder's lock first.
pub fn SavedCareer.open(folder: Path, first_seed: u32) -> SavedCareer {
  if load(folder) is some(career) {
    // The last copy may have stopped before its save was durable. If that day were shown now, a
    // power cut could still take it back.
    io.sync(folder) catch e { fail Refusal.unsaved(e) }
    return SavedCareer { folder, career: Frozen.of(career) }
  }

  career = Career.new(first_seed)
  save(folder, career) catch e { fail Refusal.unsaved(e) }
  SavedCareer { folder, career: Frozen.of(career) }
}

pub fn SavedCareer.publish(edit self, forecasts: [Forecast]) {
  claim @career.earlier == (old @career).earlier
    and @career.current.seed == (old @career).current.seed
  claim if succeeds {
    @career.current.forecasts == (old @career).current.forecasts + forecasts
  }

  claim if succeeds { io.save(_, encode(@career.value), true) returned _ }

  var next = copy @career.value
  next.publish(forecasts)
  @change_to(next)
}

pub fn SavedCareer.begin_season(edit self, seed: u32) {
  proved require not @career.has_had(seed)
  claim if succeeds { io.save(_, encode(@career.value), true) returned _ }

  var next = copy @career.value
  next.begin_season(seed)
  @change_to(next)
}

fn SavedCareer.change_to(edit self, take next: Career) {
  proved require carries_on(@career.value, next)

  save(@folder, next)
  @career = Frozen.of(next)
}

fn load(folder: Path) -> Career? {
  contents = io.read("{folder}/career") catch e {
    if e.reason is :missing { return none }
    fail Refusal.unreadable(e)
  }

  some(decode(contents) else fail Refusal.damaged)
}

fn save(folder: Path, career: Career) { io.save("{folder}/career", encode(career)) }

// A checksum comes first, since a damaged seed would otherwise read as a different season.
fn encode(career: Career) -> List<u8> {
  body = bytes.encode(career)
  concat([crc.crc32(0, body).be_bytes(), body])
}

fn decode(contents: [u8]) -> Career? {
  checksum = try contents.be32(0)
  if checksum != crc.crc32(0, contents[4..]) { return none }
  bytes.try_decode<Career>(contents[4..])
}

pub proof fn a_career_reads_back(career: Career) { claim decode(encode(career)) == career }
