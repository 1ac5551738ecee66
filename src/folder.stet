// A folder of cards on the disk: its portraits and its record.
import io
import ./record { Gift, Record }

const record_name = ".snowflake-record"

pub fn path_of(folder: Path, name: Str) -> Path { "{folder}/{name}" }

table Problem    | message: LogLine {
  in_use         | "it's busy, since another run is using it"
  no_record      | "the folder has files but no record"
  damaged_record | "the folder's record is damaged"
}

pub type Refusal { folder: Text, problem: Problem }

Refusal is Shown {
  fn text(self) -> LogLine { "{@folder}: {@problem.message}" }
}

fn refusal(folder: Path, problem: Problem) -> Refusal {
  Refusal { folder: folder.display(), problem }
}

// Keeps other runs out while the result is held.
pub fn reserve(folder: Path, may_create: Bool) -> io.Lock {
  if may_create { io.make_folders(folder) }
  io.lock("{folder}/", wait: 0s) catch io.Error { reason: :busy, .. } {
    fail refusal(folder, :in_use)
  }
}

// A run that's killed during a save leaves one of these.
fn is_leftover(name: Str) -> Bool { name.starts_with(".") and name.ends_with(".saving~") }

pub fn is_empty(folder: Path) -> Bool { io.list_names(folder).all(name => is_leftover(name)) }

// Returns none for an empty folder.
pub fn load_record(folder: Path) -> Record? {
  if is_empty(folder) { return none }
  saved = read_record(folder) else fail refusal(folder, :no_record)
  record.decode(saved) else fail refusal(folder, :damaged_record)
}

fn read_record(folder: Path) -> List<u8>? {
  io.read(path_of(folder, record_name)) catch io.Error { reason: :missing, .. } { return none }
}

// Call this before a run's first portrait. It writes nothing unless the record has changed.
pub fn begin_run(folder: Path, record: Record) {
  if read_record(folder) != record.encode() { save_record(folder, record) }
}

pub fn save_record(folder: Path, record: Record) {
  io.save(path_of(folder, record_name), record.encode())
}

// Saves a new flake's portrait, and adds the flake to the record.
pub fn give(folder: Path, edit record: Record, gift: Gift, picture: [u8]) {
  io.save_new(path_of(folder, gift.file_name), picture)
  record.add(gift)
  save_record(folder, record)
}

pub fn has_portrait(folder: Path, gift: Gift) -> Bool {
  io.stat_no_follow(path_of(folder, gift.file_name)) is some(found) and found.kind is :file | :link
}

// Saves a portrait again, after it has been removed.
pub fn restore(folder: Path, gift: Gift, picture: [u8]) {
  io.save_new(path_of(folder, gift.file_name), picture)
}
