// A folder of cards on the disk: its portraits and its record.
//
// A new portrait and its entry in the record have to appear together. So the portrait is written as
// a hidden draft, then the record is saved, and then the draft is renamed. That rename gives the
// flake: the record's last entry doesn't count while its draft is still there. The portrait's own
// name couldn't tell us that, since the card maker may remove, edit or create a file of that name.
import io
import ./record { Gift, Record }

const record_name = ".snowflake-record"
const draft_prefix = ".snowflake-draft-"

pub fn path_of(folder: Path, name: Str) -> Path { "{folder}/{name}" }

table Problem    | message: LogLine {
  in_use         | "it's busy, since another run is using it"
  no_record      | "the folder has files but no record"
  damaged_record | "the folder's record is damaged"
}

pub type Refusal { folder: Text, problem: Problem }

Refusal is Shown {
  fn text(self) -> LogLine { "{@folder}: {@problem.message}" }
}

fn refusal(folder: Path, problem: Problem) -> Refusal {
  Refusal { folder: folder.display(), problem }
}

// Keeps other runs out while the result is held.
pub fn reserve(folder: Path, may_create: Bool) -> io.Lock {
  if may_create { io.make_folders(folder) }
  io.lock("{folder}/", wait: 0s) catch io.Error { reason: :busy, .. } {
    fail refusal(folder, :in_use)
  }
}

// `serial` counts the folder's flakes, from 1.
fn draft_name(serial: Int) -> Text { "{draft_prefix}{serial}~" }

fn is_draft(name: Str) -> Bool {
  name.strip_prefix(draft_prefix)?.strip_suffix("~")?.to_u64() is not none
}

// A run that's killed during a save leaves one of these.
fn is_leftover(name: Str) -> Bool {
  is_draft(name) or (name.starts_with(".") and name.ends_with(".saving~"))
}

pub fn is_empty(folder: Path) -> Bool { io.list_names(folder).all(name => is_leftover(name)) }

// Returns none for an empty folder.
pub fn load_record(folder: Path) -> Record? {
  if is_empty(folder) { return none }
  saved = read_record(folder) else fail refusal(folder, :no_record)
  var found = record.decode(saved) else fail refusal(folder, :damaged_record)
  if ends_in_a_draft(folder, found) { found.withdraw_last_gift() }
  found
}

fn ends_in_a_draft(folder: Path, record: Record) -> Bool {
  gift = record.gifts.last() else return false
  draft = io.stat_no_follow(path_of(folder, draft_name(record.gifts.size))) else return false

  // Some network disks rename in two steps, and a kill between them leaves both names.
  portrait = io.stat_no_follow(path_of(folder, gift.file_name)) else return true
  not portrait.is_same_file(draft)
}

fn read_record(folder: Path) -> List<u8>? {
  io.read(path_of(folder, record_name)) catch io.Error { reason: :missing, .. } { return none }
}

// An earlier build may have saved the same record in other bytes.
fn has_record(folder: Path, current: Record) -> Bool {
  saved = read_record(folder) else return false
  record.decode(saved)?.encode() == current.encode()
}

// Call this before a run's first portrait. It only saves a record that has changed.
pub fn begin_run(folder: Path, record: Record) {
  claim before io.remove(path, _) {
    last io.list_names returned names and any name in names {
      path == path_of(folder, name) and name.starts_with(".snowflake-draft-")
    }
  }

  io.sync(folder)  // A run that was stopped may have left a rename that a power cut could undo.
  if not has_record(folder, record) { save_record(folder, record) }

  // This comes second, or a kill would leave a withdrawn flake looking as if it had been given.
  for name in io.list_names(folder) {
    if is_draft(name) { io.remove(path_of(folder, name)) }
  }
}

fn save_record(folder: Path, record: Record) {
  claim if succeeds { io.save returned _ }
  claim before io.save(path, saved, _) {
    path == path_of(folder, ".snowflake-record") and saved == record.encode()
  }

  io.save(path_of(folder, record_name), record.encode())
}

// Saves a new flake's portrait, and adds the flake to the record.
pub fn give(folder: Path, edit record: Record, gift: Gift, picture: [u8]) {
  claim if succeeds { record.gifts == old record.gifts + [gift] }

  // A portrait never appears before a record with its flake, and all earlier ones, has been saved.
  claim before io.rename_new(_, _, _) {
    last save_record(place, saved) returned _
      and place == folder
      and saved.gifts == old record.gifts + [gift]
  }

  portrait = path_of(folder, gift.file_name)
  if io.exists(portrait) { fail io.error(portrait, :exists) }

  record.add(gift)
  draft = path_of(folder, draft_name(record.gifts.size))
  io.stage(portrait, picture, at: draft)
  save_record(folder, record)
  io.rename_new(draft, portrait)
}

pub fn has_portrait(folder: Path, gift: Gift) -> Bool {
  io.stat_no_follow(path_of(folder, gift.file_name)) is some(found) and found.kind is :file | :link
}

// Saves a portrait again, after it has been removed.
pub fn restore(folder: Path, gift: Gift, picture: [u8]) {
  io.save_new(path_of(folder, gift.file_name), picture)
}
