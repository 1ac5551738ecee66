// A folder of cards on the disk: its portraits and its record.
//
// A new portrait and its entry in the record have to appear together. So the portrait is written as
// a hidden draft, then the record is saved, and then the draft is renamed. That rename gives the
// flake: the record's last entry doesn't count while its draft is still there. The portrait's own
// name couldn't tell us that, since the card maker may remove, edit or create a file of that name.
//
// A backup keeps drafts that the original has since lost. So each draft has a random number, which
// the record names, and the record is saved again after the rename to say that no draft matters.
import io
import system
import ./record { Gift, Record }

const record_name = ".snowflake-record"
const draft_prefix = ".snowflake-draft-"

// Every change goes through `files`, which stays with the folder that was opened, whatever `path`
// comes to lead to.
pub type Folder { pub readonly path: Path, files: io.Folder, lock: io.Lock }

table Problem    | message: LogLine {
  in_use         | "it's busy, since another run is using it"
  no_record      | "the folder has files but no record"
  damaged_record | "the folder's record is damaged"
  taken_away     | "the folder was moved, removed or replaced during the run"
}

pub type Refusal { folder: Text, problem: Problem }

Refusal is Shown {
  fn text(self) -> LogLine { "{@folder}: {@problem.message}" }
}

fn refusal(folder: Path, problem: Problem) -> Refusal {
  Refusal { folder: folder.display(), problem }
}

// Keeps other runs out while the result is held.
pub fn reserve(path: Path, may_create: Bool) -> Folder {
  if may_create { io.make_folders(path) }

  // The slash makes no difference to what's opened. It's there for the wording of a failure, which
  // names the folder as "cards/".
  files = io.Folder.open_to_edit("{path}/")
  lock = files.lock(wait: 0s) catch io.Error { reason: :busy, .. } { fail refusal(path, :in_use) }
  Folder { path, files, lock }
}

// Fails if the path no longer leads to this folder.
pub fn Folder.check_in_place(self) {
  if not (io.stat(@path) is some(named)
      and @files.stat() is some(opened)
      and named.is_same_file(opened)) {
    fail refusal(@path, :taken_away)
  }
}

fn draft_name(number: Int) -> Text { "{draft_prefix}{number}~" }

fn is_draft(name: Str) -> Bool {
  name.strip_prefix(draft_prefix)?.strip_suffix("~")?.to_u64() is not none
}

// A run that's killed during a save leaves one of these.
fn is_leftover(name: Str) -> Bool {
  is_draft(name) or (name.starts_with(".") and name.ends_with(".saving~"))
}

pub fn Folder.is_empty(self) -> Bool { @files.list_names().all(name => is_leftover(name)) }

// Returns none for an empty folder.
pub fn Folder.load_record(self) -> Record? {
  if @is_empty() { return none }
  saved = @read_record() else fail refusal(@path, :no_record)
  var found = record.decode(saved) else fail refusal(@path, :damaged_record)
  if @ends_in_a_draft(found) { found.withdraw_last_gift() }
  found.settle()
  found
}

fn Folder.ends_in_a_draft(self, record: Record) -> Bool {
  gift = record.gifts.last() else return false
  match record.delivery {
    :settled => false

    // Both names are there if the folder was copied on either side of the rename, or if a network
    // disk renamed in two steps and was stopped between them.
    :drafted(number) =>
      @files.exists(draft_name(number)) and not @are_alike(draft_name(number), gift.file_name)

    // Earlier builds numbered a draft by its flake, so this one may be a backup's leftover.
    :unrecorded =>
      @files.exists(draft_name(record.gifts.size)) and not @files.exists(gift.file_name)
  }
}

fn Folder.are_alike(self, draft: Str, portrait: Str) -> Bool {
  picture = @files.read(draft)
  @files.stat(portrait) is some(found)
    and found.kind is :file
    and found.size == picture.size
    and @files.read(portrait) == picture
}

fn Folder.read_record(self) -> List<u8>? {
  @files.read(record_name) catch io.Error { reason: :missing, .. } { return none }
}

// An earlier build may have saved the same record in other bytes, and without its delivery.
fn Folder.has_record(self, current: Record) -> Bool {
  saved = @read_record() else return false
  var found = record.decode(saved) else return false
  if found.delivery is :unrecorded { found.settle() }
  found.encode() == current.encode()
}

// Call this before a run's first portrait. It only saves a record that has changed.
pub fn Folder.begin_run(self, record: Record) {
  claim before io.Folder.remove(_, name, _) { name.starts_with(".snowflake-draft-") }

  @files.sync()  // A run that was stopped may have left a rename that a power cut could undo.
  if not @has_record(record) { @save_record(record) }

  // This comes second, or a kill would leave a withdrawn flake looking as if it had been given.
  for name in @files.list_names() {
    if is_draft(name) { @files.remove(name) }
  }
}

fn Folder.save_record(self, record: Record) {
  claim if succeeds { io.Folder.save returned _ }
  claim before io.Folder.save(_, name, saved, _, _) {
    name == ".snowflake-record" and saved == record.encode()
  }

  @files.save(record_name, record.encode())
}

// Saves a new flake's portrait, and adds the flake to the record.
pub fn Folder.give(self, edit record: Record, gift: Gift, picture: [u8]) {
  claim if succeeds { record.gifts == old record.gifts + [gift] }

  // A portrait never appears before a record with its flake, and all earlier ones, has been saved.
  claim before io.Folder.rename_new(_, _, _, _, _) {
    last Folder.save_record(_, saved) returned _ and saved.gifts == old record.gifts + [gift]
  }

  @check_in_place()
  if @files.exists(gift.file_name) { fail @files.error(gift.file_name, :exists) }

  number = Random.below(Int.max_value())
  draft = draft_name(number)
  record.add(gift, number)
  @files.stage(gift.file_name, picture, at: draft)
  @save_record(record)
  @files.rename_new(draft, gift.file_name)
  record.settle()
  @save_record(record)
}

// What's in the place of a portrait that was given. Nothing is ever read from it.
pub type Place =
  | picture  // a file with something in it, or a link to one
  | blank    // an empty file, or a link that leads to no picture
  | no_file  // nothing, or something such as a folder, which `restore` won't replace

pub fn Folder.place_of(self, gift: Gift) -> Place {
  found = @files.stat(gift.file_name) else return :no_file
  if found.kind is not (:file | :link) { return :no_file }

  target = if found.kind is :link { @follow_link(gift.file_name) } else { found }
  if target is some(file) and file.kind is :file and file.size > 0 { :picture } else { :blank }
}

// The card maker may keep her pictures anywhere. Returns none for a broken link, and a loop of
// links is :invalid.
fn Folder.follow_link(self, name: Str) -> system.Stat? {
  link: Path = "{@path}/{name}"
  io.stat(link.any_links()) catch io.Error { reason: :invalid | :denied, .. } { none }
}

// Saves a portrait again, after it has been removed.
pub fn Folder.restore(self, gift: Gift, picture: [u8]) {
  @check_in_place()
  @files.save_new(gift.file_name, picture)
}
