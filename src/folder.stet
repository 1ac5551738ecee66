// A folder of cards on the disk, which one run at a time holds open. Its part delivery.stet gives
// new flakes, and loads and saves the record.
part delivery

import io
import system
import ./record { Gift, Record }

const record_name = ".snowflake-record"
const draft_prefix = ".snowflake-draft-"

// Every change goes through `files`, which stays with the folder that was opened, whatever `path`
// comes to lead to.
pub type Folder { pub readonly path: Path, files: io.Folder, lock: io.Lock }

table Problem    | message: LogLine {
  in_use         | "it's busy, since another run is using it"
  no_record      | "the folder has files but no record"
  damaged_record | "the folder's record is damaged"
  taken_away     | "the folder was moved, removed or replaced during the run"
}

pub type Refusal { folder: Text, problem: Problem }

Refusal is Shown {
  fn text(self) -> LogLine { "{@folder}: {@problem.message}" }
}

fn refusal(folder: Path, problem: Problem) -> Refusal {
  Refusal { folder: folder.display(), problem }
}

// Keeps other runs out while the result is held.
pub fn reserve(path: Path, may_create: Bool) -> Folder {
  if may_create { io.make_folders(path) }

  // The slash makes no difference to what's opened. It's there for the wording of a failure, which
  // names the folder as "cards/".
  files = io.Folder.open_to_edit("{path}/")
  lock = files.lock(wait: 0s) catch io.Error { reason: :busy, .. } { fail refusal(path, :in_use) }
  Folder { path, files, lock }
}

// Fails if the path no longer leads to this folder.
pub fn Folder.check_in_place(self) {
  if not (io.stat(@path) is some(named)
      and @files.stat() is some(opened)
      and named.is_same_file(opened)) {
    fail refusal(@path, :taken_away)
  }
}

fn draft_name(number: Int) -> Text { "{draft_prefix}{number}~" }

fn is_draft(name: Str) -> Bool {
  name.strip_prefix(draft_prefix)?.strip_suffix("~")?.to_u64() is not none
}

// A run that's killed during a save leaves one of these.
fn is_leftover(name: Str) -> Bool {
  is_draft(name) or (name.starts_with(".") and name.ends_with(".saving~"))
}

pub fn Folder.is_empty(self) -> Bool { @files.list_names().all(name => is_leftover(name)) }

// What's in the place of a portrait that was given. Nothing is ever read from it.
pub type Place =
  | picture  // a file with something in it, or a link to one
  | blank    // an empty file, or a link that leads to no picture
  | no_file  // nothing, or something such as a folder, which `restore` won't replace

pub fn Folder.place_of(self, gift: Gift) -> Place {
  found = @files.stat(gift.file_name) else return :no_file
  if found.kind is not (:file | :link) { return :no_file }

  target = if found.kind is :link { @follow_link(gift.file_name) } else { found }
  if target is some(file) and file.kind is :file and file.size > 0 { :picture } else { :blank }
}

// The card maker may keep her pictures anywhere. Returns none for a broken link, and a loop of
// links is :invalid.
fn Folder.follow_link(self, name: Str) -> system.Stat? {
  link: Path = "{@path}/{name}"
  io.stat(link.any_links()) catch io.Error { reason: :invalid | :denied, .. } { none }
}

// Saves a portrait again, after it has been removed.
pub fn Folder.restore(self, gift: Gift, picture: [u8]) {
  @check_in_place()
  @files.save_new(gift.file_name, picture)
}
