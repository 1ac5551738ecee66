// A folder of cards on the disk: its portraits and its record.
import io
import ./record { Gift, Record }

const record_name = ".snowflake-record"

pub fn path_of(folder: Path, name: Str) -> Path { "{folder}/{name}" }

// Keeps other runs out while the result is held.
pub fn reserve(folder: Path) -> io.Lock {
  io.make_folders(folder)
  io.lock("{folder}/", wait: 0s)
}

// A run that's killed during a save leaves one of these.
fn is_leftover(name: Str) -> Bool { name.starts_with(".") and name.ends_with(".saving~") }

pub fn is_empty(folder: Path) -> Bool { io.list_names(folder).all(name => is_leftover(name)) }

pub fn save_record(folder: Path, record: Record) {
  io.save(path_of(folder, record_name), record.encode())
}

// Saves a new flake's portrait, and adds the flake to the record.
pub fn give(folder: Path, edit record: Record, gift: Gift, picture: [u8]) {
  io.save_new(path_of(folder, gift.file_name), picture)
  record.add(gift)
  save_record(folder, record)
}
