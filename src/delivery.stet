// How a flake is given, and how a later run knows whether it was.
//
// A flake is given at the moment that its portrait appears, and the record has to agree with that
// wherever a run is stopped. So `give` takes four steps:
//
// 1. It writes the portrait as a hidden draft, with a random number in its name.
// 2. It saves the record with the new flake, as `:drafted` under that number.
// 3. It renames the draft to the portrait's name, which gives the flake.
// 4. It saves the record as `:settled`.
//
// Only a `:drafted` record leaves any doubt, and only about its last flake, which was given if that
// draft has been renamed. The portrait's own name couldn't tell us, since the card maker may
// remove, edit or create a file of that name. No other draft means anything, since a backup keeps
// those that the original has lost.
//
// The next run decides in `load_record`, and `begin_run` saves its answer before clearing the
// drafts.
part of folder

// Saves a new flake's portrait, and adds the flake to the record.
pub fn Folder.give(self, edit record: Record, gift: Gift, picture: [u8]) {
  claim if succeeds { record.gifts == old record.gifts + [gift] }

  // A portrait never appears before a record with its flake, and all earlier ones, has been saved.
  claim before io.Folder.rename_new(_, _, _, _, _) {
    last Folder.save_record(_, saved) returned _ and saved.gifts == old record.gifts + [gift]
  }

  @check_in_place()
  if @files.exists(gift.file_name) { fail @files.error(gift.file_name, :exists) }

  number = Random.below(Int.max_value())
  draft = draft_name(number)
  record.begin_delivery(gift, draft: number)
  @files.stage(gift.file_name, picture, at: draft)
  @save_record(record)
  @files.rename_new(draft, gift.file_name)
  record.end_delivery(was_given: true)
  @save_record(record)
}

// Returns a settled record, which has just the flakes that were given, or none for an empty folder.
pub fn Folder.load_record(self) -> Record? {
  if @is_empty() { return none }
  saved = @read_record() else fail refusal(@path, :no_record)
  var found = record.decode(saved) else fail refusal(@path, :damaged_record)
  found.end_delivery(was_given: @was_last_flake_given(found))
  found
}

fn Folder.was_last_flake_given(self, record: Record) -> Bool {
  gift = record.gifts.last() else return true
  match record.delivery {
    :settled => true

    // A draft that was renamed is still there, beside its twin, if the folder was copied on either
    // side of the rename, or if a network disk renamed in two steps and was stopped between them.
    :drafted(number) =>
      not @files.exists(draft_name(number)) or @are_alike(draft_name(number), gift.file_name)

    // Earlier builds had no step 4, and numbered a draft by its flake. Such a draft may be a
    // backup's leftover, so here the portrait's name has to decide.
    :unrecorded => not @files.exists(draft_name(record.gifts.size)) or @files.exists(gift.file_name)
  }
}

fn Folder.are_alike(self, draft: Str, portrait: Str) -> Bool {
  picture = @files.read(draft)
  @files.stat(portrait) is some(found)
    and found.kind is :file
    and found.size == picture.size
    and @files.read(portrait) == picture
}

// Call this before a run's first portrait.
pub fn Folder.begin_run(self, record: Record) {
  claim before io.Folder.remove(_, name, _) { name.starts_with(".snowflake-draft-") }

  @files.sync()  // A run that was stopped may have left a rename that a power cut could undo.
  if @needs_saving(record) { @save_record(record) }

  // This comes second, or a kill would leave a withdrawn flake looking as if it had been given.
  for name in @files.list_names() {
    if is_draft(name) { @files.remove(name) }
  }
}

// The saved record is left alone, whichever build wrote it, unless it names a draft or is out of
// date.
fn Folder.needs_saving(self, current: Record) -> Bool {
  contents = @read_record() else return true
  saved = record.decode(contents) else return true
  saved.delivery is :drafted(_) or not saved.has_same_entries(current)
}

fn Folder.read_record(self) -> List<u8>? {
  @files.read(record_name) catch io.Error { reason: :missing, .. } { return none }
}

fn Folder.save_record(self, record: Record) {
  claim if succeeds { io.Folder.save returned _ }
  claim before io.Folder.save(_, name, saved, _, _) {
    name == ".snowflake-record" and saved == record.encode()
  }

  @files.save(record_name, record.encode())
}
