// The command: reads the list, opens the folder, and has the cards made.
import cli
import io
import system
import ./cards { Card, Person }
import ./exits { Failure, bad_input, unfinished }
import ./folder { Folder }
import ./options { Options, default_settings, is_as_asked, refuse_second_redo }
import ./record { Record, carries_on_from, is_enrolled }
import ./report { Shortfall }
import ./saving { redraw_portrait, save_portrait }
import ./serving { make_cards }

fn run(options: Options) {
  claim if succeeds { make_cards returned Shortfall { missed: 0, blank: 0 } }

  // The cards are made once, for the whole list, as the options ask.
  claim make_cards.calls.size <= 1
  claim before make_cards(out, settings, record, list, redo) {
    out.path == options.out.path()
      and redo == options.redo
      and is_as_asked(settings, options, record.first_run)
      and last read_list returned listed
      and listed.size == list.size
      and every at, card in list { is_enrolled(record, listed[at], card) }
  }

  // The one file that's opened by its path is the list.
  claim before io.reader_or_stdin(path) { path == options.list?.path() }

  // The run starts from all that the folder's record holds.
  claim before make_cards(_, _, record, _, _) {
    last record_to_continue returned found
      and if found is some(earlier) { carries_on_from(record, earlier) }
  }

  refuse_second_redo()
  stages = options.stages()
  listed = read_list(options.list?.path())
  out = folder.reserve(options.out.path(), may_create: options.redo is none) catch e {
    fail bad_input("{e}")
  }

  found = record_to_continue(out, options.continues) catch e {
    fail reason_to_give(out, bad_input("{e}"))
  }

  var record = found else Record.new(options.settings(stages, default_settings))
  settings = options.settings(stages, record.first_run)
  list = record.enroll(listed)
  if options.redo is some(number) { check_redo(record, list, number) }

  shortfall = make_cards(out, settings, edit record, list, options.redo) catch e {
    fail reason_to_give(out, unfinished("{e}"))
  }

  if shortfall.missed > 0 or shortfall.blank > 0 {
    fail exits.shortfall(shortfall.summary(list.size))
  }
}

fn read_list(list: Path?) -> List<Person> {
  bytes = io.reader_or_stdin(list).read_all() catch e { fail bad_input("{e}") }
  found = cards.from_list(bytes.utf8() else fail bad_input("the list isn't UTF-8 text"))
  if found.is_empty() { fail bad_input("the list has no names") }
  found
}

// Returns none for a first run.
fn record_to_continue(out: Folder, continues: Bool) -> Record? {
  if continues { return out.load_record() }
  if not out.is_empty() { fail io.error(out.path, :not_empty) }
  none
}

fn check_redo(record: Record, list: [Card], number: Int) {
  card = list.first_where(listed => listed.number == number)
    else fail bad_input("can't redo card {number}: it isn't on this list")
  if record.latest_gift(card) is none {
    fail bad_input("can't redo card {number}: it has no flake yet")
  }
}

// If a folder has been taken away, that's the reason to give for whatever else has failed in it.
fn reason_to_give(out: Folder, take failure: Failure) -> Failure {
  out.check_in_place() catch e { return unfinished("{e}") }
  failure
}

fn main() -> u8 {
  // These are the only calls that touch a file.
  claim never uses files except [
    // These read the list. Outside the folder, other files are only looked up, and never read.
    io.reader_or_stdin,
    io.Reader.read_all,
    io.stat,

    // These make and open the folder, and all the rest go through the open folder.
    io.make_folders,
    io.Folder.open_to_edit,

    io.Folder.list_names,
    io.Folder.exists,
    io.Folder.stat,
    io.Folder.read,
    io.Folder.lock,
    io.Folder.sync,
    io.Folder.save,
    io.Folder.save_new,
    io.Folder.stage,
    io.Folder.rename_new,
    io.Folder.remove,
  ]

  // The folder is only opened once, so they all work in the same one.
  claim io.Folder.open_to_edit.calls.size <= 1

  // Only two of them can replace or remove a file, and they're kept for the record and for drafts.
  claim never uses io.Folder.save except [Folder.save_record]
  claim never uses io.Folder.remove except [Folder.begin_run]

  // No file is opened, and no picture saved, by a way that the claims of those functions don't
  // cover.
  claim never uses io.reader_or_stdin except [run]
  claim never uses io.Folder.rename_new except [save_portrait]
  claim never uses io.Folder.save_new except [redraw_portrait]
  claim never uses save_portrait except [make_cards]
  claim never uses redraw_portrait except [make_cards]
  claim never uses make_cards except [run]

  // Apart from --help, the exit code is 0 only if everyone got a portrait.
  claim if result == 0 { run returned _ or cli.read<Options> failed _ }
  claim if run failed _ { result != 0 }

  options = cli.read<Options>("snowflake") catch e { return cli.report(e) }
  run(options) catch failure {
    return io.report(failure.exit.code, "snowflake: {system.unquoted_line(failure.message)}")
  }

  0
}
