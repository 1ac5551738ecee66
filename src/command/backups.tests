// A backup that the folder is copied over again, and so keeps files that the folder has since lost.
import server/scenarios { remove_file, write_file }
import ./helpers {
  Files, cheapest, continue_with, continue_with_pause, files_in, lenient, operation_limit, printed,
  with_tool,
}

// Copies the files over those in "cards", as `cp -r` does.
fn copy_in(files: Files) {
  for name, contents in files { write_file("cards/{name}", contents) }
}

fn reset_to(files: Files) {
  for name, _ in files_in("cards") { remove_file("cards/{name}") }
  copy_in(files)
}

// What a run leaves of `start` if it's killed at each point in turn, and last if it isn't.
fn states_after_kills(start: Files, list: Str, options: Str) -> List<Files> {
  var states = List<Files>()
  for operation in 1..=operation_limit {
    reset_to(start)
    (_, paused) = continue_with_pause(list, options, operation, () => files_in("cards"))
    states.push(paused else files_in("cards"))
    if paused is none { break }
  }

  // Most operations change nothing, but a leftover's name can differ from run to run.
  states.dedup_by(files => files.map((name, contents) => (name.ends_with(".ppm"), contents.size)))
  states
}

// What I do to a portrait, and what a later run should say of it.
table Fate  | remark: Str {
  untouched | "kept"
  retouched | "kept"
  removed   | "redrawn"
}

fn Fate.befall(self, file: Str) {
  match self {
    :untouched => {}
    :retouched => write_file("cards/{file}", "retouched")
    :removed => remove_file("cards/{file}")
  }
}

test "a backup that still has a killed run's draft knows the flake that came later" with scenarios {
  set_time_limit(120s)
  (earlier, options, file) =
    each(("Ann\nBo", "--redo 2", "002-bo.2.ppm"), ("Ann", "", "002-bo.ppm"))
  with_tool(() => {
    _ = continue_with(earlier, lenient)
    killed = states_after_kills(files_in("cards"), "Ann\nBo", options)
        .last_where(files => not files.has(file))
      else panic("it isn't there at the start")
    expect killed.any((name, _) => name.starts_with(".snowflake-draft-"))

    // The repeat removes that draft, and the backup still has it.
    reset_to(killed)
    expect continue_with("Ann\nBo", options).exit_code == 0
    original = files_in("cards")
    reset_to(killed)
    copy_in(original)
    expect continue_with("Ann\nBo") == printed(["001-ann.ppm, kept", "{file}, kept"])
  })
}

test "wherever a run and its repeat are killed, a backup of both knows what was given"
    with scenarios {
  set_time_limit(120s)
  options = each(cheapest, "--redo 1 --tries 20")
  with_tool(() => {
    if options != cheapest { _ = continue_with("Ann", cheapest) }
    for backup in states_after_kills(files_in("cards"), "Ann", options) {
      for original in states_after_kills(backup, "Ann", options) {
        latest =
          ["001-ann.ppm", "001-ann.2.ppm", "001-ann.3.ppm"].last_where(file => original.has(file))
        for fate in Fate.all {
          reset_to(backup)
          copy_in(original)
          if latest is some(file) {
            fate.befall(file)
            expect continue_with("Ann", cheapest) == printed(["{file}, {fate.remark}"])
          } else {
            expect continue_with("Ann", cheapest) == printed(["001-ann.ppm"])
          }
        }
      }
    }
  })
}

test "a backup that was begun during a run, and finished after it, knows what was given"
    with scenarios {
  operation = each(1..=operation_limit)
  fate = each(Fate.all)
  with_tool(() => {
    (_, paused) = continue_with_pause("Ann", cheapest, operation, () => files_in("cards"))
    original = files_in("cards")
    reset_to(paused else return)
    copy_in(original)
    fate.befall("001-ann.ppm")
    expect continue_with("Ann") == printed(["001-ann.ppm, {fate.remark}"])
  })
}
