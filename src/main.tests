// These tests run the real main on a simulated machine.
import server/scenarios {
  main_host, read_file, read_file_bytes, remove_file, run_command, write_file,
}
import ./command/helpers {
  Files, cheapest, continue_with, continue_with_pause, files_in, lenient, link, operation_limit,
  portraits_in, printed, record_file, refusal, with_tool,
}

test "a full disk stops the run" with scenarios {
  with_tool(() => {
    // There's room for the record and one portrait of 30,000 bytes.
    main_host().edit_disk((edit disk) => { disk.free_bytes = 45_000 })
    result = run_command("list -o cards {lenient} --pixels 100")
    expect result.exit_code == 3 and result.stdout == "001-ann.ppm\n"
    expect result.stderr.starts_with("snowflake: stopped before the work was done")
    expect read_file_bytes("cards/002-bo-li.ppm") is none
  })
}

test "a regrown or stunted flake is pointed out" {
  expect remarks(1, 240, :full_grown) == ""
  expect remarks(3, 239, :at_border)
    == ", on try 3, stopped at radius 239 to stay clear of the border"
  expect remarks(1, 9, :stalled) == ", stopped growing at radius 9"
}

test "wherever a first run is stopped, continuing ends with the same cards" with scenarios {
  renames_in_one_step = each(true, false)
  with_tool(() => {
    main_host().edit_disk((edit disk) => { disk.supports_new_renames = renames_in_one_step })
    list = "Ann\nBo\nCy"
    _ = run_command("-o whole {cheapest}", input: list)
    _ = simulate(() => run_command("-o cards {cheapest}", input: list))
    expect continue_with(list, cheapest).exit_code == 0
    expect portraits_in("cards") == portraits_in("whole") and portraits_in("whole").size == 3
    expect read_file_bytes(record_file) == read_file_bytes("whole/.snowflake-record")
  })
}

test "wherever a later run is stopped, repeating it ends with the same cards" with scenarios {
  with_tool(() => {
    expect run_command("-o whole {cheapest}", input: "Ann\nBo").exit_code == 0
    _ = continue_with("Ann", cheapest)
    remove_file("cards/001-ann.ppm")
    _ = simulate(() => continue_with("Bo\nAnn"))
    expect continue_with("Bo\nAnn").exit_code == 0
    expect portraits_in("cards") == portraits_in("whole")
  })
}

test "wherever a redo is stopped, it has happened only if its portrait is there" with scenarios {
  with_tool(() => {
    _ = continue_with("Ann", cheapest)
    before = files_in("cards")
    redo = simulate(() => continue_with("Ann", "--redo 1"))
    if files_in("cards").has("001-ann.2.ppm") {
      expect continue_with("Ann") == printed(["001-ann.2.ppm, kept"])
    } else {
      expect redo.exit_code != 0 and continue_with("Ann") == printed(["001-ann.ppm, kept"])
      expect files_in("cards").filter((name, _) => not name.ends_with(".saving~")) == before
      expect continue_with("Ann", "--redo 1").stdout.starts_with("001-ann.2.ppm")
    }
  })
}

test "wherever a run is stopped, a retouched portrait is told from a file of mine" with scenarios {
  with_tool(() => {
    _ = continue_with("Ann", cheapest)
    _ = simulate(() => continue_with("Bo"))
    was_given = files_in("cards").has("002-bo.ppm")
    write_file("cards/002-bo.ppm", "mine")
    for _ in 0..2 {
      result = continue_with("Bo")
      expect if was_given { result == printed(["002-bo.ppm, kept"]) } else { result.exit_code == 3 }
    }

    expect read_file("cards/002-bo.ppm") == "mine"
  })
}

// Leaves what a kill just before Ann's portrait appears does, and returns her draft's contents.
fn kill_before_rename() -> List<u8> {
  _ = continue_with("Ann", cheapest)
  files = files_in("cards")
  var saved = record.decode(files[".snowflake-record"]) else panic("the record is sound")
  gift = copy saved.gifts[0]
  saved.withdraw_last_gift()
  saved.add(gift, draft: 1)
  write_file(record_file, saved.encode())
  write_file("cards/.snowflake-draft-1~", files["001-ann.ppm"])
  remove_file("cards/001-ann.ppm")
  files["001-ann.ppm"]
}

test "wherever the run after a kill is stopped, a draft isn't counted as given" with scenarios {
  with_tool(() => {
    _ = kill_before_rename()
    write_file("cards/001-ann.ppm", "mine")
    _ = simulate(() => continue_with("Ann"))
    expect continue_with("Ann").exit_code == 3
    remove_file("cards/001-ann.ppm")
    expect continue_with("Ann") == printed(["001-ann.ppm"])
  })
}

// The last build without --colors saved this for Ann, with the options in `cheapest`.
const record_before_colors: [u8] = embed "../test/before-colors.record"

test "a folder from before --colors counts as mixed" with scenarios {
  with_tool(() => {
    write_file(record_file, record_before_colors)
    expect continue_with("Ann", "--colors aurora") == printed(["001-ann.ppm, redrawn"])
    expect continue_with("Bo\nCy").exit_code == 0
    _ = run_command("-o whole {cheapest} --colors mixed", input: "Ann\nBo\nCy")
    expect files_in("cards") == files_in("whole")
  })
}

test "keeping the cards of a folder from before --colors writes nothing" with scenarios {
  with_tool(() => {
    write_file(record_file, record_before_colors)
    write_file("cards/001-ann.ppm", "retouched")
    before = files_in("cards")
    main_host().edit_disk((edit disk) => { disk.free_bytes = 0 })
    expect continue_with("Ann") == printed(["001-ann.ppm, kept"])
    expect files_in("cards") == before
  })
}

// The ways for "cards" to stop leading to a run's folder, and where the folder "theirs" then is.
table Upheaval | own: Str | other: Str {
  removed      | "cards"  | "theirs"
  moved        | "cards"  | "theirs"
  remade       | "cards"  | "cards"
  swapped      | "cards"  | "cards"
  relinked     | "mine"   | "theirs"
}

fn Upheaval.happen(self) {
  main_host().run_function(() => {
    match self {
      :removed | :remade => io.remove_tree("cards")
      :moved | :swapped => io.rename("cards", "mine")
      :relinked => io.remove("cards")
    }

    if self is :remade | :swapped { io.rename("theirs", "cards") }
  })

  if self is :relinked { link("theirs", "cards") }
}

test "whenever its folder is taken away, a run stops and changes no other" with scenarios {
  set_time_limit(120s)
  upheaval = each(Upheaval.all)
  operation = each(1..=operation_limit)
  with_tool(() => {
    // The run has a leftover to remove, a portrait to redraw and a flake to give.
    _ = run_command("-o {upheaval.own} {cheapest}", input: "Ann")
    remove_file("{upheaval.own}/001-ann.ppm")
    if upheaval is :relinked { link("mine", "cards") }
    _ = run_command("-o theirs {cheapest}", input: "Cy")
    for name in [upheaval.own, "theirs"] { write_file("{name}/.snowflake-draft-7~", "P6") }
    (own, theirs) = (files_in(upheaval.own), files_in("theirs"))

    (result, paused) = continue_with_pause("Ann\nBo", cheapest, operation, () => {
      so_far = files_in(upheaval.own)
      upheaval.happen()
      so_far
    })

    so_far = paused else return
    if so_far == own and result.exit_code != 3 {
      // It hadn't yet opened its folder, so it goes by whatever has the name now.
      match upheaval {
        :removed | :moved => expect result == printed(["001-ann.ppm", "002-bo.ppm"])
          or result == refusal("\"cards/\": no such file or folder")
        else => {
          expect result == printed(["002-ann.ppm", "003-bo.ppm"])
          expect continue_with("Cy") == printed(["001-cy.ppm, kept"])
        }
      }

      return
    }

    expect files_in(upheaval.other) == theirs
    if result.exit_code == 0 {
      // Its work was already done.
      expect so_far.has("002-bo.ppm") and result == printed(["001-ann.ppm, redrawn", "002-bo.ppm"])
    } else {
      expect result.exit_code == 3 and result.stderr.contains("removed or replaced")
    }
  })
}

test "a backup that still has a killed run's draft knows the flake that came later" with scenarios {
  (options, file, draft) = each(("--redo 2", "002-bo.2.ppm", 3), ("", "002-bo.ppm", 2))
  with_tool(() => {
    _ = continue_with(if options == "" { "Ann" } else { "Ann\nBo" }, lenient)
    expect continue_with("Ann\nBo", options).exit_code == 0
    write_file("cards/.snowflake-draft-{draft}~", files_in("cards")[file])
    expect continue_with("Ann\nBo") == printed(["001-ann.ppm, kept", "{file}, kept"])
  })
}

// Copies the files over those in "cards", as `cp -r` does.
fn copy_in(files: Files) {
  for name, contents in files { write_file("cards/{name}", contents) }
}

fn reset_to(files: Files) {
  for name, _ in files_in("cards") { remove_file("cards/{name}") }
  copy_in(files)
}

// What a run for Ann leaves of `start` if it's killed at each point in turn, and last if it isn't.
fn states_after_kills(start: Files, options: Str) -> List<Files> {
  var states = List<Files>()
  for operation in 1..=operation_limit {
    reset_to(start)
    (_, paused) = continue_with_pause("Ann", options, operation, () => files_in("cards"))
    states.push(paused else files_in("cards"))
    if paused is none { break }
  }

  // Most operations change nothing, but a leftover's name can differ from run to run.
  states.dedup_by(files => files.map((name, contents) => (name.ends_with(".ppm"), contents.size)))
  states
}

// What I do to a portrait, and what a later run should say of it.
table Fate  | remark: Str {
  untouched | "kept"
  retouched | "kept"
  removed   | "redrawn"
}

fn Fate.befall(self, file: Str) {
  match self {
    :untouched => {}
    :retouched => write_file("cards/{file}", "retouched")
    :removed => remove_file("cards/{file}")
  }
}

test "wherever a run and its repeat are killed, a backup of both knows what was given"
    with scenarios {
  set_time_limit(120s)
  options = each(cheapest, "--redo 1 --tries 20")
  with_tool(() => {
    if options != cheapest { _ = continue_with("Ann", cheapest) }
    for backup in states_after_kills(files_in("cards"), options) {
      for original in states_after_kills(backup, options) {
        latest =
          ["001-ann.ppm", "001-ann.2.ppm", "001-ann.3.ppm"].last_where(file => original.has(file))
        for fate in Fate.all {
          reset_to(backup)
          copy_in(original)
          if latest is some(file) {
            fate.befall(file)
            expect continue_with("Ann", cheapest) == printed(["{file}, {fate.remark}"])
          } else {
            expect continue_with("Ann", cheapest) == printed(["001-ann.ppm"])
          }
        }
      }
    }
  })
}

test "a backup that was begun during a run, and finished after it, knows what was given"
    with scenarios {
  operation = each(1..=operation_limit)
  fate = each(Fate.all)
  with_tool(() => {
    (_, paused) = continue_with_pause("Ann", cheapest, operation, () => files_in("cards"))
    original = files_in("cards")
    reset_to(paused else return)
    copy_in(original)
    fate.befall("001-ann.ppm")
    expect continue_with("Ann") == printed(["001-ann.ppm, {fate.remark}"])
  })
}

test "a copy that has both names of a half-renamed draft knows its flake" with scenarios {
  with_tool(() => {
    write_file("cards/001-ann.ppm", kill_before_rename())
    expect continue_with("Ann") == printed(["001-ann.ppm, kept"])
  })
}

test "beside an earlier build's draft, a flake counts if its portrait is there" with scenarios {
  (has_portrait, line) = each((true, "001-ann.ppm, kept"), (false, "001-ann.ppm"))
  with_tool(() => {
    write_file(record_file, record_before_colors)
    write_file("cards/.snowflake-draft-1~", "P6")
    if has_portrait { write_file("cards/001-ann.ppm", "retouched") }
    expect continue_with("Ann") == printed([line])
  })
}
