// What the tests of the whole command share. They run the real main on a simulated machine, and
// most of them work in its folder "cards".
import file_details
import sim
import server/scenarios { CommandResult, main_host, run_command }
import ../main

// For most tests. Flakes are quick to grow, and a few cards all get theirs at the first try.
pub const lenient = "--fall mild,wet:2 --radius 48 --pixels 8 --min-difference 1"

// For tests that run the command hundreds of times. test/before-colors.record was saved with these.
pub const cheapest = "--fall wet --radius 32 --pixels 4 --min-difference 1 --tries 3"

// For tests of regrowing. After Ann, Bo needs four tries.
pub const picky = "--fall mild,wet:2 --radius 48 --pixels 8 --seed 2 --min-difference 8"

// For tests of shortfalls. Arid air grows nothing but hexagons, so only one card gets a flake.
pub const hexagons = "--fall arid --radius 8 --pixels 8"

// For tests that look at the pictures. These are branched stars that differ by the default amount.
pub const realistic = "--fall dry,wet:3 --seed 7 --radius 100 --pixels 60"

pub const record_file = "cards/.snowflake-record"

// The machine starts with a file named "list".
pub fn with_tool(scene: fn()) {
  scenarios.run(main.main, autostart: false, files: [("list", "Ann\nBo Li\n")], scene)
}

pub fn continue_with(list: Str, options: Str = "") -> CommandResult {
  run_command("--out cards --continue {options}", input: list)
}

// No run that a test pauses gets as far as this file operation. So a test that pauses it before
// each one up to here has tried them all.
pub const operation_limit = 80

// Continues "cards", and calls `meanwhile` just before the run's file operation of this number.
// Returns both results, of which the second is none if the run ended sooner.
pub fn continue_with_pause(
  list: Str,
  options: Str,
  operation: Int,
  meanwhile: concurrent fn() -> Files,
) -> (CommandResult, Files?) {
  (result, seen) =
    sim.pause_at_file_operation(operation, 1m, () => continue_with(list, options), _ => meanwhile())
  if operation == operation_limit { expect seen is none }
  (result, seen)
}

// The result of a run that went well.
pub fn printed(lines: [Str]) -> CommandResult { CommandResult { stdout: "{lines.join("\n")}\n" } }

pub fn refusal(message: Str) -> CommandResult {
  CommandResult { exit_code: 2, stderr: "snowflake: {message}\n" }
}

pub const no_picture_for_ann =
  "no picture for card 1, Ann: 001-ann.ppm is empty, or a link that leads "
    + "to no picture; removing it allows a redraw\n"

// Expects that continuing "cards" is refused, and changes nothing.
pub fn expect_refusal(list: Str, options: Str, message: Str) {
  before = files_in("cards")
  expect continue_with(list, options) == refusal(message)
  expect files_in("cards") == before
}

// The contents of a folder's files, by their names.
pub type Files = Map<Text, List<u8>>

pub fn files_in(folder: Str) -> Files {
  main_host().edit_disk((edit disk) => {
    var found: Files = Map()
    for path, contents in disk.files {
      if path.strip_prefix("{folder}/") is some(name) { found[name] = contents }
    }

    found
  })
}

pub fn portraits_in(folder: Str) -> Files {
  files_in(folder).filter((name, _) => name.ends_with(".ppm"))
}

pub fn has_folder(path: Str) -> Bool { main_host().edit_disk((edit disk) => disk.is_folder(path)) }

pub fn link(target: Path, at: Path) {
  main_host().run_function(() => file_details.make_symlink(target, at))
}
