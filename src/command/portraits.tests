// What may be in a portrait's place: the portrait, nothing, an empty file, a link or my own file.
import system
import server/scenarios { CommandResult, read_file, remove_file, run_command, write_file }
import ./helpers {
  cheapest, continue_with, files_in, lenient, no_picture_for_ann, link, printed, with_tool,
}

// What a portrait's name, or a link there, may lead to.
table Target   | path: Str                 | is_picture: Bool {
  picture      | "/here/cards/mine"        | true
  far_picture  | "/here/other/mine"        | true
  empty        | "/here/cards/empty"       | false
  far_empty    | "/here/other/empty"       | false
  missing      | "/here/cards/missing"     | false
  far_missing  | "/here/gone/missing"      | false
  below_a_file | "/here/cards/mine/x"      | false
  folder       | "/here/other"             | false
  device       | "/dev/null"               | false
  itself       | "/here/cards/001-ann.ppm" | false
}

test "a retouched portrait is kept, and a removed one is redrawn as it was grown" with scenarios {
  with_tool(() => {
    other = "--fall wet --seed 5 --radius 30"
    _ = continue_with("Ann", lenient)
    _ = continue_with("Bo", other)
    write_file("cards/001-ann.ppm", "retouched")
    before = files_in("cards")
    lines = printed(["001-ann.ppm, kept", "002-bo.ppm, redrawn"])

    remove_file("cards/002-bo.ppm")
    expect continue_with("Ann\nBo", "--fall arid --seed 9 --radius 5 --min-difference 100") == lines
    expect files_in("cards") == before

    remove_file("cards/002-bo.ppm")
    expect continue_with("Ann\nBo", "--pixels 20") == lines
    _ = run_command("-o large {other} --pixels 20", input: "Bo")
    expect files_in("cards")["002-bo.ppm"] == files_in("large")["001-bo.ppm"]
  })
}

test "an empty portrait is reported and left alone, and removing it allows a redraw"
    with scenarios {
  with_tool(() => {
    _ = continue_with("Ann\nBo", lenient)
    write_file("cards/001-ann.ppm", "")
    expect continue_with("Ann\nBo\nEve") == CommandResult {
      exit_code: 1,
      stdout: "002-bo.ppm, kept\n003-eve.ppm\n",
      stderr: "{no_picture_for_ann}snowflake: 1 of 3 cards had no picture\n",
    }

    expect read_file("cards/001-ann.ppm") == ""
    remove_file("cards/001-ann.ppm")
    expect continue_with("Ann") == printed(["001-ann.ppm, redrawn"])
  })
}

test "a card is only kept if its portrait's name leads to a file with something in it"
    with scenarios {
  target = each(Target.all)
  is_indirect = each(false, true)
  with_tool(() => {
    _ = continue_with("Ann\nBo", cheapest)
    for place in ["cards", "other"] {
      write_file("{place}/mine", "x")
      write_file("{place}/empty", "")
    }

    remove_file("cards/001-ann.ppm")
    link(system.any_path(target.path), if is_indirect { "cards/step" } else { "cards/001-ann.ppm" })
    if is_indirect { link("step", "cards/001-ann.ppm") }

    before = files_in("cards")
    expect continue_with("Ann\nBo")
      == if target.is_picture {
        printed(["001-ann.ppm, kept", "002-bo.ppm, kept"])
      } else {
        CommandResult {
          exit_code: 1,
          stdout: "002-bo.ppm, kept\n",
          stderr: "{no_picture_for_ann}snowflake: 1 of 2 cards had no picture\n",
        }
      }

    expect files_in("cards") == before
    expect continue_with("Bo") == printed(["002-bo.ppm, kept"])
    expect continue_with("Ann", "--redo 1") == printed(["001-ann.2.ppm, on try 2"])
    expect continue_with("Ann") == printed(["001-ann.2.ppm, kept"])
  })
}

test "a folder in a portrait's place isn't taken for it" with scenarios {
  with_tool(() => {
    _ = continue_with("Ann", lenient)
    remove_file("cards/001-ann.ppm")
    write_file("cards/001-ann.ppm/notes", "mine")
    result = continue_with("Ann")
    expect result.exit_code == 3 and result.stdout == ""
  })
}

test "a file of mine with a new portrait's name stops each run until it's moved" with scenarios {
  with_tool(() => {
    _ = continue_with("Ann", lenient)
    write_file("cards/002-bo-li.ppm", "mine")
    for _ in 0..2 {
      result = continue_with("Ann\nBo Li\nCy")
      expect result.exit_code == 3 and result.stdout == "001-ann.ppm, kept\n"
      expect result.stderr.contains("002-bo-li.ppm") and read_file("cards/002-bo-li.ppm") == "mine"
    }

    remove_file("cards/002-bo-li.ppm")
    expect continue_with("Bo Li") == printed(["002-bo-li.ppm"])
  })
}
