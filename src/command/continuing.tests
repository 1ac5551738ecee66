// Continuing a folder, as its list changes.
import server/scenarios { check_concurrent, read_file_bytes, remove_file, run_command, write_file }
import ./helpers {
  cheapest, continue_with, expect_refusal, files_in, lenient, picky, printed, record_file,
  with_tool,
}

test "a list can gain, lose and reorder names" with scenarios {
  set_time_limit(120s)
  with_tool(() => {
    first = "--out cards --fall dry,wet:3 --seed 27 --radius 120 --pixels 60"
    expect run_command(first, input: "Ann\nBo Li\nAnn\n")
      == printed(["001-ann.ppm", "002-bo-li.ppm", "003-ann.ppm"])
    expect continue_with("Cy\nAnn\nDee\nAnn\n")
      == printed(["004-cy.ppm, on try 2", "001-ann.ppm, kept", "005-dee.ppm", "003-ann.ppm, kept"])
    expect_refusal("Cy\nAnn\nDee\nAnn\n", "--redo 2", "can't redo card 2: it isn't on this list")
    expect continue_with("Ann\nBo Li\nEve\n", "--redo 2")
      == printed(["001-ann.ppm, kept", "002-bo-li.2.ppm, on try 2", "006-eve.ppm"])
  })
}

test "someone who was missed keeps their number, and can be served later" with scenarios {
  set_time_limit(120s)
  with_tool(() => {
    first = continue_with("Ann\nBo\nCy\n", "--fall arid --radius 100 --pixels 60 --tries 4")
    expect first.exit_code == 1 and first.stdout == "001-ann.ppm\n" and first.stderr.contains("Cy")
    expect continue_with("Cy\nAnn\nDee\nBo\n", "--fall dry,wet:3 --radius 150 --tries 20")
      == printed(["003-cy.ppm", "001-ann.ppm, kept", "004-dee.ppm", "002-bo.ppm, on try 2"])

    // The fall is arid again, so there's no other flake for Ann.
    before = files_in("cards")
    redo = continue_with("Ann\nBo\n", "--redo 1")
    expect redo.exit_code == 1 and redo.stdout == "002-bo.ppm, kept\n"
    expect redo.stderr.starts_with("no flake for card 1, Ann\n") and files_in("cards") == before
  })
}

test "a flake still counts once its owner has left the list and its portrait is gone"
    with scenarios {
  with_tool(() => {
    expect continue_with("Ann", "{picky} --tries 3") == printed(["001-ann.ppm"])
    remove_file("cards/001-ann.ppm")
    short = continue_with("Bo")
    expect short.exit_code == 1 and short.stdout == ""
    expect short.stderr.starts_with("no flake for card 2, Bo\nsnowflake: 1 of 1 cards")
    expect continue_with("Bo", "--tries 4") == printed(["002-bo.ppm, on try 4"])
    expect continue_with("Bo\nAnn") == printed(["002-bo.ppm, kept", "001-ann.ppm, redrawn"])

    _ = run_command("-o once {picky} --tries 4", input: "Ann\nBo")
    for name in ["001-ann.ppm", "002-bo.ppm"] {
      expect files_in("cards")[name] == files_in("once")[name]
    }
  })
}

test "a folder with files but no record can't be continued" with scenarios {
  name = each("001-ann.ppm", ".hidden", "notes.saving~")
  with_tool(() => {
    write_file("cards/{name}", "P6\n1 1\n255\nabc")
    expect_refusal("Ann\nBo\n", "", "\"cards\": the folder has files but no record")
  })
}

test "a folder with a damaged record can't be continued" with scenarios {
  with_tool(() => {
    _ = continue_with("Ann", lenient)
    saved = read_file_bytes(record_file) else panic("there's no record")
    for size in [0, 4, saved.size - 1] {
      write_file(record_file, saved[..size])
      expect_refusal("Ann\nBo", "", "\"cards\": the folder's record is damaged")
    }
  })
}

test "two runs that continue one folder take turns, or one is refused" with scenarios {
  with_tool(() => {
    _ = continue_with("Ann", cheapest)
    check_concurrent(
      "-o cards --continue",
      "-o cards --continue",
      busy: ["another run is using it"],
      first_input: "Bo",
      second_input: "Cy",
    )
  })
}
