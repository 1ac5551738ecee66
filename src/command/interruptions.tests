// Runs that are stopped by a kill, a power cut or a failing disk.
import server/scenarios {
  main_host, read_file, read_file_bytes, remove_file, run_command, write_file,
}
import ../record
import ./helpers {
  cheapest, continue_with, files_in, lenient, portraits_in, printed, record_file, with_tool,
}

// Leaves what a kill just before Ann's portrait appears does, and returns her draft's contents.
fn kill_before_rename() -> List<u8> {
  _ = continue_with("Ann", cheapest)
  files = files_in("cards")
  var saved = record.decode(files[".snowflake-record"]) else panic("the record is sound")
  gift = copy saved.gifts[0]
  saved.end_delivery(was_given: false)
  saved.begin_delivery(gift, draft: 1)
  write_file(record_file, saved.encode())
  write_file("cards/.snowflake-draft-1~", files["001-ann.ppm"])
  remove_file("cards/001-ann.ppm")
  files["001-ann.ppm"]
}

test "a full disk stops the run" with scenarios {
  with_tool(() => {
    // There's room for the record and one portrait of 30,000 bytes.
    main_host().edit_disk((edit disk) => { disk.free_bytes = 45_000 })
    result = run_command("list -o cards {lenient} --pixels 100")
    expect result.exit_code == 3 and result.stdout == "001-ann.ppm\n"
    expect result.stderr.starts_with("snowflake: stopped before the work was done")
    expect read_file_bytes("cards/002-bo-li.ppm") is none
  })
}

test "wherever a first run is stopped, continuing ends with the same cards" with scenarios {
  renames_in_one_step = each(true, false)
  with_tool(() => {
    main_host().edit_disk((edit disk) => { disk.supports_new_renames = renames_in_one_step })
    list = "Ann\nBo\nCy"
    _ = run_command("-o whole {cheapest}", input: list)
    _ = simulate(() => run_command("-o cards {cheapest}", input: list))
    expect continue_with(list, cheapest).exit_code == 0
    expect portraits_in("cards") == portraits_in("whole") and portraits_in("whole").size == 3
    expect read_file_bytes(record_file) == read_file_bytes("whole/.snowflake-record")
  })
}

test "wherever a later run is stopped, repeating it ends with the same cards" with scenarios {
  with_tool(() => {
    expect run_command("-o whole {cheapest}", input: "Ann\nBo").exit_code == 0
    _ = continue_with("Ann", cheapest)
    remove_file("cards/001-ann.ppm")
    _ = simulate(() => continue_with("Bo\nAnn"))
    expect continue_with("Bo\nAnn").exit_code == 0
    expect portraits_in("cards") == portraits_in("whole")
  })
}

test "wherever a redo is stopped, it has happened only if its portrait is there" with scenarios {
  with_tool(() => {
    _ = continue_with("Ann", cheapest)
    before = files_in("cards")
    redo = simulate(() => continue_with("Ann", "--redo 1"))
    if files_in("cards").has("001-ann.2.ppm") {
      expect continue_with("Ann") == printed(["001-ann.2.ppm, kept"])
    } else {
      expect redo.exit_code != 0 and continue_with("Ann") == printed(["001-ann.ppm, kept"])
      expect files_in("cards").filter((name, _) => not name.ends_with(".saving~")) == before
      expect continue_with("Ann", "--redo 1").stdout.starts_with("001-ann.2.ppm")
    }
  })
}

test "wherever a run is stopped, a retouched portrait is told from a file of mine" with scenarios {
  with_tool(() => {
    _ = continue_with("Ann", cheapest)
    _ = simulate(() => continue_with("Bo"))
    was_given = files_in("cards").has("002-bo.ppm")
    write_file("cards/002-bo.ppm", "mine")
    for _ in 0..2 {
      result = continue_with("Bo")
      expect if was_given { result == printed(["002-bo.ppm, kept"]) } else { result.exit_code == 3 }
    }

    expect read_file("cards/002-bo.ppm") == "mine"
  })
}

test "wherever the run after a kill is stopped, a draft isn't counted as given" with scenarios {
  with_tool(() => {
    _ = kill_before_rename()
    write_file("cards/001-ann.ppm", "mine")
    _ = simulate(() => continue_with("Ann"))
    expect continue_with("Ann").exit_code == 3
    remove_file("cards/001-ann.ppm")
    expect continue_with("Ann") == printed(["001-ann.ppm"])
  })
}

test "a copy that has both names of a half-renamed draft knows its flake" with scenarios {
  with_tool(() => {
    write_file("cards/001-ann.ppm", kill_before_rename())
    expect continue_with("Ann") == printed(["001-ann.ppm, kept"])
  })
}
