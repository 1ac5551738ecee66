// Folders that earlier builds of the program have left.
import server/scenarios { main_host, run_command, write_file }
import ./helpers { cheapest, continue_with, files_in, printed, record_file, with_tool }

// The last build without --colors saved this for Ann, with the options in `cheapest`.
const record_before_colors: [u8] = embed "../../test/before-colors.record"

// Earlier builds numbered a draft by its flake, and this is for a folder's first.
const earlier_draft = "cards/.snowflake-draft-1~"

test "a folder from before --colors counts as mixed" with scenarios {
  with_tool(() => {
    write_file(record_file, record_before_colors)
    expect continue_with("Ann", "--colors aurora") == printed(["001-ann.ppm, redrawn"])
    expect continue_with("Bo\nCy").exit_code == 0
    _ = run_command("-o whole {cheapest} --colors mixed", input: "Ann\nBo\nCy")
    expect files_in("cards") == files_in("whole")
  })
}

test "keeping the cards of a folder from before --colors writes nothing" with scenarios {
  with_tool(() => {
    write_file(record_file, record_before_colors)
    write_file("cards/001-ann.ppm", "retouched")
    before = files_in("cards")
    main_host().edit_disk((edit disk) => { disk.free_bytes = 0 })
    expect continue_with("Ann") == printed(["001-ann.ppm, kept"])
    expect files_in("cards") == before
  })
}

test "beside an earlier build's draft, a flake counts if its portrait is there" with scenarios {
  (has_portrait, line) = each((true, "001-ann.ppm, kept"), (false, "001-ann.ppm"))
  with_tool(() => {
    write_file(record_file, record_before_colors)
    write_file(earlier_draft, "P6")
    if has_portrait { write_file("cards/001-ann.ppm", "retouched") }
    expect continue_with("Ann") == printed([line])
  })
}

test "an earlier build's leftover draft doesn't undo a flake that this build gave" with scenarios {
  with_tool(() => {
    _ = continue_with("Ann", cheapest)
    write_file(earlier_draft, files_in("cards")["001-ann.ppm"])
    expect continue_with("Ann") == printed(["001-ann.ppm, kept"])
  })
}
