// A first run: its list, its options and its folder.
import tasks
import server/scenarios { read_file, read_file_bytes, remove_file, run_command, write_file }
import ./helpers { lenient, printed, refusal, with_tool }

test "each name gets a portrait, and the same one again from the same seed" with scenarios {
  with_tool(() => {
    saved = printed(["001-ann.ppm", "002-bo-li.ppm"])
    expect run_command("list -o first {lenient}") == saved
    expect run_command("-o again {lenient}", input: "Ann\nBo Li") == saved
    expect run_command("list -o other {lenient} --seed 2") == saved

    ann = read_file_bytes("first/001-ann.ppm") else panic("Ann has no portrait")
    expect ann.starts_with("P6\n8 8\n255\n")
    expect read_file_bytes("again/001-ann.ppm") == ann
    expect read_file_bytes("other/001-ann.ppm") is some(other) and other != ann
    expect read_file_bytes("first/002-bo-li.ppm") is some(bo) and bo != ann
  })
}

test "a list whose lines end in a carriage return gives each name a portrait" with scenarios {
  with_tool(() => {
    expect run_command("-o cards {lenient}", input: "Ann\rBo Li\r")
      == printed(["001-ann.ppm", "002-bo-li.ppm"])
  })
}

test "a line that only looks blank gets no card" with scenarios {
  with_tool(() => {
    expect run_command("-o cards {lenient}", input: "Ann\n\u{200b}\nBo Li\n")
      == printed(["001-ann.ppm", "002-bo-li.ppm"])
    expect run_command("-o nobody {lenient}", input: "\u{200b}") == refusal("the list has no names")
  })
}

test "bad input is refused" with scenarios {
  with_tool(() => {
    expect run_command("x -o cards") == refusal("\"x\": no such file or folder")
    expect run_command("-o cards", input: " \n") == refusal("the list has no names")
    expect run_command("-o cards", input: [0xff]) == refusal("the list isn't UTF-8 text")
    expect run_command("list -o cards --fall dry,soggy") == refusal(
      "\"soggy\" isn't a stage: write arid, dry, mild, damp, wet or a humidity from 0 to 100, and then a length if you like, as in damp:3"
    )
    bad_stage = run_command("-o cards --fall dry,soggy:2", input: "Ann\n")
    expect bad_stage.exit_code == 2
      and bad_stage.stdout == ""
      and bad_stage.stderr.contains("soggy")
    for option in ["radius=0", "radius=1001", "pixels=0", "tries=0", "min-difference=0"] {
      expect run_command("list -o cards --{option}").exit_code == 2
    }
  })
}

test "a folder that has files in it is left alone" with scenarios {
  with_tool(() => {
    write_file("cards/001-ann.ppm", "mine")
    expect run_command("list -o cards {lenient}") == refusal("\"cards\": the folder isn't empty")
    expect read_file("cards/001-ann.ppm") == "mine"
  })
}

test "a leftover doesn't make a folder full, but a record does" with scenarios {
  with_tool(() => {
    write_file("cards/.001-ann.ppm.415d31314e110773.saving~", "P6")
    write_file("cards/.saving~", "")
    write_file("cards/.snowflake-draft-1~", "P6")
    expect run_command("-o cards {lenient}", input: "Ann") == printed(["001-ann.ppm"])
    remove_file("cards/001-ann.ppm")
    expect run_command("list -o cards {lenient}") == refusal("\"cards\": the folder isn't empty")
  })
}

test "of two runs into one folder, only one saves anything" with scenarios {
  with_tool(() => {
    results = tasks.map(["Ann", "Bo"], name => run_command("-o cards {lenient}", input: name))
    expect results.count(result => result.exit_code == 0) == 1
  })
}
