// Giving one card another flake.
import server/scenarios { read_file, remove_file, run_command, write_file }
import ./helpers {
  cheapest, continue_with, expect_refusal, files_in, has_folder, hexagons, lenient, printed,
  with_tool,
}

test "a redo adds a file, and only the latest is kept or redrawn" with scenarios {
  with_tool(() => {
    _ = continue_with("Ann", lenient)
    first = files_in("cards")["001-ann.ppm"]
    expect continue_with("Ann", "--redo 1") == printed(["001-ann.2.ppm, on try 2"])
    remove_file("cards/001-ann.2.ppm")
    expect continue_with("Ann", "--redo 1") == printed(["001-ann.3.ppm, on try 3"])
    expect continue_with("Ann") == printed(["001-ann.3.ppm, kept"])

    before = files_in("cards")
    remove_file("cards/001-ann.3.ppm")
    expect continue_with("Ann") == printed(["001-ann.3.ppm, redrawn"])
    expect files_in("cards") == before and before["001-ann.ppm"] == first
    expect not before.has("001-ann.2.ppm")
  })
}

test "a redo needs --continue and a card that has a flake" with scenarios {
  with_tool(() => {
    alone = run_command("list -o cards --redo 1")
    expect alone.exit_code == 2 and alone.stderr.contains("--redo needs --continue")
    expect_refusal("Ann", "--redo 1", "\"cards/\": no such file or folder")
    expect not has_folder("cards")

    expect continue_with("Ann\nBo", "{hexagons} --tries 1").exit_code == 1
    for number in [2, 3] {
      expect_refusal(
        "Ann\nBo\nCy",
        "--redo {number}",
        "can't redo card {number}: it has no flake yet",
      )
    }

    expect_refusal("Ann", "--redo 0", "can't redo card 0: it isn't on this list")
  })
}

test "a redo that a file of mine blocks hasn't happened" with scenarios {
  with_tool(() => {
    _ = continue_with("Ann", lenient)
    write_file("cards/001-ann.2.ppm", "mine")
    for _ in 0..2 { expect continue_with("Ann", "--redo 1").exit_code == 3 }
    expect continue_with("Ann") == printed(["001-ann.ppm, kept"])
    expect read_file("cards/001-ann.2.ppm") == "mine"
    remove_file("cards/001-ann.2.ppm")
    expect continue_with("Ann", "--redo 1") == printed(["001-ann.2.ppm, on try 2"])
  })
}

test "a second --redo is refused" with scenarios {
  with_tool(() => {
    _ = continue_with("Ann\nBo", cheapest)
    expect_refusal(
      "Ann\nBo\n",
      "--redo 1 --redo 2",
      "a run redoes one card, so give --redo only once",
    )
  })
}

test "a list that's named --redo isn't a redo" with scenarios {
  with_tool(() => {
    _ = continue_with("Ann", cheapest)
    write_file("--redo", "Ann")
    expect continue_with("", "--redo 1 -- --redo") == printed(["001-ann.2.ppm, on try 2"])
  })
}

test "however redos are asked for, one is done or several are refused" with scenarios {
  numbers: List<Int> = each([1], [2], [1, 1], [1, 2], [2, 1], [9, 1], [1, 2, 1])
  between = each(" ", " --tries 9 ")
  joiner = each(" ", "=")
  with_tool(() => {
    _ = continue_with("Ann\nBo", "{cheapest} --tries 9")
    before = files_in("cards")
    options = numbers.map(number => "--redo{joiner}{number}").join(between)
    result = continue_with("Ann\nBo", options)
    if numbers is [number] {
      expect result.exit_code == 0 and result.stdout.lines()[number - 1].contains(".2.ppm")
    } else {
      expect result.exit_code == 2 and result.stdout == "" and files_in("cards") == before
    }
  })
}
