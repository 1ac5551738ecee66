// Flakes that are regrown, and cards that go without.
import server/scenarios { CommandResult, read_file_bytes, run_command, write_file }
import ./helpers { continue_with, hexagons, no_picture_for_ann, picky, printed, with_tool }

test "a flake that's too like an earlier one is regrown, up to --tries times" with scenarios {
  with_tool(() => {
    served = printed(["001-ann.ppm", "002-bo.ppm, on try 4"])
    expect run_command("-o four {picky} --tries 4", input: "Ann\nBo") == served
    expect run_command("-o nine {picky} --tries 9", input: "Ann\nBo") == served

    // With one try fewer, Bo goes without, and the next card is still served.
    short = run_command("-o three {picky} --tries 3", input: "Ann\nBo\nCy")
    expect short.exit_code == 1 and short.stdout == "001-ann.ppm\n003-cy.ppm, on try 3\n"
    expect short.stderr.starts_with("no flake for card 2, Bo\nsnowflake: 1 of 3 cards")
    expect read_file_bytes("three/002-bo.ppm") is none
    expect read_file_bytes("three/003-cy.ppm") is not none

    // Alone, Bo gets the flake that was refused.
    expect run_command("-o alone {picky}", input: "Bo") == printed(["001-bo.ppm"])
    regrown = read_file_bytes("four/002-bo.ppm") else panic("Bo has no portrait")
    expect read_file_bytes("nine/002-bo.ppm") == regrown
    expect read_file_bytes("alone/001-bo.ppm") is some(refused) and refused != regrown
  })
}

test "a shortfall names everyone who got no flake" with scenarios {
  with_tool(() => {
    expect run_command("-o cards {hexagons} --tries 2", input: "Ann\nBo\nCy") == CommandResult {
      exit_code: 1,
      stdout: "001-ann.ppm\n",
      stderr: "no flake for card 2, Bo\nno flake for card 3, Cy\n"
        + "snowflake: 2 of 3 cards got no flake that differs enough; "
        + "raise --tries, lower --min-difference or add stages to --fall\n",
    }

    expect read_file_bytes("cards/002-bo.ppm") is none
  })
}

test "a name can't hide the report of a shortfall" with scenarios {
  with_tool(() => {
    // This code tells a terminal to conceal all that follows.
    list = "Ann\n\u{1b}[8mBo\nCy"
    result = run_command("-o cards {hexagons} --tries 1", input: list)
    expect result.stderr.starts_with("no flake for card 2, \\x1b[8mBo\nno flake for card 3, Cy\n")
  })
}

test "more tries are only advised for the cards that got no flake" with scenarios {
  with_tool(() => {
    _ = continue_with("Ann", "{hexagons} --tries 1")
    write_file("cards/001-ann.ppm", "")
    expect continue_with("Ann\nBo\nCy") == CommandResult {
      exit_code: 1,
      stderr: "{no_picture_for_ann}no flake for card 2, Bo\nno flake for card 3, Cy\n"
        + "snowflake: 1 of 3 cards had no picture, and 2 of 3 cards got no flake that differs enough; "
        + "for those with no flake, raise --tries, lower --min-difference or add stages to --fall\n",
    }
  })
}
