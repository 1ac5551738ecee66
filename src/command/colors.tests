// Choosing the color filter.
import server/scenarios { CommandResult, remove_file, run_command }
import ./helpers {
  continue_with, files_in, has_folder, lenient, portraits_in, printed, realistic, refusal,
  with_tool,
}

const shades = [
  ("midnight", [0x07, 0x0f, 0x2e]),
  ("glacier", [0x05, 0x22, 0x38]),
  ("twilight", [0x14, 0x0c, 0x38]),
  ("aurora", [0x0b, 0x12, 0x38]),
  ("cranberry", [0x22, 0x0a, 0x2c]),
  ("sapphire", [0x0b, 0x0f, 0x45]),
]

// Names the filter of a 60-pixel portrait, whose darkest corner has all but faded to its shade.
fn filter_of(picture: [u8]) -> Text {
  bottom_row = picture.last_items(3 * 60)
  (left, right) = (bottom_row.first_items(3), bottom_row.last_items(3))
  corner = if left[2] < right[2] { left } else { right }
  nearest = shades.min_by(((_, shade)) => [0, 1, 2].sum(at => (Int(corner[at]) - shade[at]).abs()))
    else panic("there are six shades")
  nearest.0
}

// The portraits' filters, in order of their files' names.
fn filters_in(name: Str) -> List<Text> {
  portraits = portraits_in(name)
  portraits.keys().sorted().map(file => filter_of(portraits[file]))
}

test "the first run's colors are the default, and later ones are for one run" with scenarios {
  set_time_limit(120s)
  with_tool(() => {
    expect run_command("--out cards {realistic} --colors cranberry", input: "Ann\nBo Li\nCy\nDee\n")
      == printed(["001-ann.ppm", "002-bo-li.ppm", "003-cy.ppm, on try 2", "004-dee.ppm"])
    expect continue_with("Eve\n", "--colors sapphire") == printed(["005-eve.ppm"])
    expect continue_with("Ann\nBo Li\nCy\nDee\nFay\n") == printed([
      "001-ann.ppm, kept",
      "002-bo-li.ppm, kept",
      "003-cy.ppm, kept",
      "004-dee.ppm, kept",
      "006-fay.ppm",
    ])
    expect filters_in("cards")
      == ["cranberry", "cranberry", "cranberry", "cranberry", "sapphire", "cranberry"]
    expect continue_with("Bo Li\n", "--redo 2 --colors glacier")
      == printed(["002-bo-li.2.ppm, on try 2"])
    expect filter_of(files_in("cards")["002-bo-li.2.ppm"]) == "glacier"
  })
}

test "mixed colors are the default" with scenarios {
  set_time_limit(120s)
  with_tool(() => {
    list = "Ann\nBo Li\nCy\nDee\n"
    expect run_command("--out cards {realistic} --colors mixed", input: list)
      == printed(["001-ann.ppm", "002-bo-li.ppm", "003-cy.ppm, on try 2", "004-dee.ppm"])
    _ = run_command("--out plain {realistic}", input: list)
    expect files_in("cards") == files_in("plain")
  })
}

test "each choice gives its own filter, and changes nothing else" with scenarios {
  set_time_limit(120s)
  with_tool(() => {
    options = "--fall mild,wet:2 --radius 48 --pixels 60 --min-difference 5 --tries 2"
    list = "Ann\nBo\n".repeat(10)
    usual = run_command("-o mixed {options}", input: list)
    mixed = portraits_in("mixed")

    // Some cards are regrown, some go without, and every filter comes up by chance.
    expect usual.exit_code == 1 and usual.stdout.contains("on try 2")
    expect Set.of(filters_in("mixed")).size == 6

    for (name, _) in shades {
      expect run_command("-o {name} {options} --colors {name}", input: list) == usual
      expect filters_in(name) == List<Text>.filled(mixed.size, name)
      for file, picture in portraits_in(name) {
        expect (picture == mixed[file]) == (filter_of(mixed[file]) == name)
      }
    }
  })
}

test "colors don't make two hexagons differ" with scenarios {
  with_tool(() => {
    arid = "--out cards --fall arid --radius 40 --pixels 60 --tries 3"
    first = run_command("{arid} --colors aurora", input: "Ann\nBo Li\n")
    expect first.exit_code == 1 and first.stdout == "001-ann.ppm\n"
    expect first.stderr.starts_with("no flake for card 2, Bo Li\n")
    expect continue_with("Ann\nBo Li\n", "--colors cranberry")
      == CommandResult { ..first, stdout: "001-ann.ppm, kept\n" }
  })
}

test "a card is kept or redrawn in its own colors, whatever this run's are" with scenarios {
  options = each("", "--colors mixed", "--colors aurora")
  with_tool(() => {
    _ = continue_with("Ann", "{lenient} --colors cranberry")
    _ = continue_with("Bo", "--colors mixed")
    _ = continue_with("Cy", "--colors sapphire")
    _ = continue_with("Cy", "--redo 3 --colors glacier")
    before = files_in("cards")
    files = ["001-ann.ppm", "002-bo.ppm", "003-cy.2.ppm"]
    expect continue_with("Ann\nBo\nCy", options)
      == printed(["001-ann.ppm, kept", "002-bo.ppm, kept", "003-cy.2.ppm, kept"])
    expect files_in("cards") == before

    for file in files { remove_file("cards/{file}") }
    expect continue_with("Ann\nBo\nCy", options)
      == printed(["001-ann.ppm, redrawn", "002-bo.ppm, redrawn", "003-cy.2.ppm, redrawn"])
    expect files_in("cards") == before
  })
}

test "other colors are refused, and the refusal and the help list the choices" with scenarios {
  with_tool(() => {
    choices = "midnight, glacier, twilight, aurora, cranberry, sapphire, mixed"
    for option in [
      "--colors Cranberry",
      "--colors midnight,glacier",
      "--colors cran",
      "--colors=",
    ] {
      expect run_command("--out cards {option}", input: "Ann\n")
        == refusal("--colors has to be one of {choices} (see --help)")
    }

    expect not has_folder("cards")
    expect run_command("--help").stdout.contains(choices)
  })
}
