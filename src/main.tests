// These tests run the real main on a simulated machine.
import random { Rng }
import sim
import server/scenarios {
  CommandResult, main_host, read_file, read_file_bytes, remove_file, run_command, write_file,
}
import ./command/helpers {
  Files, cheapest, continue_with, files_in, has_folder, hexagons, lenient, link, picky,
  portraits_in, printed, realistic, record_file, refusal, with_tool,
}

test "a shortfall names everyone who got no flake" with scenarios {
  with_tool(() => {
    expect run_command("-o cards {hexagons} --tries 2", input: "Ann\nBo\nCy") == CommandResult {
      exit_code: 1,
      stdout: "001-ann.ppm\n",
      stderr: "no flake for card 2, Bo\nno flake for card 3, Cy\n"
        + "snowflake: 2 of 3 cards got no flake that differs enough; "
        + "raise --tries, lower --min-difference or add stages to --fall\n",
    }

    expect read_file_bytes("cards/002-bo.ppm") is none
  })
}

test "a name can't hide the report of a shortfall" with scenarios {
  with_tool(() => {
    // This code tells a terminal to conceal all that follows.
    list = "Ann\n\u{1b}[8mBo\nCy"
    result = run_command("-o cards {hexagons} --tries 1", input: list)
    expect result.stderr.starts_with("no flake for card 2, \\x1b[8mBo\nno flake for card 3, Cy\n")
  })
}

test "a flake that's too like an earlier one is regrown, up to --tries times" with scenarios {
  with_tool(() => {
    served = printed(["001-ann.ppm", "002-bo.ppm, on try 4"])
    expect run_command("-o four {picky} --tries 4", input: "Ann\nBo") == served
    expect run_command("-o nine {picky} --tries 9", input: "Ann\nBo") == served

    // With one try fewer, Bo goes without, and the next card is still served.
    short = run_command("-o three {picky} --tries 3", input: "Ann\nBo\nCy")
    expect short.exit_code == 1 and short.stdout == "001-ann.ppm\n003-cy.ppm, on try 3\n"
    expect short.stderr.starts_with("no flake for card 2, Bo\nsnowflake: 1 of 3 cards")
    expect read_file_bytes("three/002-bo.ppm") is none
    expect read_file_bytes("three/003-cy.ppm") is not none

    // Alone, Bo gets the flake that was refused.
    expect run_command("-o alone {picky}", input: "Bo") == printed(["001-bo.ppm"])
    regrown = read_file_bytes("four/002-bo.ppm") else panic("Bo has no portrait")
    expect read_file_bytes("nine/002-bo.ppm") == regrown
    expect read_file_bytes("alone/001-bo.ppm") is some(refused) and refused != regrown
  })
}

test "a full disk stops the run" with scenarios {
  with_tool(() => {
    // There's room for the record and one portrait of 30,000 bytes.
    main_host().edit_disk((edit disk) => { disk.free_bytes = 45_000 })
    result = run_command("list -o cards {lenient} --pixels 100")
    expect result.exit_code == 3 and result.stdout == "001-ann.ppm\n"
    expect result.stderr.starts_with("snowflake: stopped before the work was done")
    expect read_file_bytes("cards/002-bo-li.ppm") is none
  })
}

test "a regrown or stunted flake is pointed out" {
  expect remarks(1, 240, :full_grown) == ""
  expect remarks(3, 239, :at_border)
    == ", on try 3, stopped at radius 239 to stay clear of the border"
  expect remarks(1, 9, :stalled) == ", stopped growing at radius 9"
}

test "a retouched portrait is kept, and a removed one is redrawn as it was grown" with scenarios {
  with_tool(() => {
    other = "--fall wet --seed 5 --radius 30"
    _ = continue_with("Ann", lenient)
    _ = continue_with("Bo", other)
    write_file("cards/001-ann.ppm", "retouched")
    before = files_in("cards")
    lines = printed(["001-ann.ppm, kept", "002-bo.ppm, redrawn"])

    remove_file("cards/002-bo.ppm")
    expect continue_with("Ann\nBo", "--fall arid --seed 9 --radius 5 --min-difference 100") == lines
    expect files_in("cards") == before

    remove_file("cards/002-bo.ppm")
    expect continue_with("Ann\nBo", "--pixels 20") == lines
    _ = run_command("-o large {other} --pixels 20", input: "Bo")
    expect files_in("cards")["002-bo.ppm"] == files_in("large")["001-bo.ppm"]
  })
}

test "a folder in a portrait's place isn't taken for it" with scenarios {
  with_tool(() => {
    _ = continue_with("Ann", lenient)
    remove_file("cards/001-ann.ppm")
    write_file("cards/001-ann.ppm/notes", "mine")
    result = continue_with("Ann")
    expect result.exit_code == 3 and result.stdout == ""
  })
}

test "a file of mine with a new portrait's name stops each run until it's moved" with scenarios {
  with_tool(() => {
    _ = continue_with("Ann", lenient)
    write_file("cards/002-bo-li.ppm", "mine")
    for _ in 0..2 {
      result = continue_with("Ann\nBo Li\nCy")
      expect result.exit_code == 3 and result.stdout == "001-ann.ppm, kept\n"
      expect result.stderr.contains("002-bo-li.ppm") and read_file("cards/002-bo-li.ppm") == "mine"
    }

    remove_file("cards/002-bo-li.ppm")
    expect continue_with("Bo Li") == printed(["002-bo-li.ppm"])
  })
}

test "wherever a first run is stopped, continuing ends with the same cards" with scenarios {
  renames_in_one_step = each(true, false)
  with_tool(() => {
    main_host().edit_disk((edit disk) => { disk.supports_new_renames = renames_in_one_step })
    list = "Ann\nBo\nCy"
    _ = run_command("-o whole {cheapest}", input: list)
    _ = simulate(() => run_command("-o cards {cheapest}", input: list))
    expect continue_with(list, cheapest).exit_code == 0
    expect portraits_in("cards") == portraits_in("whole") and portraits_in("whole").size == 3
    expect read_file_bytes(record_file) == read_file_bytes("whole/.snowflake-record")
  })
}

test "wherever a later run is stopped, repeating it ends with the same cards" with scenarios {
  with_tool(() => {
    expect run_command("-o whole {cheapest}", input: "Ann\nBo").exit_code == 0
    _ = continue_with("Ann", cheapest)
    remove_file("cards/001-ann.ppm")
    _ = simulate(() => continue_with("Bo\nAnn"))
    expect continue_with("Bo\nAnn").exit_code == 0
    expect portraits_in("cards") == portraits_in("whole")
  })
}

test "wherever a redo is stopped, it has happened only if its portrait is there" with scenarios {
  with_tool(() => {
    _ = continue_with("Ann", cheapest)
    before = files_in("cards")
    redo = simulate(() => continue_with("Ann", "--redo 1"))
    if files_in("cards").has("001-ann.2.ppm") {
      expect continue_with("Ann") == printed(["001-ann.2.ppm, kept"])
    } else {
      expect redo.exit_code != 0 and continue_with("Ann") == printed(["001-ann.ppm, kept"])
      expect files_in("cards").filter((name, _) => not name.ends_with(".saving~")) == before
      expect continue_with("Ann", "--redo 1").stdout.starts_with("001-ann.2.ppm")
    }
  })
}

test "wherever a run is stopped, a retouched portrait is told from a file of mine" with scenarios {
  with_tool(() => {
    _ = continue_with("Ann", cheapest)
    _ = simulate(() => continue_with("Bo"))
    was_given = files_in("cards").has("002-bo.ppm")
    write_file("cards/002-bo.ppm", "mine")
    for _ in 0..2 {
      result = continue_with("Bo")
      expect if was_given { result == printed(["002-bo.ppm, kept"]) } else { result.exit_code == 3 }
    }

    expect read_file("cards/002-bo.ppm") == "mine"
  })
}

// Leaves what a kill just before Ann's portrait appears does, and returns her draft's contents.
fn kill_before_rename() -> List<u8> {
  _ = continue_with("Ann", cheapest)
  files = files_in("cards")
  var saved = record.decode(files[".snowflake-record"]) else panic("the record is sound")
  gift = copy saved.gifts[0]
  saved.withdraw_last_gift()
  saved.add(gift, draft: 1)
  write_file(record_file, saved.encode())
  write_file("cards/.snowflake-draft-1~", files["001-ann.ppm"])
  remove_file("cards/001-ann.ppm")
  files["001-ann.ppm"]
}

test "wherever the run after a kill is stopped, a draft isn't counted as given" with scenarios {
  with_tool(() => {
    _ = kill_before_rename()
    write_file("cards/001-ann.ppm", "mine")
    _ = simulate(() => continue_with("Ann"))
    expect continue_with("Ann").exit_code == 3
    remove_file("cards/001-ann.ppm")
    expect continue_with("Ann") == printed(["001-ann.ppm"])
  })
}

const shades = [
  ("midnight", [0x07, 0x0f, 0x2e]),
  ("glacier", [0x05, 0x22, 0x38]),
  ("twilight", [0x14, 0x0c, 0x38]),
  ("aurora", [0x0b, 0x12, 0x38]),
  ("cranberry", [0x22, 0x0a, 0x2c]),
  ("sapphire", [0x0b, 0x0f, 0x45]),
]

// Names the filter of a 60-pixel portrait, whose darkest corner has all but faded to its shade.
fn filter_of(picture: [u8]) -> Text {
  bottom_row = picture.last_items(3 * 60)
  (left, right) = (bottom_row.first_items(3), bottom_row.last_items(3))
  corner = if left[2] < right[2] { left } else { right }
  nearest = shades.min_by(((_, shade)) => [0, 1, 2].sum(at => (Int(corner[at]) - shade[at]).abs()))
    else panic("there are six shades")
  nearest.0
}

// The portraits' filters, in order of their files' names.
fn filters_in(name: Str) -> List<Text> {
  portraits = portraits_in(name)
  portraits.keys().sorted().map(file => filter_of(portraits[file]))
}

test "the first run's colors are the default, and later ones are for one run" with scenarios {
  set_time_limit(120s)
  with_tool(() => {
    expect run_command("--out cards {realistic} --colors cranberry", input: "Ann\nBo Li\nCy\nDee\n")
      == printed(["001-ann.ppm", "002-bo-li.ppm", "003-cy.ppm, on try 2", "004-dee.ppm"])
    expect continue_with("Eve\n", "--colors sapphire") == printed(["005-eve.ppm"])
    expect continue_with("Ann\nBo Li\nCy\nDee\nFay\n") == printed([
      "001-ann.ppm, kept",
      "002-bo-li.ppm, kept",
      "003-cy.ppm, kept",
      "004-dee.ppm, kept",
      "006-fay.ppm",
    ])
    expect filters_in("cards")
      == ["cranberry", "cranberry", "cranberry", "cranberry", "sapphire", "cranberry"]
    expect continue_with("Bo Li\n", "--redo 2 --colors glacier")
      == printed(["002-bo-li.2.ppm, on try 2"])
    expect filter_of(files_in("cards")["002-bo-li.2.ppm"]) == "glacier"
  })
}

test "mixed colors are the default" with scenarios {
  set_time_limit(120s)
  with_tool(() => {
    list = "Ann\nBo Li\nCy\nDee\n"
    expect run_command("--out cards {realistic} --colors mixed", input: list)
      == printed(["001-ann.ppm", "002-bo-li.ppm", "003-cy.ppm, on try 2", "004-dee.ppm"])
    _ = run_command("--out plain {realistic}", input: list)
    expect files_in("cards") == files_in("plain")
  })
}

test "each choice gives its own filter, and changes nothing else" with scenarios {
  set_time_limit(120s)
  with_tool(() => {
    options = "--fall mild,wet:2 --radius 48 --pixels 60 --min-difference 5 --tries 2"
    list = "Ann\nBo\n".repeat(10)
    usual = run_command("-o mixed {options}", input: list)
    mixed = portraits_in("mixed")

    // Some cards are regrown, some go without, and every filter comes up by chance.
    expect usual.exit_code == 1 and usual.stdout.contains("on try 2")
    expect Set.of(filters_in("mixed")).size == 6

    for (name, _) in shades {
      expect run_command("-o {name} {options} --colors {name}", input: list) == usual
      expect filters_in(name) == List<Text>.filled(mixed.size, name)
      for file, picture in portraits_in(name) {
        expect (picture == mixed[file]) == (filter_of(mixed[file]) == name)
      }
    }
  })
}

test "colors don't make two hexagons differ" with scenarios {
  with_tool(() => {
    arid = "--out cards --fall arid --radius 40 --pixels 60 --tries 3"
    first = run_command("{arid} --colors aurora", input: "Ann\nBo Li\n")
    expect first.exit_code == 1 and first.stdout == "001-ann.ppm\n"
    expect first.stderr.starts_with("no flake for card 2, Bo Li\n")
    expect continue_with("Ann\nBo Li\n", "--colors cranberry")
      == CommandResult { ..first, stdout: "001-ann.ppm, kept\n" }
  })
}

test "a card is kept or redrawn in its own colors, whatever this run's are" with scenarios {
  options = each("", "--colors mixed", "--colors aurora")
  with_tool(() => {
    _ = continue_with("Ann", "{lenient} --colors cranberry")
    _ = continue_with("Bo", "--colors mixed")
    _ = continue_with("Cy", "--colors sapphire")
    _ = continue_with("Cy", "--redo 3 --colors glacier")
    before = files_in("cards")
    files = ["001-ann.ppm", "002-bo.ppm", "003-cy.2.ppm"]
    expect continue_with("Ann\nBo\nCy", options)
      == printed(["001-ann.ppm, kept", "002-bo.ppm, kept", "003-cy.2.ppm, kept"])
    expect files_in("cards") == before

    for file in files { remove_file("cards/{file}") }
    expect continue_with("Ann\nBo\nCy", options)
      == printed(["001-ann.ppm, redrawn", "002-bo.ppm, redrawn", "003-cy.2.ppm, redrawn"])
    expect files_in("cards") == before
  })
}

test "other colors are refused, and the refusal and the help list the choices" with scenarios {
  with_tool(() => {
    choices = "midnight, glacier, twilight, aurora, cranberry, sapphire, mixed"
    for option in [
      "--colors Cranberry",
      "--colors midnight,glacier",
      "--colors cran",
      "--colors=",
    ] {
      expect run_command("--out cards {option}", input: "Ann\n")
        == refusal("--colors has to be one of {choices} (see --help)")
    }

    expect not has_folder("cards")
    expect run_command("--help").stdout.contains(choices)
  })
}

// The last build without --colors saved this for Ann, with the options in `cheapest`.
const record_before_colors: [u8] = embed "../test/before-colors.record"

test "a folder from before --colors counts as mixed" with scenarios {
  with_tool(() => {
    write_file(record_file, record_before_colors)
    expect continue_with("Ann", "--colors aurora") == printed(["001-ann.ppm, redrawn"])
    expect continue_with("Bo\nCy").exit_code == 0
    _ = run_command("-o whole {cheapest} --colors mixed", input: "Ann\nBo\nCy")
    expect files_in("cards") == files_in("whole")
  })
}

test "keeping the cards of a folder from before --colors writes nothing" with scenarios {
  with_tool(() => {
    write_file(record_file, record_before_colors)
    write_file("cards/001-ann.ppm", "retouched")
    before = files_in("cards")
    main_host().edit_disk((edit disk) => { disk.free_bytes = 0 })
    expect continue_with("Ann") == printed(["001-ann.ppm, kept"])
    expect files_in("cards") == before
  })
}

// The ticket's rules, written plainly. `flakes` has each card's flakes, by its number.
type Model {
  people: List<(Text, Int)> = [],
  flakes: Map<Int, List<Flake>> = Map(),
  files: Map<Text, List<u8>> = Map(),
}

fn model_file(number: Int, name: Str, edition: Int) -> Text {
  "{number.zero_pad(3)}-{model_look(name)}{if edition > 1 { ".{edition}" } else { "" }}.ppm"
}

// The model's names may end in a zero-width space.
fn model_look(name: Str) -> Str { name.trim_suffix("\u{200b}") }

// Tries are judged as if no colors had been chosen.
fn Model.earliest_try(self, order: Order, card: Card) -> Flake? {
  mixed = Order { ..order, colors: :mixed }
  for attempt in 1..=order.tries {
    flake = mixed.flake_of(card, attempt) else panic("the order has this try")
    if @flakes.all(
      (_, given) => given.all(
        other => outline.difference(other.outline, flake.outline) >= order.min_difference
      )
    ) {
      return order.flake_of(card, attempt)
    }
  }

  none
}

// Returns the exit code and the output.
fn Model.run(edit self, names: [Text], settings: Settings, redo: Int?) -> (Int, Text) {
  var people = copy @people, list = List<Card>()
  listed = List.filled_by(
    names.size,
    at => (copy names[at], names[..at].count(other => other == names[at])),
  )
  var free = @people.filter(person => not listed.has(person))
  for line in listed {
    alike = free.find_where(other => model_look(other.0) == model_look(line.0))
    person = if not @people.has(line) and alike is some(at) { free.remove(at) } else { copy line }
    people.push_unique(person)
    place = people.find(person) else panic("they were just added")
    list.push(Card { number: place + 1, name: person.0, namesakes: person.1 })
  }

  if redo is some(number)
      and not (@flakes.has(number) and list.any(card => card.number == number)) {
    return (2, "")
  }

  @people = people
  var code = 0, output = ""
  for card in list {
    had = copy @flakes.get(card.number) else []
    if redo != card.number and had.last() is some(flake) {
      file = model_file(card.number, card.name, had.size)
      if @files.get(file) is some([]) {
        code = 1
        continue
      }

      output.add(if @files.has(file) { "{file}, kept\n" } else { "{file}, redrawn\n" })
      if not @files.has(file) {
        @files[file] = portrait.ppm(flake.crystal, flake.lamp, settings.pixels)
      }
    } else if @earliest_try(settings.order, card) is some(flake) {
      file = model_file(card.number, card.name, had.size + 1)
      if @files.has(file) { return (3, output) }
      output.add(if flake.attempt > 1 { "{file}, on try {flake.attempt}\n" } else { "{file}\n" })
      @files[file] = portrait.ppm(flake.crystal, flake.lamp, settings.pixels)
      @flakes.get_or_insert(card.number, []).push(flake)
    } else {
      code = 1
    }
  }

  (code, output)
}

// Half the time, this gives the option a value from 1 to `high`, and adds it to the command.
fn maybe_option(edit rng: Rng, edit command: Text, name: Str, high: Int) -> Int? {
  if rng.chance(0.5) { return none }
  value = 1 + rng.below(high)
  command.add(" --{name} {value}")
  value
}

test "a folder agrees with a plain model, over many runs and changes of mine" with scenarios {
  set_time_limit(120s)
  history = each(0..10)
  with_tool(() => {
    var rng = random.new(history), color_rng = random.new(100 + history), model = Model {}
    var slip_rng = random.new(200 + history)
    first_colors = Colors.all[history % Colors.all.size]
    order = Order {
      fall: fall.parse("wet"),
      seed: 1,
      radius: 32,
      min_difference: 1,
      tries: 3,
      colors: first_colors,
    }

    _ = continue_with("ann", "{cheapest} --colors {first_colors.name}")
    _ = model.run(["ann"], Settings { order, pixels: 4 }, none)
    for _ in 0..15 {
      colors = if color_rng.chance(0.5) { none } else { color_rng.choice(Colors.all) }
      var options = if colors is some(chosen) { "--colors {chosen.name}" } else { "" }
      settings = Settings {
        order: Order {
          ..order,
          seed: maybe_option(edit rng, edit options, "seed", 9) else 1,
          radius: maybe_option(edit rng, edit options, "radius", 44) else 32,
          min_difference: maybe_option(edit rng, edit options, "min-difference", 6) else 1,
          tries: maybe_option(edit rng, edit options, "tries", 6) else 3,
          colors: colors else first_colors,
        },
        pixels: maybe_option(edit rng, edit options, "pixels", 6) else 4,
      }

      redo = maybe_option(edit rng, edit options, "redo", 3)
      names = List.filled_by(1 + rng.below(3), _ => {
        "{["ann", "bo", "cy"][rng.below(3)]}{if slip_rng.chance(0.3) { "\u{200b}" } else { "" }}"
      })

      result = continue_with(names.join("\n"), options)
      expect (result.exit_code, result.stdout) == model.run(names, settings, redo)
      expect portraits_in("cards") == model.files

      // I remove or write a file, which may be a portrait or have the name of one that's to come.
      place = rng.below(model.people.size)
      file = model_file(place + 1, model.people[place].0, 1 + rng.below(2))
      if rng.chance(0.7) {
        remove_file("cards/{file}")
        model.files.swap_remove(file)
      } else {
        contents = if slip_rng.chance(0.5) { "mine" } else { "" }
        write_file("cards/{file}", contents)
        model.files[file] = copy contents.bytes
      }
    }
  })
}

// The ways for "cards" to stop leading to a run's folder, and where the folder "theirs" then is.
table Upheaval | own: Str | other: Str {
  removed      | "cards"  | "theirs"
  moved        | "cards"  | "theirs"
  remade       | "cards"  | "cards"
  swapped      | "cards"  | "cards"
  relinked     | "mine"   | "theirs"
}

fn Upheaval.happen(self) {
  main_host().run_function(() => {
    match self {
      :removed | :remade => io.remove_tree("cards")
      :moved | :swapped => io.rename("cards", "mine")
      :relinked => io.remove("cards")
    }

    if self is :remade | :swapped { io.rename("theirs", "cards") }
  })

  if self is :relinked { link("theirs", "cards") }
}

test "whenever its folder is taken away, a run stops and changes no other" with scenarios {
  set_time_limit(120s)
  upheaval = each(Upheaval.all)
  operation = each(1..=80)
  with_tool(() => {
    // The run has a leftover to remove, a portrait to redraw and a flake to give.
    _ = run_command("-o {upheaval.own} {cheapest}", input: "Ann")
    remove_file("{upheaval.own}/001-ann.ppm")
    if upheaval is :relinked { link("mine", "cards") }
    _ = run_command("-o theirs {cheapest}", input: "Cy")
    for name in [upheaval.own, "theirs"] { write_file("{name}/.snowflake-draft-7~", "P6") }
    (own, theirs) = (files_in(upheaval.own), files_in("theirs"))

    (result, paused) = sim.pause_at_file_operation(
      operation,
      1m,
      () => continue_with("Ann\nBo", cheapest),
      _ => {
        so_far = files_in(upheaval.own)
        upheaval.happen()
        so_far
      },
    )

    if operation == 80 { expect paused is none }  // So no operation was left out.
    so_far = paused else return
    if so_far == own and result.exit_code != 3 {
      // It hadn't yet opened its folder, so it goes by whatever has the name now.
      match upheaval {
        :removed | :moved => expect result == printed(["001-ann.ppm", "002-bo.ppm"])
          or result == refusal("\"cards/\": no such file or folder")
        else => {
          expect result == printed(["002-ann.ppm", "003-bo.ppm"])
          expect continue_with("Cy") == printed(["001-cy.ppm, kept"])
        }
      }

      return
    }

    expect files_in(upheaval.other) == theirs
    if result.exit_code == 0 {
      // Its work was already done.
      expect so_far.has("002-bo.ppm") and result == printed(["001-ann.ppm, redrawn", "002-bo.ppm"])
    } else {
      expect result.exit_code == 3 and result.stderr.contains("removed or replaced")
    }
  })
}

test "a backup that still has a killed run's draft knows the flake that came later" with scenarios {
  (options, file, draft) = each(("--redo 2", "002-bo.2.ppm", 3), ("", "002-bo.ppm", 2))
  with_tool(() => {
    _ = continue_with(if options == "" { "Ann" } else { "Ann\nBo" }, lenient)
    expect continue_with("Ann\nBo", options).exit_code == 0
    write_file("cards/.snowflake-draft-{draft}~", files_in("cards")[file])
    expect continue_with("Ann\nBo") == printed(["001-ann.ppm, kept", "{file}, kept"])
  })
}

// Copies the files over those in "cards", as `cp -r` does.
fn copy_in(files: Files) {
  for name, contents in files { write_file("cards/{name}", contents) }
}

fn reset_to(files: Files) {
  for name, _ in files_in("cards") { remove_file("cards/{name}") }
  copy_in(files)
}

// What a run for Ann leaves of `start` if it's killed at each point in turn, and last if it isn't.
fn states_after_kills(start: Files, options: Str) -> List<Files> {
  var states = List<Files>(), operation = 1
  loop {
    reset_to(start)
    (_, paused) = sim.pause_at_file_operation(
      operation,
      1m,
      () => continue_with("Ann", options),
      _ => files_in("cards"),
    )

    states.push(paused else files_in("cards"))
    if paused is none { break }
    operation += 1
  }

  // Most operations change nothing, but a leftover's name can differ from run to run.
  states.dedup_by(files => files.map((name, contents) => (name.ends_with(".ppm"), contents.size)))
  states
}

// What I do to a portrait, and what a later run should say of it.
table Fate  | remark: Str {
  untouched | "kept"
  retouched | "kept"
  removed   | "redrawn"
}

fn Fate.befall(self, file: Str) {
  match self {
    :untouched => {}
    :retouched => write_file("cards/{file}", "retouched")
    :removed => remove_file("cards/{file}")
  }
}

test "wherever a run and its repeat are killed, a backup of both knows what was given"
    with scenarios {
  set_time_limit(120s)
  options = each(cheapest, "--redo 1 --tries 20")
  with_tool(() => {
    if options != cheapest { _ = continue_with("Ann", cheapest) }
    for backup in states_after_kills(files_in("cards"), options) {
      for original in states_after_kills(backup, options) {
        latest =
          ["001-ann.ppm", "001-ann.2.ppm", "001-ann.3.ppm"].last_where(file => original.has(file))
        for fate in Fate.all {
          reset_to(backup)
          copy_in(original)
          if latest is some(file) {
            fate.befall(file)
            expect continue_with("Ann", cheapest) == printed(["{file}, {fate.remark}"])
          } else {
            expect continue_with("Ann", cheapest) == printed(["001-ann.ppm"])
          }
        }
      }
    }
  })
}

test "a backup that was begun during a run, and finished after it, knows what was given"
    with scenarios {
  operation = each(1..=80)
  fate = each(Fate.all)
  with_tool(() => {
    (_, paused) = sim.pause_at_file_operation(
      operation,
      1m,
      () => continue_with("Ann", cheapest),
      _ => files_in("cards"),
    )

    if operation == 80 { expect paused is none }  // So no operation was left out.
    original = files_in("cards")
    reset_to(paused else return)
    copy_in(original)
    fate.befall("001-ann.ppm")
    expect continue_with("Ann") == printed(["001-ann.ppm, {fate.remark}"])
  })
}

test "a copy that has both names of a half-renamed draft knows its flake" with scenarios {
  with_tool(() => {
    write_file("cards/001-ann.ppm", kill_before_rename())
    expect continue_with("Ann") == printed(["001-ann.ppm, kept"])
  })
}

test "beside an earlier build's draft, a flake counts if its portrait is there" with scenarios {
  (has_portrait, line) = each((true, "001-ann.ppm, kept"), (false, "001-ann.ppm"))
  with_tool(() => {
    write_file(record_file, record_before_colors)
    write_file("cards/.snowflake-draft-1~", "P6")
    if has_portrait { write_file("cards/001-ann.ppm", "retouched") }
    expect continue_with("Ann") == printed([line])
  })
}

test "an empty portrait is reported and left alone, and removing it allows a redraw"
    with scenarios {
  with_tool(() => {
    _ = continue_with("Ann\nBo", lenient)
    write_file("cards/001-ann.ppm", "")
    expect continue_with("Ann\nBo\nEve") == CommandResult {
      exit_code: 1,
      stdout: "002-bo.ppm, kept\n003-eve.ppm\n",
      stderr: "{no_picture_for_ann}snowflake: 1 of 3 cards had no picture\n",
    }

    expect read_file("cards/001-ann.ppm") == ""
    remove_file("cards/001-ann.ppm")
    expect continue_with("Ann") == printed(["001-ann.ppm, redrawn"])
  })
}

const no_picture_for_ann = "no picture for card 1, Ann: 001-ann.ppm is empty, or a link that leads "
  + "to no picture; removing it allows a redraw\n"

// What a portrait's name, or a link there, may lead to.
table Target   | path: Str                 | is_picture: Bool {
  picture      | "/here/cards/mine"        | true
  far_picture  | "/here/other/mine"        | true
  empty        | "/here/cards/empty"       | false
  far_empty    | "/here/other/empty"       | false
  missing      | "/here/cards/missing"     | false
  far_missing  | "/here/gone/missing"      | false
  below_a_file | "/here/cards/mine/x"      | false
  folder       | "/here/other"             | false
  device       | "/dev/null"               | false
  itself       | "/here/cards/001-ann.ppm" | false
}

test "a card is only kept if its portrait's name leads to a file with something in it"
    with scenarios {
  target = each(Target.all)
  is_indirect = each(false, true)
  with_tool(() => {
    _ = continue_with("Ann\nBo", cheapest)
    for place in ["cards", "other"] {
      write_file("{place}/mine", "x")
      write_file("{place}/empty", "")
    }

    remove_file("cards/001-ann.ppm")
    link(system.any_path(target.path), if is_indirect { "cards/step" } else { "cards/001-ann.ppm" })
    if is_indirect { link("step", "cards/001-ann.ppm") }

    before = files_in("cards")
    expect continue_with("Ann\nBo")
      == if target.is_picture {
        printed(["001-ann.ppm, kept", "002-bo.ppm, kept"])
      } else {
        CommandResult {
          exit_code: 1,
          stdout: "002-bo.ppm, kept\n",
          stderr: "{no_picture_for_ann}snowflake: 1 of 2 cards had no picture\n",
        }
      }

    expect files_in("cards") == before
    expect continue_with("Bo") == printed(["002-bo.ppm, kept"])
    expect continue_with("Ann", "--redo 1") == printed(["001-ann.2.ppm, on try 2"])
    expect continue_with("Ann") == printed(["001-ann.2.ppm, kept"])
  })
}

test "more tries are only advised for the cards that got no flake" with scenarios {
  with_tool(() => {
    _ = continue_with("Ann", "{hexagons} --tries 1")
    write_file("cards/001-ann.ppm", "")
    expect continue_with("Ann\nBo\nCy") == CommandResult {
      exit_code: 1,
      stderr: "{no_picture_for_ann}no flake for card 2, Bo\nno flake for card 3, Cy\n"
        + "snowflake: 1 of 3 cards had no picture, and 2 of 3 cards got no flake that differs enough; "
        + "for those with no flake, raise --tries, lower --min-difference or add stages to --fall\n",
    }
  })
}
