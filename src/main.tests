// These tests run the real main on a simulated machine.
import random { Rng }
import sim
import server/scenarios {
  main_host, read_file, read_file_bytes, remove_file, run_command, write_file,
}
import ./command/helpers {
  Files, cheapest, continue_with, files_in, lenient, link, portraits_in, printed, record_file,
  refusal, with_tool,
}

test "a full disk stops the run" with scenarios {
  with_tool(() => {
    // There's room for the record and one portrait of 30,000 bytes.
    main_host().edit_disk((edit disk) => { disk.free_bytes = 45_000 })
    result = run_command("list -o cards {lenient} --pixels 100")
    expect result.exit_code == 3 and result.stdout == "001-ann.ppm\n"
    expect result.stderr.starts_with("snowflake: stopped before the work was done")
    expect read_file_bytes("cards/002-bo-li.ppm") is none
  })
}

test "a regrown or stunted flake is pointed out" {
  expect remarks(1, 240, :full_grown) == ""
  expect remarks(3, 239, :at_border)
    == ", on try 3, stopped at radius 239 to stay clear of the border"
  expect remarks(1, 9, :stalled) == ", stopped growing at radius 9"
}

test "wherever a first run is stopped, continuing ends with the same cards" with scenarios {
  renames_in_one_step = each(true, false)
  with_tool(() => {
    main_host().edit_disk((edit disk) => { disk.supports_new_renames = renames_in_one_step })
    list = "Ann\nBo\nCy"
    _ = run_command("-o whole {cheapest}", input: list)
    _ = simulate(() => run_command("-o cards {cheapest}", input: list))
    expect continue_with(list, cheapest).exit_code == 0
    expect portraits_in("cards") == portraits_in("whole") and portraits_in("whole").size == 3
    expect read_file_bytes(record_file) == read_file_bytes("whole/.snowflake-record")
  })
}

test "wherever a later run is stopped, repeating it ends with the same cards" with scenarios {
  with_tool(() => {
    expect run_command("-o whole {cheapest}", input: "Ann\nBo").exit_code == 0
    _ = continue_with("Ann", cheapest)
    remove_file("cards/001-ann.ppm")
    _ = simulate(() => continue_with("Bo\nAnn"))
    expect continue_with("Bo\nAnn").exit_code == 0
    expect portraits_in("cards") == portraits_in("whole")
  })
}

test "wherever a redo is stopped, it has happened only if its portrait is there" with scenarios {
  with_tool(() => {
    _ = continue_with("Ann", cheapest)
    before = files_in("cards")
    redo = simulate(() => continue_with("Ann", "--redo 1"))
    if files_in("cards").has("001-ann.2.ppm") {
      expect continue_with("Ann") == printed(["001-ann.2.ppm, kept"])
    } else {
      expect redo.exit_code != 0 and continue_with("Ann") == printed(["001-ann.ppm, kept"])
      expect files_in("cards").filter((name, _) => not name.ends_with(".saving~")) == before
      expect continue_with("Ann", "--redo 1").stdout.starts_with("001-ann.2.ppm")
    }
  })
}

test "wherever a run is stopped, a retouched portrait is told from a file of mine" with scenarios {
  with_tool(() => {
    _ = continue_with("Ann", cheapest)
    _ = simulate(() => continue_with("Bo"))
    was_given = files_in("cards").has("002-bo.ppm")
    write_file("cards/002-bo.ppm", "mine")
    for _ in 0..2 {
      result = continue_with("Bo")
      expect if was_given { result == printed(["002-bo.ppm, kept"]) } else { result.exit_code == 3 }
    }

    expect read_file("cards/002-bo.ppm") == "mine"
  })
}

// Leaves what a kill just before Ann's portrait appears does, and returns her draft's contents.
fn kill_before_rename() -> List<u8> {
  _ = continue_with("Ann", cheapest)
  files = files_in("cards")
  var saved = record.decode(files[".snowflake-record"]) else panic("the record is sound")
  gift = copy saved.gifts[0]
  saved.withdraw_last_gift()
  saved.add(gift, draft: 1)
  write_file(record_file, saved.encode())
  write_file("cards/.snowflake-draft-1~", files["001-ann.ppm"])
  remove_file("cards/001-ann.ppm")
  files["001-ann.ppm"]
}

test "wherever the run after a kill is stopped, a draft isn't counted as given" with scenarios {
  with_tool(() => {
    _ = kill_before_rename()
    write_file("cards/001-ann.ppm", "mine")
    _ = simulate(() => continue_with("Ann"))
    expect continue_with("Ann").exit_code == 3
    remove_file("cards/001-ann.ppm")
    expect continue_with("Ann") == printed(["001-ann.ppm"])
  })
}

// The last build without --colors saved this for Ann, with the options in `cheapest`.
const record_before_colors: [u8] = embed "../test/before-colors.record"

test "a folder from before --colors counts as mixed" with scenarios {
  with_tool(() => {
    write_file(record_file, record_before_colors)
    expect continue_with("Ann", "--colors aurora") == printed(["001-ann.ppm, redrawn"])
    expect continue_with("Bo\nCy").exit_code == 0
    _ = run_command("-o whole {cheapest} --colors mixed", input: "Ann\nBo\nCy")
    expect files_in("cards") == files_in("whole")
  })
}

test "keeping the cards of a folder from before --colors writes nothing" with scenarios {
  with_tool(() => {
    write_file(record_file, record_before_colors)
    write_file("cards/001-ann.ppm", "retouched")
    before = files_in("cards")
    main_host().edit_disk((edit disk) => { disk.free_bytes = 0 })
    expect continue_with("Ann") == printed(["001-ann.ppm, kept"])
    expect files_in("cards") == before
  })
}

// The ticket's rules, written plainly. `flakes` has each card's flakes, by its number.
type Model {
  people: List<(Text, Int)> = [],
  flakes: Map<Int, List<Flake>> = Map(),
  files: Map<Text, List<u8>> = Map(),
}

fn model_file(number: Int, name: Str, edition: Int) -> Text {
  "{number.zero_pad(3)}-{model_look(name)}{if edition > 1 { ".{edition}" } else { "" }}.ppm"
}

// The model's names may end in a zero-width space.
fn model_look(name: Str) -> Str { name.trim_suffix("\u{200b}") }

// Tries are judged as if no colors had been chosen.
fn Model.earliest_try(self, order: Order, card: Card) -> Flake? {
  mixed = Order { ..order, colors: :mixed }
  for attempt in 1..=order.tries {
    flake = mixed.flake_of(card, attempt) else panic("the order has this try")
    if @flakes.all(
      (_, given) => given.all(
        other => outline.difference(other.outline, flake.outline) >= order.min_difference
      )
    ) {
      return order.flake_of(card, attempt)
    }
  }

  none
}

// Returns the exit code and the output.
fn Model.run(edit self, names: [Text], settings: Settings, redo: Int?) -> (Int, Text) {
  var people = copy @people, list = List<Card>()
  listed = List.filled_by(
    names.size,
    at => (copy names[at], names[..at].count(other => other == names[at])),
  )
  var free = @people.filter(person => not listed.has(person))
  for line in listed {
    alike = free.find_where(other => model_look(other.0) == model_look(line.0))
    person = if not @people.has(line) and alike is some(at) { free.remove(at) } else { copy line }
    people.push_unique(person)
    place = people.find(person) else panic("they were just added")
    list.push(Card { number: place + 1, name: person.0, namesakes: person.1 })
  }

  if redo is some(number)
      and not (@flakes.has(number) and list.any(card => card.number == number)) {
    return (2, "")
  }

  @people = people
  var code = 0, output = ""
  for card in list {
    had = copy @flakes.get(card.number) else []
    if redo != card.number and had.last() is some(flake) {
      file = model_file(card.number, card.name, had.size)
      if @files.get(file) is some([]) {
        code = 1
        continue
      }

      output.add(if @files.has(file) { "{file}, kept\n" } else { "{file}, redrawn\n" })
      if not @files.has(file) {
        @files[file] = portrait.ppm(flake.crystal, flake.lamp, settings.pixels)
      }
    } else if @earliest_try(settings.order, card) is some(flake) {
      file = model_file(card.number, card.name, had.size + 1)
      if @files.has(file) { return (3, output) }
      output.add(if flake.attempt > 1 { "{file}, on try {flake.attempt}\n" } else { "{file}\n" })
      @files[file] = portrait.ppm(flake.crystal, flake.lamp, settings.pixels)
      @flakes.get_or_insert(card.number, []).push(flake)
    } else {
      code = 1
    }
  }

  (code, output)
}

// Half the time, this gives the option a value from 1 to `high`, and adds it to the command.
fn maybe_option(edit rng: Rng, edit command: Text, name: Str, high: Int) -> Int? {
  if rng.chance(0.5) { return none }
  value = 1 + rng.below(high)
  command.add(" --{name} {value}")
  value
}

test "a folder agrees with a plain model, over many runs and changes of mine" with scenarios {
  set_time_limit(120s)
  history = each(0..10)
  with_tool(() => {
    var rng = random.new(history), color_rng = random.new(100 + history), model = Model {}
    var slip_rng = random.new(200 + history)
    first_colors = Colors.all[history % Colors.all.size]
    order = Order {
      fall: fall.parse("wet"),
      seed: 1,
      radius: 32,
      min_difference: 1,
      tries: 3,
      colors: first_colors,
    }

    _ = continue_with("ann", "{cheapest} --colors {first_colors.name}")
    _ = model.run(["ann"], Settings { order, pixels: 4 }, none)
    for _ in 0..15 {
      colors = if color_rng.chance(0.5) { none } else { color_rng.choice(Colors.all) }
      var options = if colors is some(chosen) { "--colors {chosen.name}" } else { "" }
      settings = Settings {
        order: Order {
          ..order,
          seed: maybe_option(edit rng, edit options, "seed", 9) else 1,
          radius: maybe_option(edit rng, edit options, "radius", 44) else 32,
          min_difference: maybe_option(edit rng, edit options, "min-difference", 6) else 1,
          tries: maybe_option(edit rng, edit options, "tries", 6) else 3,
          colors: colors else first_colors,
        },
        pixels: maybe_option(edit rng, edit options, "pixels", 6) else 4,
      }

      redo = maybe_option(edit rng, edit options, "redo", 3)
      names = List.filled_by(1 + rng.below(3), _ => {
        "{["ann", "bo", "cy"][rng.below(3)]}{if slip_rng.chance(0.3) { "\u{200b}" } else { "" }}"
      })

      result = continue_with(names.join("\n"), options)
      expect (result.exit_code, result.stdout) == model.run(names, settings, redo)
      expect portraits_in("cards") == model.files

      // I remove or write a file, which may be a portrait or have the name of one that's to come.
      place = rng.below(model.people.size)
      file = model_file(place + 1, model.people[place].0, 1 + rng.below(2))
      if rng.chance(0.7) {
        remove_file("cards/{file}")
        model.files.swap_remove(file)
      } else {
        contents = if slip_rng.chance(0.5) { "mine" } else { "" }
        write_file("cards/{file}", contents)
        model.files[file] = copy contents.bytes
      }
    }
  })
}

// The ways for "cards" to stop leading to a run's folder, and where the folder "theirs" then is.
table Upheaval | own: Str | other: Str {
  removed      | "cards"  | "theirs"
  moved        | "cards"  | "theirs"
  remade       | "cards"  | "cards"
  swapped      | "cards"  | "cards"
  relinked     | "mine"   | "theirs"
}

fn Upheaval.happen(self) {
  main_host().run_function(() => {
    match self {
      :removed | :remade => io.remove_tree("cards")
      :moved | :swapped => io.rename("cards", "mine")
      :relinked => io.remove("cards")
    }

    if self is :remade | :swapped { io.rename("theirs", "cards") }
  })

  if self is :relinked { link("theirs", "cards") }
}

test "whenever its folder is taken away, a run stops and changes no other" with scenarios {
  set_time_limit(120s)
  upheaval = each(Upheaval.all)
  operation = each(1..=80)
  with_tool(() => {
    // The run has a leftover to remove, a portrait to redraw and a flake to give.
    _ = run_command("-o {upheaval.own} {cheapest}", input: "Ann")
    remove_file("{upheaval.own}/001-ann.ppm")
    if upheaval is :relinked { link("mine", "cards") }
    _ = run_command("-o theirs {cheapest}", input: "Cy")
    for name in [upheaval.own, "theirs"] { write_file("{name}/.snowflake-draft-7~", "P6") }
    (own, theirs) = (files_in(upheaval.own), files_in("theirs"))

    (result, paused) = sim.pause_at_file_operation(
      operation,
      1m,
      () => continue_with("Ann\nBo", cheapest),
      _ => {
        so_far = files_in(upheaval.own)
        upheaval.happen()
        so_far
      },
    )

    if operation == 80 { expect paused is none }  // So no operation was left out.
    so_far = paused else return
    if so_far == own and result.exit_code != 3 {
      // It hadn't yet opened its folder, so it goes by whatever has the name now.
      match upheaval {
        :removed | :moved => expect result == printed(["001-ann.ppm", "002-bo.ppm"])
          or result == refusal("\"cards/\": no such file or folder")
        else => {
          expect result == printed(["002-ann.ppm", "003-bo.ppm"])
          expect continue_with("Cy") == printed(["001-cy.ppm, kept"])
        }
      }

      return
    }

    expect files_in(upheaval.other) == theirs
    if result.exit_code == 0 {
      // Its work was already done.
      expect so_far.has("002-bo.ppm") and result == printed(["001-ann.ppm, redrawn", "002-bo.ppm"])
    } else {
      expect result.exit_code == 3 and result.stderr.contains("removed or replaced")
    }
  })
}

test "a backup that still has a killed run's draft knows the flake that came later" with scenarios {
  (options, file, draft) = each(("--redo 2", "002-bo.2.ppm", 3), ("", "002-bo.ppm", 2))
  with_tool(() => {
    _ = continue_with(if options == "" { "Ann" } else { "Ann\nBo" }, lenient)
    expect continue_with("Ann\nBo", options).exit_code == 0
    write_file("cards/.snowflake-draft-{draft}~", files_in("cards")[file])
    expect continue_with("Ann\nBo") == printed(["001-ann.ppm, kept", "{file}, kept"])
  })
}

// Copies the files over those in "cards", as `cp -r` does.
fn copy_in(files: Files) {
  for name, contents in files { write_file("cards/{name}", contents) }
}

fn reset_to(files: Files) {
  for name, _ in files_in("cards") { remove_file("cards/{name}") }
  copy_in(files)
}

// What a run for Ann leaves of `start` if it's killed at each point in turn, and last if it isn't.
fn states_after_kills(start: Files, options: Str) -> List<Files> {
  var states = List<Files>(), operation = 1
  loop {
    reset_to(start)
    (_, paused) = sim.pause_at_file_operation(
      operation,
      1m,
      () => continue_with("Ann", options),
      _ => files_in("cards"),
    )

    states.push(paused else files_in("cards"))
    if paused is none { break }
    operation += 1
  }

  // Most operations change nothing, but a leftover's name can differ from run to run.
  states.dedup_by(files => files.map((name, contents) => (name.ends_with(".ppm"), contents.size)))
  states
}

// What I do to a portrait, and what a later run should say of it.
table Fate  | remark: Str {
  untouched | "kept"
  retouched | "kept"
  removed   | "redrawn"
}

fn Fate.befall(self, file: Str) {
  match self {
    :untouched => {}
    :retouched => write_file("cards/{file}", "retouched")
    :removed => remove_file("cards/{file}")
  }
}

test "wherever a run and its repeat are killed, a backup of both knows what was given"
    with scenarios {
  set_time_limit(120s)
  options = each(cheapest, "--redo 1 --tries 20")
  with_tool(() => {
    if options != cheapest { _ = continue_with("Ann", cheapest) }
    for backup in states_after_kills(files_in("cards"), options) {
      for original in states_after_kills(backup, options) {
        latest =
          ["001-ann.ppm", "001-ann.2.ppm", "001-ann.3.ppm"].last_where(file => original.has(file))
        for fate in Fate.all {
          reset_to(backup)
          copy_in(original)
          if latest is some(file) {
            fate.befall(file)
            expect continue_with("Ann", cheapest) == printed(["{file}, {fate.remark}"])
          } else {
            expect continue_with("Ann", cheapest) == printed(["001-ann.ppm"])
          }
        }
      }
    }
  })
}

test "a backup that was begun during a run, and finished after it, knows what was given"
    with scenarios {
  operation = each(1..=80)
  fate = each(Fate.all)
  with_tool(() => {
    (_, paused) = sim.pause_at_file_operation(
      operation,
      1m,
      () => continue_with("Ann", cheapest),
      _ => files_in("cards"),
    )

    if operation == 80 { expect paused is none }  // So no operation was left out.
    original = files_in("cards")
    reset_to(paused else return)
    copy_in(original)
    fate.befall("001-ann.ppm")
    expect continue_with("Ann") == printed(["001-ann.ppm, {fate.remark}"])
  })
}

test "a copy that has both names of a half-renamed draft knows its flake" with scenarios {
  with_tool(() => {
    write_file("cards/001-ann.ppm", kill_before_rename())
    expect continue_with("Ann") == printed(["001-ann.ppm, kept"])
  })
}

test "beside an earlier build's draft, a flake counts if its portrait is there" with scenarios {
  (has_portrait, line) = each((true, "001-ann.ppm, kept"), (false, "001-ann.ppm"))
  with_tool(() => {
    write_file(record_file, record_before_colors)
    write_file("cards/.snowflake-draft-1~", "P6")
    if has_portrait { write_file("cards/001-ann.ppm", "retouched") }
    expect continue_with("Ann") == printed([line])
  })
}
