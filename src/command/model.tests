// Compares the command with a plain model of a folder, over random histories.
import random { Rng }
import server/scenarios { remove_file, write_file }
import ../cards { Card, Person }
import ../fall
import ../microscope { Colors }
import ../outline
import ../portrait
import ../record { Settings }
import ../snowfall { Flake, Order }
import ./helpers { Files, cheapest, continue_with, portraits_in, with_tool }

// A folder that follows the rules in README.md and NOTES.md, written as plainly as can be. `flakes`
// has each card's flakes, by its number.
type Model {
  people: List<Person> = [],
  flakes: Map<Int, List<Flake>> = Map(),
  files: Files = Map(),
}

fn model_file(number: Int, name: Str, edition: Int) -> Text {
  "{number.zero_pad(3)}-{model_look(name)}{if edition > 1 { ".{edition}" } else { "" }}.ppm"
}

// The model's names may end in a zero-width space.
fn model_look(name: Str) -> Str { name.trim_suffix("\u{200b}") }

// Tries are judged as if no colors had been chosen.
fn Model.earliest_try(self, order: Order, card: Card) -> Flake? {
  mixed = Order { ..order, colors: :mixed }
  for attempt in 1..=order.tries {
    flake = mixed.flake_of(card, attempt) else panic("the order has this try")
    if @flakes.all(
      (_, given) => given.all(
        other => outline.difference(other.outline, flake.outline) >= order.min_difference
      )
    ) {
      return order.flake_of(card, attempt)
    }
  }

  none
}

// Returns the exit code and the output.
fn Model.run(edit self, names: [Text], settings: Settings, redo: Int?) -> (Int, Text) {
  var people = copy @people, list = List<Card>()
  listed = List.filled_by(names.size, at => Person {
    name: names[at],
    namesakes: names[..at].count(other => other == names[at]),
  })

  var free = @people.filter(person => not listed.has(person))
  for line in listed {
    alike = free.find_where(other => model_look(other.name) == model_look(line.name))
    person = if not @people.has(line) and alike is some(at) { free.remove(at) } else { copy line }
    people.push_unique(person)
    place = people.find(person) else panic("they were just added")
    list.push(Card { number: place + 1, person })
  }

  if redo is some(number)
      and not (@flakes.has(number) and list.any(card => card.number == number)) {
    return (2, "")
  }

  @people = people
  var code = 0, output = ""
  for card in list {
    had = copy @flakes.get(card.number) else []
    if redo != card.number and had.last() is some(flake) {
      file = model_file(card.number, card.person.name, had.size)
      if @files.get(file) is some([]) {
        code = 1
        continue
      }

      output.add(if @files.has(file) { "{file}, kept\n" } else { "{file}, redrawn\n" })
      if not @files.has(file) {
        @files[file] = portrait.ppm(flake.crystal, flake.lamp, settings.pixels)
      }
    } else if @earliest_try(settings.order, card) is some(flake) {
      file = model_file(card.number, card.person.name, had.size + 1)
      if @files.has(file) { return (3, output) }
      output.add(if flake.attempt > 1 { "{file}, on try {flake.attempt}\n" } else { "{file}\n" })
      @files[file] = portrait.ppm(flake.crystal, flake.lamp, settings.pixels)
      @flakes.get_or_insert(card.number, []).push(flake)
    } else {
      code = 1
    }
  }

  (code, output)
}

// Half the time, this gives the option a value from 1 to `high`, and adds it to the command.
fn maybe_option(edit rng: Rng, edit command: Text, name: Str, high: Int) -> Int? {
  if rng.chance(0.5) { return none }
  value = 1 + rng.below(high)
  command.add(" --{name} {value}")
  value
}

test "a folder agrees with a plain model, over many runs and changes of mine" with scenarios {
  set_time_limit(120s)
  history = each(0..10)
  with_tool(() => {
    // Colors and slips (a stray invisible character, or an emptied file) each have a generator of
    // their own. So a change to how they're drawn doesn't reshuffle every history's lists and
    // options.
    var rng = random.new(history)
    var color_rng = random.new(100 + history), slip_rng = random.new(200 + history)

    // The first run has the options in `cheapest`, which are then the defaults.
    var model = Model {}
    first_colors = Colors.all[history % Colors.all.size]
    order = Order {
      fall: fall.parse("wet"),
      seed: 1,
      radius: 32,
      min_difference: 1,
      tries: 3,
      colors: first_colors,
    }

    _ = continue_with("ann", "{cheapest} --colors {first_colors.name}")
    _ = model.run(["ann"], Settings { order, pixels: 4 }, none)
    for _ in 0..15 {
      colors = if color_rng.chance(0.5) { none } else { color_rng.choice(Colors.all) }
      var options = if colors is some(chosen) { "--colors {chosen.name}" } else { "" }
      settings = Settings {
        order: Order {
          ..order,
          seed: maybe_option(edit rng, edit options, "seed", 9) else 1,
          radius: maybe_option(edit rng, edit options, "radius", 44) else 32,
          min_difference: maybe_option(edit rng, edit options, "min-difference", 6) else 1,
          tries: maybe_option(edit rng, edit options, "tries", 6) else 3,
          colors: colors else first_colors,
        },
        pixels: maybe_option(edit rng, edit options, "pixels", 6) else 4,
      }

      redo = maybe_option(edit rng, edit options, "redo", 3)
      names = List.filled_by(1 + rng.below(3), _ => {
        "{["ann", "bo", "cy"][rng.below(3)]}{if slip_rng.chance(0.3) { "\u{200b}" } else { "" }}"
      })

      result = continue_with(names.join("\n"), options)
      expect (result.exit_code, result.stdout) == model.run(names, settings, redo)
      expect portraits_in("cards") == model.files

      // I remove or write a file, which may be a portrait or have the name of one that's to come.
      place = rng.below(model.people.size)
      file = model_file(place + 1, model.people[place].name, 1 + rng.below(2))
      if rng.chance(0.7) {
        remove_file("cards/{file}")
        model.files.swap_remove(file)
      } else {
        contents = if slip_rng.chance(0.5) { "mine" } else { "" }
        write_file("cards/{file}", contents)
        model.files[file] = copy contents.bytes
      }
    }
  })
}
