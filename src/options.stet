// The command line, and the settings that it asks for.
import cli
import ./album { MinDifference }
import ./exits { bad_input }
import ./fall { Fall }
import ./microscope { Colors }
import ./portrait { Pixels }
import ./record { Settings }
import ./snowfall { Order, Tries }

// The upper limit keeps a slip of the finger from taking all of the machine's memory.
type Radius = Int where 1 <= it <= 1000

// Grows a different snowflake for each name on a list, and saves its portrait as a PPM picture.
pub data Options {
  list: cli.File?,  // one name on each line; without it, standard input is read
  out: cli.File,  // the folder for the portraits, which has to be new or empty unless you continue
  // keep the folder's cards and add what's missing; its first run's options are the defaults
  continues: Bool,
  redo: Int?,  // with --continue, give the card with this number another flake
  // stages of AIR or AIR:LENGTH, where AIR is arid, dry, mild, damp, wet or a humidity from 0 to
  // 100 (dry,damp:2,dry,wet:2,35 by default)
  fall: Text?,
  seed: Int?,                      // another seed gives other flakes (1 by default)
  min_difference: MinDifference?,  // how much a new outline has to differ (15 by default)
  tries: Tries?,                   // the most flakes to grow for a card (100 by default)
  radius: Radius?,                 // a larger crystal is finer, and takes longer (240 by default)
  pixels: Pixels?,                 // the width and height of a portrait (1200 by default)
  colors: Colors?,                 // the color filter for new flakes (mixed by default)
} where redo is none or continues, "--redo needs --continue"

pub Options is cli.Cli {
  list as "LIST",
  out as "-o --out FOLDER",
  continues as "--continue",
  fall as "--fall STAGES",
  min_difference as "--min-difference PERCENT",
  radius as "--radius CELLS",
  colors as "--colors NAME"
}

pub const default_settings = Settings {
  order: Order {
    fall: fall.parse("dry,damp:2,dry,wet:2,35"),
    seed: 1,
    radius: 240,
    min_difference: 15,
    tries: 100,
    colors: :mixed,
  },
  pixels: 1200,
}

// `stages` is what --fall says.
pub fn Options.settings(self, stages: Fall?, defaults: Settings) -> Settings {
  Settings {
    order: Order {
      fall: stages else defaults.order.fall,
      seed: @seed else defaults.order.seed,
      radius: @radius else defaults.order.radius,
      min_difference: @min_difference else defaults.order.min_difference,
      tries: @tries else defaults.order.tries,
      colors: @colors else defaults.order.colors,
    },
    pixels: @pixels else defaults.pixels,
  }
}

// Whether each setting is the one that the options give, or else the first run's.
pub spec fn is_as_asked(settings: Settings, options: Options, first_run: Settings) -> Bool
    fails fall.BadStage {
  (order, first) = (settings.order, first_run.order)
  settings.pixels == (options.pixels else first_run.pixels)
    and order.fall == (if options.fall is some(stages) { fall.parse(stages) } else { first.fall })
    and order.seed == (options.seed else first.seed)
    and order.radius == (options.radius else first.radius)
    and order.min_difference == (options.min_difference else first.min_difference)
    and order.tries == (options.tries else first.tries)
    and order.colors == (options.colors else first.colors)
}

// std/cli keeps only an option's last value, and for a List its help would say "can be repeated".
pub fn refuse_second_redo() {
  var count = 0
  for argument in Env.args() {
    if argument == "--" { break }
    if argument.cut('=').0 == "--redo" { count += 1 }
  }

  if count > 1 {
    fail bad_input("a run redoes one card, so give --redo only once")
  }
}

// Returns none if there's no --fall.
pub fn Options.stages(self) -> Fall? {
  fall.parse(try @fall) catch e { fail bad_input("{e}") }
}
