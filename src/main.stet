// The command: reads the list, saves the portraits, and reports who got none.
import cli
import io
import system
import ./album
import ./cards { Card }
import ./exits { bad_input, unfinished }
import ./fall
import ./folder { Folder }
import ./options { Options, default_settings, refuse_second_redo }
import ./outline { Outline, percent_apart }
import ./portrait
import ./record { Gift, Pixels, Record, Settings, is_enrolled }
import ./report { Shortfall }
import ./snowfall { Flake, Order, Snowfall }

// If a folder has been taken away, that's the reason to give for whatever else has failed in it.
fn check_in_place(out: Folder) {
  out.check_in_place() catch e { fail unfinished("{e}") }
}

fn read_cards(list: Path?) -> List<Card> {
  bytes = io.reader_or_stdin(list).read_all() catch e { fail bad_input("{e}") }
  found = cards.from_list(bytes.utf8() else fail bad_input("the list isn't UTF-8 text"))
  if found.is_empty() { fail bad_input("the list has no names") }
  found
}

// Returns none for a first run.
fn read_record(out: Folder, continues: Bool) -> Record? {
  if continues { return out.load_record() }
  if not out.is_empty() { fail io.error(out.path, :not_empty) }
  none
}

fn check_redo(record: Record, list: [Card], number: Int) {
  card = list.first_where(listed => listed.number == number)
    else fail bad_input("can't redo card {number}: it isn't on this list")
  if record.latest_gift(card) is none {
    fail bad_input("can't redo card {number}: it has no flake yet")
  }
}

// Returns none if the card needs a new flake.
fn gift_to_keep(record: Record, card: Card, redo: Int?) -> Gift? {
  if redo == card.number { none } else { record.latest_gift(card) }
}

fn keep_portrait(out: Folder, gift: Gift, pixels: Pixels) {
  // What's redrawn is the recorded try of the recorded order, whatever this run's order is.
  claim before io.Folder.save_new(_, name, bytes, _, _) {
    name == gift.file_name
      and gift.order.flake_of(gift.card, gift.attempt) is some(flake)
      and bytes == portrait.ppm(flake.crystal, flake.lamp, pixels)
  }

  claim if succeeds {
    Folder.has_portrait(_, gift) returned true or io.Folder.save_new returned _
  }

  if out.has_portrait(gift) { return report.kept(gift) }

  flake =
    gift.order.flake_of(gift.card, gift.attempt) else panic("a gift is one of its order's tries")
  out.restore(gift, portrait.ppm(flake.crystal, flake.lamp, pixels))
  report.redrawn(gift)
}

fn save_portrait(out: Folder, settings: Settings, edit record: Record, card: Card, flake: Flake) {
  // It saves one file, under this card's name, with the picture of this flake's crystal.
  claim if succeeds {
    io.Folder.rename_new returned _ and io.Folder.rename_new.calls.size == 1
  }

  claim before io.Folder.rename_new(_, draft, name, _, _) {
    last io.Folder.stage(path: name, at: draft) returned _
  }

  claim before io.Folder.stage(_, name, bytes, _, _, _, _) {
    name == (old record).next_file_name(card)
      and bytes == portrait.ppm(flake.crystal, flake.lamp, settings.pixels)
  }

  // The record gains this flake's outline, and what's needed to grow it again.
  claim if succeeds {
    record.gifts.last() is some(added)
      and record.gifts == old record.gifts + [added]
      and added.card == card
      and added.file_name == (old record).next_file_name(card)
      and added.order == settings.order
      and added.attempt == flake.attempt
      and added.outline == flake.outline
  }

  gift = Gift {
    card,
    file_name: record.next_file_name(card),
    order: settings.order,
    attempt: flake.attempt,
    outline: flake.outline,
  }

  out.give(edit record, gift, portrait.ppm(flake.crystal, flake.lamp, settings.pixels))
  report.given(gift, flake)
}

spec fn cards_served() -> Int { keep_portrait.calls.size + save_portrait.calls.size }

spec fn cards_settled() -> Int {
  cards_served() + report.no_flake.calls.size + report.no_picture.calls.size
}

// `earlier` has the flakes that were given before this run.
spec fn was_given(earlier: [Gift], shape: Outline) -> Bool {
  (any gift in earlier { gift.outline == shape })
    or any save_portrait(_, _, _, _, saved) returned _ { saved.outline == shape }
}

spec fn is_like_a_given_flake(earlier: [Gift], order: Order, card: Card, attempt: Int) -> Bool {
  order.flake_of(card, attempt) is some(flake)
    and ((any gift in earlier {
      percent_apart(gift.outline, flake.outline) < order.min_difference
    })
      or any save_portrait(_, _, _, _, saved) returned _ {
        percent_apart(saved.outline, flake.outline) < order.min_difference
      })
}

fn make_cards(
  out: Folder,
  settings: Settings,
  edit record: Record,
  list: [Card],
  redo: Int?,
) -> Shortfall {
  // Every card is kept, saved or reported, and the counts of the reported are right.
  claim if succeeds {
    keep_portrait never failed
      and save_portrait never failed
      and cards_served() + result.missed + result.blank == list.size
  }

  claim if succeeds {
    report.no_flake.calls.size == result.missed and report.no_picture.calls.size == result.blank
  }

  // They go in the list's order, so none is settled twice, and each gets a flake of its own.
  claim before keep_portrait(place, gift, pixels) {
    list.get(cards_settled()) == gift.card and place.path == out.path and pixels == settings.pixels
  }

  claim before save_portrait(place, asked, _, card, flake) {
    list.get(cards_settled()) == card
      and place.path == out.path
      and asked == settings
      and identical(some(flake), settings.order.flake_of(card, flake.attempt))
  }

  claim before report.no_flake(card) {
    list.get(cards_settled()) == card and last Snowfall.next_flake returned none
  }

  claim before report.no_picture(gift) {
    list.get(cards_settled()) == gift.card and last Folder.is_blank(_, gift) returned true
  }

  // A blank portrait is never passed off as kept.
  claim before keep_portrait(_, gift, _) { last Folder.is_blank(_, gift) returned false }

  // What's kept comes from the record, and the record loses no flake along the way.
  claim before keep_portrait(_, gift, _) {
    last Record.latest_gift returned found and found == gift
  }

  claim before save_portrait(_, _, current, _, _) {
    (every gift in old record.gifts { current.gifts.has(gift) })
      and every save_portrait(_, _, _, _, saved) returned _ {
        any gift in current.gifts { gift.outline == saved.outline }
      }
  }

  // Nobody who has a flake gets another, unless their card is being redone.
  claim before save_portrait(_, _, _, card, _) {
    redo == card.number or every gift in old record.gifts { gift.card != card }
  }

  // No crystal is photographed whose outline is too like one from this run or an earlier one.
  claim before save_portrait(_, _, _, _, flake) {
    every save_portrait(_, _, _, _, earlier) returned _ {
      percent_apart(Outline.of(earlier.crystal), Outline.of(flake.crystal))
        >= settings.order.min_difference
    }
  }

  claim before save_portrait(_, _, _, _, flake) {
    every gift in old record.gifts {
      percent_apart(gift.outline, Outline.of(flake.crystal)) >= settings.order.min_difference
    }
  }

  // A try is only passed over for being too like a flake that has really been given.
  claim before report.no_flake(card) {
    every attempt in 1..=settings.order.tries {
      is_like_a_given_flake(old record.gifts, settings.order, card, attempt)
    }
  }

  claim before save_portrait(_, _, _, card, flake) {
    every attempt in 1..flake.attempt {
      is_like_a_given_flake(old record.gifts, settings.order, card, attempt)
    }
  }

  out.begin_run(record)
  waiting = list.filter(card => gift_to_keep(record, card, redo) is none)
  var snowfall = Snowfall.new(settings.order, waiting, record.gifts.map(gift => gift.outline))
  var missed = 0, blank = 0
  for at, card in list {
    invariant cards_served() + missed + blank == at
    invariant report.no_flake.calls.size == missed and report.no_picture.calls.size == blank
    invariant snowfall.order == settings.order
    invariant every gift in old record.gifts {
      record.gifts.has(gift) and snowfall.album.outlines.has(gift.outline)
    }

    invariant every save_portrait(_, _, _, _, saved) returned _ {
      snowfall.album.outlines.has(saved.outline)
        and any gift in record.gifts { gift.outline == saved.outline }
    }

    invariant every kept in snowfall.album.outlines { was_given(old record.gifts, kept) }

    spec so_far = snowfall.album
    if gift_to_keep(record, card, redo) is some(gift) {
      if out.is_blank(gift) {
        report.no_picture(gift)
        blank += 1
      } else {
        keep_portrait(out, gift, settings.pixels)
      }
    } else if snowfall.next_flake(card) is some(flake) {
      // Each earlier try was refused by the album, which holds only outlines that were given.
      prove every attempt in 1..flake.attempt {
        is_like_a_given_flake(old record.gifts, settings.order, card, attempt)
      } by {
        prove settings.order.flake_of(card, attempt) is some(refused)
          and not album.has_room_for(so_far, refused.outline)
      }

      save_portrait(out, settings, edit record, card, flake)
    } else {
      prove every attempt in 1..=settings.order.tries {
        is_like_a_given_flake(old record.gifts, settings.order, card, attempt)
      } by {
        prove settings.order.flake_of(card, attempt) is some(refused)
          and not album.has_room_for(so_far, refused.outline)
      }

      report.no_flake(card)
      missed += 1
    }

    out.check_in_place()
  }

  Shortfall { missed, blank }
}

fn run(options: Options) {
  claim if succeeds { make_cards returned Shortfall { missed: 0, blank: 0 } }

  // The cards are made once, for the whole list, as the options ask.
  claim make_cards.calls.size <= 1
  claim before make_cards(out, asked, record, list, redo) {
    first = record.first_run.order
    out.path == options.out.path()
      and redo == options.redo
      and asked.pixels == (options.pixels else record.first_run.pixels)
      and asked.order.fall
        == (if options.fall is some(stages) { fall.parse(stages) } else { first.fall })
      and asked.order.seed == (options.seed else first.seed)
      and asked.order.radius == (options.radius else first.radius)
      and asked.order.min_difference == (options.min_difference else first.min_difference)
      and asked.order.tries == (options.tries else first.tries)
      and asked.order.colors == (options.colors else first.colors)
      and last read_cards returned found
      and found.size == list.size
      and every at, card in list { is_enrolled(record, found[at], card) }
  }

  // The run starts from all that the folder's record holds.
  claim before make_cards(_, _, record, _, _) {
    last read_record returned found
      and if found is some(earlier) {
        record.gifts == earlier.gifts
          and record.first_run == earlier.first_run
          and every person in earlier.people {
            record.people.position(person) == earlier.people.position(person)
          }
      }
  }

  refuse_second_redo()
  stages = options.stages()
  listed = read_cards(options.list?.path())
  out = folder.reserve(options.out.path(), may_create: options.redo is none) catch e {
    fail bad_input("{e}")
  }

  found = read_record(out, options.continues) catch e {
    check_in_place(out)
    fail bad_input("{e}")
  }

  var record = found else Record.new(options.settings(stages, default_settings))
  settings = options.settings(stages, record.first_run)
  list = record.enroll(listed)
  if options.redo is some(number) { check_redo(record, list, number) }

  shortfall = make_cards(out, settings, edit record, list, options.redo) catch e {
    check_in_place(out)
    fail unfinished("{e}")
  }

  if shortfall.missed > 0 or shortfall.blank > 0 {
    fail exits.shortfall(shortfall.summary(list.size))
  }
}

fn main() -> u8 {
  // These are the only calls that change a file. Once the folder is there, none goes by its path.
  claim never uses files except [
    files.read,
    io.make_folders,
    io.Folder.open_to_edit,
    io.Folder.lock,
    io.Folder.sync,
    io.Folder.save,
    io.Folder.save_new,
    io.Folder.stage,
    io.Folder.rename_new,
    io.Folder.remove,
  ]

  // The folder is only opened once, so they all change the same one.
  claim io.Folder.open_to_edit.calls.size <= 1

  // Only two of them can replace or remove one, and they're kept for the record and for drafts.
  claim never uses io.Folder.save except [Folder.save_record]
  claim never uses io.Folder.remove except [Folder.begin_run]

  // No picture is saved by a way that the claims above don't cover.
  claim never uses io.Folder.rename_new except [save_portrait]
  claim never uses io.Folder.save_new except [keep_portrait]
  claim never uses save_portrait except [make_cards]
  claim never uses keep_portrait except [make_cards]
  claim never uses make_cards except [run]

  // Apart from --help, the exit code is 0 only if everyone got a portrait.
  claim if result == 0 { run returned _ or cli.read<Options> failed _ }
  claim if run failed _ { result != 0 }

  options = cli.read<Options>("snowflake") catch e { return cli.report(e) }
  run(options) catch failure {
    return io.report(failure.exit.code, "snowflake: {system.unquoted_line(failure.message)}")
  }

  0
}
