// Goes through the list, and sees that each card has its portrait or is reported.
// `stet doc src/serving.stet --code` prints this file without the claims and proofs.
import ./album { has_room_for }
import ./cards { Card }
import ./folder { Folder }
import ./outline { Outline, percent_apart }
import ./record { Gift, Record, Settings }
import ./report { Shortfall }
import ./saving { redraw_portrait, save_portrait }
import ./snowfall { Flake, Order, Snowfall }

pub fn make_cards(
  out: Folder,
  settings: Settings,
  edit record: Record,
  list: [Card],
  redo: Int?,
) -> Shortfall {
  // Every card is kept, redrawn, saved or reported, and the counts of the reported are right.
  claim if succeeds {
    report.kept never failed
      and redraw_portrait never failed
      and save_portrait never failed
      and cards_served() + result.missed + result.blank == list.size
  }

  claim if succeeds {
    report.no_flake.calls.size == result.missed and report.no_picture.calls.size == result.blank
  }

  // They go in the list's order, so none is dealt with twice, and each gets a flake of its own.
  claim before report.kept(gift) { is_next(list, gift.card) }
  claim before redraw_portrait(folder, gift, pixels) {
    is_next(list, gift.card) and folder.path == out.path and pixels == settings.pixels
  }

  claim before save_portrait(folder, asked, _, card, flake) {
    is_next(list, card)
      and folder.path == out.path
      and asked == settings
      and identical(some(flake), settings.order.flake_of(card, flake.attempt))
  }

  claim before report.no_flake(card) {
    is_next(list, card) and last Snowfall.next_flake returned none
  }

  claim before report.no_picture(gift) {
    is_next(list, gift.card) and last Folder.place_of(_, gift) returned :blank
  }

  // A card is only kept if its picture is there, and a blank one is neither kept nor redrawn.
  claim before report.kept(gift) { last Folder.place_of(_, gift) returned :picture }
  claim before redraw_portrait(_, gift, _) { last Folder.place_of(_, gift) returned :no_file }

  // What's kept or redrawn comes from the record, and the record loses no flake along the way.
  claim before report.kept(gift) { last Record.latest_gift returned found and found == gift }
  claim before redraw_portrait(_, gift, _) {
    last Record.latest_gift returned found and found == gift
  }

  claim before save_portrait(_, _, current, _, _) {
    (every gift in old record.gifts { current.gifts.has(gift) })
      and every save_portrait(_, _, _, _, saved) returned _ {
        any gift in current.gifts { gift.outline == saved.outline }
      }
  }

  // Nobody who has a flake gets another, unless their card is being redone.
  claim before save_portrait(_, _, _, card, _) {
    redo == card.number or every gift in old record.gifts { gift.card != card }
  }

  // No crystal is photographed whose outline is too like one from this run or an earlier one.
  claim before save_portrait(_, _, _, _, flake) {
    every save_portrait(_, _, _, _, earlier) returned _ {
      percent_apart(Outline.of(earlier.crystal), Outline.of(flake.crystal))
        >= settings.order.min_difference
    }
  }

  claim before save_portrait(_, _, _, _, flake) {
    every gift in old record.gifts {
      percent_apart(gift.outline, Outline.of(flake.crystal)) >= settings.order.min_difference
    }
  }

  // A try is only passed over for being too like a flake that has really been given.
  claim before report.no_flake(card) {
    every attempt in 1..=settings.order.tries {
      is_like_a_given_flake(old record.gifts, settings.order, card, attempt)
    }
  }

  claim before save_portrait(_, _, _, card, flake) {
    every attempt in 1..flake.attempt {
      is_like_a_given_flake(old record.gifts, settings.order, card, attempt)
    }
  }

  out.begin_run(record)
  waiting = list.filter(card => gift_to_keep(record, card, redo) is none)
  var snowfall = Snowfall.new(settings.order, waiting, record.gifts.map(gift => gift.outline))
  var missed = 0, blank = 0
  for at, card in list {
    invariant cards_served() + missed + blank == at
    invariant report.no_flake.calls.size == missed and report.no_picture.calls.size == blank
    invariant snowfall.order == settings.order
    invariant every gift in old record.gifts {
      record.gifts.has(gift) and snowfall.album.outlines.has(gift.outline)
    }

    invariant every save_portrait(_, _, _, _, saved) returned _ {
      snowfall.album.outlines.has(saved.outline)
        and any gift in record.gifts { gift.outline == saved.outline }
    }

    invariant every kept in snowfall.album.outlines { was_given(old record.gifts, kept) }

    if gift_to_keep(record, card, redo) is some(gift) {
      match out.place_of(gift) {
        :picture => report.kept(gift)
        :no_file => redraw_portrait(out, gift, settings.pixels)
        :blank => {
          report.no_picture(gift)
          blank += 1
        }
      }
    } else {
      spec so_far = snowfall.album
      found = snowfall.next_flake(card)

      // The album refused those tries, and it holds only outlines that were given.
      prove every attempt in 1..=tries_passed_over(settings.order, found) {
        is_like_a_given_flake(old record.gifts, settings.order, card, attempt)
      } by {
        prove settings.order.flake_of(card, attempt) is some(refused)
          and not has_room_for(so_far, refused.outline)
      }

      if found is some(flake) {
        save_portrait(out, settings, edit record, card, flake)
      } else {
        report.no_flake(card)
        missed += 1
      }
    }

    out.check_in_place()
  }

  Shortfall { missed, blank }
}

// Returns none if the card needs a new flake.
fn gift_to_keep(record: Record, card: Card, redo: Int?) -> Gift? {
  if redo == card.number { none } else { record.latest_gift(card) }
}

// The rest of this file defines the terms of make_cards's claims.

spec fn cards_served() -> Int {
  report.kept.calls.size + redraw_portrait.calls.size + save_portrait.calls.size
}

// Whether the card is the list's first that hasn't been served or reported.
spec fn is_next(list: [Card], card: Card) -> Bool {
  list.get(cards_served() + report.no_flake.calls.size + report.no_picture.calls.size) == card
}

spec fn tries_passed_over(order: Order, found: Flake?) -> Int {
  if found is some(flake) { flake.attempt - 1 } else { order.tries }
}

// `earlier` has the flakes that were given before this run.
spec fn was_given(earlier: [Gift], shape: Outline) -> Bool {
  (any gift in earlier { gift.outline == shape })
    or any save_portrait(_, _, _, _, saved) returned _ { saved.outline == shape }
}

spec fn is_like_a_given_flake(earlier: [Gift], order: Order, card: Card, attempt: Int) -> Bool {
  order.flake_of(card, attempt) is some(flake)
    and ((any gift in earlier {
      percent_apart(gift.outline, flake.outline) < order.min_difference
    })
      or any save_portrait(_, _, _, _, saved) returned _ {
        percent_apart(saved.outline, flake.outline) < order.min_difference
      })
}
