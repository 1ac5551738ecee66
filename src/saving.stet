// Draws a card's portrait, and saves it in the folder.
import io
import ./cards { Card }
import ./folder { Folder }
import ./portrait { Pixels }
import ./record { Gift, Record, Settings }
import ./report
import ./snowfall { Flake }

// Draws a removed portrait again.
pub fn redraw_portrait(out: Folder, gift: Gift, pixels: Pixels) {
  // What's redrawn is the recorded try of the recorded order, whatever this run's order is.
  claim before io.Folder.save_new(_, name, bytes, _, _) {
    name == gift.file_name
      and gift.order.flake_of(gift.card, gift.attempt) is some(flake)
      and bytes == portrait.ppm(flake.crystal, flake.lamp, pixels)
  }

  claim if succeeds { io.Folder.save_new returned _ }

  flake =
    gift.order.flake_of(gift.card, gift.attempt) else panic("a gift is one of its order's tries")
  out.restore(gift, portrait.ppm(flake.crystal, flake.lamp, pixels))
  report.redrawn(gift)
}

// Gives the card a new flake.
pub fn save_portrait(
  out: Folder,
  settings: Settings,
  edit record: Record,
  card: Card,
  flake: Flake,
) {
  // It saves one file, under this card's name, with the picture of this flake's crystal.
  claim if succeeds {
    io.Folder.rename_new returned _ and io.Folder.rename_new.calls.size == 1
  }

  claim before io.Folder.rename_new(_, draft, name, _, _) {
    last io.Folder.stage(path: name, at: draft) returned _
  }

  claim before io.Folder.stage(_, name, bytes, _, _, _, _) {
    name == (old record).next_file_name(card)
      and bytes == portrait.ppm(flake.crystal, flake.lamp, settings.pixels)
  }

  // The record gains this flake's outline, and what's needed to grow it again.
  claim if succeeds {
    record.gifts.last() is some(added)
      and record.gifts == old record.gifts + [added]
      and added.card == card
      and added.file_name == (old record).next_file_name(card)
      and added.order == settings.order
      and added.attempt == flake.attempt
      and added.outline == flake.outline
  }

  gift = Gift {
    card,
    file_name: record.next_file_name(card),
    order: settings.order,
    attempt: flake.attempt,
    outline: flake.outline,
  }

  out.give(edit record, gift, portrait.ppm(flake.crystal, flake.lamp, settings.pixels))
  report.given(gift, flake)
}
