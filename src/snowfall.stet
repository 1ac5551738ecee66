// Finds a flake for each card, regrowing those that are too like an earlier one.
import parallel
import random
import ./album { Album, MinDifference, has_room_for }
import ./cards { Card }
import ./crystal { Crystal }
import ./fall { Fall }
import ./growth { Ending, Grown }
import ./microscope { Colors, Lamp }
import ./outline { Outline }

pub type Tries = Int where it >= 1

pub data Order {
  fall: Fall,
  seed: Int,
  radius: Size,
  min_difference: MinDifference,
  tries: Tries,
  colors: Colors = :mixed,  // Records from before --colors don't have this.
}

// `attempt` counts from 1.
pub type Flake {
  pub readonly attempt: Int,
  pub readonly crystal: Crystal,
  pub readonly ending: Ending,
  pub readonly outline: Outline,
  pub readonly lamp: Lamp,
}
  // The outline that's judged is this crystal's own.
  claim @outline == Outline.of(@crystal)

// Flakes are grown ahead of need, this many at once. They're still judged in order, so this only
// affects the speed.
const first_tries_at_once = 16
const retries_at_once = 4

// Dry air grows slowly, and draws vapor from several radii away. A wide grid costs little, since
// only the disturbed rings are computed.
fn border_for(radius: Int) -> Int { 5 * radius + 100 }

fn Order.grow(self, card: Card, attempt: Int) -> Flake {
  var rng = random.stream(card.person.seed(@seed), attempt)
  lamp = Lamp.pick(@colors, edit rng)
  Grown { crystal, ending } = growth.grow(@fall.vary(@radius, edit rng), border_for(@radius))
  Flake { attempt, outline: Outline.of(crystal), crystal, ending, lamp }
}

// Grows one of the card's tries, which is the same flake every time, so a redraw uses this. Returns
// none beyond the order's tries.
pub fn Order.flake_of(self, card: Card, attempt: Int) -> Flake? {
  claim if result is some(flake) { microscope.has_colors(flake.lamp, @colors) }

  if 1 <= attempt <= @tries { @grow(card, attempt) } else { none }
}

// Whether each of the card's first `count` tries is too like a flake in the album.
spec fn are_refused(order: Order, card: Card, count: Int, album: Album) -> Bool {
  every attempt: Int {
    if 1 <= attempt <= count {
      order.flake_of(card, attempt) is some(flake) and not has_room_for(album, flake.outline)
    }
  }
}

// A card is due the earliest of its own tries that differs enough, or nothing if none does.
pub spec fn is_due(order: Order, card: Card, album: Album, given: Flake?) -> Bool {
  flake = given else return are_refused(order, card, order.tries, album)
  identical(given, order.flake_of(card, flake.attempt))
    and has_room_for(album, flake.outline)
    and are_refused(order, card, flake.attempt - 1, album)
}

// Whether both are none, or they're the same flake in all but the lamp's filter.
pub spec fn is_same_but_for_filter(a: Flake?, b: Flake?) -> Bool {
  one = a else return b is none
  b is some(other)
    and one.attempt == other.attempt
    and identical(one.crystal, other.crystal)
    and one.ending == other.ending
    and one.outline == other.outline
    and microscope.have_same_direction(one.lamp, other.lamp)
}

pub proof fn colors_change_no_try(order: Order, colors: Colors, card: Card, attempt: Int) {
  claim is_same_but_for_filter(
    order.flake_of(card, attempt),
    Order { ..order, colors }.flake_of(card, attempt),
  )
}

// The choice of colors never changes which crystal a card gets, or whether it goes without.
pub proof fn colors_change_no_crystal(
  order: Order,
  colors: Colors,
  card: Card,
  album: Album,
  given: Flake?,
  recolored: Flake?,
) {
  require is_due(order, card, album, given)
  require is_due(Order { ..order, colors }, card, album, recolored)

  claim is_same_but_for_filter(given, recolored)

  if given is some(flake) { colors_change_no_try(order, colors, card, flake.attempt) }
  if recolored is some(flake) { colors_change_no_try(order, colors, card, flake.attempt) }
}

// Returns the card's earliest flake that the album accepts, or none if its tries run out.
fn Order.find_flake(self, card: Card, take first: Flake, edit album: Album) -> Flake? {
  proved require identical(some(first), @flake_of(card, 1))

  claim is_due(self, card, old album, result)
  claim album.outlines
    == if result is some(flake) { old album.outlines + [flake.outline] } else { old album.outlines }
  claim album.min_difference == old album.min_difference

  if album.accept(first.outline) { return first }
  var tried = 1
  while tried < @tries {
    invariant 1 <= tried <= @tries and identical(album, old album)
    invariant are_refused(self, card, tried, old album)

    count = min(retries_at_once, @tries - tried)
    retries = parallel.filled_by(count, later => @grow(card, tried + later + 1))
    for later, flake in take retries {
      invariant identical(album, old album) and are_refused(self, card, tried + later, old album)

      if album.accept(flake.outline) { return flake }
    }

    tried += count
  }

  none
}

// An order that's being filled. `first_tries` has been grown ahead, for the cards from `handled`
// on.
pub type Snowfall {
  pub readonly order: Order,
  pub readonly cards: [Card],
  pub readonly handled: Size,
  first_tries: List<Flake>,
  pub readonly album: Album,
}
  claim @album.min_difference == @order.min_difference
  claim every ahead, flake in @first_tries {
    @cards.get(@handled + ahead) is some(card) and identical(some(flake), @order.flake_of(card, 1))
  }

// `cards` are those that need a flake, and `earlier` has the outlines that earlier runs gave out.
pub fn Snowfall.new(
  take order: Order,
  cards: [Card],
  take earlier: List<Outline> = [],
) -> Snowfall {
  Snowfall {
    album: Album.new(order.min_difference, earlier),
    order,
    cards,
    handled: 0,
    first_tries: [],
  }
}

// Call this once for each card, in the list's order. Returns none if the card's tries run out.
pub fn Snowfall.next_flake(edit self, card: Card) -> Flake? {
  require @cards.get(@handled) == card

  claim is_due(@order, card, old @album, result)
  claim @handled == old @handled + 1 and @order == old @order and @cards == old @cards

  // Each flake that's handed out is in the album for good.
  claim @album.outlines
    == if result is some(flake) {
      old @album.outlines + [flake.outline]
    } else {
      old @album.outlines
    }

  if @first_tries.is_empty() {
    upcoming = @cards[@handled..].first_items(first_tries_at_once)
    @first_tries = parallel.map(upcoming, later => @order.grow(later, 1))
  }

  flake = @order.find_flake(card, @first_tries.remove(0), edit @album)
  @handled += 1
  flake
}
