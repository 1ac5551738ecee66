// Finds a flake for each card, regrowing those that are too like an earlier one.
import parallel
import random
import ./album { Album, MinDifference }
import ./cards { Card }
import ./crystal { Crystal }
import ./fall { Fall }
import ./growth
import ./microscope { Lamp }
import ./outline { Outline }

pub type Tries = Int where it >= 1

pub data Order { fall: Fall, seed: Int, radius: Size, min_difference: MinDifference, tries: Tries }

// `attempt` counts from 1.
pub data Flake { attempt: Int, crystal: Crystal, outline: Outline, lamp: Lamp }

// Flakes are grown ahead of need, this many at once. They're still judged in order, so this only
// affects the speed.
const first_tries_at_once = 16
const retries_at_once = 4

// Dry air grows slowly, and draws vapor from several radii away. A wide grid costs little, since
// only the disturbed rings are computed.
fn border_for(radius: Int) -> Int { 5 * radius + 100 }

fn Order.grow(self, card: Card, attempt: Int) -> Flake {
  var rng = random.stream(card.seed(@seed), attempt)
  lamp = Lamp.pick(edit rng)
  crystal = growth.grow(@fall.vary(@radius, edit rng), border_for(@radius))
  Flake { attempt, outline: Outline.of(crystal), crystal, lamp }
}

// Returns the card's earliest flake that the album accepts, or none if its tries run out.
fn Order.find_flake(self, card: Card, take first: Flake, edit album: Album) -> Flake? {
  claim album.outlines
    == if result is some(flake) { old album.outlines + [flake.outline] } else { old album.outlines }
  claim album.min_difference == old album.min_difference

  if album.accept(first.outline) { return first }
  var tried = 1
  while tried < @tries {
    count = min(retries_at_once, @tries - tried)
    retries = parallel.filled_by(count, later => @grow(card, tried + later + 1))
    for flake in take retries {
      if album.accept(flake.outline) { return flake }
    }

    tried += count
  }

  none
}

// An order that's being filled. `first_tries` has been grown ahead, for the cards from `settled`
// on.
pub type Snowfall {
  order: Order,
  cards: [Card],
  settled: Size,
  first_tries: List<Flake>,
  album: Album,
}
  claim @album.min_difference == @order.min_difference

pub fn Snowfall.new(take order: Order, cards: [Card]) -> Snowfall {
  Snowfall { album: Album.new(order.min_difference), order, cards, settled: 0, first_tries: [] }
}

// Call this once for each card, in the list's order. Returns none if the card's tries run out.
pub fn Snowfall.next_flake(edit self) -> Flake? {
  // Each flake that's handed out is in the album for good.
  claim @album.outlines
    == if result is some(flake) {
      old @album.outlines + [flake.outline]
    } else {
      old @album.outlines
    }

  if @first_tries.is_empty() {
    upcoming = @cards[@settled..].first_items(first_tries_at_once)
    @first_tries = parallel.map(upcoming, card => @order.grow(card, 1))
  }

  flake = @order.find_flake(@cards[@settled], @first_tries.remove(0), edit @album)
  @settled += 1
  flake
}
