// Finds a flake for each card, regrowing those that are too like an earlier one.
import parallel
import random
import ./album { Album, MinDifference }
import ./cards { Card }
import ./crystal { Crystal }
import ./fall { Fall }
import ./growth
import ./microscope { Lamp }
import ./outline { Outline }

pub type Tries = Int where it >= 1

pub data Order { fall: Fall, seed: Int, radius: Size, min_difference: MinDifference, tries: Tries }

// `attempt` counts from 1.
pub data Flake { attempt: Int, crystal: Crystal, outline: Outline, lamp: Lamp }

// Flakes are grown ahead of need, this many at once. They're still judged in order, so this only
// affects the speed.
const first_tries_at_once = 16
const retries_at_once = 4

// Dry air grows slowly, and draws vapor from several radii away. A wide grid costs little, since
// only the disturbed rings are computed.
fn border_for(radius: Int) -> Int { 5 * radius + 100 }

fn Order.grow(self, card: Card, attempt: Int) -> Flake {
  var rng = random.stream(card.seed(@seed), attempt)
  lamp = Lamp.pick(edit rng)
  crystal = growth.grow(@fall.vary(@radius, edit rng), border_for(@radius))
  Flake { attempt, outline: Outline.of(crystal), crystal, lamp }
}

// Returns the card's earliest flake that the album accepts, or none if its tries run out.
fn Order.find_flake(self, card: Card, take first: Flake, edit album: Album) -> Flake? {
  claim album.outlines
    == if result is some(flake) { old album.outlines + [flake.outline] } else { old album.outlines }
  claim album.min_difference == old album.min_difference

  if album.accept(first.outline) { return first }
  var tried = 1
  while tried < @tries {
    count = min(retries_at_once, @tries - tried)
    retries = parallel.filled_by(count, later => @grow(card, tried + later + 1))
    for flake in take retries {
      if album.accept(flake.outline) { return flake }
    }

    tried += count
  }

  none
}

// `album` has the outlines of the flakes that were delivered, and `missed` the cards without one.
pub data Tally { album: Album, missed: List<Card> }

// Passes each card that gets a flake to `deliver`, in the list's order.
pub fn Order.fill<E>(self, cards: [Card], deliver: fn(Card, Flake) fails E) -> Tally {
  // Every card is counted, as served or as missed.
  claim if succeeds {
    result.album.outlines.size + result.missed.size == cards.size
  }

  claim if succeeds { result.album.min_difference == @min_difference }

  var album = Album.new(@min_difference), missed = List<Card>(), first_tries = List<Flake>()
  for at, card in cards {
    invariant album.outlines.size + missed.size == at and album.min_difference == @min_difference

    if first_tries.is_empty() {
      first_tries =
        parallel.map(cards[at..].first_items(first_tries_at_once), next => @grow(next, 1))
    }

    match @find_flake(card, first_tries.remove(0), edit album) {
      some(flake) => deliver(card, flake)
      none => missed.push(card)
    }
  }

  Tally { album, missed }
}
