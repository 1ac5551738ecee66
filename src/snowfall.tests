import fnv
import ./air { Air }
import ./cards

fn small_order(seed: Int, min_difference: MinDifference, tries: Tries) -> Order {
  Order { fall: fall.parse("mild,wet:2"), seed, radius: 48, min_difference, tries }
}

fn people(count: Int) -> List<Card> { cards.first_cards("Ann\nBo\n".repeat(count / 2)) }

// Returns the number, the try and the outline of each card that's served.
fn fill_one_at_a_time(order: Order, list: [Card]) -> List<(Int, Int, Outline)> {
  var served = List<(Int, Int, Outline)>()
  for card in list {
    for attempt in 1..=order.tries {
      grown = order.grow(card, attempt).outline
      if served.all(earlier => outline.difference(earlier.2, grown) >= order.min_difference) {
        served.push((card.number, attempt, grown))
        break
      }
    }
  }

  served
}

test "growing ahead gives what one flake at a time would" {
  set_time_limit(120s)
  list = people(20)
  var latest_try = 0
  for seed in [1, 2] {
    for tries in [1, 3, 7] {
      order = small_order(seed, 12, tries)
      var snowfall = Snowfall.new(order, list), delivered = List<(Int, Int, Outline)>()
      for card in list {
        flake = snowfall.next_flake(card) else continue
        delivered.push((card.number, flake.attempt, Outline.of(flake.crystal)))
        latest_try = max(latest_try, flake.attempt)
      }

      expect delivered == fill_one_at_a_time(order, list)
      expect delivered.size < list.size
    }
  }

  // Some card has to be served from a second batch of retries, or that path wasn't tried.
  expect latest_try > 1 + retries_at_once
}

test "when no two flakes can differ enough, only the first card is served" {
  list = people(4)
  var snowfall = Snowfall.new(small_order(1, 100, 2), list)
  expect snowfall.next_flake(list[0]) is not none
  for card in list[1..] { expect snowfall.next_flake(card) is none }
}

// The driest air is the slowest, and draws vapor from farthest away.
test "the real grid lets the driest flake reach its radius, up to the default of 240" {
  set_time_limit(300s)
  radius = each(1, 8, 48, 240)
  airs = List.filled(radius, Air { humidity: 0.0, warmth: each(0.0, 1.0) })
  grown = growth.grow(airs, border_for(radius))
  expect grown.ending == :full_grown and grown.crystal.radius() == radius
}

// A fingerprint of where a flake's ice is, and how thick, whatever order it froze in.
fn fingerprint(list: Str, stages: Str, seed: Int, attempt: Int) -> u64 {
  order = Order { ..small_order(seed, 1, attempt), fall: fall.parse(stages) }
  card = cards.first_cards(list).last() else panic("the list has a name")
  spots = order.grow(card, attempt).crystal.ice
    .map((spot, ice) => { "{spot.ring} {spot.offset} {ice.thickness.to_fixed(6)}" })

  fnv.hash_64(spots.sorted().join("\n"))
}

// If one of these changes, a card maker can no longer make last year's cards again.
test fingerprint {
  "Ann", "mild,wet:2", 1, 1                  => 0x8dd7_3a6f_7179_3d7a
  "Ann\nAnn", "mild,wet:2", 1, 1             => 0xe97e_15b1_f12d_a8e1
  "Ann", "mild,wet:2", -7, 1                 => 0x6a7b_bed1_775e_c2a7
  "Ann", "mild,wet:2", 1, 6                  => 0xf929_aa3f_9d27_df74
  "Zoë", "arid,dry,mild,damp,wet,35:2", 1, 1 => 0x2dd1_8b64_f392_b7f0
}
