fn small_order(seed: Int, min_difference: MinDifference, tries: Tries) -> Order {
  Order { fall: fall.parse("mild,wet:2"), seed, radius: 48, min_difference, tries }
}

fn people(count: Int) -> List<Card> { cards.from_list("Ann\nBo\n".repeat(count / 2)) }

test "growing ahead gives what one flake at a time would" {
  order = small_order(each(1, 2), 12, each(1, 3, 7))
  list = people(20)

  var expected = List<(Int, Int, Outline)>(), missed = List<Card>()
  for card in list {
    served = expected.size
    for attempt in 1..=order.tries {
      grown = order.grow(card, attempt).outline
      if expected.all(earlier => outline.difference(earlier.2, grown) >= 12) {
        expected.push((card.number, attempt, grown))
        break
      }
    }

    if expected.size == served { missed.push(card) }
  }

  var delivered = List<(Int, Int, Outline)>()
  tally = order.fill(list, (card, flake) => {
    delivered.push((card.number, flake.attempt, Outline.of(flake.crystal)))
  })

  expect delivered == expected and tally.missed == missed

  // The case has to exercise both a shortfall and a regrowth.
  expect not missed.is_empty()
  expect order.tries == 1 or delivered.any(served => served.1 > 1)
}

test "when no two flakes can differ enough, only the first card is served" {
  var served = List<Int>()
  tally = small_order(1, 100, 2).fill(people(4), (card, _) => served.push(card.number))
  expect served == [1] and tally.missed.map(card => card.number) == [2, 3, 4]
}
