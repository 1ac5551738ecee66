// The outline of a crystal with bare arms, and the other spots that `is_ice` chooses.
fn drawn(radius: Int, is_ice: fn(Spot) -> Bool) -> Outline {
  var crystal = Crystal.new()
  for ring in 1..=radius {
    for offset in 0..hex.spots_in(ring) {
      if offset == 0 or is_ice(Spot { ring, offset }) { crystal.freeze(Spot { ring, offset }, 1.0) }
    }
  }

  Outline.of(crystal)
}

test "size makes no difference" {
  expect difference(drawn(40, _ => true), drawn(90, _ => true)) == 0
  expect difference(drawn(47, spot => spot.offset < 6), drawn(95, spot => spot.offset < 12)) == 0
}

test "a hole in the ice isn't part of the outline" {
  expect drawn(40, spot => spot.ring == 40) == drawn(40, _ => true)
}

test "a plate of half the width has a quarter of the area" {
  // The arms, which are one cell wide, cover about 1% more.
  expect difference(drawn(191, spot => spot.ring < 96), drawn(191, _ => true)) == 73
}

test "twigs that merely don't line up make little difference" {
  even = drawn(191, spot => spot.offset < 40 and spot.ring % 4 == 0)
  odd = drawn(191, spot => spot.offset < 40 and spot.ring % 4 == 2)
  expect even != odd and difference(even, odd) < 8
}
