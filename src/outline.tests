import random
import ./fall
import ./growth
import ./portrait
import ../test/tracing

// A crystal with bare arms, and the other spots that `is_ice` chooses.
fn drawn_crystal(radius: Int, is_ice: fn(Spot) -> Bool) -> Crystal {
  var crystal = Crystal.new()
  for ring in 1..=radius {
    for offset in 0..hex.spots_in(ring) {
      if offset == 0 or is_ice(Spot { ring, offset }) { crystal.freeze(Spot { ring, offset }, 1.0) }
    }
  }

  crystal
}

fn drawn(radius: Int, is_ice: fn(Spot) -> Bool) -> Outline {
  Outline.of(drawn_crystal(radius, is_ice))
}

test "size makes no difference" {
  expect difference(drawn(40, _ => true), drawn(90, _ => true)) == 0
  expect difference(drawn(46, spot => spot.offset < 5), drawn(94, spot => spot.offset < 11)) == 0
}

test "a hole in the ice isn't part of the outline" {
  (hollow, plate) = (drawn(40, spot => spot.ring == 40), drawn(40, _ => true))
  expect hollow.solid == plate.solid and difference(hollow, plate) == 0
}

test "a plate of half the width has a quarter of the area" {
  // The arms, which are three cells wide with their edges, cover 2% or 3% more.
  expect difference(drawn(191, spot => spot.ring < 96), drawn(191, _ => true)) == 72
}

test "twigs that merely don't line up make little difference" {
  even = drawn(191, spot => spot.offset < 40 and spot.ring % 4 == 0)
  odd = drawn(191, spot => spot.offset < 40 and spot.ring % 4 == 2)
  expect even != odd and difference(even, odd) < 8
}

test "an inlet that's too narrow to show in a portrait is closed" {
  with_inlet_of_1 = drawn(40, spot => spot.ring == 40 and spot.offset < 20)
  with_inlet_of_2 = drawn(41, spot => spot.ring == 41 and spot.offset < 20)
  with_inlet_of_3 = drawn(40, spot => spot.ring == 40 and spot.offset < 19)
  plate = drawn(40, _ => true)
  expect difference(with_inlet_of_1, plate) == 0
  expect difference(with_inlet_of_2, plate) == 0
  expect difference(with_inlet_of_3, plate) == 70
}

// An outline as cells of the whole plane, with no wedge, samples or patches.
data PlainOutline { solid: Set<Cell>, lace: Set<Cell> }

fn plain_outline(crystal: Crystal) -> PlainOutline {
  extent = crystal.radius() + 2
  var inside = Set<Cell>(), covered = Set<Cell>()
  for q in -extent..=extent {
    for r in -extent..=extent {
      inside.add(Cell { q, r })
      if crystal.has(Cell { q, r }) { covered.extend(Cell { q, r }.neighbors()) }
    }
  }

  var waiting: List<Cell> = [Cell { q: extent, r: extent }]
  while waiting.pop() is some(cell) {
    if covered.has(cell) or not inside.has(cell) { continue }
    inside.swap_remove(cell)
    waiting.extend(cell.neighbors())
  }

  PlainOutline { solid: inside, lace: covered }
}

fn plain_difference(a: Set<Cell>, b: Set<Cell>) -> Int {
  both = a.count(cell => b.has(cell))
  either = a.size + b.size - both
  100 * (either - both) / either
}

test "grown flakes differ by at least as much, cell for cell, as their outlines say" {
  set_time_limit(120s)
  radius = each(40, 110)
  var rng = random.new(1)
  crystals = ["dry", "mild,wet:2", "dry,damp:2,dry,wet:2,35", "damp", "wet", "wet,arid"].map(
    stages => growth.grow(fall.parse(stages).vary(radius, edit rng), 6 * radius).crystal
  )
  outlines = crystals.map(crystal => Outline.of(crystal))
  cells = crystals.map(crystal => plain_outline(crystal))
  for a in 0..crystals.size {
    for b in 0..a {
      solid = plain_difference(cells[a].solid, cells[b].solid)
      lace = plain_difference(cells[a].lace, cells[b].lace)

      // Patches forgive twigs that don't line up, so they find a little less.
      expect solid - 4 <= shape_difference(outlines[a].solid, outlines[b].solid) <= solid
      expect lace - 4 <= shape_difference(outlines[a].lace, outlines[b].lace) <= lace
    }
  }
}

test "one cell that closes off a large bay doesn't make another flake" {
  // The walls of the bay meet at offset 47, and each of these is a cell longer than the last.
  length = each(43..=47)
  shorter = drawn(94, spot => spot.ring == 94 and spot.offset < length)
  longer = drawn(94, spot => spot.ring == 94 and spot.offset <= length)
  expect difference(shorter, longer) <= 1
}

fn pictured(crystal: Crystal) -> List<u32> {
  tracing.trace_outline(portrait.photograph(crystal, tracing.pixels))
}

test "in a small flake or a large one, a bay counts for no more than the portrait shows" {
  set_time_limit(300s)
  radius = each(100, 240, 360, 500, 720, 1000)
  plate = drawn_crystal(radius, _ => true)
  (plate_outline, plate_picture) = (Outline.of(plate), pictured(plate))
  for inlet in 2..=7 {
    bayed = drawn_crystal(radius, spot => {
      10 * spot.ring >= 9 * radius and spot.ring - 2 * spot.offset > inlet
    })

    counted = difference(Outline.of(bayed), plate_outline)
    expect F64(counted) <= tracing.percent_apart(pictured(bayed), plate_picture).ceil()

    // The widest inlet shows in every portrait, and its bay is most of the plate.
    if inlet == 7 { expect counted >= 70 }
  }
}
