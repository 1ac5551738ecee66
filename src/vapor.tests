test "the rows follow one another without a gap" {
  expect row_start(0) == 1
  for ring in 0..100 {
    expect row_start(ring + 1) == row_start(ring) + spots_in(ring) + 2
  }
}

// One step on the whole plane, with no wedge and no border. A missing cell is undisturbed.
fn plain_step(levels: Map<Cell, Int>, extent: Int) -> Map<Cell, Int> {
  var next = Map<Cell, Int>()
  for q in -extent..=extent {
    for r in -extent..=extent {
      own = levels.get(Cell { q, r }) else undisturbed
      around = Cell { q, r }.neighbors().sum(cell => levels.get(cell) else undisturbed)
      next[Cell { q, r }] = if own == 0 { 0 } else { (2 * own + around + 4) / 8 }
    }
  }

  next
}

test "up to the last step that the border allows, the wedge is exactly the endless plane" {
  border = each(2, 7, 12)
  var vapor = Vapor.new(border), plane = Map.of_pairs([(hex.center, 0)]), steps = 0
  while not vapor.is_at_border() {
    vapor.diffuse()
    steps += 1
    plane = plain_step(plane, steps)
    for cell, level in plane {
      spot = cell.fold()
      expect level
        == if spot.ring < border { Int(vapor.levels[position(spot)]) } else { undisturbed }
    }
  }

  expect steps >= border - 1
}

test "ice turns vapor back, so still air beside it stays undisturbed" {
  var vapor = Vapor.new(5)
  if not vapor.is_at_border() { vapor.diffuse() }
  expect vapor.collected(Spot { ring: 1, offset: 0 }, 1) == 1.0
}
