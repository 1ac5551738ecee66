import sim
import tasks

test "a new crystal is one cell" {
  crystal = Crystal.new()
  expect crystal.has(center) and not center.neighbors().any(cell => crystal.has(cell))
  expect crystal.radius() == 0
}

test "a spot freezes in all twelve wedges" {
  var crystal = Crystal.new()
  for ring in 1..=3 { crystal.freeze(Spot { ring, offset: 0 }, 1.0) }
  crystal.freeze(Spot { ring: 3, offset: 1 }, 1.0)

  var cells = 0
  for q in -5..=5 {
    for r in -5..=5 { cells += Int(crystal.has(Cell { q, r })) }
  }

  expect cells == 1 + 3 * 6 + 12
  expect crystal.radius() == 3
}

test "a spot that doesn't touch the crystal can't freeze" {
  sim.allow_panics(1)
  expect tasks.isolated(() => {
    var crystal = Crystal.new()
    crystal.freeze(Spot { ring: 2, offset: 0 }, 1.0)
  }) fails _
}
