import ./hex { Cell }

fn steady(humidity: F64, radius: Int) -> List<Air> {
  List.filled(radius, Air { humidity, warmth: 0.5 })
}

// The share of its hexagon that a crystal fills, apart from the last ring, which has only just
// begun.
fn fullness(grown: Crystal) -> F64 {
  radius = grown.radius()
  spots = List.filled_by(radius, ring => hex.spots_in(ring)).sum()
  F64(grown.ice.count((spot, _) => spot.ring < radius)) / F64(spots)
}

test "dry air grows a plate, and damp air grows branches" {
  expect fullness(grow(steady(0.1, 24), 200).crystal) == 1.0
  expect fullness(grow(steady(0.8, 160), 400).crystal) < 0.65
}

type Airs = List<Air> where it.size <= 6
type Border = Int where 1 <= it <= 40

test "a crystal grows to its radius and no further" (airs: Airs) {
  expect grow(airs, 100).crystal.radius() == airs.size
}

test "whatever the border lets grow, a far larger grid grows first" (airs: Airs, border: Border) {
  roomy = grow(airs, 100).crystal
  for spot, ice in grow(airs, border).crystal.ice { expect roomy.ice.get(spot) == ice }
}

test "a near border stops a branching crystal early, and leaves no mark on it" {
  cramped = grow(steady(0.8, 40), 60).crystal
  roomy = grow(steady(0.8, 40), 200).crystal
  expect 10 < cramped.radius() < 40 and roomy.radius() == 40
  for spot, ice in cramped.ice { expect roomy.ice.get(spot) == ice }
}

test "growth says why it ended" {
  expect grow(steady(0.8, 40), 200).ending == :full_grown
  expect grow(steady(0.8, 40), 60).ending == :at_border

  hurried = grow(steady(1.0, 10) + steady(0.0, 30), 300, patience: 20)
  expect hurried.ending == :stalled and 10 <= hurried.crystal.radius() < 40
}

test "the slowest air needs less than a hundredth of the steps that a ring is allowed" {
  arid = List.filled(30, Air { humidity: 0.0, warmth: each(0.0, 1.0) })
  airs = steady(each(0.0, 1.0), 30) + arid
  expect grow(airs, 400, patience: steps_per_ring / 100).ending == :full_grown
}

// The same growth on the whole plane, with no wedge, no border and no list of sites. Returns the
// thickness of each cell of ice.
fn plain_growth(airs: [Air]) -> Map<Cell, F64> {
  full = 1 << 22
  var ice = Map.of_pairs([(hex.center, 3.0)]), films = Map<Cell, Film>(), radius = 0
  var disturbed = Map.of_pairs([(hex.center, 0)])
  while radius < airs.size {
    now = airs[radius]
    var next = Map<Cell, Int>(), frozen = Map<Cell, F64>()
    for cell in Set.of(disturbed.keys().flat_map(each => copy each.neighbors()[..])) {
      if ice.has(cell) { continue }
      own = disturbed.get(cell) else full
      var level = (2 * own + cell.neighbors().sum(other => disturbed.get(other) else full) + 4) / 8
      sides = cell.neighbors().count(other => ice.has(other))
      if sides > 0 {
        arrived = F64(level + sides * own / 8) / F64(full) * now.density()
        edit film = films.get_or_insert(cell, Film {})
        film.condense(arrived)
        if now.freezes(sides, film, arrived) { frozen[cell] = now.thickness(film) }
        level = 1 + (film.evaporate(now) / now.density() * F64(full)).to_int_clamped()
      }

      if level != full { next[cell] = level }
    }

    for cell, thickness in frozen {
      ice[cell] = thickness
      radius = max(radius, (cell.q.abs() + cell.r.abs() + (cell.q + cell.r).abs()) / 2)
    }

    for cell, _ in ice { next[cell] = 0 }
    disturbed = next
  }

  ice
}

test "the wedge grows exactly what the whole plane would" {
  airs = steady(0.3, 3) + steady(1.0, 7)
  plane = plain_growth(airs)
  grown = grow(airs, 100).crystal
  for q in -11..=11 {
    for r in -11..=11 {
      cell = Cell { q, r }
      expect grown.ice.get(cell.fold())?.thickness == plane.get(cell)
    }
  }
}
