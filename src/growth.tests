import random
import ./fall
import ./hex { Cell }

fn steady(humidity: F64, radius: Int) -> List<Air> {
  List.filled(radius, Air { humidity, warmth: 0.5 })
}

// The share of its hexagon that a crystal fills, apart from the last ring, which has only just
// begun.
fn fullness(grown: Crystal) -> F64 {
  radius = grown.radius()
  spots = List.filled_by(radius, ring => hex.spots_in(ring)).sum()
  F64(grown.ice.count((spot, _) => spot.ring < radius)) / F64(spots)
}

test "dry air grows a plate, and damp air grows branches" {
  expect fullness(grow(steady(0.1, 24), 200).crystal) == 1.0
  expect fullness(grow(steady(0.8, 160), 400).crystal) < 0.65
}

type Airs = List<Air> where it.size <= 6
type Border = Int where 1 <= it <= 40

test "a crystal grows to its radius and no further" (airs: Airs) {
  expect grow(airs, 100).crystal.radius() == airs.size
}

test "whatever the border lets grow, a far larger grid grows first" (airs: Airs, border: Border) {
  roomy = grow(airs, 100).crystal
  for spot, ice in grow(airs, border).crystal.ice { expect roomy.ice.get(spot) == ice }
}

test "a near border stops a branching crystal early, and leaves no mark on it" {
  cramped = grow(steady(0.8, 40), 60).crystal
  roomy = grow(steady(0.8, 40), 200).crystal
  expect 10 < cramped.radius() < 40 and roomy.radius() == 40
  for spot, ice in cramped.ice { expect roomy.ice.get(spot) == ice }
}

test "growth says why it ended" {
  expect grow(steady(0.8, 40), 200).ending == :full_grown
  expect grow(steady(0.8, 40), 60).ending == :at_border

  hurried = grow(steady(1.0, 10) + steady(0.0, 30), 300, patience: 20)
  expect hurried.ending == :stalled and 10 <= hurried.crystal.radius() < 40
}

test "a small flake in the slowest air needs less than a hundredth of a ring's steps" {
  arid = List.filled(30, Air { humidity: 0.0, warmth: each(0.0, 1.0) })
  airs = steady(each(0.0, 1.0), 30) + arid
  expect grow(airs, 400, patience: steps_per_ring / 100).ending == :full_grown
}

const full = 1 << 22

// The vapor on an endless plane. It's undisturbed outside the square of rows that's kept.
data Plane { extent: Int, levels: List<Int> }

fn Plane.at(self, q: Int, r: Int) -> Int {
  if q < -@extent or q > @extent or r < -@extent or r > @extent { return full }
  @levels[(q + @extent) * (2 * @extent + 1) + r + @extent]
}

// The same growth on the whole plane, with no wedge, no border and no list of sites. Returns the
// thickness of each cell of ice.
fn plain_growth(airs: [Air]) -> Map<Cell, F64> {
  var ice = Map.of_pairs([(hex.center, 3.0)]), films = Map<Cell, Film>(), radius = 0
  var plane = Plane { extent: 0, levels: [0] }, disturbed = 0
  while radius < airs.size {
    now = airs[radius]
    extent = disturbed + 1
    var levels = List<Int>()
    for q in -extent..=extent {
      for r in -extent..=extent {
        own = plane.at(q, r)
        var around = 0, sides = 0
        for (east, north) in [(1, 0), (0, 1), (-1, 1), (-1, 0), (0, -1), (1, -1)] {
          beside = plane.at(q + east, r + north)
          around += beside
          if beside == 0 { sides += 1 }
        }

        var level = if own == 0 { 0 } else { (2 * own + around + 4) / 8 }
        if own > 0 and sides > 0 {
          arrived = F64(level + sides * own / 8) / F64(full) * now.density()
          edit film = films.get_or_insert(Cell { q, r }, Film {})
          film.condense(arrived)
          if now.freezes(sides, film, arrived) {
            ice[Cell { q, r }] = now.thickness(film)
            radius = max(radius, (q.abs() + r.abs() + (q + r).abs()) / 2)
            level = 0
          } else {
            level = 1 + (film.evaporate(now) / now.density() * F64(full)).to_int_clamped()
          }
        }

        if level != full { disturbed = max(disturbed, max(q.abs(), r.abs())) }
        levels.push(level)
      }
    }

    plane = Plane { extent, levels }
  }

  ice
}

fn expect_plain_growth(airs: [Air]) -> Crystal {
  plane = plain_growth(airs)
  grown = grow(airs, 600).crystal
  extent = airs.size + 1
  for q in -extent..=extent {
    for r in -extent..=extent {
      cell = Cell { q, r }
      expect grown.ice.get(cell.fold())?.thickness == plane.get(cell)
    }
  }

  grown
}

test "the wedge grows exactly what the whole plane would" {
  _ = expect_plain_growth(steady(0.3, 3) + steady(1.0, 7))
}

test "a small flake is the whole plane's in any air" (airs: Airs) { _ = expect_plain_growth(airs) }

test "a flake with side branches is the whole plane's" {
  set_time_limit(120s)
  var rng = random.new(1)
  stages = each("wet", "dry,wet:4", "wet:5,arid")
  grown = expect_plain_growth(fall.parse(stages).vary(100, edit rng))

  // A side branch has air between it and the arm.
  expect grown.ice.count((spot, _) => {
    spot.offset > 0 and not grown.ice.has(Spot { ring: spot.ring, offset: spot.offset - 1 })
  }) >= 10
}
