// The ice of one snowflake. It can only grow, by freezing cells that touch it.
import ./hex { Cell, Spot, center, folds_to, is_beside, touches }

pub const seed = Spot { ring: 0, offset: 0 }

// `order` counts the spots that froze before this one, and `parent` is the older ice that it grew
// from.
pub data Ice { order: Size, parent: Spot, thickness: F64 }

pub type Crystal { pub readonly ice: Map<Spot, Ice> }
  claim @ice.has(seed)
  claim every _, ice in @ice { ice.order < @ice.size }
  // All ice but the seed touches older ice.
  claim every spot, ice in @ice {
    spot == seed
      or (is_beside(spot.ring - spot.offset, spot.offset, ice.parent)
        and @ice.get(ice.parent) is some(parent)
        and parent.order < ice.order)
  }

pub fn Crystal.new() -> Crystal {
  Crystal { ice: Map.of_pairs([(seed, Ice { order: 0, parent: seed, thickness: 3.0 })]) }
}

pub fn Crystal.has(self, cell: Cell) -> Bool { @ice.has(cell.fold()) }

// The ring of the farthest ice.
pub fn Crystal.radius(self) -> Int {
  var radius = 0
  for spot, _ in @ice { radius = max(radius, spot.ring) }
  radius
}

pub spec fn touches_ice(crystal: Crystal, spot: Spot) -> Bool {
  opaque

  any other: Spot {
    crystal.ice.has(other) and is_beside(spot.ring - spot.offset, spot.offset, other)
  }
}

fn Crystal.ice_beside(self, spot: Spot) -> Spot? {
  claim if touches_ice(self, spot) { result is not none }
  claim if result is some(other) {
    @ice.has(other) and is_beside(spot.ring - spot.offset, spot.offset, other)
  }

  spot.cell().neighbors().first_where(cell => @has(cell))?.fold()
}

// Freezes the spot, and so all of its images around the crystal.
pub fn Crystal.freeze(edit self, spot: Spot, thickness: F64) {
  require not @ice.has(spot)

  // The program never trips the check above or the panic below. They're only there for tests.
  proved require not @ice.has(spot) and touches_ice(self, spot)

  claim @ice.has(spot)
  claim every other: Spot { other == spot or @ice.has(other) == (old @ice).has(other) }
  claim every other: Spot {
    if touches_ice(old self, other) { touches_ice(self, other) }
  }

  parent = @ice_beside(spot) else panic("only a cell that touches the crystal can freeze")
  @ice[spot] = Ice { order: @ice.size, parent, thickness }
}

pub proof fn is_symmetric(crystal: Crystal, cell: Cell) {
  claim crystal.has(cell.turned()) == crystal.has(cell)
  claim crystal.has(cell.mirrored()) == crystal.has(cell)
}

// Whether one can walk from the cell to the center in at most this many steps, all of them on ice.
pub spec fn is_joined(crystal: Crystal, cell: Cell, steps: Int) -> Bool {
  if steps < 0 or not any spot, _ in crystal.ice { folds_to(cell.q, cell.r, spot) } { return false }
  cell == center or any next: Cell { touches(cell, next) and is_joined(crystal, next, steps - 1) }
}

pub proof fn is_one_piece(crystal: Crystal, cell: Cell) {
  require crystal.has(cell)

  claim is_joined(crystal, cell, crystal.ice.size)

  follow_parents(crystal, cell, cell.fold(), crystal.ice.size)
}

proof fn follow_parents(crystal: Crystal, cell: Cell, spot: Spot, steps: Int) {
  require folds_to(cell.q, cell.r, spot), crystal.ice.has(spot), crystal.ice[spot].order <= steps
  decreases steps

  claim is_joined(crystal, cell, steps)

  if spot != seed {
    parent = crystal.ice[spot].parent
    hex.images_touch(cell, spot, parent)
    prove every next: Cell {
      if folds_to(next.q, next.r, parent) { is_joined(crystal, next, steps - 1) }
    } by {
      follow_parents(crystal, next, parent, steps - 1)
    }
  }
}
