// The hexagonal grid and its twelve symmetries.
//
// A snow crystal looks the same after a sixth of a turn, and in a mirror. So the program only keeps
// one wedge of 30 degrees, and `Cell.fold` finds the spot in it that stands for any cell.

// A cell in axial coordinates. The q axis points east, and the r axis 60 degrees from it.
pub data Cell { q: Int, r: Int }

// A cell of the wedge. It's `ring` steps from the center, and `offset` steps along that ring from
// the nearest of the six arms.
pub data Spot { ring: Int, offset: Int }

pub const center = Cell { q: 0, r: 0 }

pub fn Cell.neighbors(self) -> [Cell; 6] {
  claim every other: Cell { result.has(other) == touches(self, other) }

  [
    Cell { q: @q + 1, r: @r },
    Cell { q: @q, r: @r + 1 },
    Cell { q: @q - 1, r: @r + 1 },
    Cell { q: @q - 1, r: @r },
    Cell { q: @q, r: @r - 1 },
    Cell { q: @q + 1, r: @r - 1 },
  ]
}

// Whether two cells share a side, which is when their centers are one unit apart.
pub spec fn touches(a: Cell, b: Cell) -> Bool {
  q = a.q - b.q
  r = a.r - b.r
  -1 <= q <= 1 and -1 <= r <= 1 and q != r
}

// Turns the cell a sixth of the way around the center.
pub fn Cell.turned(self) -> Cell { Cell { q: -@r, r: @q + @r } }

// Reflects the cell in the line halfway between the two axes.
pub fn Cell.mirrored(self) -> Cell { Cell { q: @r, r: @q } }

// Turning and mirroring only shuffle the three distances below, so their largest and smallest
// identify a cell up to symmetry.
pub fn Cell.fold(self) -> Spot {
  claim 0 <= 2 * result.offset <= result.ring

  (a, b, c) = (@q.abs(), @r.abs(), (@q + @r).abs())
  Spot { ring: max(a, max(b, c)), offset: min(a, min(b, c)) }
}

pub fn Spot.cell(self) -> Cell {
  claim if 0 <= 2 * @offset <= @ring { result.fold() == self }

  Cell { q: @ring - @offset, r: @offset }
}

// The number of spots that the wedge has in a ring.
pub fn spots_in(ring: Int) -> Int { ring / 2 + 1 }

pub proof fn fold_ignores_symmetry(cell: Cell) {
  claim cell.turned().fold() == cell.fold()
  claim cell.mirrored().fold() == cell.fold()
}
