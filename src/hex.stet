// The hexagonal grid and its twelve symmetries.
//
// A snow crystal looks the same after a sixth of a turn, and in a mirror. So the program only keeps
// one wedge of 30 degrees, and `Cell.fold` finds the spot in it that stands for any cell.

// A cell in axial coordinates. The q axis points east, and the r axis 60 degrees from it.
pub data Cell { q: Int, r: Int }

// A cell of the wedge. It's `ring` steps from the center, and `offset` steps along that ring from
// the nearest of the six arms.
pub data Spot { ring: Int, offset: Int } where ring >= 0 and 0 <= offset <= ring / 2

pub const center = Cell { q: 0, r: 0 }

pub fn Cell.neighbors(self) -> [Cell; 6] {
  claim every other: Cell { result.has(other) == touches(self, other) }

  [
    Cell { q: @q + 1, r: @r },
    Cell { q: @q, r: @r + 1 },
    Cell { q: @q - 1, r: @r + 1 },
    Cell { q: @q - 1, r: @r },
    Cell { q: @q, r: @r - 1 },
    Cell { q: @q + 1, r: @r - 1 },
  ]
}

// Whether two cells share a side, which is when their centers are one unit apart.
pub spec fn touches(a: Cell, b: Cell) -> Bool {
  q = a.q - b.q
  r = a.r - b.r
  -1 <= q <= 1 and -1 <= r <= 1 and q != r
}

// Turns the cell a sixth of the way around the center.
pub fn Cell.turned(self) -> Cell { Cell { q: -@r, r: @q + @r } }

// Reflects the cell in the line halfway between the two axes.
pub fn Cell.mirrored(self) -> Cell { Cell { q: @r, r: @q } }

// Turning and mirroring only shuffle the three distances below, so their largest and smallest
// identify a cell up to symmetry.
pub spec fn folds_to(q: Int, r: Int, spot: Spot) -> Bool {
  (a, b, c) = (max(q, -q), max(r, -r), max(q + r, -q - r))
  spot.ring == max(a, max(b, c)) and spot.offset == min(a, min(b, c))
}

pub fn Cell.fold(self) -> Spot {
  claim folds_to(@q, @r, result)

  (a, b, c) = (@q.abs(), @r.abs(), (@q + @r).abs())
  Spot { ring: max(a, max(b, c)), offset: min(a, min(b, c)) }
}

pub fn Spot.cell(self) -> Cell {
  claim folds_to(result.q, result.r, self)

  Cell { q: @ring - @offset, r: @offset }
}

// The number of spots that the wedge has in a ring.
pub fn spots_in(ring: Int) -> Int { ring / 2 + 1 }

pub proof fn fold_ignores_symmetry(cell: Cell) {
  claim cell.turned().fold() == cell.fold()
  claim cell.mirrored().fold() == cell.fold()
}

// Whether one of the six neighbors of the cell at q, r folds to the spot.
pub spec fn is_beside(q: Int, r: Int, spot: Spot) -> Bool {
  folds_to(q + 1, r, spot)
    or folds_to(q, r + 1, spot)
    or folds_to(q - 1, r + 1, spot)
    or folds_to(q - 1, r, spot)
    or folds_to(q, r - 1, spot)
    or folds_to(q + 1, r - 1, spot)
}

// A spot is beside each spot that one of its neighbors folds to.
pub proof fn touching_is_mutual(first: Spot, neighbor: Cell, second: Spot) {
  require touches(Cell { q: first.ring - first.offset, r: first.offset }, neighbor),
    folds_to(neighbor.q, neighbor.r, second)

  claim is_beside(second.ring - second.offset, second.offset, first)
}

// If two spots touch in the wedge, then each image of the first touches an image of the second.
pub proof fn images_touch(image: Cell, first: Spot, second: Spot) {
  require folds_to(image.q, image.r, first),
    is_beside(first.ring - first.offset, first.offset, second)

  claim any other: Cell { touches(image, other) and folds_to(other.q, other.r, second) }

  prove is_beside(image.q, image.r, second)

  try_side(image, 1, 0, second)
  try_side(image, 0, 1, second)
  try_side(image, -1, 1, second)
  try_side(image, -1, 0, second)
  try_side(image, 0, -1, second)
  try_side(image, 1, -1, second)
}

// Suggests one neighbor to the prover.
proof fn try_side(image: Cell, q: Int, r: Int, spot: Spot) {
  require -1 <= q <= 1, -1 <= r <= 1, q != r

  claim if folds_to(image.q + q, image.r + r, spot) {
    any other: Cell { touches(image, other) and folds_to(other.q, other.r, spot) }
  }
}
