// Water vapor, diffusing over the wedge.
//
// A cell's vapor is a whole number, so the crystal's pull on it ends at a definite ring, beyond
// which the air is exactly as it began. Only the rings up to there are computed, and until that one
// nears the border, the grid can't be told from an endless one.
import ./hex { Cell, Spot, spots_in }

// The vapor in undisturbed air. Ice holds none, and open air always holds at least 1.
const undisturbed = 1 << 22

type Level = u32 where it <= undisturbed

// Each ring is a row of `levels`. It has one extra place at each end, for a copy of the neighbor
// that lies across the edge of the wedge.
pub type Vapor {
  levels: List<Level>,
  previous: List<Level>,  // The levels before the last step.
  edges: List<Edges>,     // One for each ring inside the border.
  reach: Int,             // The last ring that isn't undisturbed.
}

// Where the two extra places of a row are copied from.
data Edges { first: Int, last: Int }

// The position of the ring's first spot. The rows before it have 3, 3, 4, 4, 5… places.
fn row_start(ring: Int) -> Int { (ring - 1) * (ring - 1) / 4 + 3 * ring + 1 }

fn position(spot: Spot) -> Int { row_start(spot.ring) + spot.offset }

// Returns undisturbed air out to the ring `border`, around one cell of ice.
pub fn Vapor.new(border: Int) -> Vapor {
  require border >= 1

  var levels = List<Level>.filled(row_start(border + 1) - 1, undisturbed)
  levels[row_start(0)] = 0
  edges = List.filled_by(border, ring => Edges {
    first: position(Cell { q: ring + 1, r: -1 }.fold()),
    last: position(Cell { q: ring - spots_in(ring), r: spots_in(ring) }.fold()),
  })

  Vapor { levels, previous: levels, edges, reach: 0 }
}

// Whether the next step could disturb the border's ring, and so go differently on a larger grid.
pub fn Vapor.is_at_border(self) -> Bool { @reach + 1 >= @edges.size }

// Each cell of air keeps a quarter of its vapor, and gives an eighth to each neighbor. What it
// gives to ice is counted by `collected`.
pub fn Vapor.diffuse(edit self) {
  proved require not @is_at_border()

  swap(edit @levels, edit @previous)
  outermost = @reach + 1
  for ring in 0..=outermost {
    start = row_start(ring)
    @previous[start - 1] = @previous[@edges[ring].first]
    @previous[start + spots_in(ring)] = @previous[@edges[ring].last]
  }

  diffuse_rings(@previous, edit @levels, outermost)
  if @levels[row_start(outermost)..][..spots_in(outermost)].any(level => level != undisturbed) {
    @reach = outermost
  }
}

simd fn diffuse_rings(before: [Level], edit after: [Level], outermost: Int) {
  for ring in 1..=outermost {
    size = spots_in(ring)
    inner = before[row_start(ring - 1) - 1..][..size + 1]
    row = before[row_start(ring) - 1..][..size + 2]
    outer = before[row_start(ring + 1)..][..size + 1]
    edit out = after[row_start(ring)..][..size]
    for k in 0..size {
      own: u32 = row[k + 1]
      around: u32 = row[k] + row[k + 2] + inner[k] + inner[k + 1] + outer[k] + outer[k + 1]
      out[k] = if own == 0 { 0 } else { (2 * own + around + 4) / 8 }
    }
  }
}

// The vapor that the last step left at a spot with this many sides of ice, which turn vapor back.
// It's a share of what undisturbed air holds.
pub fn Vapor.collected(self, spot: Spot, icy_sides: Int) -> F64 {
  at = position(spot)
  F64(Int(@levels[at]) + icy_sides * Int(@previous[at]) / 8) / F64(undisturbed)
}

// Leaves only this share of vapor at a spot of air.
pub fn Vapor.deplete(edit self, spot: Spot, share: F64) {
  require 0.0 <= share < 1.0

  level = (share * F64(undisturbed)).to_int(0, undisturbed - 1) else panic("a share is below 1")
  @levels[position(spot)] = u32(level + 1)
  @reach = max(@reach, spot.ring)
}

// Marks a spot as ice, which vapor no longer enters.
pub fn Vapor.seal(edit self, spot: Spot) {
  @levels[position(spot)] = 0
  @reach = max(@reach, spot.ring)
}
