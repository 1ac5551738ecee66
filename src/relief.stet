// A crystal's surface as a smooth landscape: ridges where the ice froze thick, and a rounded rim.
import shading { Vec2, vec2 }
import ./crystal { Crystal }
import ./hex { Cell, Spot }

// `cover` goes from 0 in the air to 1 on the ice, and `slope` points uphill.
pub data Surface { cover: F32, slope: Vec2 }

const open_air = Surface { cover: 0.0, slope: vec2(0.0, 0.0) }

// `cells` has a row for each r, and both coordinates run from -extent to extent.
pub type Relief { extent: Int, cells: List<Surface> }

const row_spacing: F32 = 0.8660254  // The distance between rows of cells is half the root of 3.
const rim_width = 4                 // The rim is rounded off over this many cells.
const rim_height: F32 = 0.9
const ridge_height: F32 = 3.2

// A number for each spot of the wedge out to some ring, and 0 beyond it.
type Layer { rings: List<List<F32>> }

fn Layer.of(extent: Int, value: fn(Spot) -> F32) -> Layer {
  Layer {
    rings: List.filled_by(extent + 1, ring => {
      List.filled_by(hex.spots_in(ring), offset => value(Spot { ring, offset }))
    }),
  }
}

fn Layer.at(self, cell: Cell) -> F32 {
  spot = cell.fold()
  if spot.ring < @rings.size { @rings[spot.ring][spot.offset] } else { 0.0 }
}

fn Layer.blurred(self) -> Layer {
  Layer.of(@rings.size - 1, spot => {
    (3.0 * @at(spot.cell()) + spot.cell().neighbors().sum(cell => @at(cell))) / 9.0
  })
}

// For each spot of ice, the number of steps to the air, up to `rim_width`.
fn depths(cover: Layer) -> Layer {
  var depth = cover
  for _ in 1..rim_width {
    depth = Layer.of(cover.rings.size - 1, spot => {
      var least = depth.at(spot.cell())
      for cell in spot.cell().neighbors() { least = min(least, depth.at(cell)) }
      cover.at(spot.cell()) * (least + 1.0)
    })
  }

  depth
}

pub fn Relief.of(crystal: Crystal) -> Relief {
  extent = crystal.radius() + 4  // This leaves room for the blur.
  cover = Layer.of(extent, spot => if crystal.ice.has(spot) { 1.0 } else { 0.0 })
  depth = depths(cover)
  heights = Layer
    .of(extent, spot => {
      ice = crystal.ice.get(spot) else return 0.0
      outward = 1.0 - depth.at(spot.cell()) / F32(rim_width)
      (1.0 - outward * outward) * (rim_height + ridge_height * min(F32(ice.thickness), 5.0) / 3.0)
    })
    .blurred()

  soft_cover = cover.blurred()
  var cells = List<Surface>()
  for r in -extent..=extent {
    for q in -extent..=extent {
      cell = Cell { q, r }
      cells.push(Surface { cover: soft_cover.at(cell), slope: slope_at(heights, cell) })
    }
  }

  Relief { extent, cells }
}

// The grid is laid out with the q axis along y, so that one arm stands upright.
fn place_of(q: Int, r: Int) -> Vec2 { vec2(F32(r) * row_spacing, F32(q) + F32(r) / 2.0) }

fn slope_at(heights: Layer, cell: Cell) -> Vec2 {
  var slope = vec2(0.0, 0.0)
  for other in cell.neighbors() {
    slope += place_of(other.q - cell.q, other.r - cell.r) * (heights.at(other) / 3.0)
  }

  slope
}

// The surface at a point, measured in cells from the center. It's blended from the nearest three.
pub fn Relief.at(self, point: Vec2) -> Surface {
  r = point.x / row_spacing + F32(@extent)
  q = point.y - point.x / row_spacing / 2.0 + F32(@extent)
  row = r.floor().to_int(0, 2 * @extent - 1) else return open_air
  column = q.floor().to_int(0, 2 * @extent - 1) else return open_air

  (along_q, along_r) = (q - F32(column), r - F32(row))
  width = 2 * @extent + 1
  at = row * width + column
  (a, b) = (@cells[at + 1], @cells[at + width])
  (c, weight_a, weight_b) = if along_q + along_r < 1.0 {
    (@cells[at], along_q, along_r)
  } else {
    (@cells[at + width + 1], 1.0 - along_r, 1.0 - along_q)
  }

  weight_c = 1.0 - weight_a - weight_b
  Surface {
    cover: a.cover * weight_a + b.cover * weight_b + c.cover * weight_c,
    slope: a.slope * weight_a + b.slope * weight_b + c.slope * weight_c,
  }
}
