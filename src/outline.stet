// A flake's outline as the eye takes it in, and how much two of them differ.
//
// Every portrait fills its frame, so outlines are compared at one size. They're also compared in
// coarse patches, or two ferns would count as different just because their twigs don't line up.
import ./crystal { Crystal }
import ./hex { Cell, Spot }

const patches_per_radius = 24
const patch_count = patches_per_radius * patches_per_radius / 2
const samples_per_side = 8  // A patch is sampled at this many points along each of its sides.

// Up to this radius, a gap of one cell between two edges shows in a portrait of the default size.
const sharp_radius = 240

// For each patch of the wedge, how many of its samples are covered.
pub data Shape { patches: [u8; patch_count] }

// `solid` is all that's inside the outline, and `lace` is the same without its holes. `blurred` is
// the solid shape along with any bay whose inlet is too fine to show in a large flake's portrait.
pub data Outline { solid: Shape, lace: Shape, blurred: Shape }

pub fn Outline.of(crystal: Crystal) -> Outline {
  last_ring = crystal.radius() + 2  // This is the first ring that the edge doesn't reach.
  covered = with_edge(crystal)
  outside = air_around(covered, last_ring)

  // Thickening the ice shuts the air out of fine inlets. Elsewhere, it then spreads back again.
  blur = crystal.radius().ceil_div(sharp_radius) / 2
  plainly_outside = widened(air_around(widened(covered, blur), last_ring + blur), blur)
  Outline {
    solid: Shape.of(last_ring, spot => not outside.has(spot)),
    lace: Shape.of(last_ring, spot => covered.has(spot)),
    blurred: Shape.of(last_ring, spot => not plainly_outside.has(spot)),
  }
}

fn Shape.of(last_ring: Int, covers: fn(Spot) -> Bool) -> Shape {
  steps = patches_per_radius * samples_per_side
  var patches = [u8(0); patch_count]
  for r in 0..steps / 2 {
    for q in r..steps - r {
      if covers(Cell { q: q * last_ring / steps, r: r * last_ring / steps }.fold()) {
        patches[r / samples_per_side * patches_per_radius + q / samples_per_side] += 1
      }
    }
  }

  Shape { patches }
}

// A portrait draws the edge of the ice over the cells that touch it. That thickens every branch,
// and closes any inlet that's less than three cells wide.
fn with_edge(crystal: Crystal) -> Set<Spot> { widened(Set.of(crystal.ice.keys()), 1) }

// Adds every spot that's within this many steps of one of these.
fn widened(take spots: Set<Spot>, steps: Int) -> Set<Spot> {
  for _ in 0..steps {
    for spot in spots.keys() {
      for cell in spot.cell().neighbors() { spots.add(cell.fold()) }
    }
  }

  spots
}

// The spots out to `last_ring` that the open air reaches. A hole in the ice isn't among them.
fn air_around(covered: Set<Spot>, last_ring: Int) -> Set<Spot> {
  var waiting: List<Spot> = [Spot { ring: last_ring, offset: 0 }]
  var reached = Set.of(waiting)
  while waiting.pop() is some(spot) {
    for cell in spot.cell().neighbors() {
      next = cell.fold()
      if next.ring <= last_ring and not covered.has(next) and reached.add(next) {
        waiting.push(next)
      }
    }
  }

  reached
}

// One cell can close off a large bay, and so change the solid shape far more than the eye would
// notice. So two flakes only differ by as much as all three of their shapes do.
pub fn difference(a: Outline, b: Outline) -> Int {
  claim result == percent_apart(a, b)

  sharp = min(shape_difference(a.solid, b.solid), shape_difference(a.lace, b.lace))
  min(sharp, shape_difference(a.blurred, b.blurred))
}

pub spec fn percent_apart(a: Outline, b: Outline) -> Int {
  sharp = min(shapes_apart(a.solid, b.solid), shapes_apart(a.lace, b.lace))
  min(sharp, shapes_apart(a.blurred, b.blurred))
}

// Lay one shape on the other. Of the area that either covers, this is the percentage that only
// one covers, rounded down.
fn shape_difference(a: Shape, b: Shape) -> Int {
  claim result == shapes_apart(a, b)

  var only_one = 0, either = 0
  for at in 0..patch_count {
    invariant only_one == area_of_only_one(a, b, at) and either == area_of_either(a, b, at)

    only_one += (Int(a.patches[at]) - Int(b.patches[at])).abs()
    either += Int(max(a.patches[at], b.patches[at]))
  }

  if either == 0 { 0 } else { 100 * only_one / either }
}

spec fn shapes_apart(a: Shape, b: Shape) -> Int {
  either = area_of_either(a, b, patch_count)
  if either == 0 { 0 } else { 100 * area_of_only_one(a, b, patch_count) / either }
}

// These two add up the first `count` patches.
spec fn area_of_either(a: Shape, b: Shape, count: Int) -> Int {
  if count <= 0 or count > patch_count { return 0 }
  area_of_either(a, b, count - 1) + max(a.patches[count - 1], b.patches[count - 1])
}

spec fn area_of_only_one(a: Shape, b: Shape, count: Int) -> Int {
  if count <= 0 or count > patch_count { return 0 }
  (x, y) = (a.patches[count - 1], b.patches[count - 1])
  area_of_only_one(a, b, count - 1) + max(x, y) - min(x, y)
}

pub proof fn difference_is_fair(a: Outline, b: Outline) {
  claim percent_apart(a, a) == 0
  claim percent_apart(a, b) == percent_apart(b, a)

  areas_are_fair(a.solid, b.solid, patch_count)
  areas_are_fair(a.lace, b.lace, patch_count)
  areas_are_fair(a.blurred, b.blurred, patch_count)
}

proof fn areas_are_fair(a: Shape, b: Shape, count: Int) {
  claim area_of_only_one(a, a, count) == 0
  claim area_of_only_one(a, b, count) == area_of_only_one(b, a, count)
  claim area_of_either(a, b, count) == area_of_either(b, a, count)

  if count > 0 { areas_are_fair(a, b, count - 1) }
}
