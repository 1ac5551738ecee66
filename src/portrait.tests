import random
import ./air { Air }
import ./fall
import ./growth
import ./hex { Cell }

fn usual_lamp() -> Lamp {
  var rng = random.new(1)
  Lamp.pick(:mixed, edit rng)
}

pub fn photograph(crystal: Crystal, pixels: Int) -> List<u8> { ppm(crystal, usual_lamp(), pixels) }

// The pixels that differ from the empty background by more than `tolerance` in some channel, as x
// and y from the top left.
fn shown_pixels(crystal: Crystal, lamp: Lamp, pixels: Int, tolerance: Int) -> Set<(Int, Int)> {
  var shown = Set<(Int, Int)>()
  picture = ppm(crystal, lamp, pixels)
  for at, pixel in picture.last_items(3 * pixels * pixels).chunks(3).list() {
    (x, y) = (at % pixels, at / pixels)
    place = vec2(F32(2 * x + 1 - pixels), F32(pixels - 2 * y - 1)) * (1.0 / F32(pixels))
    empty = pixel_bytes(lamp.color(relief.Surface { cover: 0.0, slope: vec2(0.0, 0.0) }, place))
    if [0, 1, 2].any(channel => (Int(pixel[channel]) - Int(empty[channel])).abs() > tolerance) {
      shown.add((x, y))
    }
  }

  shown
}

test "a portrait is a square PPM" {
  pixels = each(1, 2, 33)
  picture = photograph(Crystal.new(), pixels)
  header = "P6\n{pixels} {pixels}\n255\n"
  expect picture.starts_with(header) and picture.size == header.size + 3 * pixels * pixels
}

test "the crystal reaches nearly to the frame, and never touches it" {
  plate = growth.grow(List.filled(40, Air { humidity: 0.4, warmth: 0.5 }), 300).crystal
  shown = shown_pixels(plate, usual_lamp(), pixels: 50, tolerance: 2)
  expect shown.any(((_, y)) => y == 4) and shown.any(((_, y)) => y == 45)
  expect shown.all(((x, y)) => 2 <= x < 48 and 2 <= y < 48)
}

// A cell is four pixels wide, so the pixel at its center has none of the edge from the next cell.
const side = 960

// The pixel at this distance from the middle of the picture.
fn pixel_at(right: F64, down: F64) -> (Int, Int) {
  (
    (F64(side / 2) + right).floor().to_int_clamped(),
    (F64(side / 2) + down).floor().to_int_clamped(),
  )
}

fn block_around(pixel: (Int, Int)) -> List<(Int, Int)> {
  List.filled_by(9, at => (pixel.0 + at % 3 - 1, pixel.1 + at / 3 - 1))
}

test "a branched flake's portrait shows just its ice, in one piece, with six like arms" {
  set_time_limit(120s)
  (stages, seed) = each(("wet", 1), ("dry,wet:3", 2), ("damp:3,arid", 3))
  var rng = random.new(seed)
  flake = growth.grow(fall.parse(stages).vary(100, edit rng), 600).crystal
  shown = shown_pixels(flake, Lamp.pick(:mixed, edit rng), pixels: side, tolerance: 1)

  // It's branched, since there's air between its arms.
  expect flake.has(Cell { q: 100, r: 0 }) and not flake.has(Cell { q: 42, r: 42 })

  // All ice is shown, and no air is, apart from the edge that's drawn around the ice.
  pixels_per_cell = F64(side / 2) / (1.12 * 102.0)
  for q in -110..=110 {
    for r in -110..=110 {
      cell = Cell { q, r }
      (right, up) = (F64(r) * (0.75).sqrt(), F64(q) + F64(r) / 2.0)
      is_shown = shown.has(pixel_at(right * pixels_per_cell, -up * pixels_per_cell))
      if flake.has(cell) { expect is_shown }
      if not cell.neighbors().any(other => flake.has(other)) { expect not is_shown }
    }
  }

  // Every pixel that's shown is joined to the middle.
  var waiting: List<(Int, Int)> = [pixel_at(0.0, 0.0)]
  var joined = Set.of(waiting)
  while waiting.pop() is some(pixel) {
    for next in block_around(pixel) {
      if shown.has(next) and joined.add(next) { waiting.push(next) }
    }
  }

  expect joined.size == shown.size

  // After a sixth of a turn, or in a mirror, it's the same to within a pixel.
  for (x, y) in shown {
    (right, down) = (F64(x - side / 2) + 0.5, F64(y - side / 2) + 0.5)
    turned = pixel_at(0.5 * right - (0.75).sqrt() * down, (0.75).sqrt() * right + 0.5 * down)
    expect block_around(turned).any(pixel => shown.has(pixel))
    expect block_around(pixel_at(-right, down)).any(pixel => shown.has(pixel))
  }
}
