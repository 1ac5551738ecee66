import random
import ./air { Air }
import ./growth

fn photograph(crystal: Crystal, pixels: Int) -> List<u8> {
  var rng = random.new(1)
  ppm(crystal, Lamp.pick(edit rng), pixels)
}

test "a portrait is a square PPM" {
  pixels = each(1, 2, 33)
  picture = photograph(Crystal.new(), pixels)
  header = "P6\n{pixels} {pixels}\n255\n"
  expect picture.starts_with(header) and picture.size == header.size + 3 * pixels * pixels
}

test "the crystal reaches nearly to the frame, and never touches it" {
  plate = growth.grow(List.filled(40, Air { humidity: 0.4, warmth: 0.5 }), 300).crystal
  picture = photograph(plate, 50).last_items(3 * 50 * 50).chunks(3).map(pixel => copy pixel)
  var rng = random.new(1)
  lamp = Lamp.pick(edit rng)

  var rows_with_ice = Set<Int>()
  for at, pixel in picture {
    place = vec2(F32(at % 50) - 24.5, 24.5 - F32(at / 50)) * (1.0 / 25.0)
    empty = pixel_bytes(lamp.color(relief.Surface { cover: 0.0, slope: vec2(0.0, 0.0) }, place))
    if [0, 1, 2].any(channel => (Int(pixel[channel]) - Int(empty[channel])).abs() > 2) {
      rows_with_ice.add(at / 50)
      expect 2 <= at % 50 < 48
    }
  }

  expect rows_with_ice.has(4) and rows_with_ice.has(45)
  expect rows_with_ice.all(row => 2 <= row < 48)
}
