// Photographs a crystal, as a square PPM picture.
import shading { Rgb, vec2 }
import ./crystal { Crystal }
import ./microscope { Lamp }
import ./relief { Relief }

// A portrait's width and height. The upper limit keeps a slip of the finger from taking all of the
// machine's memory.
pub type Pixels = Int where 1 <= it <= 10_000

const margin: F32 = 1.12  // The frame is this much wider than the crystal.

// Where a pixel is sampled. The pattern is tilted, so that upright edges come out smooth too.
const samples = [vec2(0.375, 0.125), vec2(0.875, 0.375), vec2(0.625, 0.875), vec2(0.125, 0.625)]

pub fn ppm(crystal: Crystal, lamp: Lamp, pixels: Int) -> List<u8> {
  require pixels >= 1

  relief = Relief.of(crystal)
  half_width = margin * F32(crystal.radius() + 2)
  var picture = copy "P6\n{pixels} {pixels}\n255\n".bytes
  header_size = picture.size
  picture.grow_by(3 * pixels * pixels, 0)
  picture[header_size..].parallel_chunks(3 * pixels, (start, edit row) => {
    y = start / (3 * pixels)
    for x in 0..pixels {
      var sum = shading.black
      for sample in samples {
        place =
          vec2(F32(x) + sample.x, F32(pixels - y) - sample.y) * (2.0 / F32(pixels)) - vec2(1.0, 1.0)
        sum += lamp.color(relief.at(place * half_width), place)
      }

      row[3 * x..][..3].copy_from(pixel_bytes(sum * (1.0 / F32(samples.size))))
    }
  })

  picture
}

// Light that's too bright for the picture fades toward white, as it does on film.
fn pixel_bytes(light: Rgb) -> [u8; 3] {
  color = light.map(level => shading.tanh(level)).to_srgb()
  [to_byte(color.r), to_byte(color.g), to_byte(color.b)]
}

fn to_byte(level: F32) -> u8 { u8((level * 255.0).round().to_int_clamped(0, 255)) }
