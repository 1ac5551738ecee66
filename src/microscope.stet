// The optics of a portrait. Ice has no color of its own. The microscope lights it from below,
// through a filter that's one color in the middle and others around it. Flat ice shows the middle,
// like the background, while sloping ice is a prism that shows the colors to one side.
import math { tau }
import random { Rng }
import shading { Rgb, Vec2, rgb, smoothstep, srgb, vec2 }
import ./relief { Surface }

// The background fades from `glow` to `shade`. The filter has `key` on one side and `fill` on the
// other.
table Filter | glow: u32 | shade: u32 | key: u32 | fill: u32 {
  midnight   | 0x24559c  | 0x070f2e   | 0xffe2b0 | 0x38c8ff
  glacier    | 0x1b7f95  | 0x052238   | 0xfff3d6 | 0x6f8dff
  twilight   | 0x5b48a8  | 0x140c38   | 0xffc9a0 | 0x58b8ff
  aurora     | 0x14707a  | 0x0b1238   | 0xd8ffe4 | 0xc078ff
  cranberry  | 0x8e2c58  | 0x220a2c   | 0xffe0a8 | 0x8fa8ff
  sapphire   | 0x2c4fc0  | 0x0b0f45   | 0xe8f8ff | 0xff7ec0
}

// The card maker's choice. With no filter, each flake gets one at random.
pub table Colors | filter: Filter? {
  midnight       | :midnight
  glacier        | :glacier
  twilight       | :twilight
  aurora         | :aurora
  cranberry      | :cranberry
  sapphire       | :sapphire
  mixed          | none
}

// `toward_key` is the direction of the filter's bright side.
pub type Lamp { glow: Rgb, shade: Rgb, key: Rgb, fill: Rgb, toward_key: Vec2 }

pub spec fn have_same_direction(a: Lamp, b: Lamp) -> Bool { identical(a.toward_key, b.toward_key) }

// Whether the lamp has the filter of that name, or for `mixed`, any of the six.
pub spec fn has_colors(lamp: Lamp, colors: Colors) -> Bool {
  any filter in Filter.all {
    (colors == :mixed or colors.name == filter.name)
      and identical(lamp.glow, srgb(filter.glow))
      and identical(lamp.shade, srgb(filter.shade))
      and identical(lamp.key, srgb(filter.key))
      and identical(lamp.fill, srgb(filter.fill))
  }
}

pub fn Lamp.pick(colors: Colors, edit rng: Rng) -> Lamp {
  // This is drawn even if it isn't used, so that the light and the crystal get the same numbers.
  at_random = Filter.all[rng.below(Filter.all.size)]
  filter = colors.filter else at_random
  Lamp {
    glow: srgb(filter.glow),
    shade: srgb(filter.shade),
    key: srgb(filter.key),
    fill: srgb(filter.fill),
    toward_key: shading.direction(F32(tau * (0.08 + 0.34 * rng.float()))),
  }
}

// Ice's refractive index is 1.31. Its spread over the colors is exaggerated, so that fringes show.
const ice_index = rgb(1.28, 1.31, 1.35)

// How far a ray from straight above is bent by ice with this slope, as the sine of the angle.
fn deflection(slope: F32, index: F32) -> F32 {
  sine = slope / (1.0 + slope * slope).sqrt()
  cosine = 1.0 / (1.0 + slope * slope).sqrt()

  // Snell's law bends it at the sloping top, and again at the flat underside.
  inner_sine = sine / index
  index * (sine * (1.0 - inner_sine * inner_sine).sqrt() - cosine * inner_sine)
}

// `place` goes from -1 to 1 across the picture.
fn Lamp.background(self, place: Vec2) -> Rgb {
  @glow.mix(@shade, smoothstep(-0.5, 1.7, (place - @toward_key * 0.3).length()))
}

// The light that arrives along a ray that's bent this far to one side.
fn Lamp.light(self, background: Rgb, side: Vec2, bend: F32) -> Rgb {
  facing = side.dot(@toward_key)
  across = side.cross(@toward_key)
  key = smoothstep(-0.1, 1.0, facing)
  fill = smoothstep(-0.2, 1.0, 0.8 * across - 0.6 * facing)
  around = @key * (2.4 * key * key) + @fill * (1.5 * fill * fill) + @glow * 1.6

  // The steepest faces look past the edge of the lamp, and are dark.
  background.mix(around, (1.0 - shading.exp(-6.5 * bend)))
    * (1.0 - 0.8 * smoothstep(0.24, 0.5, bend))
}

// The color that the camera sees at one place.
pub fn Lamp.color(self, surface: Surface, place: Vec2) -> Rgb {
  background = @background(place)
  cover = smoothstep(0.1, 0.3, surface.cover)
  if cover == 0.0 { return background }

  // Even flat ice scatters a little of light, mostly blue.
  flat = background * 1.3 + rgb(0.02, 0.045, 0.08)
  slope = surface.slope.length()
  side = -surface.slope.normalize_or_zero()
  ice = rgb(
    @light(flat, side, deflection(slope, ice_index.r)).r,
    @light(flat, side, deflection(slope, ice_index.g)).g,
    @light(flat, side, deflection(slope, ice_index.b)).b,
  )

  // The very edge is a wall, which reflects the light away and shows as a fine dark line.
  background.mix(ice * (0.1 + 0.9 * smoothstep(0.35, 0.75, surface.cover)), cover)
}

test "flat ice bends no light, and a thin prism bends it by the textbook angle" {
  expect deflection(0.0, 1.31) == 0.0
  expect (deflection(0.01, 1.31) - 0.31 * 0.01).abs() < 0.00001
  expect deflection(0.5, ice_index.b) > deflection(0.5, ice_index.r)
}

test "a slope that faces the bright side is brighter than one that faces away" (seed: Int) {
  var rng = random.new(seed)
  lamp = Lamp.pick(:mixed, edit rng)
  facing = lamp.color(Surface { cover: 1.0, slope: lamp.toward_key * -0.6 }, vec2(0.0, 0.0))
  away = lamp.color(Surface { cover: 1.0, slope: lamp.toward_key * 0.6 }, vec2(0.0, 0.0))
  expect facing.r + facing.g + facing.b > 2.0 * (away.r + away.g + away.b)
}
