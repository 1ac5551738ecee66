// Compares the outlines in saved pictures, pixel by pixel. It shares no code with the program, and
// knows nothing of its grid.
import error
import exec
import io

pub const pixels = 1200
const min_difference = 15

// Returns a bit for each pixel, which is set inside the outline. The background fades so gently
// that it can be flooded from a corner, and the dark edge of the ice stops the flood.
pub fn trace_outline(picture: [u8]) -> List<u32> {
  colors = picture.last_items(3 * pixels * pixels)
  var inside = List.filled(pixels * pixels / 32, u32.max_value()), waiting: List<Int> = [0]
  while waiting.pop() is some(here) {
    left = if here % pixels == 0 { here } else { here - 1 }
    right = if here % pixels == pixels - 1 { here } else { here + 1 }
    for next in [here - pixels, here + pixels, left, right] {
      if next < 0 or next >= pixels * pixels { continue }
      bit = u32(1) << (next % 32)
      if (inside[next / 32] & bit) != 0 and is_alike(colors, here, next) {
        inside[next / 32] ^= bit
        waiting.push(next)
      }
    }
  }

  inside
}

fn is_alike(colors: [u8], a: Int, b: Int) -> Bool {
  every channel in 0..3 {
    -1 <= Int(colors[3 * a + channel]) - Int(colors[3 * b + channel]) <= 1
  }
}

pub fn percent_apart(a: [u32], b: [u32]) -> F64 {
  var only_one = 0, either = 0
  for at in 0..a.size {
    only_one += (a[at] ^ b[at]).count_ones()
    either += (a[at] | b[at]).count_ones()
  }

  100.0 * F64(only_one) / F64(either)
}

// Runs $PROGRAM, and fails unless every name gets a portrait unlike all the others.
pub fn check_cards(names: [Text], radius: Size = 240) {
  program = Env.get("PROGRAM") else fail error.other("PROGRAM isn't set")
  io.with_temp_folder(folder => {
    list: Path = "{folder}/list"
    out: Path = "{folder}/cards"
    io.save(list, names.join("\n"))
    _ = exec.output(
      "{program} {exec.any_argument(list)} --out {exec.any_argument(out)} --radius {radius}",
      timeout: 20m,
    )
    compare_portraits(out, names.size)
  })
}

fn compare_portraits(folder: Path, count: Int) {
  files = io.list_names(folder).filter(name => name.ends_with(".ppm"))
  if files.size != count {
    fail error.other("{files.size} cards were saved, and not {count}")
  }

  outlines = files.map(file => trace_outline(io.read("{folder}/{file}")))
  var too_alike = 0
  for later in 0..files.size {
    for earlier in 0..later {
      apart = percent_apart(outlines[earlier], outlines[later])
      if apart >= F64(min_difference) { continue }
      Console.print("{files[earlier]} and {files[later]} are only {apart.to_fixed(1)}% apart")
      too_alike += 1
    }
  }

  if too_alike > 0 {
    fail error.other("{too_alike} pairs of portraits are too alike")
  }
}
