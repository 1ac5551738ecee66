// A fall as the card maker describes it, and the air that one flake meets on its own way down.
import random { Rng }
import ./air { Air, Fraction }

pub type Percent = Int where 0 <= it <= 100
pub type Length = Int where it >= 1

// A stage's length is its share of the crystal's radius, relative to the other stages.
pub data Stage { humidity: Percent, length: Length }

pub data Fall { stages: List<Stage> } where stages.size > 0

pub type BadStage { pub readonly text: Text }

BadStage is Shown {
  fn text(self) -> LogLine {
    "{@text} isn't a stage: write arid, dry, mild, damp, wet or a humidity from 0 to 100, and then a length if you like, as in damp:3"
  }
}

table NamedAir | humidity: Percent {
  arid         | 5
  dry          | 20
  mild         | 50
  damp         | 72
  wet          | 92
}

// Reads stages with commas between them, such as "dry,damp:3,35:2".
pub fn parse(text: Str) -> Fall {
  var stages = List<Stage>()
  for part in text.split(',') {
    stages.push(parse_stage(part.trim()) else fail BadStage { text: part.trim() })
  }

  Fall { stages }
}

fn parse_stage(text: Str) -> Stage? {
  (word, length) = text.cut(':')
  Stage {
    humidity: try (NamedAir.from_name(word)?.humidity else Percent.of(try word.to_int())),
    length: try Length.of(try (length else "1").to_int()),
  }
}

const stretch = 2.5  // A stage may be this many times longer or shorter than described.
const drift = 0.2    // It may be this much damper or drier.

// Within a stage, the humidity flickers by this much, which leaves ribs on plates.
const gust = 0.07

// Returns one flake's version of the fall, as the air for each ring of its growth.
pub fn Fall.vary(self, radius: Size, edit rng: Rng) -> List<Air> {
  claim result.size == radius

  warmth = rng.float()
  lengths = @stages.map(stage => F64(stage.length) * stretch.pow(sway(edit rng)))
  humidities = @stages.map(stage => F64(stage.humidity) / 100.0 + drift * sway(edit rng))
  total = lengths.sum()

  var airs = List<Air>(), stage = 0, stage_end = lengths[0], flicker = 0.0
  for ring in 0..radius {
    while stage + 1 < lengths.size and stage_end < total * (F64(ring) + 0.5) / F64(radius) {
      stage += 1
      stage_end += lengths[stage]
    }

    if rng.chance(0.1) { flicker = gust * sway(edit rng) }

    // Air can't be drier than 0% or damper than 100%.
    airs.push(Air { humidity: (humidities[stage] + flicker).clamp(0.0, 1.0), warmth })
  }

  airs
}

// A random number between -1 and 1.
fn sway(edit rng: Rng) -> F64 { 2.0 * rng.float() - 1.0 }
