fn varied(text: Str, radius: Size, seed: Int) -> List<Air> {
  var rng = random.new(seed)
  parse(text).vary(radius, edit rng)
}

test "a stage is a name or a number, with a length or without" {
  expect parse("dry, damp:3,100:2,0").stages == [
    Stage { humidity: 20, length: 1 },
    Stage { humidity: 72, length: 3 },
    Stage { humidity: 100, length: 2 },
    Stage { humidity: 0, length: 1 },
  ]
}

test "a bad stage is named" {
  bad = each("", "soggy", "101", "-1", "dry:", "dry:0", "dry:1.5", "dry:2:3", ":2", "dry damp")
  expect parse("wet,{bad}") fails BadStage { text } and text == bad
}

test "any fall gives air for every ring" (fall: Fall, radius: u8, seed: Int) {
  var rng = random.new(seed)
  expect fall.vary(radius, edit rng).size == radius
}

test "a flake meets the stages in order, at about their lengths" (seed: Int) {
  airs = varied("dry,wet", 100, seed)
  change = airs.find_where(now => now.humidity > 0.5) else panic("the wet stage is missing")
  expect 14 <= change <= 86
  expect airs[..change].all(now => now.humidity < 0.47)
  expect airs[change..].all(now => now.humidity > 0.65)
}

test "the seed decides the variation" {
  expect varied("dry,wet", 50, 1) == varied("dry,wet", 50, 1)
  expect varied("dry,wet", 50, 1) != varied("dry,wet", 50, 2)
}
