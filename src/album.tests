fn covering(count: Int) -> Outline {
  var drawn = outline.Shape { patches: [0; 288] }
  for at in 0..count { drawn.patches[at] = 64 }
  Outline { solid: drawn, lace: drawn, blurred: drawn }
}

test "a flake is accepted at exactly the least difference, and not below it" {
  var album = Album.new(10)
  expect album.accept(covering(100))
  expect not album.accept(covering(100))
  expect not album.accept(covering(91))
  expect album.accept(covering(90))
}

test "a flake is compared with all that were accepted, and none that were refused" {
  var album = Album.new(10)
  expect album.accept(covering(100)) and album.accept(covering(20))
  expect not album.accept(covering(95))
  expect album.accept(covering(88))
}

test "the flakes of earlier runs all count, even if they're too like each other for this one" {
  var album = Album.new(10, [covering(100), covering(95)])
  expect not album.accept(covering(108))
  expect not album.accept(covering(88))
  expect album.accept(covering(85))
}
