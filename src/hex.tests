type Near = Int where -50 <= it <= 50

fn images_of(cell: Cell) -> Set<Cell> {
  var images = Set<Cell>(), image = cell
  for _ in 0..6 {
    images.extend([image, image.mirrored()])
    image = image.turned()
  }

  images
}

test "a turn takes each neighbor of the center to the next" {
  around = center.neighbors()
  for side, cell in around { expect cell.turned() == around[(side + 1) % 6] }
}

test "a cell folds to one of its own images" (q: Near, r: Near) {
  cell = Cell { q, r }
  expect images_of(cell).has(cell.fold().cell())
}

test "the images of a ring's spots make up the whole ring" {
  ring = each(1..12)
  var cells = Set<Cell>()
  for offset in 0..spots_in(ring) { cells.add_all(images_of(Spot { ring, offset }.cell())) }

  expect cells.size == 6 * ring
  expect cells.all(cell => cell.fold().ring == ring)
}
