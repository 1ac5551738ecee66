import ./air { Air }
import ./growth

fn plate() -> Relief {
  Relief.of(growth.grow(List.filled(16, Air { humidity: 0.3, warmth: 0.5 }), 200).crystal)
}

test "a plate is covered inside and clear outside" {
  relief = plate()
  expect relief.at(vec2(3.3, -2.1)).cover > 0.99
  expect relief.at(vec2(18.0, 0.0)) == open_air
  expect relief.at(vec2(-500.0, 900.0)) == open_air
}

test "the rim slopes up toward the middle, and a ridge runs along the upright arm" {
  relief = plate()
  expect relief.at(vec2(13.0, 0.0)).slope.x < -0.3
  expect relief.at(vec2(1.0, 8.0)).slope.x < 0.0 < relief.at(vec2(-1.0, 8.0)).slope.x
}

fn expect_same_after_a_sixth_of_a_turn(relief: Relief, point: Vec2) {
  sixth = vec2(0.5, row_spacing)
  (here, there) = (relief.at(point), relief.at(point.rotate(sixth)))
  expect (here.cover - there.cover).abs() < 0.001
  expect (here.slope.rotate(sixth) - there.slope).length() < 0.001
}

test "the surface is the same after a sixth of a turn" {
  relief = plate()
  for step in 0..200 {
    expect_same_after_a_sixth_of_a_turn(relief, shading.direction(F32(step)) * (F32(step) / 10.0))
  }
}

test "a fern's six arms have the same ridges" {
  fern = Relief.of(growth.grow(List.filled(100, Air { humidity: 0.9, warmth: 0.5 }), 600).crystal)
  for step in 0..10_000 {
    expect_same_after_a_sixth_of_a_turn(fern, shading.direction(F32(step)) * F32(step).sqrt())
  }
}
