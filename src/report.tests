test "a regrown or stunted flake is pointed out" {
  expect remarks(1, 240, :full_grown) == ""
  expect remarks(3, 239, :at_border)
    == ", on try 3, stopped at radius 239 to stay clear of the border"
  expect remarks(1, 9, :stalled) == ", stopped growing at radius 9"
}
