test "the newcomer settles in its gap, whichever side of it the leaver was" {
  expect after_move("CART", 2, 'O', 1) == "COAT".bytes
  expect after_move("CART", 0, 'S', 4) == "ARTS".bytes
  expect after_move("CART", 3, 'S', 0) == "SCAR".bytes
}

test "the gaps on either side of the leaver come to the same thing" {
  expect after_move("CART", 2, 'S', each(2, 3)) == "CAST".bytes
}
