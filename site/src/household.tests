test "the newcomer settles in its gap, whichever side of it the leaver was" {
  expect after_move("CART", 2, 'O', 1) == "COAT".bytes
  expect after_move("CART", 0, 'S', 4) == "ARTS".bytes
  expect after_move("CART", 3, 'S', 0) == "SCAR".bytes
}

test "the gaps on either side of the leaver come to the same thing" {
  expect after_move("CART", 2, 'S', each(2, 3)) == "CAST".bytes
}

test "each gap of a five-letter word, worked out by hand" {
  words = List.filled_by(6, gap => after_move("BRICK", 1, '*', gap).utf8_lossy())
  expect words == ["*BICK", "B*ICK", "B*ICK", "BI*CK", "BIC*K", "BICK*"]
}
