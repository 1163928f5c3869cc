test "every layout has a lot for each house, one tower and no empty lot" {
  scale = each(Scale.all)
  streets = Streets(scale, each(false, true))
  expect streets.houses.size == scale.word_sizes.size and streets.towers.size == 1
  expect streets.houses.size + 1 + streets.parks.size == streets.rows * streets.columns
}
