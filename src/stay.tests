test "a stay is nights 1 to 4, 5 to 8, and so on" {
  nights = List.filled_by(9, index => index + 1)
  expect nights.map(night => night_within(night)) == [1, 2, 3, 4, 1, 2, 3, 4, 1]
  expect nights.filter(night => ends_after(night)) == [4, 8]
}
