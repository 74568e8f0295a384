import ./samples { tower_of }

test "the snow runs out sooner for each ball" {
  expect List.filled_by(5, level => turns_of_snow(level)) == [32, 28, 24, 20, 16]
}

test "the neighbor gains a little with every ball" {
  built = tower_of([10, 20])
  expect built.height(:you, 2) == 72 + 102
  expect built.height(:neighbor, 2) == 75 + 105
}

test "the best snowman passes the gutters with its third ball, and the worst with its head" {
  expect tower_of([32, 28, 24, 20, 16]).pairs().find_where(pair => pair.is_past_gutters) == 2
  expect tower_of([5, 5, 5, 5, 5]).pairs().find_where(pair => pair.is_past_gutters) == 4
}
