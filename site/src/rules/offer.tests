fn all_at(count: Size, late: Lateness) -> List<Lateness> { List.filled(count, late) }

test "one millisecond can be the difference between Wet and Packed" {
  (fifth, snow) = each((Lateness(220), Snow.wet), (219, :packed))
  expect offer_for([266, 228, 310, 245, fifth, 275, 240, 290, 235, 270, 244, 281])
    == Offer { lag: 250, snow }
}

test "the snow is judged around the delay that's offered, even at its limits" {
  expect offer_for(all_at(12, -100)) == Offer { lag: 0, snow: :powder }
  expect offer_for(all_at(12, 500)) == Offer { lag: 400, snow: :powder }
  expect offer_for(all_at(12, -150)) == Offer { lag: 0, snow: :powder }
  expect offer_for(all_at(12, each(Lateness(-151), -160))) is none
}

test "it takes nine latenesses to tell" {
  expect offer_for(all_at(9, 200)) == Offer { lag: 200, snow: :wet }
  expect offer_for(all_at(each(0, 1, 8), 200)) is none
}

test "of two in the middle he takes the lower, whatever their order" {
  expect offer_for(all_at(6, 160) + all_at(6, 100)) == Offer { lag: 100, snow: :packed }
  expect offer_for(all_at(6, 161) + all_at(6, 100)) == Offer { lag: 100, snow: :powder }
  expect offer_for(all_at(6, 160) + all_at(5, 100)) == Offer { lag: 160, snow: :packed }
}

test nearest_lag {
  -250 => 0
  4    => 0
  5    => 10
  244  => 240
  245  => 250
  395  => 400
  549  => 400
}
