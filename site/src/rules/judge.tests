fn judge_of(crunches: [Int]) -> Judge {
  var listener = Judge(each(Snow.all))
  for at in crunches { listener.listen_for(at) }

  listener
}

test "an early press can't be mended by a second one" {
  var listener = judge_of([1000, 1714])
  expect listener.press(800)?.verdict == :early
  expect listener.press(1000) is none
  expect listener.form.fumbles == 1
}

test "a key that bounces doesn't spoil the next crunch" {
  var listener = judge_of([1000, 1714])
  expect listener.press(1000)?.verdict == :hit
  expect listener.press(1040) is none
  expect listener.press(1714)?.verdict == :hit
}

test "crunches that pass in silence are missed" {
  var listener = judge_of([1000, 1714, 2442])
  expect listener.press(2442) == Ruling { crunch_at: 2442, verdict: :hit }
  expect listener.form.fumbles == 2
}
