test "a press has the same reach in every snow, and is a hit within that snow's leeway" {
  (snow, leeway) = each((Snow.powder, 180), (:packed, 130), (:wet, 90))
  offsets = [-351, -350, -leeway - 1, -leeway, leeway, leeway + 1, 260, 261]
  verdicts: List<Verdict?> = [none, :early, :early, :hit, :hit, :late, :late, none]
  expect offsets.map(offset => verdict_on(snow, offset)) == verdicts
}
