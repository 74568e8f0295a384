test "a press has the same reach in every snow, and is a hit within that snow's leeway" {
  (snow, leeway) = each((Snow.powder, 180), (:packed, 130), (:wet, 90))
  offsets = [-351, -350, -leeway - 1, -leeway, leeway, leeway + 1, 260, 261]
  verdicts: List<Verdict?> = [none, :early, :early, :hit, :hit, :late, :late, none]
  expect offsets.map(offset => verdict_on(snow, offset)) == verdicts
}

fn form_after(verdicts: [Verdict]) -> Form {
  var form = Form {}
  for verdict in verdicts { form = form.after(verdict) }

  form
}

fn judge_of(crunches: [Int]) -> Judge {
  var listener = Judge(each(Snow.all))
  for at in crunches { listener.listen_for(at) }

  listener
}

test "help comes with the second fumble, and goes with the third hit in a row" {
  expect not form_after([:late]).needs_help
  expect form_after([:late, :hit, :missed]).needs_help
  expect form_after([:late, :early, :hit, :hit]).needs_help
  expect not form_after([:late, :early, :hit, :hit, :hit]).needs_help
  expect not form_after([:late, :hit, :hit, :hit, :late]).needs_help
}

test "the beat is lost at five fumbles with no recovery among them" (hits: List<Bool>) {
  story = hits.map(is_hit => if is_hit { "o" } else { "x" }).join("")
  since_recovery = story.split_text("ooo").list().last() else panic("a split has a last part")
  form = form_after(hits.map(is_hit => if is_hit { Verdict.hit } else { Verdict.missed }))
  expect form.has_lost_the_beat() == (since_recovery.bytes.count(c => c == 'x') >= 5)
}

test "an early press can't be mended by a second one" {
  var listener = judge_of([1000, 1714])
  expect listener.press(800)?.verdict == :early
  expect listener.press(1000) is none
  expect listener.form.fumbles == 1
}

test "a key that bounces doesn't spoil the next crunch" {
  var listener = judge_of([1000, 1714])
  expect listener.press(1000)?.verdict == :hit
  expect listener.press(1040) is none
  expect listener.press(1714)?.verdict == :hit
}

test "crunches that pass in silence are missed" {
  var listener = judge_of([1000, 1714, 2442])
  expect listener.press(2442) == Ruling { crunch_at: 2442, verdict: :hit }
  expect listener.form.fumbles == 2
}
