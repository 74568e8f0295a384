fn form_after(verdicts: [Verdict]) -> Form {
  var form = Form {}
  for verdict in verdicts { form = form.after(verdict) }

  form
}

test "help comes with the second fumble, and goes with the third hit in a row" {
  expect not form_after([:late]).needs_help
  expect form_after([:late, :hit, :missed]).needs_help
  expect form_after([:late, :early, :hit, :hit]).needs_help
  expect not form_after([:late, :early, :hit, :hit, :hit]).needs_help
  expect not form_after([:late, :hit, :hit, :hit, :late]).needs_help
}

test "the beat is lost at five fumbles with no recovery among them" (hits: List<Bool>) {
  story = hits.map(is_hit => if is_hit { "o" } else { "x" }).join("")
  since_recovery = story.split_text("ooo").list().last() else panic("a split has a last part")
  form = form_after(hits.map(is_hit => if is_hit { Verdict.hit } else { Verdict.missed }))
  expect form.has_lost_the_beat() == (since_recovery.bytes.count(c => c == 'x') >= 5)
}
