import random
import ./model { Show, full_show }
import ./plan_file

fn verdict_of(lines: [Text]) -> Verdict { Verdict.of(plan_file.parse(lines.join("\n"))) }

test "a verdict's counts are the model's" (drawn: Show, seed: u32) {
  show = each(drawn, full_show(seed))
  verdict = verdict_of(show.lines())
  hits = show.hits()
  expect verdict.clash_count == hits.size and verdict.is_clean() == hits.is_empty()
  for kind in Kind.all {
    expected = hits.count(hit => hit.kind() == kind.name)
    expect (verdict.findings.get(kind)?.count else 0) == expected
  }
}

test "the best removal is the best of trying each one, and none adds a clash" (
  drawn: Show,
  seed: u32,
) {
  show = each(drawn, full_show(seed))
  plan = plan_file.parse(show.text())
  verdict = Verdict.of(plan)
  cleared = plan.mics.map(mic => {
    (mic.name, verdict.clash_count - Verdict.of(plan.without(mic.name)).clash_count)
  })

  expect cleared.all(((_, count)) => count >= 0)
  best = verdict.best_removal() else {
    expect verdict.is_clean()
    return
  }

  expect cleared.map(((_, count)) => count).max() == best.clears
  expect best.names
    == cleared.filter(((_, count)) => count == best.clears).map(((name, _)) => name).sorted()
}

test "shuffling a plan's lines never changes the verdict" (drawn: Show, seed: u32) {
  show = each(drawn, full_show(seed))
  var lines = show.lines(), rng = random.new(seed)
  rng.shuffle(edit lines)
  (shuffled, verdict) = (verdict_of(lines), verdict_of(show.lines()))
  expect shuffled.clash_count == verdict.clash_count
  expect shuffled.findings == verdict.findings and shuffled.blame.counts == verdict.blame.counts
}

test "a kind's example is its closest clash" (drawn: Show, seed: u32) {
  show = each(drawn, full_show(seed))
  plan = plan_file.parse(show.text())
  findings = Verdict.of(plan).findings
  for clash in plan.mics.flat_map(victim => search.clashes_on(plan, victim)) {
    finding = findings.get(clash.signal.kind()) else panic("a kind is missing")
    expect finding.closest.signal.kind() == clash.signal.kind()
    expect finding.closest.gap() <= clash.gap()
  }
}
