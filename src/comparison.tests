import ./model { Pack, Show }
import ./plan_file

test "a plan is wrongly clean when the old check passes it and the model doesn't" (
  show: Show,
  old_is_clean: Bool,
) {
  OldCheck.is_clean.answer_next(old_is_clean)
  outcome = Comparison.of(plan_file.parse(show.text())).outcome
  is_clean = show.hits().is_empty()
  expect (outcome == :wrongly_clean) == (old_is_clean and not is_clean)
  expect (outcome == :false_alarm) == (is_clean and not old_is_clean)
  expect (outcome == :both_clean) == (old_is_clean and is_clean)
}

// This is what lets a report blame rounding for any pair or spacing clash that the old check
// missed.
test "with no rounding or groups, the C code misses triples, bands and nothing else" (show: Show) {
  packs = show.packs.map(pack => Pack { ..pack, act: :everyone })
  text = Show { ..show, packs, apart: [], step: show.step - show.step % 100 }.text()
  comparison = Comparison.of(plan_file.parse(text))
  findings = comparison.verdict.findings
  expect comparison.outcome != :false_alarm
  expect (comparison.outcome == :both_clash) == (findings.has(:spacing) or findings.has(:pair))
}
