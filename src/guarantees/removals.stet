// What removing a microphone does, and that the best removal is the best.
part of guarantees

pub proof fn a_removal_clears_its_own_clashes_and_creates_none(
  plan: Plan,
  name: Text,
  clash: Clash,
) {
  claim is_clash_of(plan.without(name), clash)
    == (is_clash_of(plan, clash) and clash.mics().all(mic => mic.name != name))
}

// How many fewer clashes a second check counts, once this microphone has been removed.
fn cleared_by(plan: Plan, name: Str) -> Int {
  Verdict.of(plan).clash_count - Verdict.of(plan.without(name)).clash_count
}

// Each removal that's named clears as many as it says. Any other clears fewer.
pub proof fn the_best_removal_clears_the_most(plan: Plan, name: Text) {
  claim (Verdict.of(plan).best_removal() is none) == Verdict.of(plan).is_clean()
  claim if Verdict.of(plan).best_removal() is some(best) {
    if best.names.has(name) {
      plan.mics.any(mic => mic.name == name) and cleared_by(plan, name) == best.clears
    } else {
      cleared_by(plan, name) < best.clears
    }
  }

  a_removal_clears_its_blame(plan, name)
}
