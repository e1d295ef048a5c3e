// The rules in NOTES.md, as claims about the functions that the commands call.
import ./clash { Clash, Signal }
import ./plan { Mic, Plan, Rules }
import ./search { clashes_on }
import ./verdict { Verdict, is_clash_of }

// Is this name the microphone's own, or its group's?
spec fn answers_to(mic: Mic, name: Text) -> Bool { mic.name == name or mic.group == name }

spec fn are_kept_apart(rules: Rules, a: Mic, b: Mic) -> Bool {
  any one, others in rules.never_with {
    answers_to(a, one) and any other in others { answers_to(b, other) }
  }
}

pub proof fn those_kept_apart_are_never_blamed_together(plan: Plan, victim: Mic) {
  claim every clash in clashes_on(plan, victim) {
    every a in clash.mics(), b in clash.mics() { a == b or not are_kept_apart(plan.rules, a, b) }
  }
}

pub proof fn only_those_kept_apart_are_let_off(rules: Rules, a: Mic, b: Mic) {
  require a.name != b.name, not are_kept_apart(rules, a, b), not are_kept_apart(rules, b, a)
  claim rules.can_meet(a, b)
}

pub proof fn a_removal_clears_its_own_clashes_and_creates_none(
  plan: Plan,
  name: Text,
  clash: Clash,
) {
  claim is_clash_of(plan.without(name), clash)
    == (is_clash_of(plan, clash) and clash.mics().all(mic => mic.name != name))
}

proof fn same_mics_same_clashes(one: Plan, other: Plan) {
  require identical(one.rules, other.rules),
    every mic: Mic { one.mics.has(mic) == other.mics.has(mic) }
  claim every clash: Clash { is_clash_of(one, clash) == is_clash_of(other, clash) }
}

pub proof fn order_never_changes_the_verdict(mics: [Mic], shuffled: [Mic], rules: Rules) {
  require is_permutation(mics, shuffled)
  claim Verdict.of(Plan(mics, rules)).is_clean() == Verdict.of(Plan(shuffled, rules)).is_clean()

  same_mics_same_clashes(Plan(mics, rules), Plan(shuffled, rules))
}
