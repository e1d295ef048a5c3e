// The lemmas for guarantees/removals.stet.
part of guarantees

proof fn a_removal_clears_its_blame(plan: Plan, name: Text) {
  claim cleared_by(plan, name) == times_blamed(Verdict.of(plan).blame.clashes, name)

  spec kept = Verdict.of(plan).blame.clashes.filter(clash => not blames(clash, name))
  spec left = Verdict.of(plan.without(name)).blame.clashes
  prove every clash: Clash { left.count_of(clash) == kept.count_of(clash) } by {
    a_removal_clears_its_own_clashes_and_creates_none(plan, name, clash)
  }

  prove is_permutation(left, kept)
}
