// The lemmas for guarantees/clashes.stet.
part of guarantees

proof fn no_mix_hits(plan: Plan, a: Mic, b: Mic, c: Mic, victim: Mic) {
  require every clash: Clash { not is_clash_of(plan, clash) }
  claim not is_clash_of(plan, Clash { signal: :triple(:sum, a, b, c), victim })
  claim not is_clash_of(plan, Clash { signal: :triple(:two_less_one, a, b, c), victim })
  claim not is_clash_of(plan, Clash { signal: :triple(:one_less_two, a, b, c), victim })
}
