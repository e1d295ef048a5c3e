// What a reported clash means, and what a clean verdict means.
part of guarantees

// Is this name the microphone's own, or its group's?
spec fn answers_to(mic: Mic, name: Text) -> Bool { mic.name == name or mic.group == name }

spec fn are_kept_apart(rules: Rules, a: Mic, b: Mic) -> Bool {
  any one, others in rules.never_with {
    answers_to(a, one) and any other in others { answers_to(b, other) }
  }
}

pub proof fn those_kept_apart_are_never_blamed_together(plan: Plan, victim: Mic) {
  claim every clash in clashes_on(plan, victim) {
    every a in clash.mics(), b in clash.mics() { a == b or not are_kept_apart(plan.rules, a, b) }
  }
}

pub proof fn only_those_kept_apart_are_let_off(rules: Rules, a: Mic, b: Mic) {
  require a.name != b.name, not are_kept_apart(rules, a, b), not are_kept_apart(rules, b, a)
  claim rules.can_meet(a, b)
}

// These say what a reported clash means on stage. They go by the terms that a report prints, and by
// none of the program's own tests of nearness.

// A carrier, or a second- or third-order mix of two or three transmitters.
spec fn is_signal(terms: [Term]) -> Bool {
  match terms {
    [a] => a.factor == 1
    [a, b] => a.factor != 0 and b.factor != 0 and a.factor.abs() + b.factor.abs() <= 3
    [a, b, c] => a.factor.abs() == 1 and b.factor.abs() == 1 and c.factor.abs() == 1
    else => false
  }
}

pub proof fn a_reported_clash_is_nearer_than_its_clearance(plan: Plan, victim: Mic, clash: Clash) {
  require clashes_on(plan, victim).has(clash), clash.signal is not :blocked(_, _)

  spec terms = clash.signal.terms()
  spec stray = terms.sum(term => term.factor * term.mic.khz)
  spec gap = max(stray - victim.khz, victim.khz - stray)
  spec kind = clash.signal.kind()
  spec clearances = plan.rules.clearances
  claim is_signal(terms) and stray > 0 and clash.gap() == gap
  claim if terms.size == 1 { kind == :spacing and gap < clearances.spacing }
  claim if terms.size == 2 { kind == :pair and gap < clearances.pair }
  claim if terms.size == 3 { kind == :triple and gap < clearances.triple }
}

// How far a frequency is from the band, which is 0 inside it.
spec fn gap_to(band: Band, khz: Int) -> Int {
  max(0, max(band.range.low - khz, khz - band.range.high))
}

pub proof fn a_reported_band_is_nearer_than_the_spacing(plan: Plan, victim: Mic, clash: Clash) {
  require clashes_on(plan, victim).has(clash)
  claim if clash.signal is :blocked(band, _) {
    plan.rules.blocked.has(band)
      and clash.signal.kind() == :blocked
      and clash.mics() == [victim]
      and clash.gap() == gap_to(band, victim.khz)
      and clash.gap() < plan.rules.clearances.spacing
  }
}

pub proof fn a_band_that_is_too_near_is_one_clash(plan: Plan, victim: Mic, band: Band) {
  require plan.rules.blocked.has(band), gap_to(band, victim.khz) < plan.rules.clearances.spacing

  spec clash = Clash { signal: :blocked(band, band.range.nearest_to(victim.khz)), victim }
  claim clashes_on(plan, victim).count_of(clash) == 1
  claim every other in clashes_on(plan, victim) {
    if other.signal is :blocked(its_band, _) and its_band == band { other == clash }
  }
}

pub proof fn a_reported_clash_blames_its_sources_and_victim(plan: Plan, victim: Mic, clash: Clash) {
  require clashes_on(plan, victim).has(clash)

  spec sources = clash.signal.terms().map(term => term.mic)
  claim clash.victim == victim and clash.mics() == sources + [victim]
  claim every source in sources { plan.mics.has(source) }
  claim clash.mics().all_distinct(mic => mic.name)
}

// Two clashes with the same terms, such as A + B and B + A, would count one stray twice.
pub proof fn a_stray_has_only_one_spelling(plan: Plan, victim: Mic, one: Clash, other: Clash) {
  require clashes_on(plan, victim).has(one), clashes_on(plan, victim).has(other)
  require one.signal is not :blocked(_, _)
  require is_permutation(one.signal.terms(), other.signal.terms())
  claim one == other
}

pub proof fn two_close_carriers_are_one_clash(plan: Plan, a: Mic, b: Mic) {
  require plan.mics.has(a), plan.mics.has(b), plan.rules.can_meet(a, b)
  require (a.khz - b.khz).abs() < plan.rules.clearances.spacing
  claim clashes_on(plan, b).has(Clash { signal: :carrier(a), victim: b })
    != clashes_on(plan, a).has(Clash { signal: :carrier(b), victim: a })
}

// The rest say what a clean verdict means on stage. They spell out the arithmetic, for microphones
// in any order, so they'd catch a missing mix or a spelling that's wrongly skipped as a repeat.

spec fn is_clear(sum: Int, victim: Mic, clearance: Int) -> Bool {
  stray = max(sum, -sum)
  stray == 0 or stray <= victim.khz - clearance or stray >= victim.khz + clearance
}

pub proof fn clean_carriers_are_spaced(plan: Plan, a: Mic, b: Mic) {
  require Verdict.of(plan).is_clean()
  require plan.mics.has(a), plan.mics.has(b), plan.rules.can_meet(a, b)
  claim (a.khz - b.khz).abs() >= plan.rules.clearances.spacing

  prove not is_clash_of(plan, Clash { signal: :carrier(a), victim: b })
  prove not is_clash_of(plan, Clash { signal: :carrier(b), victim: a })
}

pub proof fn clean_microphones_keep_out_of_bands(plan: Plan, victim: Mic, band: Band) {
  require Verdict.of(plan).is_clean(), plan.mics.has(victim), plan.rules.blocked.has(band)
  claim gap_to(band, victim.khz) >= plan.rules.clearances.spacing

  spec signal = Signal.blocked(band, band.range.nearest_to(victim.khz))
  prove not is_clash_of(plan, Clash { signal, victim })
}

pub proof fn clean_pairs_hit_nobody(plan: Plan, a: Mic, b: Mic, victim: Mic) {
  require Verdict.of(plan).is_clean()
  require plan.mics.has(a), plan.mics.has(b), plan.mics.has(victim)
  require plan.rules.can_meet(a, b), plan.rules.can_meet(a, victim), plan.rules.can_meet(b, victim)
  claim is_clear(a.khz + b.khz, victim, plan.rules.clearances.pair)
  claim is_clear(a.khz - b.khz, victim, plan.rules.clearances.pair)
  claim is_clear(2 * a.khz + b.khz, victim, plan.rules.clearances.pair)
  claim is_clear(2 * a.khz - b.khz, victim, plan.rules.clearances.pair)

  prove not is_clash_of(plan, Clash { signal: :pair(:sum, a, b), victim })
  prove not is_clash_of(plan, Clash { signal: :pair(:sum, b, a), victim })
  prove not is_clash_of(plan, Clash { signal: :pair(:difference, a, b), victim })
  prove not is_clash_of(plan, Clash { signal: :pair(:difference, b, a), victim })
  prove not is_clash_of(plan, Clash { signal: :pair(:double_plus_one, a, b), victim })
  prove not is_clash_of(plan, Clash { signal: :pair(:double_less_one, a, b), victim })
  prove not is_clash_of(plan, Clash { signal: :pair(:one_less_double, b, a), victim })
}

pub proof fn clean_triples_hit_nobody(plan: Plan, a: Mic, b: Mic, c: Mic, victim: Mic) {
  require Verdict.of(plan).is_clean()
  require plan.mics.has(a), plan.mics.has(b), plan.mics.has(c), plan.mics.has(victim)
  require plan.rules.can_meet(a, b), plan.rules.can_meet(a, c), plan.rules.can_meet(b, c)
  require plan.rules.can_meet(a, victim),
    plan.rules.can_meet(b, victim),
    plan.rules.can_meet(c, victim)
  claim is_clear(a.khz + b.khz + c.khz, victim, plan.rules.clearances.triple)
  claim is_clear(a.khz + b.khz - c.khz, victim, plan.rules.clearances.triple)

  no_mix_hits(plan, a, b, c, victim)
  no_mix_hits(plan, a, c, b, victim)
  no_mix_hits(plan, b, a, c, victim)
  no_mix_hits(plan, b, c, a, victim)
  no_mix_hits(plan, c, a, b, victim)
  no_mix_hits(plan, c, b, a, victim)
}
