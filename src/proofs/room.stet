// What room.stet rules out, as arithmetic, and why that's just the frequencies with a clash.
part of room

spec fn hits(signal: Int, victim: Int, clearance: Int) -> Bool {
  signal > 0 and victim - clearance < signal < victim + clearance
}

spec fn pair_hits(a: Int, b: Int, victim: Int, clearance: Int) -> Bool {
  PairMix.all.any(mix => hits(mix.a * a + mix.b * b, victim, clearance))
}

spec fn triple_hits(a: Int, b: Int, c: Int, victim: Int, clearance: Int) -> Bool {
  TripleMix.all.any(mix => hits(mix.a_and_b * (a + b) + mix.c * c, victim, clearance))
}

spec fn spoils_pair(a: Int, b: Int, khz: Int, clearance: Int) -> Bool {
  pair_hits(a, b, khz, clearance)
    or pair_hits(khz, a, b, clearance)
    or pair_hits(a, khz, b, clearance)
}

spec fn spoils_triple(a: Int, b: Int, c: Int, khz: Int, clearance: Int) -> Bool {
  triple_hits(a, b, c, khz, clearance)
    or triple_hits(khz, b, c, a, clearance)
    or triple_hits(khz, a, c, b, clearance)
    or triple_hits(a, b, khz, c, clearance)
}

spec fn spoils_any_triple(a: Int, b: Int, c: Int, khz: Int, clearance: Int) -> Bool {
  opaque
  spoils_triple(a, b, c, khz, clearance)
    or spoils_triple(a, c, b, khz, clearance)
    or spoils_triple(b, c, a, khz, clearance)
}

spec fn near_a_band(rules: Rules, khz: Int) -> Bool {
  spacing = rules.clearances.spacing
  any band in rules.blocked { band.range.low - spacing < khz < band.range.high + spacing }
}

// These take the microphones that stay in order of frequency, as the loops do.

spec fn clashes_with_three(rules: Rules, a: Mic, b: Mic, c: Mic, khz: Int) -> Bool {
  b.khz <= c.khz
    and rules.can_meet(a, c)
    and rules.can_meet(b, c)
    and spoils_any_triple(a.khz, b.khz, c.khz, khz, rules.clearances.triple)
}

spec fn clashes_with_two(rules: Rules, a: Mic, b: Mic, others: [Mic], khz: Int) -> Bool {
  a.khz <= b.khz
    and rules.can_meet(a, b)
    and (spoils_pair(a.khz, b.khz, khz, rules.clearances.pair)
      or spoils_pair(b.khz, a.khz, khz, rules.clearances.pair)
      or others.any(c => clashes_with_three(rules, a, b, c, khz)))
}

spec fn clashes_with_one(rules: Rules, a: Mic, others: [Mic], khz: Int) -> Bool {
  hits(a.khz, khz, rules.clearances.spacing)
    or others.any(b => clashes_with_two(rules, a, b, others, khz))
}

spec fn is_clear(rules: Rules, lowest: [Mic], others: [Mic], khz: Int) -> Bool {
  not near_a_band(rules, khz) and not lowest.any(a => clashes_with_one(rules, a, others, khz))
}

spec fn are_partners(plan: Plan, moved: Mic, others: [Mic]) -> Bool {
  every mic: Mic {
    others.has(mic) == (plan.mics.has(mic) and plan.rules.can_meet(moved, mic))
  }
}

spec fn is_in_no_clash(plan: Plan, moved: Mic) -> Bool {
  every clash: Clash { not would_be_part_of(plan, moved, clash) }
}

proof fn clear_just_when_in_no_clash(plan: Plan, moved: Mic, others: [Mic]) {
  require are_partners(plan, moved, others)
  claim is_clear(plan.rules, others, others, moved.khz) == is_in_no_clash(plan, moved)

  if is_in_no_clash(plan, moved) { in_no_clash_is_clear(plan, moved, others) }
  if is_clear(plan.rules, others, others, moved.khz) {
    prove every clash: Clash { not would_be_part_of(plan, moved, clash) } by {
      clear_is_in_no_clash(plan, moved, others, clash)
    }
  }
}

proof fn clear_is_in_no_clash(plan: Plan, moved: Mic, others: [Mic], clash: Clash) {
  require are_partners(plan, moved, others), is_clear(plan.rules, others, others, moved.khz)
  claim not would_be_part_of(plan, moved, clash)

  if would_be_part_of(plan, moved, clash) {
    spec rules = plan.rules
    spec victim = clash.victim
    match clash.signal {
      :carrier(a) => prove not clashes_with_one(rules, if a == moved { victim } else { a }, others, moved.khz)
      :blocked(_, _) => {}
      :pair(mix, a, b) => {
        prove pair_hits(a.khz, b.khz, victim.khz, rules.clearances.pair) by { cases mix }
        if moved == victim { no_pair_is_spoiled(rules, a, b, others, moved.khz) }
        if moved == a { no_pair_is_spoiled(rules, b, victim, others, moved.khz) }
        if moved == b { no_pair_is_spoiled(rules, a, victim, others, moved.khz) }
      }
      :triple(mix, a, b, c) => {
        prove triple_hits(a.khz, b.khz, c.khz, victim.khz, rules.clearances.triple) by { cases mix }
        if moved == victim { no_triple_is_spoiled(rules, a, b, c, others, moved.khz) }
        if moved == a { no_triple_is_spoiled(rules, victim, b, c, others, moved.khz) }
        if moved == b { no_triple_is_spoiled(rules, a, victim, c, others, moved.khz) }
        if moved == c { no_triple_is_spoiled(rules, a, b, victim, others, moved.khz) }
      }
    }
  }
}

proof fn no_pair_is_spoiled(rules: Rules, a: Mic, b: Mic, others: [Mic], khz: Int) {
  require is_clear(rules, others, others, khz), others.has(a), others.has(b), rules.can_meet(a, b)
  claim not spoils_pair(a.khz, b.khz, khz, rules.clearances.pair)
}

proof fn no_triple_is_spoiled(rules: Rules, a: Mic, b: Mic, c: Mic, others: [Mic], khz: Int) {
  require is_clear(rules, others, others, khz), others.has(a), others.has(b), others.has(c)
  require rules.can_three_meet(a, b, c)
  claim not spoils_triple(a.khz, b.khz, c.khz, khz, rules.clearances.triple)

  // One of the six orders is the one that the loops take.
  in_order(rules, a, b, c, others, khz)
  in_order(rules, a, c, b, others, khz)
  in_order(rules, b, a, c, others, khz)
  in_order(rules, b, c, a, others, khz)
  in_order(rules, c, a, b, others, khz)
  in_order(rules, c, b, a, others, khz)
}

proof fn in_order(rules: Rules, a: Mic, b: Mic, c: Mic, others: [Mic], khz: Int) {
  require is_clear(rules, others, others, khz), others.has(a), others.has(b), others.has(c)
  require rules.can_three_meet(a, b, c)
  claim if a.khz <= b.khz <= c.khz {
    not spoils_any_triple(a.khz, b.khz, c.khz, khz, rules.clearances.triple)
  }
}

proof fn in_no_clash_is_clear(plan: Plan, moved: Mic, others: [Mic]) {
  require are_partners(plan, moved, others), is_in_no_clash(plan, moved)
  claim is_clear(plan.rules, others, others, moved.khz)

  spec rules = plan.rules
  spec spacing = rules.clearances.spacing
  prove every band in rules.blocked {
    not (band.range.low - spacing < moved.khz < band.range.high + spacing)
  } by {
    prove not would_be_part_of(plan, moved, Clash {
      signal: :blocked(band, band.range.nearest_to(moved.khz)),
      victim: moved,
    })
  }

  prove every a in others { not hits(a.khz, moved.khz, spacing) } by {
    prove not would_be_part_of(plan, moved, Clash { signal: :carrier(a), victim: moved })
    prove not would_be_part_of(plan, moved, Clash { signal: :carrier(moved), victim: a })
  }

  prove every a in others, b in others {
    if rules.can_meet(a, b) {
      not spoils_pair(a.khz, b.khz, moved.khz, rules.clearances.pair)
    }
  } by {
    pair_misses(plan, moved, a, b, moved)
    pair_misses(plan, moved, moved, a, b)
    pair_misses(plan, moved, a, moved, b)
  }

  prove every a in others, b in others, c in others {
    if rules.can_three_meet(a, b, c) {
      not spoils_any_triple(a.khz, b.khz, c.khz, moved.khz, rules.clearances.triple)
    }
  } by {
    triple_is_unspoiled(plan, moved, a, b, c)
    triple_is_unspoiled(plan, moved, a, c, b)
    triple_is_unspoiled(plan, moved, b, c, a)
  }
}

spec fn is_there(plan: Plan, moved: Mic, mic: Mic) -> Bool { mic == moved or plan.mics.has(mic) }

proof fn pair_misses(plan: Plan, moved: Mic, a: Mic, b: Mic, victim: Mic) {
  require is_in_no_clash(plan, moved), moved == a or moved == b or moved == victim
  require is_there(plan, moved, a), is_there(plan, moved, b), is_there(plan, moved, victim)
  require plan.rules.can_three_meet(a, b, victim)
  claim not pair_hits(a.khz, b.khz, victim.khz, plan.rules.clearances.pair)

  prove not would_be_part_of(plan, moved, Clash { signal: :pair(:sum, b, a), victim })
  prove every mix in PairMix.all {
    not hits(mix.a * a.khz + mix.b * b.khz, victim.khz, plan.rules.clearances.pair)
  } by {
    prove not would_be_part_of(plan, moved, Clash { signal: :pair(mix, a, b), victim })
  }
}

proof fn triple_is_unspoiled(plan: Plan, moved: Mic, a: Mic, b: Mic, c: Mic) {
  require is_in_no_clash(plan, moved), plan.rules.can_four_meet(a, b, c, moved)
  require plan.mics.has(a), plan.mics.has(b), plan.mics.has(c)
  claim not spoils_triple(a.khz, b.khz, c.khz, moved.khz, plan.rules.clearances.triple)

  triple_misses(plan, moved, a, b, c, moved)
  triple_misses(plan, moved, moved, b, c, a)
  triple_misses(plan, moved, moved, a, c, b)
  triple_misses(plan, moved, a, b, moved, c)
}

proof fn triple_misses(plan: Plan, moved: Mic, a: Mic, b: Mic, c: Mic, victim: Mic) {
  require is_in_no_clash(plan, moved), moved == a or moved == b or moved == c or moved == victim
  require is_there(plan, moved, a), is_there(plan, moved, b), is_there(plan, moved, c)
  require is_there(plan, moved, victim), plan.rules.can_four_meet(a, b, c, victim)
  claim not triple_hits(a.khz, b.khz, c.khz, victim.khz, plan.rules.clearances.triple)

  no_spelling_clashes(plan, moved, a, b, c, victim)
  no_spelling_clashes(plan, moved, a, c, b, victim)
  no_spelling_clashes(plan, moved, b, a, c, victim)
  no_spelling_clashes(plan, moved, b, c, a, victim)
  no_spelling_clashes(plan, moved, c, a, b, victim)
  no_spelling_clashes(plan, moved, c, b, a, victim)
}

proof fn no_spelling_clashes(plan: Plan, moved: Mic, a: Mic, b: Mic, c: Mic, victim: Mic) {
  require is_in_no_clash(plan, moved), moved == a or moved == b or moved == c or moved == victim
  require is_there(plan, moved, a), is_there(plan, moved, b), is_there(plan, moved, c)
  require is_there(plan, moved, victim)
  claim not Clash { signal: :triple(:sum, a, b, c), victim }.breaks(plan.rules)
  claim not Clash { signal: :triple(:two_less_one, a, b, c), victim }.breaks(plan.rules)
  claim not Clash { signal: :triple(:one_less_two, a, b, c), victim }.breaks(plan.rules)
}
