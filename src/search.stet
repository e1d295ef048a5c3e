// Finds clashes. A crowded plan has millions, so they're found for one victim at a time.
import ./clash { Clash, PairMix, Signal, TripleMix, is_too_near }
import ./plan { Mic, Plan }

pub spec fn lands_on(plan: Plan, victim: Mic, clash: Clash) -> Bool {
  clash.victim == victim and clash.signal.comes_from(plan.mics) and clash.breaks(plan.rules)
}

pub spec fn is_clash_of(plan: Plan, clash: Clash) -> Bool {
  plan.mics.has(clash.victim) and lands_on(plan, clash.victim, clash)
}

// Returns each clash that lands on the victim, once. Those of bands come last, in order of label.
pub fn clashes_on(plan: Plan, victim: Mic) -> List<Clash> {
  // Nothing is missed, and nothing is made up.
  claim every clash: Clash { result.has(clash) == lands_on(plan, victim, clash) }

  // Nothing is repeated.
  claim every clash: Clash { result.count_of(clash) <= 1 }

  var found = List<Clash>()
  for i, a in plan.mics {
    invariant every clash: Clash {
      found.count_of(clash)
        == Int(lands_on(plan, victim, clash) and begins_with_one_of(clash, plan.mics[..i]))
    }

    if not plan.rules.can_meet(a, victim) { continue }
    keep_if_clash(edit found, plan, Clash { signal: :carrier(a), victim })
    add_mixes(edit found, plan, a, victim)
  }

  add_bands(edit found, plan, victim)
  found
}

spec fn begins_with_one_of(clash: Clash, mics: [Mic]) -> Bool {
  match clash.signal {
    :carrier(a) | :pair(_, a, _) | :triple(_, a, _, _) => mics.has(a)
    :blocked(_, _) => false
  }
}

spec fn is_mix_of(clash: Clash, first: Mic, seconds: [Mic]) -> Bool {
  match clash.signal {
    :carrier(_) | :blocked(_, _) => false
    :pair(_, a, b) | :triple(_, a, b, _) => a == first and seconds.has(b)
  }
}

// Adds the clashes of every pair and triple that begins with `a`.
fn add_mixes(edit found: List<Clash>, plan: Plan, a: Mic, victim: Mic) {
  proved require plan.mics.has(a)
  claim every clash: Clash {
    spec is_new = lands_on(plan, victim, clash) and is_mix_of(clash, a, plan.mics)
    found.count_of(clash) == (old found).count_of(clash) + Int(is_new)
  }

  for i, b in plan.mics {
    // Each pass adds the clashes whose second source is `b`, and no microphone comes round twice.
    invariant every clash: Clash {
      spec is_new = lands_on(plan, victim, clash) and is_mix_of(clash, a, plan.mics[..i])
      found.count_of(clash) == (old found).count_of(clash) + Int(is_new)
    }

    add_pairs(edit found, plan, a, b, victim)
    if a.khz <= b.khz {
      for mix in TripleMix.all { add_triples(edit found, plan, mix, a, b, victim) }
    }
  }
}

fn keep_if_clash(edit found: List<Clash>, plan: Plan, take clash: Clash) {
  claim every other: Clash {
    spec is_new = other == old clash and other.breaks(plan.rules)
    found.count_of(other) == (old found).count_of(other) + Int(is_new)
  }

  if clash.breaks(plan.rules) { found.push(clash) }
}

fn add_pairs(edit found: List<Clash>, plan: Plan, a: Mic, b: Mic, victim: Mic) {
  claim every clash: Clash {
    spec is_tried = clash.victim == victim and clash.signal is :pair(_, x, y) and (x, y) == (a, b)
    found.count_of(clash)
      == (old found).count_of(clash) + Int(is_tried and clash.breaks(plan.rules))
  }

  for mix in PairMix.all {
    // Testing the numbers first saves copying the microphones for every miss.
    if is_too_near(mix.khz(a.khz, b.khz), victim.khz, plan.rules.clearances.pair) {
      keep_if_clash(edit found, plan, Clash { signal: :pair(mix, a, b), victim })
    }
  }
}

// Works out where a third microphone would score a direct hit, and tries only those near there.
fn add_triples(edit found: List<Clash>, plan: Plan, mix: TripleMix, a: Mic, b: Mic, victim: Mic) {
  claim every clash: Clash {
    spec is_tried = clash.victim == victim
      and clash.signal is :triple(m, x, y, c)
      and (m, x, y) == (mix, a, b)
      and plan.mics.has(c)
    found.count_of(clash)
      == (old found).count_of(clash) + Int(is_tried and clash.breaks(plan.rules))
  }

  direct_hit = mix.c * (victim.khz - mix.a_and_b * (a.khz + b.khz))
  near = mics_near(plan, direct_hit, plan.rules.clearances.triple)

  // Acts that share channels would score a hit with almost every mix of their microphones. Looking
  // up groups is slower than the search, so that waits until something is near.
  if near.is_empty() or not plan.rules.can_three_meet(a, b, victim) { return }

  for i, c in near {
    invariant every clash: Clash {
      spec is_tried = clash.victim == victim
        and clash.signal is :triple(m, x, y, z)
        and (m, x, y) == (mix, a, b)
        and near[..i].has(z)
      found.count_of(clash)
        == (old found).count_of(clash) + Int(is_tried and clash.breaks(plan.rules))
    }

    prove not near[..i].has(c)

    keep_if_clash(edit found, plan, Clash { signal: :triple(mix, a, b, c), victim })
  }
}

fn add_bands(edit found: List<Clash>, plan: Plan, victim: Mic) {
  claim every clash: Clash {
    spec is_new = lands_on(plan, victim, clash) and clash.signal is :blocked(_, _)
    found.count_of(clash) == (old found).count_of(clash) + Int(is_new)
  }

  bands = plan.rules.blocked.keys().sorted_by(band => band.label[..])
  for i, band in bands {
    invariant every clash: Clash {
      spec is_tried = clash.signal is :blocked(done, _) and bands[..i].has(done)
      found.count_of(clash)
        == (old found).count_of(clash) + Int(is_tried and lands_on(plan, victim, clash))
    }

    signal = Signal.blocked(band, band.range.nearest_to(victim.khz))
    keep_if_clash(edit found, plan, Clash { signal, victim })
  }
}

fn mics_near(plan: Plan, khz: Int, distance: Int) -> [Mic] {
  claim every mic: Mic {
    result.has(mic) == (plan.mics.has(mic) and khz - distance < mic.khz < khz + distance)
  }

  claim result.all_distinct(mic => mic.name)

  start = plan.mics.partition_point(mic => mic.khz <= khz - distance)
  prove start == plan.mics.size or plan.mics[start].khz > khz - distance
  var end = start
  while end < plan.mics.size and plan.mics[end].khz < khz + distance { end += 1 }

  plan.mics[start..end]
}
