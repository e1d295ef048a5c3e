// Finds clashes. A crowded plan has millions, so they're found for one victim at a time.
import ./clash { Clash, PairMix, Signal, TripleMix, is_too_near }
import ./plan { Mic, Plan }

// Returns each clash that lands on the victim, once.
pub fn clashes_on(plan: Plan, victim: Mic) -> List<Clash> {
  var found = List<Clash>()
  for a in plan.mics {
    keep_if_clash(edit found, plan, Clash { signal: :carrier(a), victim })
    for b in plan.mics {
      add_pairs(edit found, plan, a, b, victim)
      if a.khz <= b.khz {
        for mix in TripleMix.all { add_triples(edit found, plan, mix, a, b, victim) }
      }
    }
  }

  found
}

fn keep_if_clash(edit found: List<Clash>, plan: Plan, take clash: Clash) {
  if clash.breaks(plan.rules) { found.push(clash) }
}

fn add_pairs(edit found: List<Clash>, plan: Plan, a: Mic, b: Mic, victim: Mic) {
  for mix in PairMix.all {
    // Testing the numbers first saves copying the microphones for every miss.
    if is_too_near(mix.khz(a.khz, b.khz), victim.khz, plan.rules.clearances.pair) {
      keep_if_clash(edit found, plan, Clash { signal: :pair(mix, a, b), victim })
    }
  }
}

// Works out where a third microphone would score a direct hit, and tries only those near there.
fn add_triples(edit found: List<Clash>, plan: Plan, mix: TripleMix, a: Mic, b: Mic, victim: Mic) {
  direct_hit = mix.c * (victim.khz - mix.a_and_b * (a.khz + b.khz))
  for c in mics_near(plan, direct_hit, plan.rules.clearances.triple) {
    keep_if_clash(edit found, plan, Clash { signal: :triple(mix, a, b, c), victim })
  }
}

fn mics_near(plan: Plan, khz: Int, distance: Int) -> [Mic] {
  start = plan.mics.partition_point(mic => mic.khz <= khz - distance)
  var end = start
  while end < plan.mics.size and plan.mics[end].khz < khz + distance { end += 1 }
  plan.mics[start..end]
}
