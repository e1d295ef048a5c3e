// Finds where a microphone could move to. Trying each frequency in turn would be too slow, so this
// goes through the mixes once, and works out the frequencies at which each would be a clash.
part proofs/room

import ./clash { Clash, PairMix, TripleMix }
import ./dial { Dial, is_no_worse }
import ./frequency { Khz, MicKhz, Range }
import ./plan { Mic, Plan, Rules, Tuning }

// Would there be this clash if the microphone were as it's given here, and the rest as in the plan?
pub spec fn would_be_part_of(plan: Plan, moved: Mic, clash: Clash) -> Bool {
  clash.breaks(plan.rules)
    and clash.mics().has(moved)
    and clash.mics().all(mic => mic == moved or plan.mics.has(mic))
}

pub spec fn is_free(plan: Plan, mic: Mic, khz: MicKhz) -> Bool {
  plan.rules.tuning_of(mic) is some(tuning)
    and tuning.has(khz)
    and every clash: Clash { not would_be_part_of(plan, Mic { ..mic, khz }, clash) }
}

// Returns the microphone's nearest free frequency, and the lower on a tie.
pub fn nearest_free(plan: Plan, mic: Mic) -> MicKhz? {
  claim if result is some(best) { is_free(plan, mic, best) }
  claim every khz: MicKhz {
    if is_free(plan, mic, khz) { result is some(best) and is_no_worse(best, khz, mic.khz) }
  }

  tuning = try plan.rules.tuning_of(mic)
  clear_part_of(tuning, plan, mic).nearest_to(mic.khz)
}

pub fn has_room_at(plan: Plan, mic: Mic, khz: MicKhz) -> Bool {
  claim result == is_free(plan, mic, khz)

  tuning = plan.rules.tuning_of(mic) else return false
  just_there = Tuning { range: Range { low: khz, high: khz }, step: 1 }
  tuning.has(khz) and clear_part_of(just_there, plan, mic).nearest_to(khz) is not none
}

// Returns the frequencies of this tuning at which the microphone would be part of no clash.
fn clear_part_of(tuning: Tuning, plan: Plan, mic: Mic) -> Dial {
  claim every khz: MicKhz {
    result.has(khz) == (tuning.has(khz) and is_in_no_clash(plan, Mic { ..mic, khz }))
  }

  var dial = Dial(tuning)
  avoid_bands(edit dial, plan.rules)

  others = plan.mics.filter(other => plan.rules.can_meet(mic, other))
  for i, a in others {
    invariant every khz: MicKhz {
      dial.has(khz) == (tuning.has(khz) and is_clear(plan.rules, others[..i], others, khz))
    }

    avoid_mixes(edit dial, plan.rules, a, others)
  }

  prove every khz: MicKhz {
    dial.has(khz) == (tuning.has(khz) and is_in_no_clash(plan, Mic { ..mic, khz }))
  } by {
    clear_just_when_in_no_clash(plan, Mic { ..mic, khz }, others)
  }

  dial
}

fn avoid_bands(edit dial: Dial, rules: Rules) {
  claim every khz: MicKhz {
    dial.has(khz) == ((old dial).has(khz) and not near_a_band(rules, khz))
  }

  spacing = rules.clearances.spacing
  for band in rules.blocked {
    dial.rule_out(band.range.low - spacing + 1, band.range.high + spacing - 1)
  }
}

// Rules out the clashes with `a`, alone or with one or two of the others that are no lower. Looking
// up groups is slower than the arithmetic, so it isn't done for each order of the same three.
fn avoid_mixes(edit dial: Dial, rules: Rules, a: Mic, others: [Mic]) {
  claim every khz: MicKhz {
    dial.has(khz) == ((old dial).has(khz) and not clashes_with_one(rules, a, others, khz))
  }

  avoid_being_hit(edit dial, a.khz, rules.clearances.spacing)

  above = others.filter(other => a.khz <= other.khz and rules.can_meet(a, other))
  spec before = dial
  for i, b in above {
    invariant every khz: MicKhz {
      spec is_hit = above[..i].any(done => clashes_with_two(rules, a, done, others, khz))
      dial.has(khz) == (before.has(khz) and not is_hit)
    }

    avoid_pairs(edit dial, a.khz, b.khz, rules.clearances.pair)
    avoid_pairs(edit dial, b.khz, a.khz, rules.clearances.pair)
    spec after_pairs = dial
    for j, c in above {
      invariant every khz: MicKhz {
        spec is_hit = above[..j].any(done => clashes_with_three(rules, a, b, done, khz))
        dial.has(khz) == (after_pairs.has(khz) and not is_hit)
      }

      if b.khz <= c.khz and rules.can_meet(b, c) {
        avoid_triples(edit dial, a.khz, b.khz, c.khz, rules.clearances.triple)
        avoid_triples(edit dial, a.khz, c.khz, b.khz, rules.clearances.triple)
        avoid_triples(edit dial, b.khz, c.khz, a.khz, rules.clearances.triple)
      }
    }
  }
}

// The microphone that moves could be the victim, or either of the sources.
fn avoid_pairs(edit dial: Dial, a: MicKhz, b: MicKhz, clearance: Khz) {
  claim every khz: MicKhz {
    dial.has(khz) == ((old dial).has(khz) and not spoils_pair(a, b, khz, clearance))
  }

  for mix in PairMix.all {
    avoid_being_hit(edit dial, mix.khz(a, b), clearance)
    avoid_hitting(edit dial, mix.a, mix.b * a, b, clearance)
    avoid_hitting(edit dial, mix.b, mix.a * a, b, clearance)
  }
}

// The microphone that moves could take the victim's place, or that of any of the sources.
fn avoid_triples(edit dial: Dial, a: MicKhz, b: MicKhz, c: MicKhz, clearance: Khz) {
  claim every khz: MicKhz {
    dial.has(khz) == ((old dial).has(khz) and not spoils_triple(a, b, c, khz, clearance))
  }

  for mix in TripleMix.all {
    avoid_being_hit(edit dial, mix.a_and_b * (a + b) + mix.c * c, clearance)
    avoid_hitting(edit dial, mix.a_and_b, mix.a_and_b * b + mix.c * c, a, clearance)
    avoid_hitting(edit dial, mix.a_and_b, mix.a_and_b * a + mix.c * c, b, clearance)
    avoid_hitting(edit dial, mix.c, mix.a_and_b * (a + b), c, clearance)
  }
}

fn avoid_being_hit(edit dial: Dial, signal: Int, clearance: Khz) {
  claim every khz: MicKhz {
    dial.has(khz) == ((old dial).has(khz) and not hits(signal, khz, clearance))
  }

  if signal > 0 {
    dial.rule_out(signal - clearance + 1, signal + clearance - 1)
  }
}

// Rules out each frequency at which `factor * frequency + rest` is too near the victim.
fn avoid_hitting(edit dial: Dial, factor: Int, rest: Int, victim: MicKhz, clearance: Khz) {
  require factor is -2 | -1 | 1 | 2
  claim every khz: MicKhz {
    dial.has(khz) == ((old dial).has(khz) and not hits(factor * khz + rest, victim, clearance))
  }

  low = max(victim - clearance, 0) + 1 - rest
  high = victim + clearance - 1 - rest
  if factor > 0 {
    dial.rule_out(low.ceil_div(factor), high.floor_div(factor))
  } else {
    dial.rule_out((-high).ceil_div(-factor), (-low).floor_div(-factor))
  }
}
