// Finds where a microphone could move to. Trying each frequency in turn would be too slow, so this
// goes through the mixes once, and works out the frequencies at which each would be a clash.
import ./clash { PairMix, TripleMix }
import ./dial { Dial }
import ./frequency { Khz, MicKhz }
import ./plan { Mic, Plan, Rules }

// Returns the microphone's nearest free frequency, and the lower on a tie.
pub fn nearest_free(plan: Plan, mic: Mic) -> MicKhz? {
  var dial = Dial(try plan.rules.tuning_of(mic))
  avoid_bands(edit dial, plan.rules)

  others = plan.mics.filter(other => plan.rules.can_meet(mic, other))
  for a in others { avoid_mixes(edit dial, plan.rules, a, others) }

  dial.nearest_to(mic.khz)
}

fn avoid_bands(edit dial: Dial, rules: Rules) {
  spacing = rules.clearances.spacing
  for band in rules.blocked {
    dial.rule_out(band.range.low - spacing + 1, band.range.high + spacing - 1)
  }
}

// Rules out the clashes with `a`, alone or with one or two of the others that are no lower. Looking
// up groups is slower than the arithmetic, so it isn't done for each order of the same three.
fn avoid_mixes(edit dial: Dial, rules: Rules, a: Mic, others: [Mic]) {
  avoid_being_hit(edit dial, a.khz, rules.clearances.spacing)

  above = others.filter(other => a.khz <= other.khz and rules.can_meet(a, other))
  for b in above {
    avoid_pairs(edit dial, a.khz, b.khz, rules.clearances.pair)
    avoid_pairs(edit dial, b.khz, a.khz, rules.clearances.pair)
    for c in above {
      if b.khz <= c.khz and rules.can_meet(b, c) {
        avoid_triples(edit dial, a.khz, b.khz, c.khz, rules.clearances.triple)
        avoid_triples(edit dial, a.khz, c.khz, b.khz, rules.clearances.triple)
        avoid_triples(edit dial, b.khz, c.khz, a.khz, rules.clearances.triple)
      }
    }
  }
}

// The microphone that moves could be the victim, or either of the sources.
fn avoid_pairs(edit dial: Dial, a: MicKhz, b: MicKhz, clearance: Khz) {
  for mix in PairMix.all {
    avoid_being_hit(edit dial, mix.khz(a, b), clearance)
    avoid_hitting(edit dial, mix.a, mix.b * a, b, clearance)
    avoid_hitting(edit dial, mix.b, mix.a * a, b, clearance)
  }
}

// The microphone that moves could take the victim's place, or that of any of the sources.
fn avoid_triples(edit dial: Dial, a: MicKhz, b: MicKhz, c: MicKhz, clearance: Khz) {
  for mix in TripleMix.all {
    avoid_being_hit(edit dial, mix.a_and_b * (a + b) + mix.c * c, clearance)
    avoid_hitting(edit dial, mix.a_and_b, mix.a_and_b * b + mix.c * c, a, clearance)
    avoid_hitting(edit dial, mix.a_and_b, mix.a_and_b * a + mix.c * c, b, clearance)
    avoid_hitting(edit dial, mix.c, mix.a_and_b * (a + b), c, clearance)
  }
}

fn avoid_being_hit(edit dial: Dial, signal: Int, clearance: Khz) {
  if signal > 0 {
    dial.rule_out(signal - clearance + 1, signal + clearance - 1)
  }
}

// Rules out each frequency at which `factor * frequency + rest` is too near the victim.
fn avoid_hitting(edit dial: Dial, factor: Int, rest: Int, victim: MicKhz, clearance: Khz) {
  low = max(victim - clearance, 0) + 1 - rest
  high = victim + clearance - 1 - rest
  if factor > 0 {
    dial.rule_out(low.ceil_div(factor), high.floor_div(factor))
  } else {
    dial.rule_out((-high).ceil_div(-factor), (-low).floor_div(-factor))
  }
}
