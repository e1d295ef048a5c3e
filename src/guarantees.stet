// The rules in NOTES.md, as claims about the functions that the commands call.
part retuning_guarantees, spare_guarantees

import ./blame { blames, times_blamed }
import ./clash { Clash, Kind, Signal, Term }
import ./frequency { MicKhz }
import ./move { Move }
import ./plan { Band, Mic, Plan, Rules, Tuning }
import ./plan_file { from_words }
import ./plan_format
import ./retuning { Retuning, follow }
import ./room { is_free, would_be_part_of }
import ./search { clashes_on, is_clash_of }
import ./split_pairs { SplitPair }
import ./stage { Stage }
import ./verdict { Verdict }

// Is this name the microphone's own, or its group's?
spec fn answers_to(mic: Mic, name: Text) -> Bool { mic.name == name or mic.group == name }

spec fn are_kept_apart(rules: Rules, a: Mic, b: Mic) -> Bool {
  any one, others in rules.never_with {
    answers_to(a, one) and any other in others { answers_to(b, other) }
  }
}

pub proof fn those_kept_apart_are_never_blamed_together(plan: Plan, victim: Mic) {
  claim every clash in clashes_on(plan, victim) {
    every a in clash.mics(), b in clash.mics() { a == b or not are_kept_apart(plan.rules, a, b) }
  }
}

pub proof fn only_those_kept_apart_are_let_off(rules: Rules, a: Mic, b: Mic) {
  require a.name != b.name, not are_kept_apart(rules, a, b), not are_kept_apart(rules, b, a)
  claim rules.can_meet(a, b)
}

// Does one of these lines name both microphones, or their groups?
spec fn are_listed_apart(lines: [List<Str>], a: Mic, b: Mic) -> Bool {
  any one in [a.name, a.group else a.name], other in [b.name, b.group else b.name] {
    lines.any(words => plan_format.keeps_apart(words, one, other))
  }
}

pub proof fn the_lines_say_who_can_meet(lines: [List<Str>], a: Mic, b: Mic) {
  claim if from_words(lines) returns plan {
    plan.rules.can_meet(a, b) == (a.name != b.name and not are_listed_apart(lines, a, b))
  }
}

// Does one of these lines put a microphone at this number, in this unit?
spec fn has_mic_at(lines: [List<Str>], number: Str, unit: Str) -> Bool {
  any words in lines {
    words is ["mic", _, its_number, its_unit, ..]
      and its_number == number
      and its_unit.lower_ascii() == unit
  }
}

// No number is a microphone's frequency in both units, whatever else the two plans have in them.
pub proof fn a_slip_of_the_unit_is_refused(one: [List<Str>], other: [List<Str>], number: Str) {
  require has_mic_at(one, number, "khz"), has_mic_at(other, number, "mhz")
  claim not (from_words(one) returns _ and from_words(other) returns _)

  frequency.the_unit_scales_any_number(number)
}

pub proof fn a_removal_clears_its_own_clashes_and_creates_none(
  plan: Plan,
  name: Text,
  clash: Clash,
) {
  claim is_clash_of(plan.without(name), clash)
    == (is_clash_of(plan, clash) and clash.mics().all(mic => mic.name != name))
}

// How many fewer clashes a second check counts, once this microphone has been removed.
fn cleared_by(plan: Plan, name: Str) -> Int {
  Verdict.of(plan).clash_count - Verdict.of(plan.without(name)).clash_count
}

proof fn a_removal_clears_its_blame(plan: Plan, name: Text) {
  claim cleared_by(plan, name) == times_blamed(Verdict.of(plan).blame.clashes, name)

  spec kept = Verdict.of(plan).blame.clashes.filter(clash => not blames(clash, name))
  spec left = Verdict.of(plan.without(name)).blame.clashes
  prove every clash: Clash { left.count_of(clash) == kept.count_of(clash) } by {
    a_removal_clears_its_own_clashes_and_creates_none(plan, name, clash)
  }

  prove is_permutation(left, kept)
}

// Each removal that's named clears as many as it says. Any other clears fewer.
pub proof fn the_best_removal_clears_the_most(plan: Plan, name: Text) {
  claim (Verdict.of(plan).best_removal() is none) == Verdict.of(plan).is_clean()
  claim if Verdict.of(plan).best_removal() is some(best) {
    if best.names.has(name) {
      plan.mics.any(mic => mic.name == name) and cleared_by(plan, name) == best.clears
    } else {
      cleared_by(plan, name) < best.clears
    }
  }

  a_removal_clears_its_blame(plan, name)
}

// The plans differ only in how they were written down.
spec fn are_alike(one: Plan, other: Plan) -> Bool {
  one.rules.clearances == other.rules.clearances
    and (every band: Band { one.rules.blocked.has(band) == other.rules.blocked.has(band) })
    and (every mic: Mic { one.mics.has(mic) == other.mics.has(mic) })
    and every a: Mic, b: Mic { one.rules.can_meet(a, b) == other.rules.can_meet(a, b) }
}

// The verdicts agree on whether the plan is clean, and on every count.
spec fn agree(one: Verdict, other: Verdict) -> Bool {
  one.is_clean() == other.is_clean() and one.clash_count == other.clash_count and every kind: Kind {
    one.findings.get(kind)?.count == other.findings.get(kind)?.count
  }
}

proof fn alike_plans_have_the_same_clashes(one: Plan, other: Plan) {
  require are_alike(one, other)
  claim is_permutation(Verdict.of(one).blame.clashes, Verdict.of(other).blame.clashes)

  prove every clash: Clash { is_clash_of(one, clash) == is_clash_of(other, clash) }
}

proof fn same_clashes_same_verdict(one: Verdict, other: Verdict) {
  require is_permutation(one.blame.clashes, other.blame.clashes)
  claim agree(one, other)
  claim one.best_removal() == other.best_removal()

  prove every name: Text {
    times_blamed(one.blame.clashes, name) == times_blamed(other.blame.clashes, name)
  }

  if one.best_removal() is some(a) and other.best_removal() is some(b) {
    prove times_blamed(one.blame.clashes, a.names[0]) == a.clears
    prove times_blamed(other.blame.clashes, b.names[0]) == b.clears
    prove every name in a.names { b.names.has(name) }
    prove every name in b.names { a.names.has(name) }
    same_members_sorted(a.names, b.names, (x, y) => x < y)
  }
}

pub proof fn order_never_changes_the_verdict(mics: [Mic], shuffled: [Mic], rules: Rules) {
  require mics.all_distinct(mic => mic.name), is_permutation(mics, shuffled)

  spec one = Verdict.of(Plan(mics, rules))
  spec other = Verdict.of(Plan(shuffled, rules))
  claim agree(one, other) and one.best_removal() == other.best_removal()

  alike_plans_have_the_same_clashes(Plan(mics, rules), Plan(shuffled, rules))
  same_clashes_same_verdict(one, other)
}

proof fn shuffled_lines_make_alike_plans(lines: [List<Str>], shuffled: [List<Str>]) {
  require is_permutation(lines, shuffled)
  claim if from_words(lines) returns one and from_words(shuffled) returns other {
    are_alike(one, other)
  }

  if from_words(lines) returns one and from_words(shuffled) returns other {
    permutation_has_same_items(lines, shuffled)
    prove every a: Mic, b: Mic { one.rules.can_meet(a, b) == other.rules.can_meet(a, b) } by {
      the_lines_say_who_can_meet(lines, a, b)
      the_lines_say_who_can_meet(shuffled, a, b)
    }

    prove one.rules.clearances == other.rules.clearances
  }
}

pub proof fn the_order_of_lines_never_changes_the_verdict(
  lines: [List<Str>],
  shuffled: [List<Str>],
) {
  require is_permutation(lines, shuffled)
  claim if from_words(lines) returns one and from_words(shuffled) returns other {
    agree(Verdict.of(one), Verdict.of(other))
      and Verdict.of(one).best_removal() == Verdict.of(other).best_removal()
  }

  if from_words(lines) returns one and from_words(shuffled) returns other {
    shuffled_lines_make_alike_plans(lines, shuffled)
    alike_plans_have_the_same_clashes(one, other)
    same_clashes_same_verdict(Verdict.of(one), Verdict.of(other))
  }
}

// A report goes through the microphones in this order.
pub proof fn order_never_changes_the_plan(mics: [Mic], shuffled: [Mic], rules: Rules) {
  require mics.all_distinct(mic => mic.name), is_permutation(mics, shuffled)
  claim Plan(mics, rules).mics == Plan(shuffled, rules).mics

  permutation_sorted(
    Plan(mics, rules).mics,
    Plan(shuffled, rules).mics,
    (a, b) => (a.khz, a.name[..]) < (b.khz, b.name[..]),
  )
}

// These say what a reported clash means on stage. They go by the terms that a report prints, and by
// none of the program's own tests of nearness.

// A carrier, or a second- or third-order mix of two or three transmitters.
spec fn is_signal(terms: [Term]) -> Bool {
  match terms {
    [a] => a.factor == 1
    [a, b] => a.factor != 0 and b.factor != 0 and a.factor.abs() + b.factor.abs() <= 3
    [a, b, c] => a.factor.abs() == 1 and b.factor.abs() == 1 and c.factor.abs() == 1
    else => false
  }
}

pub proof fn a_reported_clash_is_nearer_than_its_clearance(plan: Plan, victim: Mic, clash: Clash) {
  require clashes_on(plan, victim).has(clash), clash.signal is not :blocked(_, _)

  spec terms = clash.signal.terms()
  spec stray = terms.sum(term => term.factor * term.mic.khz)
  spec gap = max(stray - victim.khz, victim.khz - stray)
  spec kind = clash.signal.kind()
  spec clearances = plan.rules.clearances
  claim is_signal(terms) and stray > 0 and clash.gap() == gap
  claim if terms.size == 1 { kind == :spacing and gap < clearances.spacing }
  claim if terms.size == 2 { kind == :pair and gap < clearances.pair }
  claim if terms.size == 3 { kind == :triple and gap < clearances.triple }
}

// How far a frequency is from the band, which is 0 inside it.
spec fn gap_to(band: Band, khz: Int) -> Int {
  max(0, max(band.range.low - khz, khz - band.range.high))
}

pub proof fn a_reported_band_is_nearer_than_the_spacing(plan: Plan, victim: Mic, clash: Clash) {
  require clashes_on(plan, victim).has(clash)
  claim if clash.signal is :blocked(band, _) {
    plan.rules.blocked.has(band)
      and clash.signal.kind() == :blocked
      and clash.mics() == [victim]
      and clash.gap() == gap_to(band, victim.khz)
      and clash.gap() < plan.rules.clearances.spacing
  }
}

pub proof fn a_band_that_is_too_near_is_one_clash(plan: Plan, victim: Mic, band: Band) {
  require plan.rules.blocked.has(band), gap_to(band, victim.khz) < plan.rules.clearances.spacing

  spec clash = Clash { signal: :blocked(band, band.range.nearest_to(victim.khz)), victim }
  claim clashes_on(plan, victim).count_of(clash) == 1
  claim every other in clashes_on(plan, victim) {
    if other.signal is :blocked(its_band, _) and its_band == band { other == clash }
  }
}

pub proof fn a_reported_clash_blames_its_sources_and_victim(plan: Plan, victim: Mic, clash: Clash) {
  require clashes_on(plan, victim).has(clash)

  spec sources = clash.signal.terms().map(term => term.mic)
  claim clash.victim == victim and clash.mics() == sources + [victim]
  claim every source in sources { plan.mics.has(source) }
  claim clash.mics().all_distinct(mic => mic.name)
}

// Two clashes with the same terms, such as A + B and B + A, would count one stray twice.
pub proof fn a_stray_has_only_one_spelling(plan: Plan, victim: Mic, one: Clash, other: Clash) {
  require clashes_on(plan, victim).has(one), clashes_on(plan, victim).has(other)
  require one.signal is not :blocked(_, _)
  require is_permutation(one.signal.terms(), other.signal.terms())
  claim one == other
}

pub proof fn two_close_carriers_are_one_clash(plan: Plan, a: Mic, b: Mic) {
  require plan.mics.has(a), plan.mics.has(b), plan.rules.can_meet(a, b)
  require (a.khz - b.khz).abs() < plan.rules.clearances.spacing
  claim clashes_on(plan, b).has(Clash { signal: :carrier(a), victim: b })
    != clashes_on(plan, a).has(Clash { signal: :carrier(b), victim: a })
}

// The rest say what a clean verdict means on stage. They spell out the arithmetic, for microphones
// in any order, so they'd catch a missing mix or a spelling that's wrongly skipped as a repeat.

spec fn is_clear(sum: Int, victim: Mic, clearance: Int) -> Bool {
  stray = max(sum, -sum)
  stray == 0 or stray <= victim.khz - clearance or stray >= victim.khz + clearance
}

pub proof fn clean_carriers_are_spaced(plan: Plan, a: Mic, b: Mic) {
  require Verdict.of(plan).is_clean()
  require plan.mics.has(a), plan.mics.has(b), plan.rules.can_meet(a, b)
  claim (a.khz - b.khz).abs() >= plan.rules.clearances.spacing

  prove not is_clash_of(plan, Clash { signal: :carrier(a), victim: b })
  prove not is_clash_of(plan, Clash { signal: :carrier(b), victim: a })
}

pub proof fn clean_microphones_keep_out_of_bands(plan: Plan, victim: Mic, band: Band) {
  require Verdict.of(plan).is_clean(), plan.mics.has(victim), plan.rules.blocked.has(band)
  claim gap_to(band, victim.khz) >= plan.rules.clearances.spacing

  spec signal = Signal.blocked(band, band.range.nearest_to(victim.khz))
  prove not is_clash_of(plan, Clash { signal, victim })
}

pub proof fn clean_pairs_hit_nobody(plan: Plan, a: Mic, b: Mic, victim: Mic) {
  require Verdict.of(plan).is_clean()
  require plan.mics.has(a), plan.mics.has(b), plan.mics.has(victim)
  require plan.rules.can_meet(a, b), plan.rules.can_meet(a, victim), plan.rules.can_meet(b, victim)
  claim is_clear(a.khz + b.khz, victim, plan.rules.clearances.pair)
  claim is_clear(a.khz - b.khz, victim, plan.rules.clearances.pair)
  claim is_clear(2 * a.khz + b.khz, victim, plan.rules.clearances.pair)
  claim is_clear(2 * a.khz - b.khz, victim, plan.rules.clearances.pair)

  prove not is_clash_of(plan, Clash { signal: :pair(:sum, a, b), victim })
  prove not is_clash_of(plan, Clash { signal: :pair(:sum, b, a), victim })
  prove not is_clash_of(plan, Clash { signal: :pair(:difference, a, b), victim })
  prove not is_clash_of(plan, Clash { signal: :pair(:difference, b, a), victim })
  prove not is_clash_of(plan, Clash { signal: :pair(:double_plus_one, a, b), victim })
  prove not is_clash_of(plan, Clash { signal: :pair(:double_less_one, a, b), victim })
  prove not is_clash_of(plan, Clash { signal: :pair(:one_less_double, b, a), victim })
}

pub proof fn clean_triples_hit_nobody(plan: Plan, a: Mic, b: Mic, c: Mic, victim: Mic) {
  require Verdict.of(plan).is_clean()
  require plan.mics.has(a), plan.mics.has(b), plan.mics.has(c), plan.mics.has(victim)
  require plan.rules.can_meet(a, b), plan.rules.can_meet(a, c), plan.rules.can_meet(b, c)
  require plan.rules.can_meet(a, victim),
    plan.rules.can_meet(b, victim),
    plan.rules.can_meet(c, victim)
  claim is_clear(a.khz + b.khz + c.khz, victim, plan.rules.clearances.triple)
  claim is_clear(a.khz + b.khz - c.khz, victim, plan.rules.clearances.triple)

  no_mix_hits(plan, a, b, c, victim)
  no_mix_hits(plan, a, c, b, victim)
  no_mix_hits(plan, b, a, c, victim)
  no_mix_hits(plan, b, c, a, victim)
  no_mix_hits(plan, c, a, b, victim)
  no_mix_hits(plan, c, b, a, victim)
}

proof fn no_mix_hits(plan: Plan, a: Mic, b: Mic, c: Mic, victim: Mic) {
  require every clash: Clash { not is_clash_of(plan, clash) }
  claim not is_clash_of(plan, Clash { signal: :triple(:sum, a, b, c), victim })
  claim not is_clash_of(plan, Clash { signal: :triple(:two_less_one, a, b, c), victim })
  claim not is_clash_of(plan, Clash { signal: :triple(:one_less_two, a, b, c), victim })
}
