// That the order of a plan's lines changes nothing.
part of guarantees

// The verdicts agree on whether the plan is clean, and on every count.
spec fn agree(one: Verdict, other: Verdict) -> Bool {
  one.is_clean() == other.is_clean() and one.clash_count == other.clash_count and every kind: Kind {
    one.findings.get(kind)?.count == other.findings.get(kind)?.count
  }
}

pub proof fn the_order_of_lines_never_changes_the_verdict(
  lines: [List<Str>],
  shuffled: [List<Str>],
) {
  require is_permutation(lines, shuffled)
  claim if from_words(lines) returns one and from_words(shuffled) returns other {
    agree(Verdict.of(one), Verdict.of(other))
      and Verdict.of(one).best_removal() == Verdict.of(other).best_removal()
  }

  if from_words(lines) returns one and from_words(shuffled) returns other {
    shuffled_lines_make_alike_plans(lines, shuffled)
    alike_plans_have_the_same_clashes(one, other)
    same_clashes_same_verdict(Verdict.of(one), Verdict.of(other))
  }
}

// A report goes through the microphones in this order.
pub proof fn order_never_changes_the_plan(mics: [Mic], shuffled: [Mic], rules: Rules) {
  require mics.all_distinct(mic => mic.name), is_permutation(mics, shuffled)
  claim Plan(mics, rules).mics == Plan(shuffled, rules).mics

  permutation_sorted(
    Plan(mics, rules).mics,
    Plan(shuffled, rules).mics,
    (a, b) => (a.khz, a.name[..]) < (b.khz, b.name[..]),
  )
}

pub proof fn the_order_of_lines_never_changes_the_moves(lines: [List<Str>], shuffled: [List<Str>]) {
  require is_permutation(lines, shuffled)
  claim if from_words(lines) returns one and from_words(shuffled) returns other {
    Retuning.of(one).moves == Retuning.of(other).moves
  }

  if from_words(lines) returns one and from_words(shuffled) returns other {
    shuffled_lines_make_alike_plans(lines, shuffled)
    permutation_has_same_items(lines, shuffled)
    prove every name: Text { one.rules.tunings.get(name) == other.rules.tunings.get(name) }
    prove every a: Mic, b: Mic { one.rules.are_spares(a, b) == other.rules.are_spares(a, b) } by {
      the_lines_say_who_is_a_spare(lines, a, b)
      the_lines_say_who_is_a_spare(shuffled, a, b)
    }

    alike_plans_have_the_same_moves(one, other)
  }
}
