// The lemmas for guarantees/moves.stet.
part of guarantees

proof fn a_move_keeps_just_the_other_clashes(before: Plan, move: Move, after: Plan, clash: Clash) {
  require is_free(before, move.mic, move.to), move.leads(before, after)
  claim is_clash_of(after, clash)
    == (is_clash_of(before, clash) and not blames(clash, move.mic.name))

  // A new clash would have to have the microphone in it, and that has gone to a free frequency.
  prove not would_be_part_of(before, Mic { ..move.mic, khz: move.to }, clash)
}

proof fn losing_a_microphones_clashes(before: Stage, after: Plan, name: Text) {
  require every clash: Clash {
    is_clash_of(after, clash) == (is_clash_of(before.plan, clash) and not blames(clash, name))
  }

  claim Verdict.of(before.plan).clash_count - Verdict.of(after).clash_count
    == times_blamed(before.blame.clashes, name)

  prove is_permutation(Verdict.of(before.plan).blame.clashes, before.blame.clashes)

  spec kept = before.blame.clashes.filter(clash => not blames(clash, name))
  prove is_permutation(Verdict.of(after).blame.clashes, kept)
}

proof fn the_rules_never_change(stages: [Stage], start: Plan, moves: [Move], index: Int) {
  require follow(stages, start, moves), 0 <= index <= moves.size
  claim identical(stages[index].plan.rules, start.rules)
  claim every mic in stages[index].plan.mics {
    start.mics.any(first => first.name == mic.name and first.group == mic.group)
  }

  if index > 0 { the_rules_never_change(stages, start, moves, index - 1) }
}

proof fn still_there(stages: [Stage], start: Plan, moves: [Move], index: Int, mic: Mic) {
  require follow(stages, start, moves), 0 <= index <= moves.size, start.mics.has(mic)
  claim stages[index].plan.mics.any(kept => kept.name == mic.name and kept.group == mic.group)
  claim if not start.rules.may_move(mic) { stages[index].plan.mics.has(mic) }

  if index > 0 {
    still_there(stages, start, moves, index - 1, mic)
    the_rules_never_change(stages, start, moves, index - 1)
    spec move = moves[index - 1]
    still_there_after(stages[index - 1].plan, move, stages[index].plan, mic)
  }
}

proof fn still_there_after(before: Plan, move: Move, after: Plan, mic: Mic) {
  require before.mics.has(move.mic), move.leads(before, after)
  require before.mics.any(kept => kept.name == mic.name and kept.group == mic.group)
  claim after.mics.any(kept => kept.name == mic.name and kept.group == mic.group)

  prove after.mics.has(Mic { ..move.mic, khz: move.to })
}

proof fn was_there_at_the_start(
  stages: [Stage],
  start: Plan,
  moves: [Move],
  index: Int,
  clash: Clash,
) {
  require follow(stages, start, moves), 0 <= index <= moves.size
  require is_clash_of(stages[index].plan, clash)
  claim is_clash_of(start, clash)

  if index > 0 {
    a_move_keeps_just_the_other_clashes(
      stages[index - 1].plan,
      moves[index - 1],
      stages[index].plan,
      clash,
    )
    was_there_at_the_start(stages, start, moves, index - 1, clash)
  }
}
