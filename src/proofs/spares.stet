// The lemmas for guarantees/spares.stet.
part of guarantees

proof fn since_the_pick(stages: [Stage], start: Plan, moves: [Move], index: Int) {
  require follow(stages, start, moves), 0 <= index < moves.size

  spec pick = pick_behind(moves, index)
  spec move = moves[index]
  claim goes_with(moves, index, pick)
  claim moves[pick].mic == move.picked() and moves[pick].to == move.to
  claim stages[index + 1].plan.mics.has(Mic { ..move.picked(), khz: move.to })
  claim every mic in stages[index + 1].plan.mics {
    mic.khz == move.to or stages[pick].plan.mics.has(mic)
  }

  claim move.to != move.picked().khz

  if move.spare_of is none {
    a_pick_goes_somewhere_else(stages[index], move)
  } else {
    since_the_pick(stages, start, moves, index - 1)
  }
}

proof fn a_pick_goes_somewhere_else(stage: Stage, move: Move) {
  require stage.can_move(move.mic, move.to)
  claim move.to != move.mic.khz

  if stage.blame.clashes.first_where(clash => blames(clash, move.mic.name)) is some(clash) {
    prove is_clash_of(stage.plan, clash)
    prove would_be_part_of(stage.plan, move.mic, clash)
  }
}

spec fn could_join(plan: Plan, spare: Mic, move: Move) -> Bool {
  plan.mics.has(spare)
    and plan.rules.are_spares(move.picked(), spare)
    and plan.rules.may_move(spare)
    and is_free(plan, spare, move.to)
}

proof fn passed_over_for_good(stages: [Stage], start: Plan, moves: [Move], index: Int, spare: Mic) {
  require follow(stages, start, moves), 0 <= index < moves.size
  claim if could_join(stages[index + 1].plan, spare, moves[index]) {
    stages[index + 1].can_go_along(spare)
  }

  spec move = moves[index]
  if move.spare_of is not none and could_join(stages[index + 1].plan, spare, move) {
    since_the_pick(stages, start, moves, index)
    passed_over_for_good(stages, start, moves, index - 1, spare)
    a_move_makes_no_room_where_it_lands(stages[index].plan, move, stages[index + 1].plan, spare)
    prove stages[index].can_go_along(spare)
  }
}

proof fn a_move_makes_no_room_where_it_lands(before: Plan, move: Move, after: Plan, spare: Mic) {
  require before.mics.has(move.mic), move.leads(before, after)
  require spare.name != move.mic.name, is_free(after, spare, move.to)
  claim is_free(before, spare, move.to)

  // They'd be on one frequency, so they can't meet, and no clash had both of them in it.
  spec moved = Mic { ..move.mic, khz: move.to }
  spec joined = Mic { ..spare, khz: move.to }
  prove after.mics.has(moved)
  prove not would_be_part_of(after, joined, Clash { signal: :carrier(moved), victim: joined })
  prove not would_be_part_of(after, joined, Clash { signal: :carrier(joined), victim: moved })
  prove not before.rules.can_meet(joined, move.mic)
  prove every clash: Clash { not would_be_part_of(before, joined, clash) } by {
    prove not would_be_part_of(after, joined, clash)
  }
}
