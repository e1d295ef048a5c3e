// The lemmas for guarantees/order.stet.
part of guarantees

// The plans differ only in how they were written down.
spec fn are_alike(one: Plan, other: Plan) -> Bool {
  one.rules.clearances == other.rules.clearances
    and (every band: Band { one.rules.blocked.has(band) == other.rules.blocked.has(band) })
    and (every mic: Mic { one.mics.has(mic) == other.mics.has(mic) })
    and every a: Mic, b: Mic { one.rules.can_meet(a, b) == other.rules.can_meet(a, b) }
}

proof fn shuffled_lines_make_alike_plans(lines: [List<Str>], shuffled: [List<Str>]) {
  require is_permutation(lines, shuffled)
  claim if from_words(lines) returns one and from_words(shuffled) returns other {
    are_alike(one, other)
  }

  if from_words(lines) returns one and from_words(shuffled) returns other {
    permutation_has_same_items(lines, shuffled)
    prove every a: Mic, b: Mic { one.rules.can_meet(a, b) == other.rules.can_meet(a, b) } by {
      the_lines_say_who_can_meet(lines, a, b)
      the_lines_say_who_can_meet(shuffled, a, b)
    }

    prove one.rules.clearances == other.rules.clearances
  }
}

proof fn alike_plans_have_the_same_clashes(one: Plan, other: Plan) {
  require are_alike(one, other)
  claim is_permutation(Verdict.of(one).blame.clashes, Verdict.of(other).blame.clashes)

  prove every clash: Clash { is_clash_of(one, clash) == is_clash_of(other, clash) }
}

proof fn same_clashes_same_verdict(one: Verdict, other: Verdict) {
  require is_permutation(one.blame.clashes, other.blame.clashes)
  claim agree(one, other)
  claim one.best_removal() == other.best_removal()

  prove every name: Text {
    times_blamed(one.blame.clashes, name) == times_blamed(other.blame.clashes, name)
  }

  if one.best_removal() is some(a) and other.best_removal() is some(b) {
    prove times_blamed(one.blame.clashes, a.names[0]) == a.clears
    prove times_blamed(other.blame.clashes, b.names[0]) == b.clears
    prove every name in a.names { b.names.has(name) }
    prove every name in b.names { a.names.has(name) }
    same_members_sorted(a.names, b.names, (x, y) => x < y)
  }
}

// The plans differ only in how they were written down, tunings, locks and spares included.
spec fn retune_alike(one: Plan, other: Plan) -> Bool {
  are_alike(one, other)
    and (every a: Mic, b: Mic { one.rules.are_spares(a, b) == other.rules.are_spares(a, b) })
    and every mic: Mic {
      one.rules.tuning_of(mic) == other.rules.tuning_of(mic)
        and one.rules.may_move(mic) == other.rules.may_move(mic)
    }
}

proof fn alike_stages_have_the_same_blame(one: Stage, other: Stage) {
  require are_alike(one.plan, other.plan)
  claim every mic: Mic { one.blame_of(mic) == other.blame_of(mic) }

  prove every clash: Clash {
    is_clash_of(one.plan, clash) == is_clash_of(other.plan, clash)
  }

  prove is_permutation(one.blame.clashes, other.blame.clashes)
}

proof fn alike_plans_have_the_same_room(one: Plan, other: Plan, mic: Mic, khz: MicKhz) {
  require retune_alike(one, other)
  claim is_free(one, mic, khz) == is_free(other, mic, khz)

  spec moved = Mic { ..mic, khz }
  prove every clash: Clash {
    would_be_part_of(one, moved, clash) == would_be_part_of(other, moved, clash)
  }
}

proof fn alike_stages_have_the_same_choices(one: Stage, other: Stage, move: Move) {
  require retune_alike(one.plan, other.plan)
  require one.last_move == other.last_move
  claim one.can_move(move.mic, move.to) == other.can_move(move.mic, move.to)
  claim one.can_go_along(move.mic) == other.can_go_along(move.mic)
  claim one.blame_of(move.mic) == other.blame_of(move.mic)

  alike_stages_have_the_same_blame(one, other)
  alike_plans_have_the_same_room(one.plan, other.plan, move.mic, move.to)
}

proof fn alike_stages_call_for_one_move(one: Stage, other: Stage, move: Move, other_move: Move) {
  require retune_alike(one.plan, other.plan)
  require one.last_move == other.last_move, one.calls_for(move), other.calls_for(other_move)
  claim move == other_move

  alike_stages_have_the_same_choices(one, other, move)
  alike_stages_have_the_same_choices(one, other, other_move)
}

proof fn alike_so_far(one: Retuning, start: Plan, other: Retuning, other_start: Plan, index: Int) {
  require follow(one.stages, start, one.moves), follow(other.stages, other_start, other.moves)
  require retune_alike(start, other_start), 0 <= index <= min(one.moves.size, other.moves.size)
  claim retune_alike(one.stages[index].plan, other.stages[index].plan)
  claim one.stages[index].last_move == other.stages[index].last_move
  claim one.moves[..index] == other.moves[..index]

  if index > 0 {
    spec last = index - 1
    alike_so_far(one, start, other, other_start, last)
    alike_stages_call_for_one_move(
      one.stages[last],
      other.stages[last],
      one.moves[last],
      other.moves[last],
    )
  }
}

proof fn alike_plans_have_the_same_moves(start: Plan, other_start: Plan) {
  require retune_alike(start, other_start)
  claim Retuning.of(start).moves == Retuning.of(other_start).moves

  spec one = Retuning.of(start)
  spec other = Retuning.of(other_start)
  spec end = min(one.moves.size, other.moves.size)
  alike_so_far(one, start, other, other_start, end)

  // Neither has a move left once the other has stopped.
  if end < one.moves.size {
    alike_stages_have_the_same_choices(one.stages[end], other.stages[end], one.moves[end])
  }

  if end < other.moves.size {
    alike_stages_have_the_same_choices(one.stages[end], other.stages[end], other.moves[end])
  }
}
