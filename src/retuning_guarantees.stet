// The rules in NOTES.md that are about moves.
part of guarantees

pub proof fn a_move_clears_what_it_says_and_creates_none(start: Plan, index: Int) {
  require 0 <= index < Retuning.of(start).moves.size

  spec retuning = Retuning.of(start)
  spec move = retuning.moves[index]
  spec before = retuning.stages[index].plan
  spec after = retuning.stages[index + 1].plan
  claim every clash: Clash {
    is_clash_of(after, clash) == (is_clash_of(before, clash) and not blames(clash, move.mic.name))
  }

  claim move.clears > 0 or move.spare_of is not none
  claim Verdict.of(before).clash_count - Verdict.of(after).clash_count == move.clears

  prove every clash: Clash {
    is_clash_of(after, clash) == (is_clash_of(before, clash) and not blames(clash, move.mic.name))
  } by {
    a_move_keeps_just_the_other_clashes(before, move, after, clash)
  }

  losing_a_microphones_clashes(retuning.stages[index], after, move.mic.name)
}

proof fn a_move_keeps_just_the_other_clashes(before: Plan, move: Move, after: Plan, clash: Clash) {
  require is_free(before, move.mic, move.to), move.leads(before, after)
  claim is_clash_of(after, clash)
    == (is_clash_of(before, clash) and not blames(clash, move.mic.name))

  // A new clash would have to have the microphone in it, and that has gone to a free frequency.
  prove not would_be_part_of(before, Mic { ..move.mic, khz: move.to }, clash)
}

proof fn losing_a_microphones_clashes(before: Stage, after: Plan, name: Text) {
  require every clash: Clash {
    is_clash_of(after, clash) == (is_clash_of(before.plan, clash) and not blames(clash, name))
  }

  claim Verdict.of(before.plan).clash_count - Verdict.of(after).clash_count
    == times_blamed(before.blame.clashes, name)

  prove is_permutation(Verdict.of(before.plan).blame.clashes, before.blame.clashes)

  spec kept = before.blame.clashes.filter(clash => not blames(clash, name))
  prove is_permutation(Verdict.of(after).blame.clashes, kept)
}

proof fn the_rules_never_change(stages: [Stage], start: Plan, moves: [Move], index: Int) {
  require follow(stages, start, moves), 0 <= index <= moves.size
  claim identical(stages[index].plan.rules, start.rules)
  claim every mic in stages[index].plan.mics {
    start.mics.any(first => first.name == mic.name and first.group == mic.group)
  }

  if index > 0 { the_rules_never_change(stages, start, moves, index - 1) }
}

// Do these lines give the microphone this tuning, by its own name or else by its group's?
spec fn is_listed_tuning(lines: [List<Str>], mic: Mic, tuning: Tuning) -> Bool {
  has_own = any own: Tuning {
    lines.any(words => plan_format.gives_tuning(words, mic.name, own))
  }

  name = if has_own { mic.name } else { mic.group else mic.name }
  lines.any(words => plan_format.gives_tuning(words, name, tuning))
}

spec fn is_listed_as_locked(lines: [List<Str>], mic: Mic) -> Bool {
  any name in [mic.name, mic.group else mic.name] {
    lines.any(words => plan_format.locks(words, name))
  }
}

pub proof fn the_lines_say_who_may_move_and_where(lines: [List<Str>], mic: Mic, tuning: Tuning) {
  claim if from_words(lines) returns plan {
    (plan.rules.tuning_of(mic) == tuning) == is_listed_tuning(lines, mic, tuning)
      and plan.rules.may_move(mic)
        == (plan.rules.tuning_of(mic) is not none and not is_listed_as_locked(lines, mic))
  }
}

spec fn are_listed_by_name(lines: [List<Str>], a: Mic, b: Mic) -> Bool {
  lines.any(words => plan_format.keeps_apart(words, a.name, b.name))
}

pub proof fn the_lines_say_who_is_a_spare(lines: [List<Str>], a: Mic, b: Mic) {
  claim if from_words(lines) returns plan {
    plan.rules.are_spares(a, b) == (a.khz == b.khz and are_listed_by_name(lines, a, b))
  }
}

pub proof fn a_tuning_has_just_its_steps(tuning: Tuning, khz: MicKhz) {
  claim tuning.has(khz) == any steps: Int {
    steps >= 0 and khz == tuning.range.low + steps * tuning.step and khz <= tuning.range.high
  }
}

pub proof fn a_move_is_one_that_the_plan_allows(start: Plan, index: Int) {
  require 0 <= index < Retuning.of(start).moves.size

  spec retuning = Retuning.of(start)
  spec move = retuning.moves[index]
  claim start.mics.any(mic => mic.name == move.mic.name and mic.group == move.mic.group)
  claim start.rules.may_move(move.mic)
  claim start.rules.tuning_of(move.mic) is some(tuning) and tuning.has(move.to)

  the_rules_never_change(retuning.stages, start, retuning.moves, index)
}

// These say what would hurt on stage, whatever the moves were.

pub proof fn retuning_drops_nobody_and_leaves_the_locked_alone(start: Plan, mic: Mic) {
  require start.mics.has(mic)

  spec end = Retuning.of(start).plan
  claim end.mics.any(kept => kept.name == mic.name and kept.group == mic.group)
  claim if not start.rules.may_move(mic) { end.mics.has(mic) }

  spec retuning = Retuning.of(start)
  still_there(retuning.stages, start, retuning.moves, retuning.moves.size, mic)
}

proof fn still_there(stages: [Stage], start: Plan, moves: [Move], index: Int, mic: Mic) {
  require follow(stages, start, moves), 0 <= index <= moves.size, start.mics.has(mic)
  claim stages[index].plan.mics.any(kept => kept.name == mic.name and kept.group == mic.group)
  claim if not start.rules.may_move(mic) { stages[index].plan.mics.has(mic) }

  if index > 0 {
    still_there(stages, start, moves, index - 1, mic)
    the_rules_never_change(stages, start, moves, index - 1)
    spec move = moves[index - 1]
    still_there_after(stages[index - 1].plan, move, stages[index].plan, mic)
  }
}

proof fn still_there_after(before: Plan, move: Move, after: Plan, mic: Mic) {
  require before.mics.has(move.mic), move.leads(before, after)
  require before.mics.any(kept => kept.name == mic.name and kept.group == mic.group)
  claim after.mics.any(kept => kept.name == mic.name and kept.group == mic.group)

  prove after.mics.has(Mic { ..move.mic, khz: move.to })
}

pub proof fn retuning_ends_with_no_new_clash(start: Plan, clash: Clash) {
  require is_clash_of(Retuning.of(start).plan, clash)
  claim is_clash_of(start, clash)

  spec retuning = Retuning.of(start)
  was_there_at_the_start(retuning.stages, start, retuning.moves, retuning.moves.size, clash)
}

proof fn was_there_at_the_start(
  stages: [Stage],
  start: Plan,
  moves: [Move],
  index: Int,
  clash: Clash,
) {
  require follow(stages, start, moves), 0 <= index <= moves.size
  require is_clash_of(stages[index].plan, clash)
  claim is_clash_of(start, clash)

  if index > 0 {
    a_move_keeps_just_the_other_clashes(
      stages[index - 1].plan,
      moves[index - 1],
      stages[index].plan,
      clash,
    )
    was_there_at_the_start(stages, start, moves, index - 1, clash)
  }
}

// The plans differ only in how they were written down, tunings, locks and spares included.
spec fn retune_alike(one: Plan, other: Plan) -> Bool {
  are_alike(one, other)
    and (every a: Mic, b: Mic { one.rules.are_spares(a, b) == other.rules.are_spares(a, b) })
    and every mic: Mic {
      one.rules.tuning_of(mic) == other.rules.tuning_of(mic)
        and one.rules.may_move(mic) == other.rules.may_move(mic)
    }
}

proof fn alike_stages_have_the_same_blame(one: Stage, other: Stage) {
  require are_alike(one.plan, other.plan)
  claim every mic: Mic { one.blame_of(mic) == other.blame_of(mic) }

  prove every clash: Clash {
    is_clash_of(one.plan, clash) == is_clash_of(other.plan, clash)
  }

  prove is_permutation(one.blame.clashes, other.blame.clashes)
}

proof fn alike_plans_have_the_same_room(one: Plan, other: Plan, mic: Mic, khz: MicKhz) {
  require retune_alike(one, other)
  claim is_free(one, mic, khz) == is_free(other, mic, khz)

  spec moved = Mic { ..mic, khz }
  prove every clash: Clash {
    would_be_part_of(one, moved, clash) == would_be_part_of(other, moved, clash)
  }
}

proof fn alike_stages_have_the_same_choices(one: Stage, other: Stage, move: Move) {
  require retune_alike(one.plan, other.plan)
  require one.last_move == other.last_move
  claim one.can_move(move.mic, move.to) == other.can_move(move.mic, move.to)
  claim one.can_go_along(move.mic) == other.can_go_along(move.mic)
  claim one.blame_of(move.mic) == other.blame_of(move.mic)

  alike_stages_have_the_same_blame(one, other)
  alike_plans_have_the_same_room(one.plan, other.plan, move.mic, move.to)
}

proof fn alike_stages_call_for_one_move(one: Stage, other: Stage, move: Move, other_move: Move) {
  require retune_alike(one.plan, other.plan)
  require one.last_move == other.last_move, one.calls_for(move), other.calls_for(other_move)
  claim move == other_move

  alike_stages_have_the_same_choices(one, other, move)
  alike_stages_have_the_same_choices(one, other, other_move)
}

proof fn alike_so_far(one: Retuning, start: Plan, other: Retuning, other_start: Plan, index: Int) {
  require follow(one.stages, start, one.moves), follow(other.stages, other_start, other.moves)
  require retune_alike(start, other_start), 0 <= index <= min(one.moves.size, other.moves.size)
  claim retune_alike(one.stages[index].plan, other.stages[index].plan)
  claim one.stages[index].last_move == other.stages[index].last_move
  claim one.moves[..index] == other.moves[..index]

  if index > 0 {
    spec last = index - 1
    alike_so_far(one, start, other, other_start, last)
    alike_stages_call_for_one_move(
      one.stages[last],
      other.stages[last],
      one.moves[last],
      other.moves[last],
    )
  }
}

proof fn alike_plans_have_the_same_moves(start: Plan, other_start: Plan) {
  require retune_alike(start, other_start)
  claim Retuning.of(start).moves == Retuning.of(other_start).moves

  spec one = Retuning.of(start)
  spec other = Retuning.of(other_start)
  spec end = min(one.moves.size, other.moves.size)
  alike_so_far(one, start, other, other_start, end)

  // Neither has a move left once the other has stopped.
  if end < one.moves.size {
    alike_stages_have_the_same_choices(one.stages[end], other.stages[end], one.moves[end])
  }

  if end < other.moves.size {
    alike_stages_have_the_same_choices(one.stages[end], other.stages[end], other.moves[end])
  }
}

pub proof fn the_order_of_lines_never_changes_the_moves(lines: [List<Str>], shuffled: [List<Str>]) {
  require is_permutation(lines, shuffled)
  claim if from_words(lines) returns one and from_words(shuffled) returns other {
    Retuning.of(one).moves == Retuning.of(other).moves
  }

  if from_words(lines) returns one and from_words(shuffled) returns other {
    shuffled_lines_make_alike_plans(lines, shuffled)
    permutation_has_same_items(lines, shuffled)
    prove every name: Text { one.rules.tunings.get(name) == other.rules.tunings.get(name) }
    prove every a: Mic, b: Mic { one.rules.are_spares(a, b) == other.rules.are_spares(a, b) } by {
      the_lines_say_who_is_a_spare(lines, a, b)
      the_lines_say_who_is_a_spare(shuffled, a, b)
    }

    alike_plans_have_the_same_moves(one, other)
  }
}
