// What a move does, and what retuning never does.
part of guarantees

pub proof fn a_move_clears_what_it_says_and_creates_none(start: Plan, index: Int) {
  require 0 <= index < Retuning.of(start).moves.size

  spec retuning = Retuning.of(start)
  spec move = retuning.moves[index]
  spec before = retuning.stages[index].plan
  spec after = retuning.stages[index + 1].plan
  claim every clash: Clash {
    is_clash_of(after, clash) == (is_clash_of(before, clash) and not blames(clash, move.mic.name))
  }

  claim move.clears > 0 or move.spare_of is not none
  claim Verdict.of(before).clash_count - Verdict.of(after).clash_count == move.clears

  prove every clash: Clash {
    is_clash_of(after, clash) == (is_clash_of(before, clash) and not blames(clash, move.mic.name))
  } by {
    a_move_keeps_just_the_other_clashes(before, move, after, clash)
  }

  losing_a_microphones_clashes(retuning.stages[index], after, move.mic.name)
}

pub proof fn a_move_is_one_that_the_plan_allows(start: Plan, index: Int) {
  require 0 <= index < Retuning.of(start).moves.size

  spec retuning = Retuning.of(start)
  spec move = retuning.moves[index]
  claim start.mics.any(mic => mic.name == move.mic.name and mic.group == move.mic.group)
  claim start.rules.may_move(move.mic)
  claim start.rules.tuning_of(move.mic) is some(tuning) and tuning.has(move.to)

  the_rules_never_change(retuning.stages, start, retuning.moves, index)
}

// These say what would hurt on stage, whatever the moves were.

pub proof fn retuning_drops_nobody_and_leaves_the_locked_alone(start: Plan, mic: Mic) {
  require start.mics.has(mic)

  spec end = Retuning.of(start).plan
  claim end.mics.any(kept => kept.name == mic.name and kept.group == mic.group)
  claim if not start.rules.may_move(mic) { end.mics.has(mic) }

  spec retuning = Retuning.of(start)
  still_there(retuning.stages, start, retuning.moves, retuning.moves.size, mic)
}

pub proof fn retuning_ends_with_no_new_clash(start: Plan, clash: Clash) {
  require is_clash_of(Retuning.of(start).plan, clash)
  claim is_clash_of(start, clash)

  spec retuning = Retuning.of(start)
  was_there_at_the_start(retuning.stages, start, retuning.moves, retuning.moves.size, clash)
}
