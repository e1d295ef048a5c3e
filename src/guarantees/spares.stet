// When a spare goes along, and when a pair is reported as split.
part of guarantees

// Is the move at `index` in the unbroken run of spares that follows the move at `pick`?
spec fn goes_with(moves: [Move], index: Int, pick: Int) -> Bool {
  0 <= pick <= index < moves.size and moves[pick].spare_of is none and every i in pick + 1..=index {
    moves[i].spare_of == moves[pick].mic and moves[i].to == moves[pick].to
  }
}

// The last move up to this one whose microphone was picked.
spec fn pick_behind(moves: [Move], index: Int) -> Int {
  if 0 < index < moves.size and moves[index].spare_of is not none {
    pick_behind(moves, index - 1)
  } else {
    index
  }
}

pub proof fn a_spare_lands_with_the_microphone_that_it_was_beside(start: Plan, index: Int) {
  require 0 <= index < Retuning.of(start).moves.size
  require Retuning.of(start).moves[index].spare_of is not none

  spec retuning = Retuning.of(start)
  spec pick = pick_behind(retuning.moves, index)
  claim goes_with(retuning.moves, index, pick)

  spec spare = retuning.moves[index].mic
  spec picked = retuning.moves[pick].mic
  spec khz = retuning.moves[pick].to
  spec before = retuning.stages[pick].plan
  spec after = retuning.stages[index + 1].plan
  claim before.mics.has(picked) and before.mics.has(spare) and start.rules.are_spares(picked, spare)
  claim after.mics.has(Mic { ..picked, khz }) and after.mics.has(Mic { ..spare, khz })

  since_the_pick(retuning.stages, start, retuning.moves, index)
  since_the_pick(retuning.stages, start, retuning.moves, index - 1)
  the_rules_never_change(retuning.stages, start, retuning.moves, index)
}

// If no line lists two microphones by their own names, none goes along with another. Every move is
// a pick, made by the rule for one microphone.
pub proof fn nothing_goes_along_unless_listed_by_name(lines: [List<Str>], plan: Plan, index: Int) {
  require from_words(lines) returns read and identical(read, plan)
  require every a in plan.mics, b in plan.mics { not are_listed_by_name(lines, a, b) }
  require 0 <= index < Retuning.of(plan).moves.size

  spec retuning = Retuning.of(plan)
  spec move = retuning.moves[index]
  claim move.spare_of is none and retuning.stages[index].picks(move)

  if move.spare_of is some(picked) {
    a_spare_lands_with_the_microphone_that_it_was_beside(plan, index)
    the_rules_never_change(
      retuning.stages,
      plan,
      retuning.moves,
      pick_behind(retuning.moves, index),
    )
    the_lines_say_who_is_a_spare(lines, picked, move.mic)
  }
}

// This says what would hurt on stage, whatever order the spares were tried in. When the next
// microphone is picked, or retuning ends, no spare is still behind that could have joined its own.
pub proof fn no_spare_is_left_that_could_go(start: Plan, index: Int, spare: Mic) {
  require 0 <= index < Retuning.of(start).moves.size
  require Retuning.of(start).moves.get(index + 1)?.spare_of is none

  spec retuning = Retuning.of(start)
  spec move = retuning.moves[index]
  spec after = retuning.stages[index + 1].plan
  claim if after.mics.has(spare) and start.rules.are_spares(move.picked(), spare) {
    not (start.rules.may_move(spare) and is_free(after, spare, move.to))
  }

  the_rules_never_change(retuning.stages, start, retuning.moves, index + 1)
  passed_over_for_good(retuning.stages, start, retuning.moves, index, spare)
}

// These say what would hurt on stage, however a pair came to be split.

spec fn names_both(pair: SplitPair, a: Mic, b: Mic) -> Bool {
  (pair.first.name == a.name and pair.second.name == b.name)
    or (pair.first.name == b.name and pair.second.name == a.name)
}

pub proof fn spares_end_together_or_are_reported(
  start: Plan,
  a: Mic,
  b: Mic,
  a_end: Mic,
  b_end: Mic,
) {
  require start.mics.has(a), Retuning.of(start).plan.mics.has(a_end), a_end.name == a.name
  require start.mics.has(b), Retuning.of(start).plan.mics.has(b_end), b_end.name == b.name

  spec retuning = Retuning.of(start)
  claim retuning.split.any(pair => names_both(pair, a, b))
    == (start.rules.are_spares(a, b) and a_end.khz != b_end.khz)

  spec ends = if a.name < b.name {
    SplitPair { first: a_end, second: b_end }
  } else {
    SplitPair { first: b_end, second: a_end }
  }

  prove if start.rules.are_spares(a, b) and a_end.khz != b_end.khz { retuning.split.has(ends) }
}

pub proof fn no_pair_is_reported_twice(start: Plan, i: Int, j: Int) {
  require 0 <= i < j < Retuning.of(start).split.size

  spec split = Retuning.of(start).split
  claim not names_both(split[i], split[j].first, split[j].second)
}
