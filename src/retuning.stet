// Moves microphones out of their clashes, one at a time, until the rules in move_rules.stet call
// for no more.
import ./move { Move }
import ./plan { Plan }
import ./split_pairs { SplitPair, is_split, keeps_every_name }
import ./stage { Stage }

pub data Retuning {
  moves: List<Move>,
  plan: Plan,
  split: List<SplitPair>,
  // The microphones that may move and are still part of a clash, in order of name.
  no_room: List<Text>,
  // The plan before each move, and after the last. Only proofs keep these.
  stages: ProofOnly<List<Stage>>,
}

// A microphone that has moved is part of no clash from then on, so none is picked twice. It may
// still move again as a spare.
pub fn Retuning.of(start: Plan) -> Retuning {
  claim follow(result.stages, start, result.moves)
  claim result.stages.last() is some(last)
    and identical(last.plan, result.plan)
    and last.is_last()
    and every name: Text {
      result.no_room.has(name)
        == last.plan.mics.any(mic => mic.name == name and last.is_waiting(mic))
    }

  claim every pair: SplitPair { result.split.has(pair) == is_split(start, result.plan, pair) }
  claim result.split.strictly_sorted((one, other) => one.is_before(other))

  var stage = Stage.first(start), moves = List<Move>()
  spec var stages: List<Stage> = [stage]
  while stage.next_move() is some(move) {
    invariant follow(stages, start, moves) and identical(stages[moves.size], stage)
    invariant keeps_every_name(start, stage.plan)

    stage = stage.after(move)
    moves.push(move)
    spec stages = stages + [stage]
  }

  split = split_pairs.between(start, stage.plan)

  // Nothing can move now, so any that are still waiting have no room.
  no_room = stage.waiting().map(mic => mic.name).sorted()
  Retuning { moves, plan: stage.plan, split, no_room, stages: proof_only(stages) }
}

// The stages lead from the start by these moves, each of which was called for.
pub spec fn follow(stages: [Stage], start: Plan, moves: [Move]) -> Bool {
  stages.size == moves.size + 1
    and identical(stages[0].plan, start)
    and stages[0].last_move is none
    and every i in 0..moves.size {
      stages[i].calls_for(moves[i])
        and moves[i].leads(stages[i].plan, stages[i + 1].plan)
        and stages[i + 1].last_move == moves[i]
    }
}
