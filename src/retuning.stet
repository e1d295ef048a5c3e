// Moves microphones out of their clashes, one at a time, and takes their spares along.
import ./blame { Blame, times_blamed }
import ./clash { Clash }
import ./dial { is_no_worse }
import ./frequency { MicKhz }
import ./plan { Mic, Plan }
import ./room { is_free }

// The microphones are as they were before they moved. One that was picked itself has no `spare_of`.
pub data Move { mic: Mic, to: MicKhz, clears: Int, spare_of: Mic? = none }

pub fn Move.picked(self) -> Mic { @spare_of else @mic }

// Two microphones that began as each other's spares, as they ended. The first by name is first.
pub data SplitPair { first: Mic, second: Mic }

pub spec fn SplitPair.is_before(self, other: SplitPair) -> Bool {
  @first.name < other.first.name
    or (@first.name == other.first.name and @second.name < other.second.name)
}

pub spec fn is_split(start: Plan, end: Plan, pair: SplitPair) -> Bool {
  end.mics.has(pair.first)
    and end.mics.has(pair.second)
    and pair.first.name < pair.second.name
    and pair.first.khz != pair.second.khz
    and any a in start.mics, b in start.mics {
      a.name == pair.first.name and b.name == pair.second.name and start.rules.are_spares(a, b)
    }
}

pub data Retuning {
  moves: List<Move>,
  plan: Plan,
  split: List<SplitPair>,
  // The microphones that may move and are still part of a clash, in order of name.
  stuck: List<Text>,
  // The plan before each move, and after the last. Only proofs keep these.
  stages: ProofOnly<List<Stage>>,
}

pub data Stage { plan: Plan, blame: Blame, last_move: Move? }

pub spec fn Stage.has_its_blame(self) -> Bool { @blame.is_for(@plan) }

pub spec fn Stage.blame_of(self, mic: Mic) -> Int { times_blamed(@blame.clashes, mic.name) }

pub spec fn Stage.is_waiting(self, mic: Mic) -> Bool {
  @plan.mics.has(mic) and @plan.rules.may_move(mic) and @blame_of(mic) > 0
}

pub spec fn Stage.can_move(self, mic: Mic, khz: MicKhz) -> Bool {
  @is_waiting(mic) and is_free(@plan, mic, khz)
}

// Is this a spare of the microphone that was last picked, whose turn hasn't passed?
pub spec fn Stage.is_due(self, mic: Mic) -> Bool {
  @last_move is some(last)
    and @plan.mics.has(mic)
    and @plan.rules.are_spares(last.picked(), mic)
    and (last.spare_of is none or last.mic.name < mic.name)
}

// A spare stays behind unless it may move, and the new frequency is free for it too.
pub spec fn Stage.can_go_along(self, mic: Mic) -> Bool {
  @is_due(mic)
    and @plan.rules.may_move(mic)
    and @last_move is some(last)
    and is_free(@plan, mic, last.to)
}

pub spec fn Stage.has_no_spare_to_take(self) -> Bool {
  every mic: Mic { not @can_go_along(mic) }
}

pub spec fn Stage.calls_for(self, move: Move) -> Bool {
  if move.spare_of is none { @has_no_spare_to_take() and @picks(move) } else { @takes_along(move) }
}

// The move is made by the first by name of the spares that can go along.
pub spec fn Stage.takes_along(self, move: Move) -> Bool {
  @can_go_along(move.mic)
    and move.clears == @blame_of(move.mic)
    and @last_move is some(last)
    and move.spare_of == last.picked()
    and move.to == last.to
    and every mic: Mic {
      if @can_go_along(mic) { mic == move.mic or move.mic.name < mic.name }
    }
}

// The move is made by the microphone with the most clashes, and then the first by name, of those
// that can move. It goes to its nearest free frequency, and then the lower.
pub spec fn Stage.picks(self, move: Move) -> Bool {
  @can_move(move.mic, move.to)
    and move.clears == @blame_of(move.mic)
    and every mic: Mic, khz: MicKhz {
      if @can_move(mic, khz) {
        if mic == move.mic {
          is_no_worse(move.to, khz, mic.khz)
        } else {
          @blame_of(mic) < move.clears
            or (@blame_of(mic) == move.clears and move.mic.name < mic.name)
        }
      }
    }
}

pub spec fn Stage.is_last(self) -> Bool {
  @has_no_spare_to_take() and every mic: Mic, khz: MicKhz { not @can_move(mic, khz) }
}

// The two plans differ only by this move.
pub spec fn Move.leads(self, before: Plan, after: Plan) -> Bool {
  identical(after.rules, before.rules) and every mic: Mic {
    after.mics.has(mic)
      == if mic.name == @mic.name { mic == Mic { ..@mic, khz: @to } } else { before.mics.has(mic) }
  }
}

// The stages lead from the start by these moves, each of which was called for.
pub spec fn follow(stages: [Stage], start: Plan, moves: [Move]) -> Bool {
  stages.size == moves.size + 1
    and identical(stages[0].plan, start)
    and stages[0].last_move is none
    and (every stage in stages { stage.has_its_blame() })
    and every i in 0..moves.size {
      stages[i].calls_for(moves[i])
        and moves[i].leads(stages[i].plan, stages[i + 1].plan)
        and stages[i + 1].last_move == moves[i]
    }
}

// A microphone that has moved is part of no clash from then on, so none is picked twice. It may
// still move again as a spare.
pub fn Retuning.of(start: Plan) -> Retuning {
  claim follow(result.stages, start, result.moves)
  claim result.stages.last() is some(last)
    and identical(last.plan, result.plan)
    and last.is_last()
    and every name: Text {
      result.stuck.has(name) == last.plan.mics.any(mic => mic.name == name and last.is_waiting(mic))
    }

  claim every pair: SplitPair { result.split.has(pair) == is_split(start, result.plan, pair) }
  claim result.split.strictly_sorted((one, other) => one.is_before(other))

  var stage = Stage.first(start), moves = List<Move>(), no_room = Set<Mic>()
  spec var stages: List<Stage> = [stage]
  while stage.next_move(edit no_room) is some(move) {
    invariant follow(stages, start, moves) and identical(stages[moves.size], stage)
    invariant keeps_every_name(start, stage.plan)

    stage = stage.after(move, edit no_room)
    moves.push(move)
    spec stages = stages + [stage]
  }

  split = split_pairs(start, stage.plan)
  stuck = stage.waiting().map(mic => mic.name).sorted()
  Retuning { moves, plan: stage.plan, split, stuck, stages: proof_only(stages) }
}

spec fn keeps_every_name(start: Plan, end: Plan) -> Bool {
  every mic in start.mics { end.mics.any(kept => kept.name == mic.name) }
}

fn split_pairs(start: Plan, end: Plan) -> List<SplitPair> {
  proved require keeps_every_name(start, end)
  claim every pair: SplitPair { result.has(pair) == is_split(start, end, pair) }
  claim result.strictly_sorted((one, other) => one.is_before(other))

  before = start.mics.sorted_by(mic => mic.name[..])
  after = before.map(mic => {
    end.mics.first_where(kept => kept.name == mic.name) else panic("no microphone is dropped")
  })

  prove after.strictly_sorted((one, other) => one.name < other.name)

  var split = List<SplitPair>()
  for i, first in after {
    invariant every pair: SplitPair {
      split.has(pair) == (is_split(start, end, pair) and after[..i].has(pair.first))
    }

    for j in i + 1..after.size {
      invariant every pair: SplitPair {
        spec is_done =
          after[..i].has(pair.first) or (pair.first == first and after[..j].has(pair.second))
        split.has(pair) == (is_split(start, end, pair) and is_done)
      }

      if first.khz != after[j].khz and start.rules.are_spares(before[i], before[j]) {
        pair = SplitPair { first, second: after[j] }
        prove every earlier in split { earlier.is_before(pair) }
        split.push(pair)
      }
    }
  }

  split
}

spec fn have_no_room(plan: Plan, mics: Set<Mic>) -> Bool {
  every mic in mics, khz: MicKhz { not is_free(plan, mic, khz) }
}

fn Move.apply(self, take plan: Plan) -> Plan {
  proved require plan.mics.has(@mic)
  claim @leads(old plan, result)

  plan.with_mic_at(@mic.name, @to)
}

fn Stage.first(take plan: Plan) -> Stage {
  claim identical(result.plan, old plan) and result.has_its_blame() and result.last_move is none

  Stage { blame: Blame.of(plan), plan, last_move: none }
}

fn Stage.after(take self, move: Move, edit no_room: Set<Mic>) -> Stage {
  proved require @has_its_blame(), @calls_for(move), have_no_room(@plan, no_room)
  claim have_no_room(result.plan, no_room)
  claim move.leads(old @plan, result.plan) and result.has_its_blame() and result.last_move == move

  spec before = @plan

  // No move creates a clash, so only those that it clears have to be found.
  var blame = take @blame
  if move.clears > 0 { blame.clear(@plan, move.mic) }

  plan = move.apply(take @plan)

  // Those that can be on with the microphone may have room now.
  no_room.retain(mic => not plan.rules.can_meet(mic, move.mic))
  prove every mic in no_room, khz: MicKhz { not is_free(plan, mic, khz) } by {
    a_move_makes_room_only_for_those_it_meets(before, move, plan, mic, khz)
  }

  Stage { plan, blame, last_move: move }
}

proof fn a_move_makes_room_only_for_those_it_meets(
  before: Plan,
  move: Move,
  after: Plan,
  mic: Mic,
  khz: MicKhz,
) {
  require before.mics.has(move.mic), move.leads(before, after)
  require not before.rules.can_meet(mic, move.mic)
  claim if is_free(after, mic, khz) { is_free(before, mic, khz) }

  spec moved = Mic { ..mic, khz }
  prove every clash: Clash {
    if room.would_be_part_of(before, moved, clash) { room.would_be_part_of(after, moved, clash) }
  }
}

fn Stage.waiting(self) -> List<Mic> {
  claim every mic: Mic { result.has(mic) == @is_waiting(mic) }

  @plan.mics.filter(mic => @plan.rules.may_move(mic) and @blame.count(mic.name) > 0)
}

fn Stage.next_move(self, edit no_room: Set<Mic>) -> Move? {
  proved require have_no_room(@plan, no_room)
  claim have_no_room(@plan, no_room)
  claim if result is some(move) { @calls_for(move) } else { @is_last() }

  @next_spare() else @next_pick(edit no_room)
}

fn Stage.next_spare(self) -> Move? {
  claim if result is some(move) { @takes_along(move) } else { @has_no_spare_to_take() }

  last = try @last_move
  queue = @plan.mics
    .filter(mic => @plan.rules.are_spares(last.picked(), mic))
    .filter(mic => last.spare_of is none or last.mic.name < mic.name)
    .sorted_by(mic => mic.name[..])
  prove every mic: Mic { queue.has(mic) == @is_due(mic) }
  for i, mic in queue {
    invariant every tried in queue[..i] { not @can_go_along(tried) }

    if @plan.rules.may_move(mic) and room.has_room_at(@plan, mic, last.to) {
      return Move { mic, to: last.to, clears: @blame.count(mic.name), spare_of: last.picked() }
    }
  }

  none
}

// Searching for room is slow, so this skips those that are known to have none, and notes any more.
fn Stage.next_pick(self, edit no_room: Set<Mic>) -> Move? {
  proved require have_no_room(@plan, no_room)
  claim have_no_room(@plan, no_room)
  claim if result is some(move) {
    move.spare_of is none and @picks(move)
  } else {
    every mic: Mic, khz: MicKhz { not @can_move(mic, khz) }
  }

  queue = @waiting().sorted_by(mic => (-@blame.count(mic.name), mic.name[..]))
  for i, mic in queue {
    invariant every tried in queue[..i], khz: MicKhz { not is_free(@plan, tried, khz) }
    invariant have_no_room(@plan, no_room)

    if no_room.has(mic) { continue }
    if room.nearest_free(@plan, mic) is some(to) {
      return Move { mic, to, clears: @blame.count(mic.name) }
    }

    no_room.add(mic)
  }

  none
}
