// A plan partway through retuning, and how its next move is found and made.
part move_rules, proofs/stage

import ./blame { Blame, times_blamed }
import ./clash { Clash }
import ./dial { is_no_worse }
import ./frequency { MicKhz }
import ./move { Move }
import ./plan { Mic, Plan }
import ./room { is_free }

pub type Stage {
  pub readonly plan: Plan,
  pub readonly blame: Blame,
  pub readonly last_move: Move?,
  // Searching for a free frequency is slow, so it isn't repeated for those known to have none.
  searched_in_vain: Set<Mic>,
}
  claim @blame.is_for(@plan)
  claim every mic in @searched_in_vain, khz: MicKhz { not is_free(@plan, mic, khz) }

pub fn Stage.first(take plan: Plan) -> Stage {
  claim identical(result.plan, old plan) and result.last_move is none

  Stage { blame: Blame.of(plan), plan, last_move: none, searched_in_vain: Set() }
}

// The microphones that may move and are part of a clash.
pub fn Stage.waiting(self) -> List<Mic> {
  claim every mic: Mic { result.has(mic) == @is_waiting(mic) }

  @plan.mics.filter(mic => @plan.rules.may_move(mic) and @blame.count(mic.name) > 0)
}

// Returns the move that's called for, or none if retuning is over.
pub fn Stage.next_move(edit self) -> Move? {
  claim identical(self, Stage { ..old self, searched_in_vain: @searched_in_vain })
  claim if result is some(move) { @calls_for(move) } else { @is_last() }

  @next_spare() else @next_pick()
}

fn Stage.next_spare(self) -> Move? {
  claim if result is some(move) { @takes_along(move) } else { @has_no_spare_to_take() }

  last = try @last_move
  queue = @plan.mics
    .filter(mic => @plan.rules.are_spares(last.picked(), mic))
    .filter(mic => last.spare_of is none or last.mic.name < mic.name)
    .sorted_by(mic => mic.name[..])
  prove every mic: Mic { queue.has(mic) == @is_due(mic) }
  for i, mic in queue {
    invariant every tried in queue[..i] { not @can_go_along(tried) }

    if @plan.rules.may_move(mic) and room.has_room_at(@plan, mic, last.to) {
      return Move { mic, to: last.to, clears: @blame.count(mic.name), spare_of: last.picked() }
    }
  }

  none
}

fn Stage.next_pick(edit self) -> Move? {
  claim identical(self, Stage { ..old self, searched_in_vain: @searched_in_vain })
  claim if result is some(move) {
    move.spare_of is none and @picks(move)
  } else {
    every mic: Mic, khz: MicKhz { not @can_move(mic, khz) }
  }

  queue = @waiting().sorted_by(mic => (-@blame.count(mic.name), mic.name[..]))
  for i, mic in queue {
    invariant every tried in queue[..i], khz: MicKhz { not is_free(@plan, tried, khz) }
    invariant every searched in @searched_in_vain, khz: MicKhz { not is_free(@plan, searched, khz) }

    if @searched_in_vain.has(mic) { continue }
    if room.nearest_free(@plan, mic) is some(to) {
      return Move { mic, to, clears: @blame.count(mic.name) }
    }

    @searched_in_vain.add(mic)
  }

  none
}

pub fn Stage.after(take self, move: Move) -> Stage {
  proved require @calls_for(move)
  claim move.leads(old @plan, result.plan) and result.last_move == move

  spec before = @plan

  // No move creates a clash, so only those that it clears have to be found.
  var blame = take @blame
  if move.clears > 0 { blame.clear(@plan, move.mic) }

  plan = move.apply(take @plan)

  // Those that can be on with the microphone may have room now.
  var searched_in_vain = take @searched_in_vain
  searched_in_vain.retain(mic => not plan.rules.can_meet(mic, move.mic))
  prove every mic in searched_in_vain, khz: MicKhz { not is_free(plan, mic, khz) } by {
    a_move_makes_room_only_for_those_it_meets(before, move, plan, mic, khz)
  }

  Stage { plan, blame, last_move: move, searched_in_vain }
}
