// Which move is called for at each stage. The code in stage.stet is proved to make just that one.
part of stage

pub spec fn Stage.blame_of(self, mic: Mic) -> Int { times_blamed(@blame.clashes, mic.name) }

pub spec fn Stage.is_waiting(self, mic: Mic) -> Bool {
  @plan.mics.has(mic) and @plan.rules.may_move(mic) and @blame_of(mic) > 0
}

pub spec fn Stage.can_move(self, mic: Mic, khz: MicKhz) -> Bool {
  @is_waiting(mic) and is_free(@plan, mic, khz)
}

// Is this a spare of the microphone that was last picked, whose turn hasn't passed?
pub spec fn Stage.is_due(self, mic: Mic) -> Bool {
  @last_move is some(last)
    and @plan.mics.has(mic)
    and @plan.rules.are_spares(last.picked(), mic)
    and (last.spare_of is none or last.mic.name < mic.name)
}

// A spare stays behind unless it may move, and the new frequency is free for it too.
pub spec fn Stage.can_go_along(self, mic: Mic) -> Bool {
  @is_due(mic)
    and @plan.rules.may_move(mic)
    and @last_move is some(last)
    and is_free(@plan, mic, last.to)
}

pub spec fn Stage.has_no_spare_to_take(self) -> Bool {
  every mic: Mic { not @can_go_along(mic) }
}

pub spec fn Stage.calls_for(self, move: Move) -> Bool {
  if move.spare_of is none { @has_no_spare_to_take() and @picks(move) } else { @takes_along(move) }
}

// The move is made by the first by name of the spares that can go along.
pub spec fn Stage.takes_along(self, move: Move) -> Bool {
  @can_go_along(move.mic)
    and move.clears == @blame_of(move.mic)
    and @last_move is some(last)
    and move.spare_of == last.picked()
    and move.to == last.to
    and every mic: Mic {
      if @can_go_along(mic) { mic == move.mic or move.mic.name < mic.name }
    }
}

// The move is made by the microphone with the most clashes, and then the first by name, of those
// that can move. It goes to its nearest free frequency, and then the lower.
pub spec fn Stage.picks(self, move: Move) -> Bool {
  @can_move(move.mic, move.to)
    and move.clears == @blame_of(move.mic)
    and every mic: Mic, khz: MicKhz {
      if @can_move(mic, khz) {
        if mic == move.mic {
          is_no_worse(move.to, khz, mic.khz)
        } else {
          @blame_of(mic) < move.clears
            or (@blame_of(mic) == move.clears and move.mic.name < mic.name)
        }
      }
    }
}

pub spec fn Stage.is_last(self) -> Bool {
  @has_no_spare_to_take() and every mic: Mic, khz: MicKhz { not @can_move(mic, khz) }
}
