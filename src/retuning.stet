// Moves microphones out of their clashes, one at a time.
import ./frequency { MicKhz }
import ./plan { Mic, Plan }
import ./room
import ./verdict { Verdict }

// The microphone is as it was before the move.
pub data Move { mic: Mic, to: MicKhz, clears: Int }

pub data Retuning {
  moves: List<Move>,
  plan: Plan,
  // The microphones that may move and are still part of a clash, in order of name.
  stuck: List<Text>,
}

// A microphone that has moved is part of no clash from then on, so none moves twice.
pub fn Retuning.of(start: Plan) -> Retuning {
  var plan = start, moves = List<Move>()
  loop {
    verdict = Verdict.of(plan)
    move = next_move(plan, verdict) else return Retuning {
      moves,
      stuck: waiting(plan, verdict).map(mic => mic.name).sorted(),
      plan,
    }

    plan = plan.with_mic_at(move.mic.name, move.to)
    moves.push(move)
  }
}

fn waiting(plan: Plan, verdict: Verdict) -> List<Mic> {
  plan.mics.filter(mic => plan.rules.may_move(mic) and verdict.blame_of(mic.name) > 0)
}

fn next_move(plan: Plan, verdict: Verdict) -> Move? {
  for mic in waiting(plan, verdict).sorted_by(mic => (-verdict.blame_of(mic.name), mic.name[..])) {
    if room.nearest_free(plan, mic) is some(to) {
      return Move { mic, to, clears: verdict.blame_of(mic.name) }
    }
  }

  none
}
