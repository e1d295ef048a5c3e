// One microphone's change of frequency.
import ./frequency { MicKhz }
import ./plan { Mic, Plan }

// The microphones are as they were before they moved. One that was picked itself has no `spare_of`.
pub data Move { mic: Mic, to: MicKhz, clears: Int, spare_of: Mic? = none }

pub fn Move.picked(self) -> Mic { @spare_of else @mic }

// The two plans differ only by this move.
pub spec fn Move.leads(self, before: Plan, after: Plan) -> Bool {
  identical(after.rules, before.rules) and every mic: Mic {
    after.mics.has(mic)
      == if mic.name == @mic.name { mic == Mic { ..@mic, khz: @to } } else { before.mics.has(mic) }
  }
}

pub fn Move.apply(self, take plan: Plan) -> Plan {
  proved require plan.mics.has(@mic)
  claim @leads(old plan, result)

  plan.with_mic_at(@mic.name, @to)
}
