// The frequencies of one tuning, some of which have been ruled out.
import ./frequency { MicKhz }
import ./plan { Tuning }

pub type Dial {
  pub readonly tuning: Tuning,
  // Each span that's ruled out is noted only at the first frequency in it, so that a wide one costs
  // no more than a narrow one. This is where the longest span that's noted at each frequency ends.
  ends: List<Int>,
}

pub fn Dial.new(tuning: Tuning) -> Dial {
  size = (tuning.range.high - tuning.range.low) / tuning.step + 1
  Dial { tuning, ends: List.filled(size, 0) }
}

// Rules out the frequencies from low to high, both included.
pub fn Dial.rule_out(edit self, low: Int, high: Int) {
  range = @tuning.range
  if high < range.low or low > range.high { return }

  first = (max(low, range.low) - range.low).ceil_div(@tuning.step)
  if first < @ends.size { @ends[first] = max(@ends[first], high) }
}

// Of the frequencies that are left, returns the nearest to this one, and the lower on a tie.
pub fn Dial.nearest_to(self, target: MicKhz) -> MicKhz? {
  var nearest: MicKhz? = none, ruled_out_to = 0
  for index, end in @ends {
    ruled_out_to = max(ruled_out_to, end)
    khz = @tuning.range.low + index * @tuning.step
    if khz <= ruled_out_to { continue }
    if nearest is some(best) and (best - target).abs() <= (khz - target).abs() { continue }
    nearest = khz
  }

  nearest
}
