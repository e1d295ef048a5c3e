// The frequencies of one tuning, some of which have been ruled out.
import ./frequency { MicKhz }
import ./plan { Tuning }

pub type Dial {
  pub readonly tuning: Tuning,
  // Each span that's ruled out is noted only at the first frequency in it, so that a wide one costs
  // no more than a narrow one. This is where the longest span that's noted at each frequency ends.
  ends: List<Int>,
}
  claim @ends.size == (@tuning.range.high - @tuning.range.low) / @tuning.step + 1

// Is this one of the frequencies that are left?
pub spec fn Dial.has(self, khz: MicKhz) -> Bool {
  opaque
  @tuning.has(khz) and every index in 0..@ends.size {
    if @tuning.range.low + index * @tuning.step <= khz { @ends[index] < khz }
  }
}

pub fn Dial.new(tuning: Tuning) -> Dial {
  claim every khz: MicKhz { result.has(khz) == tuning.has(khz) }

  size = (tuning.range.high - tuning.range.low) / tuning.step + 1
  Dial { tuning, ends: List.filled(size, 0) }
}

// Rules out the frequencies from low to high, both included.
pub fn Dial.rule_out(edit self, low: Int, high: Int) {
  claim every khz: MicKhz {
    @has(khz) == ((old self).has(khz) and not (low <= khz <= high))
  }

  range = @tuning.range
  if high < range.low or low > range.high { return }

  first = (max(low, range.low) - range.low).ceil_div(@tuning.step)
  if first < @ends.size { @ends[first] = max(@ends[first], high) }
}

pub spec fn is_no_worse(one: Int, other: Int, target: Int) -> Bool {
  (gap, other_gap) = ((one - target).abs(), (other - target).abs())
  gap < other_gap or (gap == other_gap and one <= other)
}

// Of the frequencies that are left, returns the nearest to this one, and the lower on a tie.
pub fn Dial.nearest_to(self, target: MicKhz) -> MicKhz? {
  claim if result is some(best) { @has(best) }
  claim every khz: MicKhz {
    if @has(khz) { result is some(best) and is_no_worse(best, khz, target) }
  }

  var nearest: MicKhz? = none, ruled_out_to = 0
  for index, end in @ends {
    spec next = @tuning.range.low + index * @tuning.step

    invariant every done in 0..index { @ends[done] <= ruled_out_to }
    invariant ruled_out_to == 0 or any done in 0..index { @ends[done] == ruled_out_to }
    invariant if nearest is some(best) { @has(best) and best < next }
    invariant every khz: MicKhz {
      if @has(khz) and khz < next { nearest is some(best) and is_no_worse(best, khz, target) }
    }

    ruled_out_to = max(ruled_out_to, end)
    khz = @tuning.range.low + index * @tuning.step
    if khz <= ruled_out_to { continue }
    if nearest is some(best) and (best - target).abs() <= (khz - target).abs() { continue }
    nearest = khz
  }

  nearest
}
