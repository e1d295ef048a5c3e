// Finds the spares that retuning has parted, by comparing the plan that it began with and its last.
import ./plan { Mic, Plan }

// Two microphones that began as each other's spares, as they ended. The first by name is first.
pub data SplitPair { first: Mic, second: Mic }

pub spec fn SplitPair.is_before(self, other: SplitPair) -> Bool {
  @first.name < other.first.name
    or (@first.name == other.first.name and @second.name < other.second.name)
}

pub spec fn is_split(start: Plan, end: Plan, pair: SplitPair) -> Bool {
  end.mics.has(pair.first)
    and end.mics.has(pair.second)
    and pair.first.name < pair.second.name
    and pair.first.khz != pair.second.khz
    and any a in start.mics, b in start.mics {
      a.name == pair.first.name and b.name == pair.second.name and start.rules.are_spares(a, b)
    }
}

pub spec fn keeps_every_name(start: Plan, end: Plan) -> Bool {
  every mic in start.mics { end.mics.any(kept => kept.name == mic.name) }
}

pub fn between(start: Plan, end: Plan) -> List<SplitPair> {
  proved require keeps_every_name(start, end)
  claim every pair: SplitPair { result.has(pair) == is_split(start, end, pair) }
  claim result.strictly_sorted((one, other) => one.is_before(other))

  before = start.mics.sorted_by(mic => mic.name[..])
  after = before.map(mic => {
    end.mics.first_where(kept => kept.name == mic.name) else panic("no microphone is dropped")
  })

  prove after.strictly_sorted((one, other) => one.name < other.name)

  var split = List<SplitPair>()
  for i, first in after {
    invariant every pair: SplitPair {
      split.has(pair) == (is_split(start, end, pair) and after[..i].has(pair.first))
    }

    for j in i + 1..after.size {
      invariant every pair: SplitPair {
        spec is_done =
          after[..i].has(pair.first) or (pair.first == first and after[..j].has(pair.second))
        split.has(pair) == (is_split(start, end, pair) and is_done)
      }

      if first.khz != after[j].khz and start.rules.are_spares(before[i], before[j]) {
        pair = SplitPair { first, second: after[j] }
        prove every earlier in split { earlier.is_before(pair) }
        split.push(pair)
      }
    }
  }

  split
}
