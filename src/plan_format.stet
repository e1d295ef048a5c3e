// What the words of a plan's line mean. The reader in plan_file.stet is proved to agree with this.
import ./frequency { Khz }
import ./plan { Band, Mic, Tuning }

pub spec fn gives_clearance(words: [Str], kind: Text, khz: Khz) -> Bool {
  words is ["clearance", word, number, unit]
    and word == kind
    and frequency.read(number, unit) == khz
}

pub spec fn gives_mic(words: [Str], mic: Mic) -> Bool {
  match words {
    ["mic", name, number, unit] => is_mic(mic, name, number, unit) and mic.group is none
    ["mic", name, number, unit, group] => is_mic(mic, name, number, unit) and mic.group == group
    else => false
  }
}

spec fn is_mic(mic: Mic, name: Str, number: Str, unit: Str) -> Bool {
  mic.name == name and frequency.read(number, unit) == mic.khz
}

pub spec fn keeps_apart(words: [Str], one: Text, other: Text) -> Bool {
  words is ["never-together", ..] and one != other and words[1..].has(one) and words[1..].has(other)
}

pub spec fn gives_band(words: [Str], band: Band) -> Bool {
  words is ["blocked", label, low, low_unit, "to", high, high_unit]
    and label == band.label
    and frequency.read(low, low_unit) == band.range.low
    and frequency.read(high, high_unit) == band.range.high
}

pub spec fn gives_tuning(words: [Str], name: Text, tuning: Tuning) -> Bool {
  words is ["tuning", word, low, low_unit, "to", high, high_unit, "step", step, step_unit]
    and word == name
    and frequency.read(low, low_unit) == tuning.range.low
    and frequency.read(high, high_unit) == tuning.range.high
    and frequency.read(step, step_unit) == tuning.step
}

pub spec fn locks(words: [Str], name: Text) -> Bool {
  words is ["locked", ..] and words[1..].has(name)
}

spec fn is_range(low_number: Str, low_unit: Str, high_number: Str, high_unit: Str) -> Bool {
  frequency.read(low_number, low_unit) is some(low)
    and frequency.read(high_number, high_unit) is some(high)
    and 25_000 <= low <= high <= 7_000_000
}

// This file has the limit in its own numbers, so that a slip in the reader's can't change both.
pub spec fn puts_mic_outside_limit(words: [Str]) -> Bool {
  words is ["mic", _, number, unit, ..]
    and frequency.read(number, unit) is some(khz)
    and (khz < 25_000 or khz > 7_000_000)
}

// A line that's none of those has to be empty, or a misspelled one could hide a microphone.
pub spec fn is_understood(words: [Str]) -> Bool {
  match words {
    [] | ["never-together", _, _, ..] | ["locked", _, ..] => true
    ["clearance", "spacing" | "pair" | "triple", number, unit] =>
      frequency.read(number, unit) is not none
    ["mic", _, number, unit] | ["mic", _, number, unit, _] =>
      frequency.read(number, unit) is some(khz) and 25_000 <= khz <= 7_000_000
    ["blocked", _, low, low_unit, "to", high, high_unit] => is_range(low, low_unit, high, high_unit)
    ["tuning", _, low, low_unit, "to", high, high_unit, "step", step, step_unit] =>
      is_range(low, low_unit, high, high_unit) and frequency.read(step, step_unit) is not none
    else => false
  }
}
