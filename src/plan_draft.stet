// Reads each kind of line. A line is refused here for what it says itself, or for repeating an
// earlier one.
part of plan_file

data MicLine { line_number: Int, mic: Mic }
data NeverTogetherLine { line_number: Int, names: List<Text> }
data NameUse { line_number: Int, name: Text }

// The lines so far. Names can't be looked up until all of them have been read.
type Draft {
  clearances: Map<Text, Khz> = Map(),
  mics: Map<Text, MicLine> = Map(),
  groups: Set<Text> = Set(),
  never_together: List<NeverTogetherLine> = [],
  blocked: Set<Band> = Set(),
  tunings: Map<Text, Tuning> = Map(),
  locked: Set<Text> = Set(),
  tuned_or_locked: List<NameUse> = [],
}
  claim every name, line in @mics { line.mic.name == name }
  claim every line in @never_together { line.names.all_distinct(name => name) }

spec fn Draft.has_mic(self, mic: Mic) -> Bool { @mics.get(mic.name)?.mic == mic }

spec fn Draft.keeps_apart(self, one: Text, other: Text) -> Bool {
  @never_together.any(line => are_two_of(line.names, one, other))
}

spec fn are_two_of(names: [Text], one: Text, other: Text) -> Bool {
  one != other and names.has(one) and names.has(other)
}

// Reads the lines in order, and stops at the first that's wrong.
fn Draft.of(lines: [List<Str>]) -> Draft {
  var draft = Draft {}
  for index, words in lines {
    invariant lines[..index].all(done => is_understood(done))
    invariant every mic: Mic {
      draft.has_mic(mic) == lines[..index].any(done => gives_mic(done, mic))
    }

    invariant every kind: Text, khz: Khz {
      (draft.clearances.get(kind) == khz)
        == lines[..index].any(done => gives_clearance(done, kind, khz))
    }

    invariant every one: Text, other: Text {
      draft.keeps_apart(one, other) == lines[..index].any(done => keeps_apart(done, one, other))
    }

    invariant every band: Band {
      draft.blocked.has(band) == lines[..index].any(done => gives_band(done, band))
    }

    invariant every name: Text, tuning: Tuning {
      (draft.tunings.get(name) == tuning)
        == lines[..index].any(done => gives_tuning(done, name, tuning))
    }

    invariant every name: Text {
      draft.locked.has(name) == lines[..index].any(done => locks(done, name))
    }

    draft.add_line(index + 1, words) catch problem {
      fail InvalidPlan { line_number: index + 1, problem }
    }
  }

  draft
}

fn Draft.add_line(edit self, line_number: Int, words: [Str]) {
  claim if succeeds { is_understood(words) }
  claim if succeeds {
    every mic: Mic {
      @has_mic(mic) == ((old self).has_mic(mic) or gives_mic(words, mic))
    }
  }

  claim if succeeds {
    every kind: Text, khz: Khz {
      spec was_given = (old @clearances).get(kind) == khz
      (@clearances.get(kind) == khz) == (was_given or gives_clearance(words, kind, khz))
    }
  }

  claim if succeeds {
    every one: Text, other: Text {
      @keeps_apart(one, other)
        == ((old self).keeps_apart(one, other) or keeps_apart(words, one, other))
    }
  }

  claim if succeeds {
    every band: Band {
      @blocked.has(band) == ((old @blocked).has(band) or gives_band(words, band))
    }
  }

  claim if succeeds {
    every name: Text, tuning: Tuning {
      spec was_given = (old @tunings).get(name) == tuning
      (@tunings.get(name) == tuning) == (was_given or gives_tuning(words, name, tuning))
    }
  }

  claim if succeeds {
    every name: Text {
      @locked.has(name) == ((old @locked).has(name) or locks(words, name))
    }
  }

  claim if fails Problem.mic_out_of_range(_, _) { puts_mic_outside_limit(words) }

  if words.any(word => word.chars.any(char => char.is_unsafe_to_print())) {
    fail Problem.unprintable
  }

  if words.any(word => word.chars.any(char => char.is_space())) { fail Problem.unusual_space }

  match words {
    [] => {}
    ["clearance", ..] => @add_clearance(words[1..])
    ["mic", ..] => @add_mic(line_number, words[1..])
    ["never-together", ..] => @add_never_together(line_number, words[1..])
    ["tuning", ..] => @add_tuning(line_number, words[1..])
    ["locked", ..] => @add_locked(line_number, words[1..])
    ["blocked", ..] => @add_band(words[1..])
    else => fail Problem.unknown_line
  }
}

fn read_amount(number: Str, unit: Str) -> Khz {
  frequency.read(number, unit) else fail Problem.bad_amount("{number} {unit}")
}

fn read_mic_khz(name: Str, number: Str, unit: Str) -> MicKhz {
  MicKhz.of(read_amount(number, unit)) else fail Problem.mic_out_of_range(name, "{number} {unit}")
}

fn read_end(number: Str, unit: Str) -> MicKhz {
  MicKhz.of(read_amount(number, unit)) else fail Problem.end_out_of_range("{number} {unit}")
}

fn read_range(low_number: Str, low_unit: Str, high_number: Str, high_unit: Str) -> Range {
  (low, high) = (read_end(low_number, low_unit), read_end(high_number, high_unit))
  if low > high {
    fail Problem.low_above_high("{low_number} {low_unit}", "{high_number} {high_unit}")
  }

  Range { low, high }
}

fn Draft.add_clearance(edit self, words: [Str]) {
  [kind, number, unit] = words else fail Problem.bad_clearance_line
  if kind is not "spacing" | "pair" | "triple" { fail Problem.bad_clearance_line }
  if @clearances.has(kind) { fail Problem.repeated_clearance(kind) }
  @clearances[kind] = read_amount(number, unit)
}

fn Draft.add_mic(edit self, line_number: Int, words: [Str]) {
  mic = match words {
    [name, number, unit] => Mic { name, khz: read_mic_khz(name, number, unit) }
    [name, number, unit, group] => Mic { name, khz: read_mic_khz(name, number, unit), group }
    else => fail Problem.bad_mic_line
  }

  if @mics.has(mic.name) { fail Problem.repeated_name(mic.name) }
  if mic.group is some(group) { @groups.add(group) }
  @mics[mic.name] = MicLine { line_number, mic }
}

fn Draft.add_never_together(edit self, line_number: Int, words: [Str]) {
  claim if succeeds {
    every one: Text, other: Text {
      spec is_new = one != other and words.has(one) and words.has(other)
      @keeps_apart(one, other) == ((old self).keeps_apart(one, other) or is_new)
    }
  }

  if words.size < 2 { fail Problem.bad_never_together_line }

  var names = List<Text>()
  for name in words {
    if names.has(name) { fail Problem.repeated_name(name) }
    names.push(name)
  }

  @never_together.push(NeverTogetherLine { line_number, names })
}

fn Draft.add_tuning(edit self, line_number: Int, words: [Str]) {
  [name, low, low_unit, "to", high, high_unit, "step", step, step_unit] =
    words else fail Problem.bad_tuning_line
  if @tunings.has(name) { fail Problem.repeated_tuning(name) }

  range = read_range(low, low_unit, high, high_unit)
  @tunings[name] = Tuning { range, step: read_amount(step, step_unit) }
  @tuned_or_locked.push(NameUse { line_number, name })
}

fn Draft.add_locked(edit self, line_number: Int, words: [Str]) {
  if words.is_empty() { fail Problem.bad_locked_line }

  for name in words {
    @locked.add(name)
    @tuned_or_locked.push(NameUse { line_number, name })
  }
}

fn Draft.add_band(edit self, words: [Str]) {
  [label, low, low_unit, "to", high, high_unit] = words else fail Problem.bad_blocked_line
  if @blocked.any(band => band.label == label) { fail Problem.repeated_label(label) }
  @blocked.add(Band { label, range: read_range(low, low_unit, high, high_unit) })
}
