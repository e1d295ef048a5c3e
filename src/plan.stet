// A channel plan: the microphones, and the rules that they're checked by.
import ./frequency { Khz, MicKhz, Range }

// A microphone is known by its name. One with no group can be on at any time.
pub data Mic { name: Text, khz: MicKhz, group: Text? = none }

// How far a microphone has to be from another's carrier, and from the strays of a pair or a triple.
pub data Clearances { spacing: Khz, pair: Khz, triple: Khz }

// Frequencies that something else is using, such as a TV channel.
pub data Band { label: Text, range: Range }

// The low end of the range, and each whole number of steps above that which is still within it.
pub data Tuning { range: Range, step: Khz }

pub fn Tuning.has(self, khz: MicKhz) -> Bool {
  @range.low <= khz <= @range.high and (khz - @range.low) % @step == 0
}

pub data Rules {
  clearances: Clearances,
  // For the name of a microphone or a group, the names that it's never on with.
  never_with: Map<Text, Set<Text>> = Map(),
  blocked: Set<Band> = Set(),
  // These go by the name of a microphone or a group too.
  tunings: Map<Text, Tuning> = Map(),
  locked: Set<Text> = Set(),
}

// An entry counts both ways round, so the answer doesn't rely on how the map was filled.
fn Rules.keeps_apart(self, one: Str, other: Str) -> Bool {
  (@never_with.get(one) is some(names) and names.has(other))
    or (@never_with.get(other) is some(others) and others.has(one))
}

fn Rules.keeps_from(self, name: Str, mic: Mic) -> Bool {
  @keeps_apart(name, mic.name) or (mic.group is some(group) and @keeps_apart(name, group))
}

// Returns true if these are two different microphones that can be on at once.
pub fn Rules.can_meet(self, a: Mic, b: Mic) -> Bool {
  a.name != b.name
    and not @keeps_from(a.name, b)
    and not (a.group is some(group) and @keeps_from(group, b))
}

pub fn Rules.can_three_meet(self, a: Mic, b: Mic, c: Mic) -> Bool {
  @can_meet(a, b) and @can_meet(a, c) and @can_meet(b, c)
}

pub fn Rules.can_four_meet(self, a: Mic, b: Mic, c: Mic, d: Mic) -> Bool {
  @can_three_meet(a, b, c) and @can_meet(a, d) and @can_meet(b, d) and @can_meet(c, d)
}

// Being kept apart through a group doesn't make two microphones each other's spares.
pub fn Rules.are_spares(self, a: Mic, b: Mic) -> Bool {
  a.khz == b.khz and a.name != b.name and @keeps_apart(a.name, b.name)
}

// A microphone's own tuning outranks its group's.
pub fn Rules.tuning_of(self, mic: Mic) -> Tuning? {
  if @tunings.get(mic.name) is some(own) { return own }
  try @tunings.get(try mic.group)
}

pub fn Rules.may_move(self, mic: Mic) -> Bool {
  @tuning_of(mic) is not none
    and not @locked.has(mic.name)
    and not (mic.group is some(group) and @locked.has(group))
}

// The microphones are kept in order of frequency, for the search, and then of name, so that a
// report doesn't depend on the order they were listed in. The rules can be large, so plans that are
// made from one another share them.
pub type Plan { pub readonly mics: List<Mic>, pub readonly rules: Frozen<Rules> }
  claim every i in 0..@mics.size, j in i..@mics.size { @mics[i].khz <= @mics[j].khz }
  claim @mics.all_distinct(mic => mic.name)

pub fn Plan.new(mics: [Mic], rules: Rules) -> Plan {
  proved require mics.all_distinct(mic => mic.name)
  claim is_permutation(result.mics, mics) and identical(result.rules.value, rules)

  in_order(mics, Frozen.of(rules))
}

fn in_order(mics: [Mic], rules: Frozen<Rules>) -> Plan {
  proved require mics.all_distinct(mic => mic.name)
  claim is_permutation(result.mics, mics) and identical(result.rules, rules)

  Plan { mics: mics.sorted_by(mic => (mic.khz, mic.name[..])), rules }
}

pub fn Plan.without(take self, name: Str) -> Plan {
  claim result.mics == (old @mics).filter(mic => mic.name != name)
  claim identical(result.rules, old @rules)

  Plan { mics: @mics.filter(mic => mic.name != name), rules: take @rules }
}

// Keeps just this microphone and those that can be on with it.
pub fn Plan.around(self, mic: Mic) -> Plan {
  claim every other: Mic {
    result.mics.has(other) == (@mics.has(other) and (other == mic or @rules.can_meet(mic, other)))
  }

  claim identical(result.rules, @rules)

  Plan { mics: @mics.filter(other => other == mic or @rules.can_meet(mic, other)), rules: @rules }
}

pub fn Plan.with_mic_at(take self, name: Str, khz: MicKhz) -> Plan {
  claim identical(result.rules, old @rules)
  claim every mic in old @mics {
    result.mics.has(if mic.name == name { Mic { ..mic, khz } } else { mic })
  }

  claim every mic in result.mics {
    if mic.name == name { mic.khz == khz } else { (old @mics).has(mic) }
  }

  in_order(@mics.map(mic => if mic.name == name { Mic { ..mic, khz } } else { mic }), @rules)
}
