// Reads a saved plan. README.md describes the format. The lines may come in any order.
import unicode
import ./frequency { Khz, MicKhz, Range, as_mhz, max_mic_mhz, min_mic_mhz }
import ./plan { Band, Clearances, Mic, Plan, Rules, Tuning }
import ./plan_format {
  gives_band, gives_clearance, gives_mic, gives_tuning, is_understood, keeps_apart, locks,
  puts_mic_outside_limit,
}

pub type Problem =
  | unknown_line
  | unprintable
  | unusual_space
  | bad_clearance_line
  | bad_mic_line
  | bad_never_together_line
  | bad_tuning_line
  | bad_locked_line
  | bad_blocked_line
  | bad_amount(Text)
  | mic_out_of_range(name: Text, amount: Text)
  | end_out_of_range(Text)
  | low_above_high(low: Text, high: Text)
  | repeated_clearance(Text)
  | missing_clearance(Text)
  | repeated_name(Text)
  | repeated_tuning(Text)
  | repeated_label(Text)
  | look_alike(name: Text, other_line: Int)
  | group_named_as_mic(Text)
  | unknown_name(Text)
  | apart_from_own_group(mic: Text, group: Text)
  | off_tuning(name: Text, khz: MicKhz)

pub fn Problem.message(self) -> Text {
  match self {
    :unknown_line =>
      "a line has to begin with clearance, mic, never-together, tuning, locked or blocked"
    :unprintable => "the line has a control character in it"
    :unusual_space => "the line has an unusual space in it, such as a no-break space"
    :bad_clearance_line => "expected: clearance spacing|pair|triple NUMBER kHz|MHz"
    :bad_mic_line => "expected: mic NAME NUMBER kHz|MHz [GROUP]"
    :bad_never_together_line => "expected: never-together NAME NAME..."
    :bad_tuning_line => "expected: tuning NAME NUMBER kHz|MHz to NUMBER kHz|MHz step NUMBER kHz|MHz"
    :bad_locked_line => "expected: locked NAME..."
    :bad_blocked_line => "expected: blocked LABEL NUMBER kHz|MHz to NUMBER kHz|MHz"
    :bad_amount(amount) => "{amount} isn't a whole number of kHz from 1 kHz to 3000000 MHz"
    :mic_out_of_range(name, amount) =>
      "{name} is at {amount}, but a microphone has to be from {min_mic_mhz} to {max_mic_mhz} MHz"
    :end_out_of_range(amount) =>
      "an end is at {amount}, but it has to be from {min_mic_mhz} to {max_mic_mhz} MHz"
    :low_above_high(low, high) => "the low end, {low}, is above the high end, {high}"
    :repeated_clearance(kind) => "the {kind} clearance is given twice"
    :missing_clearance(kind) => "there's no line like: clearance {kind} 100 kHz"
    :repeated_name(name) => "{name} is listed twice"
    :repeated_tuning(name) => "{name} is given a second tuning"
    :repeated_label(label) => "the label {label} is used twice"
    :look_alike(name, other_line) =>
      "{name} differs from a name on line {other_line} only in characters that can't be seen"
    :group_named_as_mic(name) => "{name} is the name of both a group and a microphone"
    :unknown_name(name) => "there's no microphone or group named {name}"
    :apart_from_own_group(mic, group) => "{mic} is in {group}, so they can't be kept apart"
    :off_tuning(name, khz) => "{name} can't tune to {as_mhz(khz)} MHz"
  }
}

pub data InvalidPlan { line_number: Int?, problem: Problem }

data MicLine { line_number: Int, mic: Mic }
data NeverTogetherLine { line_number: Int, names: List<Text> }
data NameUse { line_number: Int, name: Text }

// The lines so far. Names can't be looked up until all of them have been read.
type Draft {
  clearances: Map<Text, Khz> = Map(),
  mics: Map<Text, MicLine> = Map(),
  never_together: List<NeverTogetherLine> = [],
  blocked: Set<Band> = Set(),
  tunings: Map<Text, Tuning> = Map(),
  locked: Set<Text> = Set(),
  // The names on tuning and locked lines.
  uses: List<NameUse> = [],
}
  claim every name, line in @mics { line.mic.name == name }
  claim every line in @never_together { line.names.all_distinct(name => name) }

spec fn Draft.has_mic(self, mic: Mic) -> Bool { @mics.get(mic.name)?.mic == mic }

spec fn Draft.keeps_apart(self, one: Text, other: Text) -> Bool {
  @never_together.any(line => are_two_of(line.names, one, other))
}

spec fn are_two_of(names: [Text], one: Text, other: Text) -> Bool {
  one != other and names.has(one) and names.has(other)
}

spec fn has_pair(never_with: Map<Text, Set<Text>>, one: Text, other: Text) -> Bool {
  (never_with.get(one) is some(names) and names.has(other))
    or (never_with.get(other) is some(others) and others.has(one))
}

pub fn parse(text: Str) -> Plan {
  plain = plain_text(text)
  lines = plain.lines()
  if lines.find_where(line => may_hide_a_line(line)) is some(index) {
    fail InvalidPlan { line_number: index + 1, problem: :unprintable }
  }

  from_words(lines.map(line => words_to_read(line)))
}

// A NUL is a sign of damage that may have wiped out a line end. So a comment that has one isn't
// skipped, and is refused like any other words with a control character.
fn words_to_read(line: Str) -> List<Str> {
  if line.has(0) { line.words().list() } else { words_before_comment(line) }
}

// Makes a plan from the words of each line.
pub fn from_words(lines: [List<Str>]) -> Plan {
  claim if succeeds { lines.all(words => is_understood(words)) }
  claim if succeeds {
    every mic: Mic {
      result.mics.has(mic) == lines.any(words => gives_mic(words, mic))
    }
  }

  claim if succeeds {
    every khz: Khz {
      spec given = result.rules.clearances
      (given.spacing == khz) == lines.any(words => gives_clearance(words, "spacing", khz))
        and (given.pair == khz) == lines.any(words => gives_clearance(words, "pair", khz))
        and (given.triple == khz) == lines.any(words => gives_clearance(words, "triple", khz))
    }
  }

  claim if succeeds {
    every one: Text, other: Text {
      has_pair(result.rules.never_with, one, other)
        == lines.any(words => keeps_apart(words, one, other))
    }
  }

  claim if succeeds {
    every band: Band {
      result.rules.blocked.has(band) == lines.any(words => gives_band(words, band))
    }
  }

  claim if succeeds {
    every name: Text, tuning: Tuning {
      (result.rules.tunings.get(name) == tuning)
        == lines.any(words => gives_tuning(words, name, tuning))
    }
  }

  claim if succeeds {
    every name: Text {
      result.rules.locked.has(name) == lines.any(words => locks(words, name))
    }
  }

  claim if succeeds {
    every mic in result.mics {
      if result.rules.tuning_of(mic) is some(tuning) { tuning.has(mic.khz) }
    }
  }

  // The limit refuses no plan whose microphones are all within it.
  claim if fails InvalidPlan { problem: :mic_out_of_range(_, _), .. } {
    lines.any(words => puts_mic_outside_limit(words))
  }

  var draft = Draft {}
  for index, words in lines {
    invariant lines[..index].all(done => is_understood(done))
    invariant every mic: Mic {
      draft.has_mic(mic) == lines[..index].any(done => gives_mic(done, mic))
    }

    invariant every kind: Text, khz: Khz {
      (draft.clearances.get(kind) == khz)
        == lines[..index].any(done => gives_clearance(done, kind, khz))
    }

    invariant every one: Text, other: Text {
      draft.keeps_apart(one, other) == lines[..index].any(done => keeps_apart(done, one, other))
    }

    invariant every band: Band {
      draft.blocked.has(band) == lines[..index].any(done => gives_band(done, band))
    }

    invariant every name: Text, tuning: Tuning {
      (draft.tunings.get(name) == tuning)
        == lines[..index].any(done => gives_tuning(done, name, tuning))
    }

    invariant every name: Text {
      draft.locked.has(name) == lines[..index].any(done => locks(done, name))
    }

    draft.add_line(index + 1, words) catch problem {
      fail InvalidPlan { line_number: index + 1, problem }
    }
  }

  draft.check_spellings()
  clearances = Clearances {
    spacing: draft.clearance("spacing"),
    pair: draft.clearance("pair"),
    triple: draft.clearance("triple"),
  }

  rules = Rules {
    clearances,
    never_with: draft.never_with(),
    blocked: draft.blocked,
    tunings: draft.tunings,
    locked: draft.locked,
  }

  draft.check_uses()
  draft.check_tunings(rules)
  Plan(draft.mics.map((_, line) => line.mic), rules)
}

// Editors show a lone CR as a line break, so a comment mustn't run past one and hide a microphone.
pub fn plain_text(text: Str) -> Text {
  text.trim_prefix("\u{feff}").replace("\r\n", "\n").replace("\r", "\n")
}

// Only some editors show these as line breaks, so it's unclear where a comment that has one ends.
fn may_hide_a_line(line: Str) -> Bool {
  line.cut('#').1 is some(rest)
    and rest.chars.any(char => char is '\u{b}' | '\u{c}' | '\u{85}' | '\u{2028}' | '\u{2029}')
}

// Only a # that begins a word begins a comment, so Vox#1 is a name.
pub fn words_before_comment(line: Str) -> List<Str> {
  var words = line.words().list()
  if words.find_where(word => word.starts_with("#")) is some(comment) { words.truncate(comment) }
  words
}

fn Draft.add_line(edit self, line_number: Int, words: [Str]) {
  claim if succeeds { is_understood(words) }
  claim if succeeds {
    every mic: Mic {
      @has_mic(mic) == ((old self).has_mic(mic) or gives_mic(words, mic))
    }
  }

  claim if succeeds {
    every kind: Text, khz: Khz {
      spec was_given = (old @clearances).get(kind) == khz
      (@clearances.get(kind) == khz) == (was_given or gives_clearance(words, kind, khz))
    }
  }

  claim if succeeds {
    every one: Text, other: Text {
      @keeps_apart(one, other)
        == ((old self).keeps_apart(one, other) or keeps_apart(words, one, other))
    }
  }

  claim if succeeds {
    every band: Band {
      @blocked.has(band) == ((old @blocked).has(band) or gives_band(words, band))
    }
  }

  claim if succeeds {
    every name: Text, tuning: Tuning {
      spec was_given = (old @tunings).get(name) == tuning
      (@tunings.get(name) == tuning) == (was_given or gives_tuning(words, name, tuning))
    }
  }

  claim if succeeds {
    every name: Text {
      @locked.has(name) == ((old @locked).has(name) or locks(words, name))
    }
  }

  claim if fails Problem.mic_out_of_range(_, _) { puts_mic_outside_limit(words) }

  if words.any(word => word.chars.any(char => char.is_unsafe_to_print())) {
    fail Problem.unprintable
  }

  if words.any(word => word.chars.any(char => char.is_space())) { fail Problem.unusual_space }

  match words {
    [] => {}
    ["clearance", ..] => @add_clearance(words[1..])
    ["mic", ..] => @add_mic(line_number, words[1..])
    ["never-together", ..] => @add_never_together(line_number, words[1..])
    ["tuning", ..] => @add_tuning(line_number, words[1..])
    ["locked", ..] => @add_locked(line_number, words[1..])
    ["blocked", ..] => @add_band(words[1..])
    else => fail Problem.unknown_line
  }
}

fn read_amount(number: Str, unit: Str) -> Khz {
  frequency.read(number, unit) else fail Problem.bad_amount("{number} {unit}")
}

fn read_mic_khz(name: Str, number: Str, unit: Str) -> MicKhz {
  MicKhz.of(read_amount(number, unit)) else fail Problem.mic_out_of_range(name, "{number} {unit}")
}

fn read_end(number: Str, unit: Str) -> MicKhz {
  MicKhz.of(read_amount(number, unit)) else fail Problem.end_out_of_range("{number} {unit}")
}

fn read_range(low_number: Str, low_unit: Str, high_number: Str, high_unit: Str) -> Range {
  (low, high) = (read_end(low_number, low_unit), read_end(high_number, high_unit))
  if low > high {
    fail Problem.low_above_high("{low_number} {low_unit}", "{high_number} {high_unit}")
  }

  Range { low, high }
}

fn Draft.add_clearance(edit self, words: [Str]) {
  [kind, number, unit] = words else fail Problem.bad_clearance_line
  if kind is not "spacing" | "pair" | "triple" { fail Problem.bad_clearance_line }
  if @clearances.has(kind) { fail Problem.repeated_clearance(kind) }
  @clearances[kind] = read_amount(number, unit)
}

fn Draft.add_mic(edit self, line_number: Int, words: [Str]) {
  mic = match words {
    [name, number, unit] => Mic { name, khz: read_mic_khz(name, number, unit) }
    [name, number, unit, group] => Mic { name, khz: read_mic_khz(name, number, unit), group }
    else => fail Problem.bad_mic_line
  }

  if @mics.has(mic.name) { fail Problem.repeated_name(mic.name) }
  @mics[mic.name] = MicLine { line_number, mic }
}

fn Draft.add_never_together(edit self, line_number: Int, words: [Str]) {
  claim if succeeds {
    every one: Text, other: Text {
      spec is_new = one != other and words.has(one) and words.has(other)
      @keeps_apart(one, other) == ((old self).keeps_apart(one, other) or is_new)
    }
  }

  if words.size < 2 { fail Problem.bad_never_together_line }

  var names = List<Text>()
  for name in words {
    if names.has(name) { fail Problem.repeated_name(name) }
    names.push(name)
  }

  @never_together.push(NeverTogetherLine { line_number, names })
}

fn Draft.add_tuning(edit self, line_number: Int, words: [Str]) {
  [name, low, low_unit, "to", high, high_unit, "step", step, step_unit] =
    words else fail Problem.bad_tuning_line
  if @tunings.has(name) { fail Problem.repeated_tuning(name) }

  range = read_range(low, low_unit, high, high_unit)
  @tunings[name] = Tuning { range, step: read_amount(step, step_unit) }
  @uses.push(NameUse { line_number, name })
}

fn Draft.add_locked(edit self, line_number: Int, words: [Str]) {
  if words.is_empty() { fail Problem.bad_locked_line }

  for name in words {
    @locked.add(name)
    @uses.push(NameUse { line_number, name })
  }
}

fn Draft.add_band(edit self, words: [Str]) {
  [label, low, low_unit, "to", high, high_unit] = words else fail Problem.bad_blocked_line
  if @blocked.any(band => band.label == label) { fail Problem.repeated_label(label) }
  @blocked.add(Band { label, range: read_range(low, low_unit, high, high_unit) })
}

fn Draft.clearance(self, kind: Str) -> Khz {
  @clearances.get(kind)
    else fail InvalidPlan { line_number: none, problem: :missing_clearance(kind) }
}

// Names are compared exactly, so a group that was typed in two ways would quietly be two groups.
fn Draft.check_spellings(self) {
  var first_uses = Map<Text, (Text, Int)>()
  for _, line in @mics {
    for name in [line.mic.name, line.mic.group else line.mic.name] {
      (first, other_line) = first_uses.get_or_insert(as_seen(name), (name, line.line_number))
      if name != first {
        fail InvalidPlan { line_number: line.line_number, problem: :look_alike(name, other_line) }
      }
    }
  }
}

fn as_seen(name: Str) -> Text {
  unicode.nfc(unicode.split_where(name, char => unicode.is_default_ignorable(char)).join(""))
}

fn Draft.groups(self) -> Set<Text> {
  var groups = Set<Text>()
  for _, line in @mics {
    group = line.mic.group else continue
    if @mics.has(group) {
      fail InvalidPlan { line_number: line.line_number, problem: :group_named_as_mic(group) }
    }

    groups.add(group)
  }

  groups
}

fn Draft.never_with(self) -> Map<Text, Set<Text>> {
  claim if succeeds {
    every one: Text, other: Text { has_pair(result, one, other) == @keeps_apart(one, other) }
  }

  groups = @groups()
  var never_with = Map<Text, Set<Text>>()
  for done, line in @never_together {
    invariant every one: Text, other: Text {
      spec is_listed = @never_together[..done].any(seen => are_two_of(seen.names, one, other))
      has_pair(never_with, one, other) == is_listed
    }

    spec earlier = never_with
    for index, name in line.names {
      invariant every one: Text, other: Text {
        spec is_new = are_two_of(line.names[..index], one, other)
        has_pair(never_with, one, other) == (has_pair(earlier, one, other) or is_new)
      }

      @check_name(name, line.names, groups) catch problem {
        fail InvalidPlan { line_number: line.line_number, problem }
      }

      never_with.get_or_insert(name, Set()).extend(line.names[..index])
    }
  }

  never_with
}

// Checks one of the names on a never-together line.
fn Draft.check_name(self, name: Str, names: [Text], groups: Set<Text>) {
  if groups.has(name) { return }
  line = @mics.get(name) else fail Problem.unknown_name(name)
  if line.mic.group is some(group) and names.has(group) {
    fail Problem.apart_from_own_group(name, group)
  }
}

fn Draft.check_uses(self) {
  groups = @groups()
  for use in @uses {
    if not @mics.has(use.name) and not groups.has(use.name) {
      fail InvalidPlan { line_number: use.line_number, problem: :unknown_name(use.name) }
    }
  }
}

fn Draft.check_tunings(self, rules: Rules) {
  for name, line in @mics {
    if rules.tuning_of(line.mic) is some(tuning) and not tuning.has(line.mic.khz) {
      fail InvalidPlan { line_number: line.line_number, problem: :off_tuning(name, line.mic.khz) }
    }
  }
}
