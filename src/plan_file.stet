// Reads a saved plan. README.md describes the format. The lines may come in any order.
part plan_draft

import unicode
import ./frequency { Khz, MicKhz, Range }
import ./plan { Band, Clearances, Mic, Plan, Rules, Tuning }
import ./plan_format {
  gives_band, gives_clearance, gives_mic, gives_tuning, is_understood, keeps_apart, locks,
  puts_mic_outside_limit,
}
import ./plan_problem { InvalidPlan, Problem }
import ./plan_text { plain_text, words_before_comment }

spec fn has_pair(never_with: Map<Text, Set<Text>>, one: Text, other: Text) -> Bool {
  (never_with.get(one) is some(names) and names.has(other))
    or (never_with.get(other) is some(others) and others.has(one))
}

pub fn parse(text: Str) -> Plan {
  plain = plain_text(text)
  lines = plain.lines()
  if lines.find_where(line => may_hide_a_line(line)) is some(index) {
    fail InvalidPlan { line_number: index + 1, problem: :unprintable }
  }

  from_words(lines.map(line => words_to_read(line)))
}

// A NUL is a sign of damage that may have wiped out a line end. So a comment that has one isn't
// skipped, and is refused like any other words with a control character.
fn words_to_read(line: Str) -> List<Str> {
  if line.has(0) { line.words().list() } else { words_before_comment(line) }
}

// Only some editors show these as line breaks, so it's unclear where a comment that has one ends.
fn may_hide_a_line(line: Str) -> Bool {
  line.cut('#').1 is some(rest)
    and rest.chars.any(char => char is '\u{b}' | '\u{c}' | '\u{85}' | '\u{2028}' | '\u{2029}')
}

// Makes a plan from the words of each line.
pub fn from_words(lines: [List<Str>]) -> Plan {
  claim if succeeds { lines.all(words => is_understood(words)) }
  claim if succeeds {
    every mic: Mic {
      result.mics.has(mic) == lines.any(words => gives_mic(words, mic))
    }
  }

  claim if succeeds {
    every khz: Khz {
      spec given = result.rules.clearances
      (given.spacing == khz) == lines.any(words => gives_clearance(words, "spacing", khz))
        and (given.pair == khz) == lines.any(words => gives_clearance(words, "pair", khz))
        and (given.triple == khz) == lines.any(words => gives_clearance(words, "triple", khz))
    }
  }

  claim if succeeds {
    every one: Text, other: Text {
      has_pair(result.rules.never_with, one, other)
        == lines.any(words => keeps_apart(words, one, other))
    }
  }

  claim if succeeds {
    every band: Band {
      result.rules.blocked.has(band) == lines.any(words => gives_band(words, band))
    }
  }

  claim if succeeds {
    every name: Text, tuning: Tuning {
      (result.rules.tunings.get(name) == tuning)
        == lines.any(words => gives_tuning(words, name, tuning))
    }
  }

  claim if succeeds {
    every name: Text {
      result.rules.locked.has(name) == lines.any(words => locks(words, name))
    }
  }

  claim if succeeds {
    every mic in result.mics {
      if result.rules.tuning_of(mic) is some(tuning) { tuning.has(mic.khz) }
    }
  }

  // The limit refuses no plan whose microphones are all within it.
  claim if fails InvalidPlan { problem: :mic_out_of_range(_, _), .. } {
    lines.any(words => puts_mic_outside_limit(words))
  }

  draft = Draft.of(lines)
  draft.check_spellings()
  clearances = Clearances {
    spacing: draft.clearance("spacing"),
    pair: draft.clearance("pair"),
    triple: draft.clearance("triple"),
  }

  rules = Rules {
    clearances,
    never_with: draft.never_with(),
    blocked: draft.blocked,
    tunings: draft.tunings,
    locked: draft.locked,
  }

  draft.check_uses()
  draft.check_tunings(rules)
  Plan(draft.mics.map((_, line) => line.mic), rules)
}

fn Draft.clearance(self, kind: Str) -> Khz {
  @clearances.get(kind)
    else fail InvalidPlan { line_number: none, problem: :missing_clearance(kind) }
}

// Names are compared exactly, so a group that was typed in two ways would quietly be two groups.
fn Draft.check_spellings(self) {
  var first_uses = Map<Text, (Text, Int)>()
  for _, line in @mics {
    for name in [line.mic.name, line.mic.group else line.mic.name] {
      (first, other_line) = first_uses.get_or_insert(as_seen(name), (name, line.line_number))
      if name != first {
        fail InvalidPlan { line_number: line.line_number, problem: :look_alike(name, other_line) }
      }
    }
  }
}

fn as_seen(name: Str) -> Text {
  unicode.nfc(unicode.split_where(name, char => unicode.is_default_ignorable(char)).join(""))
}

fn Draft.groups(self) -> Set<Text> {
  var groups = Set<Text>()
  for _, line in @mics {
    group = line.mic.group else continue
    if @mics.has(group) {
      fail InvalidPlan { line_number: line.line_number, problem: :group_named_as_mic(group) }
    }

    groups.add(group)
  }

  groups
}

fn Draft.never_with(self) -> Map<Text, Set<Text>> {
  claim if succeeds {
    every one: Text, other: Text { has_pair(result, one, other) == @keeps_apart(one, other) }
  }

  groups = @groups()
  var never_with = Map<Text, Set<Text>>()
  for done, line in @never_together {
    invariant every one: Text, other: Text {
      spec is_listed = @never_together[..done].any(seen => are_two_of(seen.names, one, other))
      has_pair(never_with, one, other) == is_listed
    }

    spec earlier = never_with
    for index, name in line.names {
      invariant every one: Text, other: Text {
        spec is_new = are_two_of(line.names[..index], one, other)
        has_pair(never_with, one, other) == (has_pair(earlier, one, other) or is_new)
      }

      @check_name(name, line.names, groups) catch problem {
        fail InvalidPlan { line_number: line.line_number, problem }
      }

      never_with.get_or_insert(name, Set()).extend(line.names[..index])
    }
  }

  never_with
}

// Checks one of the names on a never-together line.
fn Draft.check_name(self, name: Str, names: [Text], groups: Set<Text>) {
  if groups.has(name) { return }
  line = @mics.get(name) else fail Problem.unknown_name(name)
  if line.mic.group is some(group) and names.has(group) {
    fail Problem.apart_from_own_group(name, group)
  }
}

fn Draft.check_uses(self) {
  groups = @groups()
  for use in @uses {
    if not @mics.has(use.name) and not groups.has(use.name) {
      fail InvalidPlan { line_number: use.line_number, problem: :unknown_name(use.name) }
    }
  }
}

fn Draft.check_tunings(self, rules: Rules) {
  for name, line in @mics {
    if rules.tuning_of(line.mic) is some(tuning) and not tuning.has(line.mic.khz) {
      fail InvalidPlan { line_number: line.line_number, problem: :off_tuning(name, line.mic.khz) }
    }
  }
}
