// Reads a saved plan. README.md describes the format. The lines may come in any order.
part plan_draft, plan_checks

import unicode
import ./frequency { Khz, MicKhz, Range }
import ./plan { Band, Clearances, Mic, Plan, Rules, Tuning }
import ./plan_format {
  gives_band, gives_clearance, gives_mic, gives_tuning, is_understood, keeps_apart, locks,
  puts_mic_outside_limit,
}
import ./plan_problem { InvalidPlan, Problem }
import ./plan_text { may_hide_a_line, plain_text, words_before_comment }

// Only the first mistake is reported. Damage is looked for first, and `from_words` does the rest.
pub fn parse(text: Str) -> Plan {
  plain = plain_text(text)
  lines = plain.lines()
  words = lines.map(line => words_before_comment(line))
  check_for_damage(lines, words)
  from_words(words)
}

// Refuses a plan that may have lost a line end, since a comment could then hide a microphone.
fn check_for_damage(lines: [Str], words: [List<Str>]) {
  // A rare line break is reported before any other mistake, wherever it is.
  if lines.find_where(line => may_hide_a_line(line)) is some(index) { fail damage_on(index + 1) }

  // A bad copy leaves NULs. A mistake in an earlier line comes first, so those are read.
  if lines.find_where(line => line.has(0)) is some(index) {
    _ = Draft.of(words[..index])
    fail damage_on(index + 1)
  }
}

fn damage_on(line_number: Int) -> InvalidPlan { InvalidPlan { line_number, problem: :unprintable } }

// Makes a plan from the words of each line.
pub fn from_words(lines: [List<Str>]) -> Plan {
  claim if succeeds { lines.all(words => is_understood(words)) }
  claim if succeeds {
    every mic: Mic {
      result.mics.has(mic) == lines.any(words => gives_mic(words, mic))
    }
  }

  claim if succeeds {
    every khz: Khz {
      spec given = result.rules.clearances
      (given.spacing == khz) == lines.any(words => gives_clearance(words, "spacing", khz))
        and (given.pair == khz) == lines.any(words => gives_clearance(words, "pair", khz))
        and (given.triple == khz) == lines.any(words => gives_clearance(words, "triple", khz))
    }
  }

  claim if succeeds {
    every one: Text, other: Text {
      has_pair(result.rules.never_with, one, other)
        == lines.any(words => keeps_apart(words, one, other))
    }
  }

  claim if succeeds {
    every band: Band {
      result.rules.blocked.has(band) == lines.any(words => gives_band(words, band))
    }
  }

  claim if succeeds {
    every name: Text, tuning: Tuning {
      (result.rules.tunings.get(name) == tuning)
        == lines.any(words => gives_tuning(words, name, tuning))
    }
  }

  claim if succeeds {
    every name: Text {
      result.rules.locked.has(name) == lines.any(words => locks(words, name))
    }
  }

  claim if succeeds {
    every mic in result.mics {
      if result.rules.tuning_of(mic) is some(tuning) { tuning.has(mic.khz) }
    }
  }

  // The limit refuses no plan whose microphones are all within it.
  claim if fails InvalidPlan { problem: :mic_out_of_range(_, _), .. } {
    lines.any(words => puts_mic_outside_limit(words))
  }

  // Of several mistakes, the one that's reported is found by the earliest of these steps.
  draft = Draft.of(lines)
  draft.check_spellings()
  draft.check_clearances()
  draft.check_groups()
  draft.check_never_together_names()
  draft.check_tuned_and_locked_names()
  rules = draft.rules()
  draft.check_tunings(rules)

  Plan(draft.mics.map((_, line) => line.mic), rules)
}

fn Draft.rules(self) -> Rules {
  Rules {
    clearances: Clearances {
      spacing: @clearances["spacing"],
      pair: @clearances["pair"],
      triple: @clearances["triple"],
    },
    never_with: @never_with(),
    blocked: @blocked,
    tunings: @tunings,
    locked: @locked,
  }
}

fn Draft.never_with(self) -> Map<Text, Set<Text>> {
  claim every one: Text, other: Text { has_pair(result, one, other) == @keeps_apart(one, other) }

  var never_with = Map<Text, Set<Text>>()
  for done, line in @never_together {
    invariant every one: Text, other: Text {
      spec is_listed = @never_together[..done].any(seen => are_two_of(seen.names, one, other))
      has_pair(never_with, one, other) == is_listed
    }

    spec earlier = never_with
    for index, name in line.names {
      invariant every one: Text, other: Text {
        spec is_new = are_two_of(line.names[..index], one, other)
        has_pair(never_with, one, other) == (has_pair(earlier, one, other) or is_new)
      }

      never_with.get_or_insert(name, Set()).extend(line.names[..index])
    }
  }

  never_with
}

spec fn has_pair(never_with: Map<Text, Set<Text>>, one: Text, other: Text) -> Bool {
  (never_with.get(one) is some(names) and names.has(other))
    or (never_with.get(other) is some(others) and others.has(one))
}
