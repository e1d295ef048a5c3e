// The checks that need all of a plan's lines. Each refuses the first mistake that it finds, and
// `from_words` decides the order in which they're made.
part of plan_file

// Names are compared exactly, so a group that was typed in two ways would quietly be two groups.
fn Draft.check_spellings(self) {
  var first_uses = Map<Text, (Text, Int)>()
  for _, line in @mics {
    for name in [line.mic.name, line.mic.group else line.mic.name] {
      (first, other_line) = first_uses.get_or_insert(as_seen(name), (name, line.line_number))
      if name != first {
        fail InvalidPlan { line_number: line.line_number, problem: :look_alike(name, other_line) }
      }
    }
  }
}

fn as_seen(name: Str) -> Text {
  unicode.nfc(unicode.split_where(name, char => unicode.is_default_ignorable(char)).join(""))
}

fn Draft.check_clearances(self) {
  for kind in ["spacing", "pair", "triple"] {
    if not @clearances.has(kind) {
      fail InvalidPlan { line_number: none, problem: :missing_clearance(kind) }
    }
  }
}

fn Draft.check_groups(self) {
  for _, line in @mics {
    if line.mic.group is some(group) and @mics.has(group) {
      fail InvalidPlan { line_number: line.line_number, problem: :group_named_as_mic(group) }
    }
  }
}

fn Draft.check_never_together_names(self) {
  for line in @never_together {
    for name in line.names {
      @check_known(name, line.line_number)
      if @mics.get(name)?.mic.group is some(group) and line.names.has(group) {
        problem = Problem.apart_from_own_group(name, group)
        fail InvalidPlan { line_number: line.line_number, problem }
      }
    }
  }
}

fn Draft.check_tuned_and_locked_names(self) {
  for use in @tuned_or_locked { @check_known(use.name, use.line_number) }
}

fn Draft.check_known(self, name: Str, line_number: Int) {
  if not @mics.has(name) and not @groups.has(name) {
    fail InvalidPlan { line_number, problem: :unknown_name(name) }
  }
}

fn Draft.check_tunings(self, rules: Rules) {
  for name, line in @mics {
    if rules.tuning_of(line.mic) is some(tuning) and not tuning.has(line.mic.khz) {
      fail InvalidPlan { line_number: line.line_number, problem: :off_tuning(name, line.mic.khz) }
    }
  }
}
