// What gets a plan refused once all of its lines have been read.

test "a group can't be split in two by a difference that can't be seen" {
  mics = "mic a 600 MHz one\nmic b 601 MHz Zoë\nmic c 600 MHz "
  group = each("Zoë\u{a0}", "Zoë\u{a0}#spare", "Zoë\u{200b}", "Zoe\u{308}")
  problem: Problem = if group.contains("\u{a0}") { :unusual_space } else { :look_alike(group, 2) }
  expect refusal("{mics}{group}\nnever-together one Zoë") == (3, problem)
}

test "any name will do if it's always typed in the same way, and a comment can have any space" {
  name = each("Zoe\u{308}", "\u{1f399}\u{fe0f}", "A")
  mics = "mic a 31 MHz\nmic b 32 MHz {name}\nmic c 33 MHz {name}"
  expect refusal("{mics}\nnever-together a {name} # 2\u{a0}MHz") is none
}

test "no clearance has a default" {
  kind = each("spacing", "pair", "triple")
  _ = parse(clearances.replace("clearance {kind}", "#")) catch e {
    expect e == InvalidPlan { line_number: none, problem: :missing_clearance(kind) }
    return
  }

  panic("the plan was accepted")
}

test "each name has to mean one thing" {
  expect refusal("mic a 600 MHz b\nmic b 601 MHz") == (1, :group_named_as_mic("b"))
  expect refusal("mic a 600 MHz\nnever-together a b") == (2, :unknown_name("b"))
  expect refusal("mic a 600 MHz band\nnever-together band a")
    == (2, :apart_from_own_group("a", "band"))
}

test "the names on never-together lines are checked one at a time, from the first" {
  mic = "mic a 600 MHz band"
  expect refusal("{mic}\nnever-together a b band") == (2, :apart_from_own_group("a", "band"))
  expect refusal("{mic}\nnever-together b a band") == (2, :unknown_name("b"))
  expect refusal("{mic}\nnever-together a band\nnever-together a b")
    == (2, :apart_from_own_group("a", "band"))
}

test "of the unknown names on tuning and locked lines, the first is reported" {
  tuning = "tuning a 606 MHz to 614 MHz step 25 kHz"
  expect refusal("{tuning}\nlocked b c") == (1, :unknown_name("a"))
  expect refusal("locked b c\n{tuning}") == (1, :unknown_name("b"))
}

test "a microphone has to be on a step of its tuning, even if it's locked" {
  lines =
    "tuning {each("a", "band")} 606010 kHz to 606.100 MHz step 0.025 MHz\n{each("", "locked a")}"
  for khz in 605_980..=606_120 {
    found = refusal("{lines}\nmic a {khz} kHz band")
    if khz is 606_010 | 606_035 | 606_060 | 606_085 {
      expect found is none
    } else {
      expect found == (3, :off_tuning("a", khz))
    }
  }
}

test "a microphone's own tuning outranks its group's" {
  lines = "tuning a 500 MHz to 500 MHz step 1 kHz\ntuning band 600 MHz to 601 MHz step 1 MHz"
  expect refusal("{lines}\nmic a 500 MHz band\nmic b 601 MHz band") is none
  expect refusal("{lines}\nmic a 600 MHz band") == (3, :off_tuning("a", 600_000))
}
