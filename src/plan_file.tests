import unicode
import ./model { Name, Pack, Show, full_show, never_together_line, pack_name }
import ./samples { clearance_lines, usual_clearances }

const clearances = clearance_lines()

// Returns what's wrong with these lines, which are put before the clearances.
fn refusal(lines: Str) -> (Int?, Problem)? {
  _ = parse("{lines}\n{clearances}") catch e { return (e.line_number, e.problem) }
  none
}

test "a plan is read, with its comments, tabs, CR LF and byte-order mark" {
  mics = "mic\tVox#1 606.125 MHz band # new\r\n mic Zoë 470000 kHz\n"
  plan = parse("\u{feff}# Leeds\r\n\r\n{mics}{clearances.replace("50 kHz", "0.05 MHz")}")
  expect plan.rules.clearances == usual_clearances
  expect plan.mics
    == [Mic { name: "Zoë", khz: 470_000 }, Mic { name: "Vox#1", khz: 606_125, group: "band" }]
}

test "a comment ends at any kind of line break" {
  expect parse("{clearances}# Leeds{each("\n", "\r\n", "\r")}mic a 600 MHz").mics.size == 1
  expect refusal("\r\n\rmike") == (3, :unknown_line)
}

test "a comment can't hide a microphone behind a rarer kind of line break" {
  line_break = each("\u{b}", "\u{c}", "\u{85}", "\u{2028}", "\u{2029}")
  expect refusal("mic a 600 MHz\n# stage left{line_break}mic b 600 MHz") == (2, :unprintable)
  expect refusal("mic a 600 MHz # lead{line_break}mic b 600 MHz") == (1, :unprintable)
  expect refusal("\u{c}\n# a page break is still blank,\tand a comment can have a tab") is none
}

test "a plan with any stretch zeroed is refused at the line where the damage begins" {
  line_end = each("\n", "\r\n", "\r")
  lines = "# Leeds\nmic a 606 MHz # lead\n\n#\n  # stage left\nmic Vox#1 607 MHz\n{clearances}# end"
  sample = lines.replace("\n", line_end)
  expect parse(sample).mics.size == 2

  for from in 0..sample.size {
    line_number = 1 + sample[..from].count(line_end[..1])
    for to in from + 1..=sample.size {
      damaged = "{sample[..from]}{"\u{0}".repeat(to - from)}{sample[to..]}"
      expect parse(damaged) fails InvalidPlan { line_number, problem: :unprintable }
    }
  }
}

test "a mistake on an earlier line is reported before a NUL, in a comment or not" {
  damaged = each("# note\u{0}", "mic a\u{0} 600 MHz", "mic Vox#1\u{0} 600 MHz")
  expect refusal("mike\n{damaged}") == (1, :unknown_line)
}

// One of each kind of mistake, in the order in which they're reported.
const mistakes: List<(Text, Problem)> = [
  ("# note\u{2028}", :unprintable),
  ("mike", :unknown_line),
  ("mic odd 31 MHz Zoe\u{308}", :look_alike("Zoe\u{308}", 1)),
  ("", :missing_clearance("spacing")),
  ("mic same 32 MHz same", :group_named_as_mic("same")),
  ("never-together nobody noone", :unknown_name("nobody")),
  ("locked stranger", :unknown_name("stranger")),
  ("mic off 33 MHz\ntuning off 34 MHz to 35 MHz step 1 kHz", :off_tuning("off", 33_000)),
]

test "of two kinds of mistake, the same one is reported whichever is on the earlier line" {
  for index, (line, problem) in mistakes {
    for (other_line, other_problem) in mistakes[index + 1..] {
      is_missing = [problem, other_problem].has(:missing_clearance("spacing"))
      start = "mic Zoë 30 MHz\n{if is_missing { "" } else { clearances }}"
      expect parse("{start}{line}\n{other_line}") fails InvalidPlan { problem, .. }
      expect parse("{start}{other_line}\n{line}") fails InvalidPlan { problem, .. }
    }
  }
}

test "the names on never-together lines are checked one at a time, from the first" {
  mic = "mic a 600 MHz band"
  expect refusal("{mic}\nnever-together a b band") == (2, :apart_from_own_group("a", "band"))
  expect refusal("{mic}\nnever-together b a band") == (2, :unknown_name("b"))
  expect refusal("{mic}\nnever-together a band\nnever-together a b")
    == (2, :apart_from_own_group("a", "band"))
}

test "of the unknown names on tuning and locked lines, the first is reported" {
  tuning = "tuning a 606 MHz to 614 MHz step 25 kHz"
  expect refusal("{tuning}\nlocked b c") == (1, :unknown_name("a"))
  expect refusal("locked b c\n{tuning}") == (1, :unknown_name("b"))
}

test "a comment can have any character but a NUL or a line break" (drawn: Char) {
  char = each(drawn, '\u{1}', '\u{1b}', '\u{7f}')
  if char is '\u{0}' | '\n'..='\r' | '\u{85}' | '\u{2028}' | '\u{2029}' { return }
  expect parse("{clearances}mic a 600 MHz # {char} mic b 600 MHz").mics.size == 1
}

test "never-together keeps apart every two names on its own line, and no others" {
  mics = "mic a 31 MHz one\nmic b 32 MHz two\nmic c 33 MHz\nmic d 34 MHz\nmic e 35 MHz one\n"
  plan = parse("never-together one two c\nnever-together c d\n{mics}{clearances}")
  partners = plan.mics.map(mic => {
    plan.mics.filter(other => plan.rules.can_meet(mic, other)).map(other => other.name).join("")
  })

  expect partners == ["de", "d", "", "abe", "ad"]
}

// Returns true if the plan lets just those packs meet that the model has on together.
fn meets_as_modeled(plan: Plan, show: Show) -> Bool {
  mics = plan.mics.sorted_by(mic => mic.name[..])
  for i, a in mics {
    for j, b in mics {
      if plan.rules.can_meet(a, b) != (i != j and show.are_on_together([i, j])) { return false }
    }
  }

  mics.size == show.packs.size
}

test "any never-together lines keep apart just those that they name" (drawn: Show, seed: u32) {
  show = each(drawn, full_show(seed))
  expect meets_as_modeled(parse(show.text()), show)
}

test "every line of up to four names is read as the model reads it, or else refused" {
  packs = [
    Pack { channel: 1, act: :support },
    Pack { channel: 2, act: :support },
    Pack { channel: 3, act: :headliner },
    Pack { channel: 4, act: :everyone },
  ]

  // There's no m4, and no encore.
  names = [
    Name.pack(0),
    :pack(2),
    :pack(3),
    :pack(4),
    :act(:support),
    :act(:headliner),
    :act(:encore),
  ]
  bare = Show { packs, apart: [], spacing: 1, pair: 1, triple: 1, step: 25_000, fit: :widest }
  var lines: List<List<Name>> = [[]]
  for size in 1..=4 {
    lines = lines.flat_map(line => names.map(name => line + [name]))
    for line in lines {
      is_valid = size >= 2 and bare.allows(line)
      plan = parse("{bare.text()}\n{never_together_line(line)}") catch e {
        expect not is_valid and e.line_number == 8
        continue
      }

      expect is_valid and meets_as_modeled(plan, Show { ..bare, apart: [line] })
    }
  }
}

test "a line that can't be understood is refused, and never skipped" {
  expect refusal("\nmike a 600 MHz") == (2, :unknown_line)
  expect refusal("mic a\u{1b}[2J 600 MHz") == (1, :unprintable)
  expect refusal(each("mic", "mic a 600", "mic a 600 MHz one two")) == (1, :bad_mic_line)
  expect refusal("mic lead vocal 600 MHz") == (1, :bad_amount("vocal 600"))
  expect refusal("mic a 600.0125 MHz") == (1, :bad_amount("600.0125 MHz"))
  expect refusal(each("clearance pair 100", "clearance quad 1 kHz")) == (1, :bad_clearance_line)
  expect refusal("clearance pair 0 kHz") == (1, :bad_amount("0 kHz"))
  expect refusal("mic a 600 MHz\nnever-together a") == (2, :bad_never_together_line)
}

test "a microphone is accepted from 25 to 7000 MHz in either unit, and a clearance anywhere" (
  drawn: Khz,
) {
  khz = each(drawn, drawn % 8_000_000 + 1, 1, 24_999, 25_000, 7_000_000, 7_000_001, 3_000_000_000)
  amount = each("{khz} kHz", "+0{khz}.0 KHZ", "{frequency.as_mhz(khz)} MHz", "{khz}e-3 mhz")
  mic = "mic a {amount} {each("", "band")}"
  if 25_000 <= khz <= 7_000_000 {
    expect parse("{mic}\n{clearances}").mics[0].khz == khz
  } else {
    expect refusal(mic) == (1, :mic_out_of_range("a", amount))
  }

  text = ["spacing", "pair", "triple"].map(kind => "clearance {kind} {amount}").join("\n")
  expect parse(text).rules.clearances == Clearances { spacing: khz, pair: khz, triple: khz }
}

test "a microphone's amount that's no radio frequency is refused as that" {
  amount = each("0 MHz", "-606 MHz", "3000001 MHz", "606.125 kHz", "0.0001 MHz", "606 GHz")
  expect refusal("mic a {amount}") == (1, :bad_amount(amount))
}

test "changing the unit of any one microphone gets a plan refused" (drawn: Show, seed: u32) {
  show = each(drawn, full_show(seed))
  for pack in 0..show.packs.size {
    (name, khz) = (pack_name(pack), show.khz(pack))
    for (number, unit, slip) in [("{khz}", "kHz", "MHz"), (frequency.as_mhz(khz), "MHz", "kHz")] {
      (text, mic) = (show.text(), "mic {name} {khz} kHz")
      expect meaning(text.replace(mic, "mic {name} {number} {unit}")) is not none
      expect meaning(text.replace(mic, "mic {name} {number} {slip}")) is none
    }
  }
}

test "nothing can be given twice, so no line overrides another" {
  expect refusal("clearance pair 100 kHz") == (3, :repeated_clearance("pair"))
  expect refusal("mic a 600 MHz\nmic a 601 MHz") == (2, :repeated_name("a"))
  expect refusal("mic a 600 MHz\nnever-together a a") == (2, :repeated_name("a"))
}

test "a band is read in either unit, and may be one frequency or have a microphone's name" {
  lines = "mic tv 600 MHz\nblocked tv 25000 kHz to 7000 MHz\nblocked one 615500 kHz to 615.5 MHz"
  expect parse("{lines}\n{clearances}").rules.blocked == Set.of([
    Band { label: "tv", range: Range { low: 25_000, high: 7_000_000 } },
    Band { label: "one", range: Range { low: 615_500, high: 615_500 } },
  ])
}

test "a band needs its own label, and two ends in order and within the limit" {
  band = "blocked tv 614 MHz to 622 MHz"
  expect refusal(each("blocked", "blocked 614 MHz to 622 MHz", "{band} x", band.replace("to", "-")))
    == (1, :bad_blocked_line)
  expect refusal("{band}\n{each(band, "blocked tv 30 MHz to 31 MHz")}")
    == (2, :repeated_label("tv"))
  expect refusal("blocked tv 614001 kHz to 614 MHz")
    == (1, :low_above_high("614001 kHz", "614 MHz"))
  expect refusal("blocked tv 24.999 MHz to 622 MHz") == (1, :end_out_of_range("24.999 MHz"))
  expect refusal("blocked tv 614 MHz to 7000001 kHz") == (1, :end_out_of_range("7000001 kHz"))
  expect refusal("blocked tv 614 MHz to 622.0001 MHz") == (1, :bad_amount("622.0001 MHz"))
}

test "a tuning needs a known name with no other, two ends in order within the limit, and a step" {
  tuning = "tuning a 606 MHz to 614 MHz step 25 kHz"
  mic = "\nmic a 606 MHz"
  expect refusal(tuning + mic) is none
  expect refusal(tuning) == (1, :unknown_name("a"))
  expect refusal("{tuning}\n{tuning}{mic}") == (2, :repeated_tuning("a"))
  expect refusal(each("tuning", "{tuning} x", tuning.replace("step", "by")) + mic)
    == (1, :bad_tuning_line)
  expect refusal(tuning.replace("614", "605") + mic) == (1, :low_above_high("606 MHz", "605 MHz"))
  expect refusal(tuning.replace("606 MHz", "606 kHz") + mic) == (1, :end_out_of_range("606 kHz"))
  expect refusal(tuning.replace("614", "7000.001") + mic) == (1, :end_out_of_range("7000.001 MHz"))
  expect refusal(tuning.replace("25", "0") + mic) == (1, :bad_amount("0 kHz"))
}

test "a microphone has to be on a step of its tuning, even if it's locked" {
  lines =
    "tuning {each("a", "band")} 606010 kHz to 606.100 MHz step 0.025 MHz\n{each("", "locked a")}"
  for khz in 605_980..=606_120 {
    found = refusal("{lines}\nmic a {khz} kHz band")
    if khz is 606_010 | 606_035 | 606_060 | 606_085 {
      expect found is none
    } else {
      expect found == (3, :off_tuning("a", khz))
    }
  }
}

test "a microphone's own tuning outranks its group's" {
  lines = "tuning a 500 MHz to 500 MHz step 1 kHz\ntuning band 600 MHz to 601 MHz step 1 MHz"
  expect refusal("{lines}\nmic a 500 MHz band\nmic b 601 MHz band") is none
  expect refusal("{lines}\nmic a 600 MHz band") == (3, :off_tuning("a", 600_000))
}

test "a microphone may move if it has a tuning, and neither it nor its group is locked" {
  mics = "mic a 31 MHz one\nmic b 32 MHz one\nmic c 33 MHz two\nmic d 34 MHz two\nmic e 35 MHz\n"
  tunings = ["one", "c"].map(name => "tuning {name} 30 MHz to 40 MHz step 1 MHz\n").join("")
  (locks, free) =
    each(("", "abc"), ("locked a e", "bc"), ("locked two", "ab"), ("locked one a a\nlocked a", "c"))
  plan = parse("{locks}\n{tunings}{mics}{clearances}")
  expect plan.mics.filter(mic => plan.rules.may_move(mic)).map(mic => mic.name).join("") == free
}

test "a locked line needs known names, and a label isn't one" {
  expect refusal("locked") == (1, :bad_locked_line)
  expect refusal("mic a 600 MHz\nlocked a tv\nblocked tv 30 MHz to 31 MHz")
    == (2, :unknown_name("tv"))
}

test "each name has to mean one thing" {
  expect refusal("mic a 600 MHz b\nmic b 601 MHz") == (1, :group_named_as_mic("b"))
  expect refusal("mic a 600 MHz\nnever-together a b") == (2, :unknown_name("b"))
  expect refusal("mic a 600 MHz band\nnever-together band a")
    == (2, :apart_from_own_group("a", "band"))
}

test "a group can't be split in two by a difference that can't be seen" {
  mics = "mic a 600 MHz one\nmic b 601 MHz Zoë\nmic c 600 MHz "
  group = each("Zoë\u{a0}", "Zoë\u{a0}#spare", "Zoë\u{200b}", "Zoe\u{308}")
  problem: Problem = if group.contains("\u{a0}") { :unusual_space } else { :look_alike(group, 2) }
  expect refusal("{mics}{group}\nnever-together one Zoë") == (3, problem)
}

test "any name will do if it's always typed in the same way, and a comment can have any space" {
  name = each("Zoe\u{308}", "\u{1f399}\u{fe0f}", "A")
  mics = "mic a 31 MHz\nmic b 32 MHz {name}\nmic c 33 MHz {name}"
  expect refusal("{mics}\nnever-together a {name} # 2\u{a0}MHz") is none
}

// Returns all that a verdict depends on, without the names, or none if the plan is refused.
fn meaning(text: Str) -> (Clearances, List<Khz>, List<List<Bool>>)? {
  plan = parse(text) catch _ { return none }
  meetings = plan.mics.map(a => plan.mics.map(b => plan.rules.can_meet(a, b)))
  (plan.rules.clearances, plan.mics.map(mic => mic.khz), meetings)
}

// Returns the first and last character of each run that has this Unicode property, outside ASCII.
fn chars_with(property: Str) -> List<Char> {
  codes = unicode.property_ranges(property) else panic("{property} isn't a property")
  codes.filter(code => code > 127).filter_map(code => Char.of(u32(code)))
}

test "a plan means what it looks like, or else is refused" {
  sample = "{clearances}mic a 31 MHz Zoë\nmic b 32 MHz Zoë #é\nmic é 33 MHz\nnever-together Zoë é\n"
  expect meaning(sample) is not none

  for (at, _) in unicode.char_indices(sample) {
    (before, after) = (sample[..at], sample[at..])
    spaced = chars_with("White_Space").map(char => ("{before}{char}{after}", "{before} {after}"))
    hidden =
      chars_with("Default_Ignorable_Code_Point").map(char => ("{before}{char}{after}", "{sample}"))
    accents = ("{before}{unicode.nfd(after)}", "{sample}")
    for (typed, seen) in spaced + hidden + [accents] {
      if meaning(typed) is some(read) { expect meaning(seen) == read }
    }
  }
}

test "no clearance has a default" {
  kind = each("spacing", "pair", "triple")
  _ = parse(clearances.replace("clearance {kind}", "#")) catch e {
    expect e == InvalidPlan { line_number: none, problem: :missing_clearance(kind) }
    return
  }

  panic("the plan was accepted")
}

test "a damaged plan is read or refused, without a panic" (position: u16, new_byte: u8?) {
  var bytes = concat([clearances, "mic a 600.1 MHz one\nmic b 601 MHz\nnever-together one b # c\n"])
  bytes.extend(
    each("", "tuning one 600 MHz to 602 MHz step 25 kHz\nlocked b\nblocked tv 614 MHz to 622 MHz\n")
  )
  index = Int(position) % bytes.size
  if new_byte is some(byte) { bytes[index] = byte } else { bytes.truncate(index) }
  _ = parse(bytes.utf8_lossy()) catch e { expect not e.problem.message().is_empty() }
}
