// Reading a whole text: its line ends, comments and damage, and which mistake is reported.
import unicode
import ./samples { clearance_lines, usual_clearances }

const clearances = clearance_lines()

// Returns what's wrong with these lines, which are put before the clearances.
fn refusal(lines: Str) -> (Int?, Problem)? {
  _ = parse("{lines}\n{clearances}") catch e { return (e.line_number, e.problem) }
  none
}

// Returns all that a verdict depends on, without the names, or none if the plan is refused.
fn meaning(text: Str) -> (Clearances, List<Khz>, List<List<Bool>>)? {
  plan = parse(text) catch _ { return none }
  meetings = plan.mics.map(a => plan.mics.map(b => plan.rules.can_meet(a, b)))
  (plan.rules.clearances, plan.mics.map(mic => mic.khz), meetings)
}

test "a plan is read, with its comments, tabs, CR LF and byte-order mark" {
  mics = "mic\tVox#1 606.125 MHz band # new\r\n mic Zoë 470000 kHz\n"
  plan = parse("\u{feff}# Leeds\r\n\r\n{mics}{clearances.replace("50 kHz", "0.05 MHz")}")
  expect plan.rules.clearances == usual_clearances
  expect plan.mics
    == [Mic { name: "Zoë", khz: 470_000 }, Mic { name: "Vox#1", khz: 606_125, group: "band" }]
}

test "a comment ends at any kind of line break" {
  expect parse("{clearances}# Leeds{each("\n", "\r\n", "\r")}mic a 600 MHz").mics.size == 1
  expect refusal("\r\n\rmike") == (3, :unknown_line)
}

test "a comment can have any character but a NUL or a line break" (drawn: Char) {
  char = each(drawn, '\u{1}', '\u{1b}', '\u{7f}')
  if char is '\u{0}' | '\n'..='\r' | '\u{85}' | '\u{2028}' | '\u{2029}' { return }
  expect parse("{clearances}mic a 600 MHz # {char} mic b 600 MHz").mics.size == 1
}

// Returns the first and last character of each run that has this Unicode property, outside ASCII.
fn chars_with(property: Str) -> List<Char> {
  codes = unicode.property_ranges(property) else panic("{property} isn't a property")
  codes.filter(code => code > 127).filter_map(code => Char.of(u32(code)))
}

test "a plan means what it looks like, or else is refused" {
  sample = "{clearances}mic a 31 MHz Zoë\nmic b 32 MHz Zoë #é\nmic é 33 MHz\nnever-together Zoë é\n"
  expect meaning(sample) is not none

  for (at, _) in unicode.char_indices(sample) {
    (before, after) = (sample[..at], sample[at..])
    spaced = chars_with("White_Space").map(char => ("{before}{char}{after}", "{before} {after}"))
    hidden =
      chars_with("Default_Ignorable_Code_Point").map(char => ("{before}{char}{after}", "{sample}"))
    accents = ("{before}{unicode.nfd(after)}", "{sample}")
    for (typed, seen) in spaced + hidden + [accents] {
      if meaning(typed) is some(read) { expect meaning(seen) == read }
    }
  }
}

test "a comment can't hide a microphone behind a rarer kind of line break" {
  line_break = each("\u{b}", "\u{c}", "\u{85}", "\u{2028}", "\u{2029}")
  expect refusal("mic a 600 MHz\n# stage left{line_break}mic b 600 MHz") == (2, :unprintable)
  expect refusal("mic a 600 MHz # lead{line_break}mic b 600 MHz") == (1, :unprintable)
  expect refusal("\u{c}\n# a page break is still blank,\tand a comment can have a tab") is none
}

test "a plan with any stretch zeroed is refused at the line where the damage begins" {
  line_end = each("\n", "\r\n", "\r")
  lines = "# Leeds\nmic a 606 MHz # lead\n\n#\n  # stage left\nmic Vox#1 607 MHz\n{clearances}# end"
  sample = lines.replace("\n", line_end)
  expect parse(sample).mics.size == 2

  for from in 0..sample.size {
    line_number = 1 + sample[..from].count(line_end[..1])
    for to in from + 1..=sample.size {
      damaged = "{sample[..from]}{"\u{0}".repeat(to - from)}{sample[to..]}"
      expect parse(damaged) fails InvalidPlan { line_number, problem: :unprintable }
    }
  }
}

test "a damaged plan is read or refused, without a panic" (position: u16, new_byte: u8?) {
  var bytes = concat([clearances, "mic a 600.1 MHz one\nmic b 601 MHz\nnever-together one b # c\n"])
  bytes.extend(
    each("", "tuning one 600 MHz to 602 MHz step 25 kHz\nlocked b\nblocked tv 614 MHz to 622 MHz\n")
  )
  index = Int(position) % bytes.size
  if new_byte is some(byte) { bytes[index] = byte } else { bytes.truncate(index) }
  _ = parse(bytes.utf8_lossy()) catch e { expect not e.problem.message().is_empty() }
}

test "a mistake on an earlier line is reported before a NUL, in a comment or not" {
  damaged = each("# note\u{0}", "mic a\u{0} 600 MHz", "mic Vox#1\u{0} 600 MHz")
  expect refusal("mike\n{damaged}") == (1, :unknown_line)
}

// One of each kind of mistake, in the order in which they're reported.
const mistakes: List<(Text, Problem)> = [
  ("# note\u{2028}", :unprintable),
  ("mike", :unknown_line),
  ("mic odd 31 MHz Zoe\u{308}", :look_alike("Zoe\u{308}", 1)),
  ("", :missing_clearance("spacing")),
  ("mic same 32 MHz same", :group_named_as_mic("same")),
  ("never-together nobody noone", :unknown_name("nobody")),
  ("locked stranger", :unknown_name("stranger")),
  ("mic off 33 MHz\ntuning off 34 MHz to 35 MHz step 1 kHz", :off_tuning("off", 33_000)),
]

test "of two kinds of mistake, the same one is reported whichever is on the earlier line" {
  for index, (line, problem) in mistakes {
    for (other_line, other_problem) in mistakes[index + 1..] {
      is_missing = [problem, other_problem].has(:missing_clearance("spacing"))
      start = "mic Zoë 30 MHz\n{if is_missing { "" } else { clearances }}"
      expect parse("{start}{line}\n{other_line}") fails InvalidPlan { problem, .. }
      expect parse("{start}{other_line}\n{line}") fails InvalidPlan { problem, .. }
    }
  }
}
