// What each kind of line means, and what gets one refused.
import ./model { Name, Pack, Show, full_show, never_together_line, pack_name }

test "a line that can't be understood is refused, and never skipped" {
  expect refusal("\nmike a 600 MHz") == (2, :unknown_line)
  expect refusal("mic a\u{1b}[2J 600 MHz") == (1, :unprintable)
  expect refusal(each("mic", "mic a 600", "mic a 600 MHz one two")) == (1, :bad_mic_line)
  expect refusal("mic lead vocal 600 MHz") == (1, :bad_amount("vocal 600"))
  expect refusal("mic a 600.0125 MHz") == (1, :bad_amount("600.0125 MHz"))
  expect refusal(each("clearance pair 100", "clearance quad 1 kHz")) == (1, :bad_clearance_line)
  expect refusal("clearance pair 0 kHz") == (1, :bad_amount("0 kHz"))
  expect refusal("mic a 600 MHz\nnever-together a") == (2, :bad_never_together_line)
}

test "nothing can be given twice, so no line overrides another" {
  expect refusal("clearance pair 100 kHz") == (3, :repeated_clearance("pair"))
  expect refusal("mic a 600 MHz\nmic a 601 MHz") == (2, :repeated_name("a"))
  expect refusal("mic a 600 MHz\nnever-together a a") == (2, :repeated_name("a"))
}

test "a microphone is accepted from 25 to 7000 MHz in either unit, and a clearance anywhere" (
  drawn: Khz,
) {
  khz = each(drawn, drawn % 8_000_000 + 1, 1, 24_999, 25_000, 7_000_000, 7_000_001, 3_000_000_000)
  amount = each("{khz} kHz", "+0{khz}.0 KHZ", "{frequency.as_mhz(khz)} MHz", "{khz}e-3 mhz")
  mic = "mic a {amount} {each("", "band")}"
  if 25_000 <= khz <= 7_000_000 {
    expect parse("{mic}\n{clearances}").mics[0].khz == khz
  } else {
    expect refusal(mic) == (1, :mic_out_of_range("a", amount))
  }

  text = ["spacing", "pair", "triple"].map(kind => "clearance {kind} {amount}").join("\n")
  expect parse(text).rules.clearances == Clearances { spacing: khz, pair: khz, triple: khz }
}

test "a microphone's amount that's no radio frequency is refused as that" {
  amount = each("0 MHz", "-606 MHz", "3000001 MHz", "606.125 kHz", "0.0001 MHz", "606 GHz")
  expect refusal("mic a {amount}") == (1, :bad_amount(amount))
}

test "changing the unit of any one microphone gets a plan refused" (drawn: Show, seed: u32) {
  show = each(drawn, full_show(seed))
  for pack in 0..show.packs.size {
    (name, khz) = (pack_name(pack), show.khz(pack))
    for (number, unit, slip) in [("{khz}", "kHz", "MHz"), (frequency.as_mhz(khz), "MHz", "kHz")] {
      (text, mic) = (show.text(), "mic {name} {khz} kHz")
      expect meaning(text.replace(mic, "mic {name} {number} {unit}")) is not none
      expect meaning(text.replace(mic, "mic {name} {number} {slip}")) is none
    }
  }
}

test "never-together keeps apart every two names on its own line, and no others" {
  mics = "mic a 31 MHz one\nmic b 32 MHz two\nmic c 33 MHz\nmic d 34 MHz\nmic e 35 MHz one\n"
  plan = parse("never-together one two c\nnever-together c d\n{mics}{clearances}")
  partners = plan.mics.map(mic => {
    plan.mics.filter(other => plan.rules.can_meet(mic, other)).map(other => other.name).join("")
  })

  expect partners == ["de", "d", "", "abe", "ad"]
}

// Returns true if the plan lets just those packs meet that the model has on together.
fn meets_as_modeled(plan: Plan, show: Show) -> Bool {
  mics = plan.mics.sorted_by(mic => mic.name[..])
  for i, a in mics {
    for j, b in mics {
      if plan.rules.can_meet(a, b) != (i != j and show.are_on_together([i, j])) { return false }
    }
  }

  mics.size == show.packs.size
}

test "any never-together lines keep apart just those that they name" (drawn: Show, seed: u32) {
  show = each(drawn, full_show(seed))
  expect meets_as_modeled(parse(show.text()), show)
}

test "every line of up to four names is read as the model reads it, or else refused" {
  packs = [
    Pack { channel: 1, act: :support },
    Pack { channel: 2, act: :support },
    Pack { channel: 3, act: :headliner },
    Pack { channel: 4, act: :everyone },
  ]

  // There's no m4, and no encore.
  names = [
    Name.pack(0),
    :pack(2),
    :pack(3),
    :pack(4),
    :act(:support),
    :act(:headliner),
    :act(:encore),
  ]
  bare = Show { packs, apart: [], spacing: 1, pair: 1, triple: 1, step: 25_000, fit: :widest }
  var lines: List<List<Name>> = [[]]
  for size in 1..=4 {
    lines = lines.flat_map(line => names.map(name => line + [name]))
    for line in lines {
      is_valid = size >= 2 and bare.allows(line)
      plan = parse("{bare.text()}\n{never_together_line(line)}") catch e {
        expect not is_valid and e.line_number == 8
        continue
      }

      expect is_valid and meets_as_modeled(plan, Show { ..bare, apart: [line] })
    }
  }
}

test "a tuning needs a known name with no other, two ends in order within the limit, and a step" {
  tuning = "tuning a 606 MHz to 614 MHz step 25 kHz"
  mic = "\nmic a 606 MHz"
  expect refusal(tuning + mic) is none
  expect refusal(tuning) == (1, :unknown_name("a"))
  expect refusal("{tuning}\n{tuning}{mic}") == (2, :repeated_tuning("a"))
  expect refusal(each("tuning", "{tuning} x", tuning.replace("step", "by")) + mic)
    == (1, :bad_tuning_line)
  expect refusal(tuning.replace("614", "605") + mic) == (1, :low_above_high("606 MHz", "605 MHz"))
  expect refusal(tuning.replace("606 MHz", "606 kHz") + mic) == (1, :end_out_of_range("606 kHz"))
  expect refusal(tuning.replace("614", "7000.001") + mic) == (1, :end_out_of_range("7000.001 MHz"))
  expect refusal(tuning.replace("25", "0") + mic) == (1, :bad_amount("0 kHz"))
}

test "a microphone may move if it has a tuning, and neither it nor its group is locked" {
  mics = "mic a 31 MHz one\nmic b 32 MHz one\nmic c 33 MHz two\nmic d 34 MHz two\nmic e 35 MHz\n"
  tunings = ["one", "c"].map(name => "tuning {name} 30 MHz to 40 MHz step 1 MHz\n").join("")
  (locks, free) =
    each(("", "abc"), ("locked a e", "bc"), ("locked two", "ab"), ("locked one a a\nlocked a", "c"))
  plan = parse("{locks}\n{tunings}{mics}{clearances}")
  expect plan.mics.filter(mic => plan.rules.may_move(mic)).map(mic => mic.name).join("") == free
}

test "a locked line needs known names, and a label isn't one" {
  expect refusal("locked") == (1, :bad_locked_line)
  expect refusal("mic a 600 MHz\nlocked a tv\nblocked tv 30 MHz to 31 MHz")
    == (2, :unknown_name("tv"))
}

test "a band is read in either unit, and may be one frequency or have a microphone's name" {
  lines = "mic tv 600 MHz\nblocked tv 25000 kHz to 7000 MHz\nblocked one 615500 kHz to 615.5 MHz"
  expect parse("{lines}\n{clearances}").rules.blocked == Set.of([
    Band { label: "tv", range: Range { low: 25_000, high: 7_000_000 } },
    Band { label: "one", range: Range { low: 615_500, high: 615_500 } },
  ])
}

test "a band needs its own label, and two ends in order and within the limit" {
  band = "blocked tv 614 MHz to 622 MHz"
  expect refusal(each("blocked", "blocked 614 MHz to 622 MHz", "{band} x", band.replace("to", "-")))
    == (1, :bad_blocked_line)
  expect refusal("{band}\n{each(band, "blocked tv 30 MHz to 31 MHz")}")
    == (2, :repeated_label("tv"))
  expect refusal("blocked tv 614001 kHz to 614 MHz")
    == (1, :low_above_high("614001 kHz", "614 MHz"))
  expect refusal("blocked tv 24.999 MHz to 622 MHz") == (1, :end_out_of_range("24.999 MHz"))
  expect refusal("blocked tv 614 MHz to 7000001 kHz") == (1, :end_out_of_range("7000001 kHz"))
  expect refusal("blocked tv 614 MHz to 622.0001 MHz") == (1, :bad_amount("622.0001 MHz"))
}
