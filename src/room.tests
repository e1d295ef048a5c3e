import ./model { Channel, Show, full_show, pack_name }
import ./plan { Clearances }
import ./plan_file
import ./samples { clearance_lines }

fn mic_named(plan: Plan, name: Str) -> Mic {
  plan.mics.first_where(mic => mic.name == name) else panic("there's no {name}")
}

// Returns true if the pack can stay on this channel, when that's the only one that it can tune to.
fn is_free_at(show: Show, pack: Int, channel: Channel) -> Bool {
  plan = plan_file.parse(show.text())
  mic = mic_named(plan, pack_name(pack))
  khz = channel * show.step
  tuning = Tuning { range: Range { low: khz, high: khz }, step: 1 }
  rules = Rules { ..plan.rules, tunings: Map.of_pairs([(mic.name, tuning)]) }
  nearest_free(Plan(plan.mics, rules), mic) is not none
}

test "a frequency is free just when the model has the microphone in no clash there" (
  drawn: Show,
  seed: u32,
) {
  full = full_show(seed)
  show = each(drawn, Show { ..full, packs: full.packs[..4] })
  if show.packs.is_empty() { return }

  for channel in 1..=60 {
    is_clear = not show.with_pack_on(0, channel).hits().any(hit => hit.blames(0))
    expect is_free_at(show, 0, channel) == is_clear
  }
}

test "there's room at just the frequencies that are on the tuning and in none of the model's clashes" (
  seed: u32,
) {
  full = full_show(seed)
  show = Show { ..full, packs: full.packs[..4] }.with_pack_on(0, 10)
  untuned = plan_file.parse(show.text())
  range = "{10 * show.step} kHz to {50 * show.step} kHz step {2 * show.step} kHz"
  plan = plan_file.parse("{show.text()}\ntuning {pack_name(0)} {range}")
  mic = mic_named(plan, pack_name(0))
  for channel in 1..=60 {
    is_clear = not show.with_pack_on(0, channel).hits().any(hit => hit.blames(0))
    is_on_tuning = 10 <= channel <= 50 and channel % 2 == 0
    expect has_room_at(plan, mic, channel * show.step) == (is_clear and is_on_tuning)
    expect not has_room_at(untuned, mic, channel * show.step)
  }
}

// Returns where x would go, if it can tune to any kilohertz.
fn nearest_for_x(pair_clearance: Khz, mics: Str) -> MicKhz? {
  clearances = clearance_lines(Clearances { spacing: 1, pair: pair_clearance, triple: 1 })
  plan = plan_file.parse("{clearances}tuning x 25 MHz to 700 MHz step 1 kHz\n{mics}")
  nearest_free(plan, mic_named(plan, "x"))
}

test "a doubled frequency clears its victim by the fewest whole kilohertz" {
  // 2x - a is 1 kHz below b, and each kilohertz that x goes down adds two to that gap.
  mics = "mic a 600 MHz\nmic x 601 MHz\nmic b 602.001 MHz"
  expect nearest_for_x(each(100, 101), mics) == 600_950
  expect nearest_for_x(99, mics) == 600_951
}
