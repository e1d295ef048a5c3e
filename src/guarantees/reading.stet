// What a plan's lines mean, and that a slip of a unit is refused.
part of guarantees

pub proof fn what_is_written_reads_back(khz: Khz) {
  claim frequency.read(as_mhz(khz), "MHz") == khz and frequency.read("{khz}", "kHz") == khz
}

// The round trip alone would allow `read` and `as_mhz` to share a wrong scale.
pub proof fn a_megahertz_is_a_thousand_kilohertz(khz: Khz) {
  claim as_mhz(khz) == "{khz / 1000}.{(khz % 1000).zero_pad(3)}"
}

// Does one of these lines put a microphone at this number, in this unit?
spec fn has_mic_at(lines: [List<Str>], number: Str, unit: Str) -> Bool {
  any words in lines {
    words is ["mic", _, its_number, its_unit, ..]
      and its_number == number
      and its_unit.lower_ascii() == unit
  }
}

// No number is a microphone's frequency in both units, whatever else the two plans have in them.
pub proof fn a_slip_of_the_unit_is_refused(one: [List<Str>], other: [List<Str>], number: Str) {
  require has_mic_at(one, number, "khz"), has_mic_at(other, number, "mhz")
  claim not (from_words(one) returns _ and from_words(other) returns _)

  the_unit_scales_any_number(number)
}

// Does one of these lines name both microphones, or their groups?
spec fn are_listed_apart(lines: [List<Str>], a: Mic, b: Mic) -> Bool {
  any one in [a.name, a.group else a.name], other in [b.name, b.group else b.name] {
    lines.any(words => plan_format.keeps_apart(words, one, other))
  }
}

pub proof fn the_lines_say_who_can_meet(lines: [List<Str>], a: Mic, b: Mic) {
  claim if from_words(lines) returns plan {
    plan.rules.can_meet(a, b) == (a.name != b.name and not are_listed_apart(lines, a, b))
  }
}

// Do these lines give the microphone this tuning, by its own name or else by its group's?
spec fn is_listed_tuning(lines: [List<Str>], mic: Mic, tuning: Tuning) -> Bool {
  has_own = any own: Tuning {
    lines.any(words => plan_format.gives_tuning(words, mic.name, own))
  }

  name = if has_own { mic.name } else { mic.group else mic.name }
  lines.any(words => plan_format.gives_tuning(words, name, tuning))
}

spec fn is_listed_as_locked(lines: [List<Str>], mic: Mic) -> Bool {
  any name in [mic.name, mic.group else mic.name] {
    lines.any(words => plan_format.locks(words, name))
  }
}

pub proof fn the_lines_say_who_may_move_and_where(lines: [List<Str>], mic: Mic, tuning: Tuning) {
  claim if from_words(lines) returns plan {
    (plan.rules.tuning_of(mic) == tuning) == is_listed_tuning(lines, mic, tuning)
      and plan.rules.may_move(mic)
        == (plan.rules.tuning_of(mic) is not none and not is_listed_as_locked(lines, mic))
  }
}

pub proof fn a_tuning_has_just_its_steps(tuning: Tuning, khz: MicKhz) {
  claim tuning.has(khz) == any steps: Int {
    steps >= 0 and khz == tuning.range.low + steps * tuning.step and khz <= tuning.range.high
  }
}

spec fn are_listed_by_name(lines: [List<Str>], a: Mic, b: Mic) -> Bool {
  lines.any(words => plan_format.keeps_apart(words, a.name, b.name))
}

pub proof fn the_lines_say_who_is_a_spare(lines: [List<Str>], a: Mic, b: Mic) {
  claim if from_words(lines) returns plan {
    plan.rules.are_spares(a, b) == (a.khz == b.khz and are_listed_by_name(lines, a, b))
  }
}
