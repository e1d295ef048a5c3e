// The reasons for refusing a plan, and the words for each.
import ./frequency { MicKhz, as_mhz, max_mic_mhz, min_mic_mhz }

pub data InvalidPlan { line_number: Int?, problem: Problem }

pub type Problem =
  | unknown_line
  | unprintable
  | unusual_space
  | bad_clearance_line
  | bad_mic_line
  | bad_never_together_line
  | bad_tuning_line
  | bad_locked_line
  | bad_blocked_line
  | bad_amount(Text)
  | mic_out_of_range(name: Text, amount: Text)
  | end_out_of_range(Text)
  | low_above_high(low: Text, high: Text)
  | repeated_clearance(Text)
  | missing_clearance(Text)
  | repeated_name(Text)
  | repeated_tuning(Text)
  | repeated_label(Text)
  | look_alike(name: Text, other_line: Int)
  | group_named_as_mic(Text)
  | unknown_name(Text)
  | apart_from_own_group(mic: Text, group: Text)
  | off_tuning(name: Text, khz: MicKhz)

pub fn Problem.message(self) -> Text {
  match self {
    :unknown_line =>
      "a line has to begin with clearance, mic, never-together, tuning, locked or blocked"
    :unprintable => "the line has a control character in it"
    :unusual_space => "the line has an unusual space in it, such as a no-break space"
    :bad_clearance_line => "expected: clearance spacing|pair|triple NUMBER kHz|MHz"
    :bad_mic_line => "expected: mic NAME NUMBER kHz|MHz [GROUP]"
    :bad_never_together_line => "expected: never-together NAME NAME..."
    :bad_tuning_line => "expected: tuning NAME NUMBER kHz|MHz to NUMBER kHz|MHz step NUMBER kHz|MHz"
    :bad_locked_line => "expected: locked NAME..."
    :bad_blocked_line => "expected: blocked LABEL NUMBER kHz|MHz to NUMBER kHz|MHz"
    :bad_amount(amount) => "{amount} isn't a whole number of kHz from 1 kHz to 3000000 MHz"
    :mic_out_of_range(name, amount) =>
      "{name} is at {amount}, but a microphone has to be from {min_mic_mhz} to {max_mic_mhz} MHz"
    :end_out_of_range(amount) =>
      "an end is at {amount}, but it has to be from {min_mic_mhz} to {max_mic_mhz} MHz"
    :low_above_high(low, high) => "the low end, {low}, is above the high end, {high}"
    :repeated_clearance(kind) => "the {kind} clearance is given twice"
    :missing_clearance(kind) => "there's no line like: clearance {kind} 100 kHz"
    :repeated_name(name) => "{name} is listed twice"
    :repeated_tuning(name) => "{name} is given a second tuning"
    :repeated_label(label) => "the label {label} is used twice"
    :look_alike(name, other_line) =>
      "{name} differs from a name on line {other_line} only in characters that can't be seen"
    :group_named_as_mic(name) => "{name} is the name of both a group and a microphone"
    :unknown_name(name) => "there's no microphone or group named {name}"
    :apart_from_own_group(mic, group) => "{mic} is in {group}, so they can't be kept apart"
    :off_tuning(name, khz) => "{name} can't tune to {as_mhz(khz)} MHz"
  }
}
