// Calls the old checker in legacy/, through the glue in old_check.c. It looks only at pairs, rounds
// each frequency to a 100 kHz bin, and takes every microphone to be on at once.
import ./frequency { Khz, MicKhz }

pub port OldCheck {
  is_clean(frequencies: [MicKhz], spacing: Khz, pair_clearance: Khz) readonly -> Bool
}
