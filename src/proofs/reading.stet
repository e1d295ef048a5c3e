// The lemmas for guarantees/reading.stet.
part of guarantees

proof fn the_unit_scales_any_number(number: Str) {
  claim if frequency.read(number, "khz") is some(khz)
      and frequency.read(number, "mhz") is some(slipped) {
    slipped == 1000 * khz
  }
}
