// The C side of old_check.stet.
// files: legacy
// cc: -Ilegacy legacy/freqcheck.c
#include "freqcheck.h"
#include "stet.h"

static bool old_check_is_clean(IntList frequencies, int64_t spacing, int64_t pair_clearance) {
  return freqcheck(frequencies.data, frequencies.size, spacing, pair_clearance);
}
