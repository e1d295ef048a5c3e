#include "freqcheck.h"

#include <stdlib.h>

#define BIN_KHZ 100

static int64_t bin(int64_t khz) { return (khz + BIN_KHZ / 2) / BIN_KHZ; }

static int too_near(int64_t signal_bin, int64_t mic_bin, int64_t clearance) {
  return llabs(signal_bin - mic_bin) * BIN_KHZ < clearance;
}

/* Is any microphone but i and j too near this stray? */
static int hits(int64_t stray_bin, const int64_t *khz, size_t count, size_t i, size_t j,
                int64_t clearance) {
  if (stray_bin == 0) return 0;
  for (size_t k = 0; k < count; k++) {
    if (k != i && k != j && too_near(llabs(stray_bin), bin(khz[k]), clearance)) return 1;
  }
  return 0;
}

int freqcheck(const int64_t *khz, size_t count, int64_t spacing, int64_t pair_clearance) {
  for (size_t i = 0; i < count; i++) {
    for (size_t j = 0; j < count; j++) {
      if (i == j) continue;
      int64_t a = bin(khz[i]), b = bin(khz[j]);
      if (too_near(a, b, spacing)) return 0;

      int64_t strays[] = {a + b, a - b, 2 * a + b, 2 * a - b};
      for (size_t s = 0; s < sizeof strays / sizeof strays[0]; s++) {
        if (hits(strays[s], khz, count, i, j, pair_clearance)) return 0;
      }
    }
  }
  return 1;
}
