/* The old frequency check. It's kept as it was, faults and all, to compare verdicts with. */
#ifndef FREQCHECK_H
#define FREQCHECK_H

#include <stddef.h>
#include <stdint.h>

/* Returns 1 if the frequencies look clean, and 0 if they don't. Everything is in kHz. */
int freqcheck(const int64_t *khz, size_t count, int64_t spacing, int64_t pair_clearance);

#endif
