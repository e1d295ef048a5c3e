# Notes

## Open questions
None.

## Rules that must always hold
1. A plan is never called clean while a signal lands too near another microphone that can be on
   with its sources, or while a microphone is in a blocked band or too near one. A stray counts even
   if it's outside the limit on a microphone's frequency.
2. Every reported clash gives arithmetic that reproduces the stray frequency exactly. A blocked band
   makes no strays, so its clash gives the band and the gap.
3. Transmitters that are never on together are never blamed together.
4. Removing a microphone never creates a clash. The suggested removal clears as many as it says, and
   no other single removal clears more.
5. The order of a plan's lines never changes the verdict or the moves.
6. A plan is listed as wrongly called clean exactly when the old check passes it and it has a clash.
7. If a plan is accepted, changing kHz to MHz, or MHz to kHz, on any one of its microphones gets it
   refused.
8. A move clears just as many clashes as it says and creates none. It takes a microphone that may
   move to a frequency that it can tune to.
9. `check` on the saved plan prints just the report that `retune` ended with.
10. A microphone goes with another only if one `never-together` line lists both by their own names,
    and then lands on exactly the other's new frequency. Two that begin as each other's spares
    either end on one frequency or get one `Split pair` line, never both, and no others get one.
11. An exit code of 0 or 1 means that the whole report was written.

## Other rules

### Reading a plan
- A line ends at LF, CR LF or CR, and a `#` begins a comment only at the start of a word.
- A plan is refused if a `#` is followed on its line by a rarer line break (VT, FF, NEL, U+2028 or
  U+2029), since a comment could then hide a microphone. Apart from those and NUL, a comment may
  have any character.
- A plan is refused if two of its names differ only in invisible characters or in how an accent is
  typed, or if it has a Unicode space, such as a no-break space, outside a comment.
- Names are compared exactly, including case. A name can't be both a microphone's and a group's, but
  a band's label may be the same as either.
- A plan is refused if it gives a microphone or a clearance twice, or if a `never-together` line has
  an unknown name, a name twice, or a microphone beside its own group.
- A `locked` line needs a name. It may repeat one, or have one with no tuning.
- A clearance or a tuning's step is from 1 kHz to 3,000 GHz. A clearance of 0 would pass a direct
  hit. A part of a kilohertz is refused in any amount, never rounded.
- A tuning's high end needn't be on a step, and then can't be tuned to.

### Reporting a mistake
- Only one mistake is reported. A rare line break comes first, wherever it is. Next is the first
  line that has a NUL or can't be read. Then come names that look alike, a missing clearance, a
  group with a microphone's name, the names on `never-together` lines, those on `tuning` and
  `locked` lines, and last a microphone that's off its tuning.
- A microphone outside 25 to 7000 MHz is reported with its line, its name and its amount as typed,
  even if `--without` names it. An amount that isn't whole kilohertz from 1 kHz to 3,000 GHz is
  reported as that instead.
- A microphone that's off its tuning is reported with its own line, even if it's locked or
  `--without` names it. `can't tune to` gives the amount in MHz, however it was typed.
- `compare` reports a plan that it can't read, and goes on with the rest.

### Clashes and reports
- A stray never counts against one of its own sources, so 471 and 942 MHz are clean, though B - A
  lands on A. The spacing clearance alone says how near two microphones may be, even if the pair or
  triple clearance is wider.
- A mix that comes to exactly 0 kHz isn't a signal.
- Each stray counts once for each microphone that it lands on. Bands may overlap, and each has its
  own clash.
- A plan with clearances and no microphones is clean.
- Clashes are listed by the frequency of the microphone that they land on.
- When removals tie, all of them are named, in order of name.
- Names and labels are put in order by their bytes, so `Z` is before `a`, and `m10` before `m2`.
- The checker in legacy/ is the old checker, and there's no other source. It uses 100 kHz bins, is
  given the plan's spacing and pair clearances, and knows nothing of groups.
- `--save` keeps the spaces between a moved microphone's number and its unit.
