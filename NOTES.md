# Notes

## Open questions
None.

## Rules that must always hold
1. A plan is never called clean while a signal lands too near another microphone that can be on
   with its sources, or while a microphone is in a blocked band or too near one.
2. Every reported clash gives arithmetic that reproduces the stray frequency exactly. A blocked band
   makes no strays, so its clash gives the band and the gap.
3. Transmitters that are never on together are never blamed together.
4. Removing a microphone never creates a clash.
5. List order never changes the verdict.
6. The suggested removal clears as many clashes as it says, and no other single removal clears more.
7. A plan is listed as wrongly called clean exactly when the old check passes it and it has a clash.
8. If a plan is accepted, changing kHz to MHz, or MHz to kHz, on any one of its microphones gets it
   refused.
9. The limit on a microphone's frequency only refuses plans. It changes no answer for a plan whose
   microphones are all within it, and a stray outside it still counts.
10. A move clears just as many clashes as it says and creates none. It takes a microphone that may
    move to a frequency that it can tune to.
11. `check` on the saved plan prints just the report that `retune` ended with.
12. The order of a plan's lines never changes the moves.
13. A spare that goes with a microphone lands on exactly that microphone's new frequency.
14. A microphone goes with another only if one `never-together` line lists both by their own names.
15. Two microphones that begin as each other's spares either end on one frequency or get one
    `Split pair` line, never both. No others get one.
16. An exit code of 0 or 1 means that the whole report was written.

## Other rules
- A clearance is from 1 kHz to 3,000 GHz. One of 0 is refused, since it would pass a direct hit. A
  part of a kilohertz is refused in any amount, never rounded.
- A microphone outside 25 to 7000 MHz is reported with its line, its name and its amount as typed,
  even if `--without` names it. An amount that isn't whole kilohertz from 1 kHz to 3,000 GHz is
  reported as that instead.
- Only the second- and third-order mixes in README.md count. Higher orders and a transmitter's own
  harmonics don't.
- A stray never counts against one of its own sources, so 471 and 942 MHz are clean, though B - A
  lands on A. The spacing clearance alone says how near two microphones may be, even if the pair or
  triple clearance is wider.
- A group that no `never-together` line names is accepted, as a label. Its microphones are taken to
  be on with everyone that they aren't kept from by name.
- The checker in legacy/ is the old checker, and there's no other source. It uses 100 kHz bins, is
  given the plan's spacing and pair clearances, and knows nothing of groups.
- A mix that comes to exactly 0 kHz isn't a signal.
- Each stray counts once for each microphone that it lands on. Two close carriers are one clash.
- Clashes are listed by the frequency of the microphone that they land on.
- Names and labels are put in order by their bytes, so `Z` is before `a`, and `m10` before `m2`.
- When removals tie, all of them are named, in order of name.
- Names are compared exactly, including case. A name can't be both a microphone's and a group's.
- A plan is refused if two of its names differ only in invisible characters or in how an accent is
  typed, or if it has a Unicode space, such as a no-break space, outside a comment.
- A plan is refused if it gives a microphone or a clearance twice, or if a `never-together` line has
  an unknown name, a name twice, or a microphone beside its own group.
- A band's label is apart from the names, so it may be the same as one. Bands may overlap, and each
  has its own clash.
- A `locked` line needs a name. It may repeat one, or have one with no tuning.
- A tuning's step is any amount that a clearance may be. The high end needn't be on a step, and
  then can't be tuned to.
- A microphone that's off its tuning is reported with its own line, even if it's locked or
  `--without` names it. `can't tune to` gives the amount in MHz, however it was typed.
- `--save` keeps the spaces between a moved microphone's number and its unit.
- A `#` begins a comment only at the start of a word.
- A line ends at LF, CR LF or CR. A plan is refused if a `#` is followed on its line by a rarer
  line break (VT, FF, NEL, U+2028 or U+2029), since a comment could then hide a microphone.
- A NUL in a comment is reported just as one outside a comment is, so a mistake on an earlier line
  comes first. Other control characters are allowed in a comment.
- A plan with clearances and no microphones is clean.
- `compare` reports a plan that it can't read, goes on with the rest, and exits with 2.
