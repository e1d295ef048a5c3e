# Notes

## Open questions
- **Which sums and differences count?** The spec doesn't list them. We take every second- and
  third-order mix of two or three different transmitters. Higher orders, such as 3A - 2B, and one
  transmitter's own harmonics aren't counted.
- **What did the old checker do, exactly?** Its source wasn't supplied, so legacy/ was written from
  the spec's description. It uses 100 kHz bins, is given the plan's spacing and pair clearances, and
  knows nothing of groups. If the real one turns up, it should replace that file.
- **Can a stray hit one of its own sources?** We say no, so two kinds of plan are called clean that
  would have clashes otherwise:
  - One microphone is at twice or three times another's frequency. With 471 and 942 MHz, B - A lands
    exactly on A.
  - The pair or triple clearance is wider than the spacing. With a spacing of 300 kHz and a pair
    clearance of 400, microphones at 600.000 and 600.350 MHz pass, though 2A - B is 350 kHz from A.
- **Should a group that no `never-together` line names be refused?** We accept it, as a label. So a
  microphone in the misspelled group `headlner` is taken to be on with everyone, and may be blamed
  with an act that it never meets. Refusing would catch that, and forbid such labels.
- **Should a frequency outside the microphone bands be refused?** The spec gives no band, so we
  don't. A slip of the unit, as in `606 kHz` or `606.000 kHz`, puts that microphone far from the
  others, and can hide its clashes.

## Rules that must always hold
1. A plan is never called clean while a signal lands too near another microphone that can be on
   with its sources.
2. Every reported clash gives arithmetic that reproduces the stray frequency exactly.
3. Transmitters that are never on together are never blamed together.
4. Removing a microphone never creates a clash.
5. List order never changes the verdict.
6. The suggested removal clears as many clashes as it says, and no other single removal clears more.
7. A plan is listed as wrongly called clean exactly when the old check passes it and it has a clash.

## Other rules
- A frequency or a clearance is from 1 kHz to 3,000 GHz. A part of a kilohertz is refused, never
  rounded. A clearance of 0 is refused too, since it would pass a direct hit.
- A mix that comes to exactly 0 kHz isn't a signal.
- Each stray counts once for each microphone that it lands on. Two close carriers are one clash.
- Clashes are listed by the frequency of the microphone that they land on.
- When removals tie, all of them are named, in order of name.
- Names are compared exactly, including case. A name can't be both a microphone's and a group's.
- A plan is refused if two of its names differ only in invisible characters or in how an accent is
  typed, or if it has a Unicode space, such as a no-break space, outside a comment.
- A plan is refused if it gives a microphone or a clearance twice, or if a `never-together` line has
  an unknown name, a name twice, or a microphone beside its own group.
- A `#` begins a comment only at the start of a word.
- A line ends at LF, CR LF or CR. A plan is refused if a `#` is followed on its line by a rarer
  line break (VT, FF, NEL, U+2028 or U+2029), since a comment could then hide a microphone.
- A plan with clearances and no microphones is clean.
- `compare` reports a plan that it can't read, goes on with the rest, and exits with 2.
