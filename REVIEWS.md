# Reviews

## 2027-01-09, at e3ce7bf
**Tried,** all on the built program:
- 4,000 random plans of up to seven microphones, with groups, bands, tunings, locks and spares,
  against a brute-force model in Python. In 396 a spare went along, and in 516 one stayed. The clash
  counts, each stray's arithmetic, `compare`'s outcome, the moves and the saved bytes all agreed,
  with odd names, mixed line ends and a byte order mark.
- Odd spellings of numbers, and a plan that's empty, doubled, cut short, piped in or not UTF-8.
- `--save` onto the plan itself, a dangling link, a device and a missing folder, and 20 saves to one
  name at once. No file was replaced or left half written.
- Tours of 600 microphones, 200 that are all on together, and a tuning of 7 million steps.

I found no wrong verdict, no move against the rules, no panic and no lost data.

### Bugs
**1. `retune` takes two minutes on a tour whose acts take 0.3 seconds in all, one by one.** This is
60 acts of ten, the size that README.md gives for a tour, in a town where TV has their channels:

    awk 'BEGIN {
      print "clearance spacing 300 kHz\nclearance pair 100 kHz\nclearance triple 50 kHz"
      print "blocked tv 470 MHz to 494 MHz"
      for (a = 0; a < 60; a++) {
        for (m = 0; m < 10; m++) {
          seed = (seed * 75 + 74) % 65537
          print "mic a" a "m" m, 470000 + 25 * (seed % 960), "kHz act" a
        }
        print "tuning act" a, "470 MHz to 530 MHz step 25 kHz"
        acts = acts " act" a
      }
      print "never-together" acts
    }' > tmp/tour.plan
    tmp/main retune tmp/tour.plan

It should take seconds. `check` takes 0.4 s, no two acts are ever on together, and retuning each act
as a plan of its own gives the same 600 moves in 0.3 s altogether. The program took 118 s, and its
answer was right. 30 acts of 20, with no band and 176 moves, took 66 s.

**2. A pair that follows README.md's advice on staying together is split.** The advice was to give
both the same tuning, lock both or neither, and keep them apart from the same microphones. With
clearances of 300, 100 and 50 kHz:

    mic singer 606.000 MHz support
    mic drums  606.100 MHz support
    mic lead   606.000 MHz headliner
    mic spare  606.000 MHz headliner
    tuning singer 606 MHz to 614 MHz step 25 kHz
    tuning headliner 606 MHz to 614 MHz step 25 kHz
    never-together support headliner
    never-together lead spare
    never-together singer lead

By that advice `lead` and `spare` end on one frequency. Neither is in any clash. The program left
`spare` on 606.000 MHz, and exited with 0:

    move singer from 606.000 to 606.400 MHz, which clears 1
    move lead from 606.000 to 606.400 MHz with singer, which clears 0
    Clean: no clashes among 4 microphones.

The ticket asks for just this ("not theirs in turn"), so the fault is the advice's, and the next
commit corrects it. Whether such a split should be reported is part of the first question below.

### For the owner to decide
Each of these looks deliberate, and could hurt a user. The clearances are as above.

1. **A pair can be split with no warning, in a plan that's then called clean.** The engineer finds
   out on swapping packs in mid-show. The ticket says that spares go along, and makes no exception.
   This is the open question in NOTES.md. Put `lead` and `spare` on 606 MHz, on one `never-together`
   line, with a tuning of 606 to 614 MHz in steps of 25 kHz:
   - Add `host` on 606.100 MHz, `never-together spare host` and `locked spare`. `lead` goes to
     606.400 MHz, and the output never mentions `spare`. It's the same if `spare` has no tuning.
   - Or add a band at 598 to 606 MHz, `host` on 606.400 MHz and `never-together lead host`. `lead`
     goes to 606.300 MHz and `spare` to 606.700 MHz, where both could have gone.
2. **A misspelled group loses its lock.** Take `mic lead 606 MHz headlner` with a tuning of its own,
   `mic bass 610 MHz headliner`, `mic host 606.1 MHz` and `locked headliner`. `retune` moves `lead`.
   NOTES.md accepts such a group because a misspelling "can only add clashes", which was true before
   there were locks. Should it still be accepted?
3. **`No room for` doesn't mean that there's no clean plan.** Take a band at 598 to 606 MHz, `a` on
   606.100 MHz that tunes up to 606.500 MHz, and `b` on 606.400 MHz that tunes up to 614 MHz.
   `retune` finds no room for `a`, though moving `b` would make some. README.md warns of this.
4. **"Clean" leaves out harmonics and higher orders.** 471 and 942 MHz are clean, and so are 606,
   607 and 609 MHz, where 3 x 607 - 2 x 606 is a direct hit. NOTES.md has both as rules.
5. **A plan that's cut short between lines is checked as a smaller plan,** and can be called clean.
   The only sign is the count of microphones in the verdict.
