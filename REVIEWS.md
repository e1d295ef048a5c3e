# Reviews

## 2027-01-09, at e3ce7bf
**Tried,** all on the built program:
- 4,000 random plans of up to seven microphones, with groups, bands, tunings, locks and spares,
  against a brute-force model in Python. In 396 a spare went along, and in 516 one stayed. The clash
  counts, each stray's arithmetic, `compare`'s outcome, the moves and the saved bytes all agreed,
  with odd names, mixed line ends and a byte order mark.
- Odd spellings of numbers, and a plan that's empty, doubled, cut short, piped in or not UTF-8.
- `--save` onto the plan itself, a dangling link, a device and a missing folder, and 20 saves to one
  name at once. No file was replaced or left half written.
- Tours of 600 microphones, 200 that are all on together, and a tuning of 7 million steps.

I found no wrong verdict, no move against the rules, no panic and no lost data.

### Bugs
**1. `retune` takes two minutes on a tour whose acts take 0.3 seconds in all, one by one.** This is
60 acts of ten, the size that README.md gives for a tour, in a town where TV has their channels:

    awk 'BEGIN {
      print "clearance spacing 300 kHz\nclearance pair 100 kHz\nclearance triple 50 kHz"
      print "blocked tv 470 MHz to 494 MHz"
      for (a = 0; a < 60; a++) {
        for (m = 0; m < 10; m++) {
          seed = (seed * 75 + 74) % 65537
          print "mic a" a "m" m, 470000 + 25 * (seed % 960), "kHz act" a
        }
        print "tuning act" a, "470 MHz to 530 MHz step 25 kHz"
        acts = acts " act" a
      }
      print "never-together" acts
    }' > tmp/tour.plan
    tmp/main retune tmp/tour.plan

It should take seconds. `check` takes 0.4 s, no two acts are ever on together, and retuning each act
as a plan of its own gives the same 600 moves in 0.3 s altogether. The program took 118 s, and its
answer was right. 30 acts of 20, with no band and 176 moves, took 66 s.

**2. A pair that follows README.md's advice on staying together is split.** The advice was to give
both the same tuning, lock both or neither, and keep them apart from the same microphones. With
clearances of 300, 100 and 50 kHz:

    mic singer 606.000 MHz support
    mic drums  606.100 MHz support
    mic lead   606.000 MHz headliner
    mic spare  606.000 MHz headliner
    tuning singer 606 MHz to 614 MHz step 25 kHz
    tuning headliner 606 MHz to 614 MHz step 25 kHz
    never-together support headliner
    never-together lead spare
    never-together singer lead

By that advice `lead` and `spare` end on one frequency. Neither is in any clash. The program left
`spare` on 606.000 MHz, and exited with 0:

    move singer from 606.000 to 606.400 MHz, which clears 1
    move lead from 606.000 to 606.400 MHz with singer, which clears 0
    Clean: no clashes among 4 microphones.

The ticket asks for just this ("not theirs in turn"), so the fault is the advice's, and the next
commit corrects it. Whether such a split should be reported is part of the first question below.

### For the owner to decide
Each of these looks deliberate, and could hurt a user. The clearances are as above.

1. **A pair can be split with no warning, in a plan that's then called clean.** The engineer finds
   out on swapping packs in mid-show. The ticket says that spares go along, and makes no exception.
   This is the open question in NOTES.md. Put `lead` and `spare` on 606 MHz, on one `never-together`
   line, with a tuning of 606 to 614 MHz in steps of 25 kHz:
   - Add `host` on 606.100 MHz, `never-together spare host` and `locked spare`. `lead` goes to
     606.400 MHz, and the output never mentions `spare`. It's the same if `spare` has no tuning.
   - Or add a band at 598 to 606 MHz, `host` on 606.400 MHz and `never-together lead host`. `lead`
     goes to 606.300 MHz and `spare` to 606.700 MHz, where both could have gone.
2. **A misspelled group loses its lock.** Take `mic lead 606 MHz headlner` with a tuning of its own,
   `mic bass 610 MHz headliner`, `mic host 606.1 MHz` and `locked headliner`. `retune` moves `lead`.
   NOTES.md accepts such a group because a misspelling "can only add clashes", which was true before
   there were locks. Should it still be accepted?
3. **`No room for` doesn't mean that there's no clean plan.** Take a band at 598 to 606 MHz, `a` on
   606.100 MHz that tunes up to 606.500 MHz, and `b` on 606.400 MHz that tunes up to 614 MHz.
   `retune` finds no room for `a`, though moving `b` would make some. README.md warns of this.
4. **"Clean" leaves out harmonics and higher orders.** 471 and 942 MHz are clean, and so are 606,
   607 and 609 MHz, where 3 x 607 - 2 x 606 is a direct hit. NOTES.md has both as rules.
5. **A plan that's cut short between lines is checked as a smaller plan,** and can be called clean.
   The only sign is the count of microphones in the verdict.

## 2027-01-09, second review, at 73569dc
The code is as it was for the review above, so I looked where that one didn't.

**Tried,** all on the built program:
- 3,000 random plans of 8 to 14 microphones, most spread over several bands from 25 to 7000 MHz, so
  that all eight mixes landed. A brute-force model in Python agreed on who is blamed for each clash
  and on the best removal, with and without `--without`. Shuffling the lines changed no output, and
  retuning a saved plan moved nothing and saved the same bytes.
- The same plans on the build from before spares (968ef0d). `check` and `compare` agreed on all of
  them, and `retune` on the 2,269 that keep no two microphones apart by name. Retuning 40 and 60
  pairs of spares is no slower than it was.
- Odd command lines and file names, names that look like numbers, units or keywords, closed and full
  output, 5,000 plans in one `compare`, and the program linked, moved or without its folder.
- Times for evenly spaced plans, all on one frequency, 5,000 bands, house microphones that meet
  every act, and plans in which only some microphones have room.

I found no wrong verdict, no move against the rules, no panic and no lost plan.

### Bugs
**1. `retune` takes over two minutes on 160 microphones if one act has no room.** This is a
cast of 80 that's too crowded to retune, and ten acts of eight that TV has pushed off their
channels. No two of the eleven are ever on together:

    awk 'BEGIN {
      print "clearance spacing 300 kHz\nclearance pair 100 kHz\nclearance triple 50 kHz"
      print "blocked tv 470 MHz to 494 MHz\ntuning cast 502 MHz to 694 MHz step 25 kHz"
      for (m = 0; m < 80; m++) {
        seed = (seed * 75 + 74) % 65537
        print "mic cast" m, 502000 + 25 * (seed % 7680), "kHz cast"
      }
      for (a = 0; a < 10; a++) {
        for (m = 0; m < 8; m++) {
          seed = (seed * 75 + 74) % 65537
          print "mic a" a "m" m, 470000 + 25 * (seed % 960), "kHz act" a
        }
        print "tuning act" a, "470 MHz to 530 MHz step 25 kHz"
        acts = acts " act" a
      }
      print "never-together cast" acts
    }' > tmp/crowded.plan
    tmp/main retune tmp/crowded.plan

It should take seconds. The cast as a plan of its own gets its `No room for` in under 2 s, and the
acts as a plan of their own get the same 80 moves in 0.3 s. The program took 155 s, and printed
nothing until the end. Its answer was right. With a cast of 60 it took 60 s.

This isn't bug 1 above over again. With `locked cast` added, the plan is as large and gets the same
moves and clashes, in under 3 s. Nor do README.md's times warn of it: they give about 50 s for 200
that have no room.

**2. A report that can't be written is lost with no error, unless the plan is clean.**

    tmp/main check plans/leeds.plan > /dev/full
    tmp/main compare plans/leeds.plan plans/glasgow.plan > /dev/full
    tmp/main retune plans/leeds.plan > /dev/full

Each should exit with 101, since README.md says "Output that can't be written gives 101". Each
exited with 1 and printed nothing on standard error, just as if the report had been written. So on
a full disk, `compare plans/*.plan > report.txt` gives no sign that the list of plans wrongly called
clean is missing. With only the clean plans/glasgow.plan, `check` and `compare` give 101 and say
why. The exit code never calls a plan clean that isn't.

### For the owner to decide
The five questions above still stand. These two are new.

1. **A slip in a clearance can pass a plan, and a clean verdict doesn't show the clearances.** With
   `clearance spacing 1.000 kHz`, typed for 1.000 MHz or with a dot for thousands, microphones on
   606.000 and 606.100 MHz are "Clean". README.md says that a wrong unit there can't be told from a
   right one. Should the verdict say which clearances it used?
2. **A comment can hide a damaged part of the file.** A NUL byte gets a plan refused, except in a
   comment. If a bad copy zeroes a stretch that begins in a comment, everything up to the next line
   end is skipped. With `mic a 606 MHz`, and then a line of `# note`, ten NULs and
   `mic b 606.1 MHz`, `check` says "Clean: no clashes among 1 microphone." Should a comment with a
   NUL be refused, like one with a rare line break?
