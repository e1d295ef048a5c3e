# micclash

Checks a wireless microphone plan for stray signals from pairs and triples of transmitters, in exact
whole kilohertz. It names the transmitters behind each clash, says which single removal clears the
most, retunes a plan around its clashes and the local TV, and shows which saved plans the old C
checker in legacy/ wrongly called clean.

## Running it
Build it with `stet build -o tmp/micclash`, which needs a C compiler. Keep the folder
micclash.foreign beside the program.

    $ tmp/micclash check plans/bristol.plan
    pair: 2 x 607.040 (guitar) - 608.080 (bass) = 606.000 MHz, 0 kHz from lead at 606.000 MHz (needs 100 kHz)
    pair: 2 x 607.040 (guitar) - 606.000 (lead) = 608.080 MHz, 0 kHz from bass at 608.080 MHz (needs 100 kHz)
    Not clean: 2 clashes (2 pair) among 4 microphones.
    Best removal: any one of bass, guitar, lead, which clears 2 of 2.

    $ tmp/micclash check plans/bristol.plan --without bass
    Clean: no clashes among 3 microphones.

    $ tmp/micclash compare plans/glasgow.plan plans/leeds.plan
    plans/glasgow.plan: clean, though the old check rejected it
    plans/leeds.plan: WRONGLY CALLED CLEAN by the old check
      4 clashes (4 triple). Best removal: any one of bass, guitar, keys, lead, which clears 4 of 4.
      It never looks at triples, such as:
        triple: 607.000 (guitar) + 609.000 (bass) - 610.025 (keys) = 605.975 MHz, 25 kHz from lead at 606.000 MHz (needs 50 kHz)
    The old check wrongly called 1 of 2 plans clean: plans/leeds.plan

    $ tmp/micclash retune plans/hull.plan --save tmp/hull.plan
    move bass from 608.000 to 607.900 MHz, which clears 2
    move keys from 613.900 to 613.700 MHz, which clears 1
    Clean: no clashes among 4 microphones.

Each command exits with 0 if every plan is clean, 1 if any has a clash, and 2 for a wrong command
line, a plan that can't be read or saved, or a missing micclash.foreign. `retune` goes by the new
plan. If any of a report can't be written, the command says so on standard error and exits with 101
instead, or quietly with 141 for a closed pipe. A plan that was already saved stays saved.

Checking 200 scattered microphones that are all on together takes about a second, and 600 about 40.
A plan with more clashes takes longer. 600 that take turns in acts of ten take under a second.
Retuning 40 scattered microphones with 5,000 frequencies each takes under two seconds, and 200 that
have no room about 50. A move only costs a new search of those that can be on with its microphone,
so retuning 600 in acts of ten takes about a second, or two beside a cast of 80 that has no room.

## A plan

    # The lines may come in any order.
    clearance spacing 300 kHz
    clearance pair 100 kHz
    clearance triple 50 kHz

    mic host   612.500 MHz
    mic singer 606.000 MHz support
    mic lead   606.000 MHz headliner
    mic spare  606.000 MHz headliner

    never-together support headliner
    never-together lead spare

    tuning headliner 606 MHz to 614 MHz step 25 kHz
    locked lead host
    blocked tv39 614 MHz to 622 MHz

A `mic` has a one-word name, a frequency in MHz or kHz, and perhaps a group. `never-together` lists
groups or microphones of which no two are ever on at once. All others are taken to be on together.
Any word will do for a group, so a misspelled one is accepted as a label. Its microphone then
escapes the lock of the group that was meant, as well as its tuning and its `never-together` lines.

A microphone has to be from 25 to 7000 MHz, both included, in whichever unit it's written. A plan
with one outside that is refused, which catches a slip such as 608 kHz for 608 MHz. A wrong digit,
or a wrong unit on a clearance, can't be told from a right one. The verdict doesn't repeat the
clearances, so a clean one gives no sign of such a slip.

A plan with a NUL byte is refused, even if that's in a comment, since a bad copy may have zeroed a
stretch of the file. But nothing marks a plan's end, so one that's cut short is read as a smaller
plan if what's left is valid. The only sign may be the number of microphones in the verdict.

`tuning` names a microphone or a group. It can tune to the low end, and to each whole number of
steps above that, up to and including the high end. A microphone's own line outranks its group's,
and a plan with a microphone that's off its tuning is refused. `locked` lists microphones or groups.
`blocked` gives a label and a band, which may be one frequency. The ends of a tuning or a band have
to be from 25 to 7000 MHz too. A name can have only one tuning, and a label only one band.

All three clearances are required. It's a clash when one of these signals is nearer than its
clearance to another microphone, and all the microphones involved can be on at once:

| Clearance | Signals |
|-|-|
| spacing | A |
| pair | A + B, A - B, 2A + B, 2A - B, A - 2B |
| triple | A + B + C, A + B - C, C - A - B |

Only these count. Higher orders, such as 3A - 2B, and a transmitter's own harmonics, such as 2A,
don't.

A microphone inside a blocked band, or nearer to it than the spacing clearance, has one clash with
that band, which blames it alone. A band makes no strays, and strays may land in it.

## Retuning
A microphone may move if it has a tuning, and neither it nor its group is locked. A frequency is
free for it if it can tune there and would be part of no clash, as source or victim, with the others
where they now are.

Of the microphones that may move, are part of a clash and have a free frequency, the one that's part
of the most clashes is picked, the first by name on a tie. It goes to its nearest free frequency,
the lower on a tie, and its spares follow. This repeats until none can move. `retune` prints the
moves, any split pairs, then `No room for` any that may move and are still part of a clash, and then
all that `check` would print for the new plan.

Retuning can miss a clean plan, or one with fewer moves, so `No room for` doesn't mean that there's
none. It moves one microphone at a time, never undoes a move, and never moves one that's in no clash
to make room for another.

`--save FILE` writes the new plan, clean or not. It's the old file byte for byte, except for each
moved microphone's number and unit. If FILE already exists or can't be written, `retune` reports its
name, changes no file and prints nothing on standard output. Without `--save` it writes no file.

### Spares
Two microphones are each other's spares while they're on exactly the same frequency, if one
`never-together` line lists both by their own names. Being kept apart through a group doesn't count,
so acts that only share a channel are retuned separately.

When a microphone is picked, the spares that it had just before go to its new frequency, in order of
name, before the next is picked. Their own spares don't follow in turn.

    move lead from 606.000 to 606.500 MHz, which clears 1
    move spare from 606.000 to 606.500 MHz with lead, which clears 1

A spare's count is the clashes that it was part of just before it went, and it goes even if that's
0. So a microphone that has moved onto another's frequency can move again, as its spare.

**A spare stays behind unless it may move and the new frequency is free for it too,** since no move
may break a lock, leave a tuning or create a clash. The picked microphone goes all the same, and the
spare can still be picked later, like any other microphone.

Each two microphones that were each other's spares in the plan as given, and end on different
frequencies, get one line, whatever parted them:

    Split pair: lead is on 606.425 MHz, and spare is on 606.500 MHz.

The names are in order, and the lines are in order of the first name and then the second. A pair
that parts and meets again gets no line, and nor do two that only became spares during retuning. A
split pair isn't a clash, so it doesn't change the verdict or the exit code.

To keep a pair together, give both the same group and tuning, lock both or neither, and name both on
every `never-together` line that names either. Otherwise a third microphone can take just one along.

## What's proved
The proofs start from the words on each line of a plan, and stop at the values that get printed.
They say nothing of how long a run takes, or of one that panics or runs out of memory. Most are
stated in src/guarantees.stet, src/retuning_guarantees.stet and src/spare_guarantees.stet, and
src/plan_format.stet says what a line means.

**Reading.** If a plan is accepted:
- It has just the microphones, groups, clearances, bands, tunings and locks that its lines give, no
  line was skipped, and no two microphones have the same name.
- A microphone's tuning is its own, or else its group's, and it's on that tuning. It may move
  exactly when it has one and no `locked` line names it or its group.
- The ends of each tuning and band are in order, and from 25 to 7000 MHz.
- Two microphones are kept apart exactly when one `never-together` line has two different names, one
  for each of them. That may be the microphone's own name or its group's.
- Two microphones are each other's spares exactly when they're on one frequency, and one
  `never-together` line has both of their own names.
- Any frequency that's spelled like 606125 kHz or 606.125 MHz is read exactly.
- Each of its microphones is from 25 to 7000 MHz. Changing kHz to MHz, or MHz to kHz, on any one of
  them gets the plan refused, however the number is spelled.

A plan is refused for a microphone outside that limit only if one of its `mic` lines is outside it.

**Clashes.**
- In a plan that's called clean, no signal in the table above is too near another microphone that
  can be on with its sources, and no microphone is in a band or too near one.
- Each clash that's found is real. It's with one of the plan's bands, or with one of those signals,
  made by different microphones of the plan. It's nearer to its victim, the microphone that it lands
  on, than the clearance for its kind, which for a band is the spacing.
- A clash's arithmetic adds up exactly to its stray frequency, and its gap is the distance from
  there to the victim. It blames just its sources and its victim.
- A band that's too near a microphone is one clash, which blames that microphone alone. Its gap is
  the distance to the band, and 0 inside.
- A plan is clean exactly when no clash is found, and none is found twice. A + B and B + A aren't
  both counted, and two microphones that are too close are one clash.
- Transmitters that are never on together are never in one clash. All others count as on together.

In a plan that isn't clean, every clash is found, as src/clash.stet defines a clash. The counts,
removals and moves below rely on that definition. That it leaves out no stray in such a plan is only
tested.

**Counts and removals.**
- The total number of clashes is right, and so is the number of each kind. The example that
  `compare` gives of a kind is a clash of that kind with the smallest gap.
- Removing a microphone clears the clashes that it's part of, keeps the rest and creates none.
- A best removal is named exactly when the plan isn't clean. Removing any one of the microphones
  that it names clears just as many clashes as it says, and removing any other clears fewer.
- If a plan is accepted with its lines in two orders, both agree on whether it's clean, on every
  count and on the best removal.

**Retuning.**
- Each move follows the rules under Retuning above, ties included, and retuning stops only when they
  allow no more. Those said to have no room are just the ones that may move and still clash.
- A move clears the clashes that its microphone was part of, keeps the rest and creates none. It
  clears just as many as it says, which is at least one unless the microphone went as a spare.
- A move changes one microphone's frequency and nothing else. That microphone may move, and can tune
  there. No microphone is dropped, and one that may not move ends where it began.
- Only a picked microphone's spares go with it. They go straight after it, and land on exactly its
  new frequency.
- A picked microphone's spare stays behind only if it may not move, or the new frequency isn't free
  for it.
- Two microphones are listed as a split pair exactly when they began as each other's spares and end
  on different frequencies. Each is listed once, in order, with the frequencies that they end on.
- If no `never-together` line lists two microphones by their own names, none goes with another.
- If a plan is accepted with its lines in two orders, both get the same moves.

**Commands.**
- The old check is asked once for each comparison, with that plan's frequencies and its spacing and
  pair clearances. The outcome is "wrongly called clean" exactly when it answered clean and the plan
  has a clash.
- When `check` gives a verdict, its exit code is 0 if the plan is clean without the microphones that
  were left out, and otherwise 1.
- `compare` gives 2 exactly when a plan couldn't be read. Otherwise it makes one comparison for each
  plan, and gives 0 exactly when all of them are clean.
- `compare` reads each file in turn, and what it reports under a file's name is the comparison of
  that file's plan. Its closing list has just the names that it reported as wrongly called clean.
- `retune` ends with the report of the retuned plan, and gives 0 if that's clean, and otherwise 1.
  If it stops with an error instead, it has printed nothing on standard output. It writes no file
  without `--save`.
- The program exits with a command's own code just when the runtime reports that all of its output
  was written. Otherwise it gives 141 if that reports a closed pipe, and else 101.

## What's only tested
- Reading the command line and the file, and splitting the file into lines, words and comments.
- Which plans are accepted, and that order doesn't change that. A reader that refused every plan
  would pass the proofs. Generated plans, with any `never-together` lines, have to be accepted, and
  every line of up to four names is tried on one small plan. Samples of Unicode's spaces and
  invisible characters are put at every place in another, which has to be refused or mean what it
  looks like.
- That a NUL gets a plan refused. Every stretch of one small plan with comments is zeroed in turn.
- Other spellings of an amount, such as 606.1 MHz, and that a part of a kilohertz is refused.
- That an unknown name, a second tuning for a name or a label used twice is refused, and which line
  a refusal names.
- That microphones within the limit are accepted, and that a clearance needn't be within it.
- The printed text, and that `run` passes on a command's exit code to `main`. All that `check`
  prints for a generated plan is compared with a slow model's report, and so are the lines that
  `retune` adds. That covers the order of a microphone's bands and of those with no room.
  `compare`'s closing line is tried on generated mixes of sample plans.
- That the runtime notices lost output, and the message for it. The built program is run on a full
  disk, on one that fills up partway, and with its output or its pipe closed.
- That two spares stay together if they have the same tuning, and no group, lock or other
  `never-together` line.
- That `--save` writes the file, or else stops with an error. That it keeps every other byte, never
  replaces a file, and leaves the whole plan or none after a kill, a power cut or a failing disk.
  That `check` prints the same report for the saved plan is tried on generated plans.
- The old checker, its C glue, and the reason given for each of its misses. It runs in a sandbox,
  and has no say in the exact verdict.
- Speed. These run with a limit on processor time: checking tours of 600 microphones whose acts
  share channels, retuning 40 scattered microphones with and without spares, and retuning a tour of
  600 in which each has 59 spares and only one act has clashes. So do tours of 600 in which every
  microphone has to move, with and without a cast that has no room.

## What's checked at run time
Overflow and indexes are guarded where the compiler hasn't ruled them out, so such a slip would stop
the program and not give a wrong verdict.

Before every save, the new text is read back. If it isn't the plan that `retune` is about to report,
the program stops and writes nothing.
