# micclash

micclash tells a touring sound engineer whether a set of wireless microphones will interfere with
each other. You give it a *plan*, which is a text file that lists each microphone's frequency.

When two or three transmitters are on at once, their signals mix, and make unwanted ones at sums and
differences of their frequencies. Each of those is a *stray*. A *clearance* is how far a microphone
has to be from a stray, or from another microphone, to be safe. Anything nearer is a *clash*, and a
plan with no clash is *clean*. A *spare* is a second transmitter on the same frequency as a
microphone, which is only switched on if that one fails.

The program works in exact whole kilohertz, and has three commands:
- `check` lists a plan's clashes, and says which single microphone's removal clears the most.
- `retune` moves microphones away from their clashes and from the local TV channels.
- `compare` shows which saved plans were wrongly called clean by the old C checker in legacy/, which
  rounds frequencies and never looks at three transmitters together.

## Checking a plan
Build the program from this folder, which needs Stet and a C compiler. If you move the program, keep
the folder micclash.foreign beside it. Then check one of the sample plans:

    $ stet build -o tmp/micclash

    $ tmp/micclash check plans/bristol.plan
    pair: 2 x 607.040 (guitar) - 608.080 (bass) = 606.000 MHz, 0 kHz from lead at 606.000 MHz (needs 100 kHz)
    pair: 2 x 607.040 (guitar) - 606.000 (lead) = 608.080 MHz, 0 kHz from bass at 608.080 MHz (needs 100 kHz)
    Not clean: 2 clashes (2 pair) among 4 microphones.
    Best removal: any one of bass, guitar, lead, which clears 2 of 2.

The first line says that guitar and bass together make a stray at 606.000 MHz, which is exactly
where lead is, though it has to be at least 100 kHz away. You can try a removal without editing the
plan:

    $ tmp/micclash check plans/bristol.plan --without bass
    Clean: no clashes among 3 microphones.

## Writing a plan

    # The lines may come in any order.
    clearance spacing 300 kHz
    clearance pair 100 kHz
    clearance triple 50 kHz

    mic host   612.500 MHz
    mic singer 606.000 MHz support
    mic lead   606.000 MHz headliner
    mic spare  606.000 MHz headliner

    never-together support headliner
    never-together lead spare

    tuning headliner 606 MHz to 614 MHz step 25 kHz
    locked lead host
    blocked tv39 614 MHz to 622 MHz

A `mic` line gives a one-word name, a frequency in MHz or kHz, and perhaps a group. A
`never-together` line lists groups or microphones of which no two are ever on at once. All others
are taken to be on together.

Only `retune` moves a microphone, and a `tuning` line says where a microphone or a group can go. It
can tune to the low end, and to each whole number of steps above that, up to and including the high
end. A microphone's own line outranks its group's, and a plan with a microphone that's off its
tuning is refused. A `locked` line lists microphones or groups that mustn't move. A `blocked` line
gives a label and a band that something else is using, such as a TV channel. A band may be one
frequency. The ends of a tuning or a band have to be from 25 to 7000 MHz. A name can have only one
tuning, and a label only one band.

### What counts as a clash
All three clearances are required. It's a clash when one of these signals is nearer than its
clearance to another microphone, and all the microphones involved can be on at once. A, B and C are
the frequencies of the signal's *sources*, and the microphone that it lands on is its *victim*.

| Clearance | Signals |
|-|-|
| spacing | A |
| pair | A + B, A - B, 2A + B, 2A - B, A - 2B |
| triple | A + B + C, A + B - C, C - A - B |

Only these count. Higher orders, such as 3A - 2B, and a transmitter's own harmonics, such as 2A,
don't.

A microphone inside a blocked band, or nearer to it than the spacing clearance, has one clash with
that band, which blames it alone. A band makes no strays, and strays may land in it.

### Which slips are caught
A microphone has to be from 25 to 7000 MHz, both included, in whichever unit it's written. A plan
with one outside that is refused, which catches a slip such as 608 kHz for 608 MHz. A wrong digit,
or a wrong unit on a clearance, can't be told from a right one. The verdict doesn't repeat the
clearances, so a clean one gives no sign of such a slip.

A plan with a NUL byte is refused, even if that's in a comment, since a bad copy may have zeroed a
stretch of the file. But nothing marks a plan's end, so one that's cut short is read as a smaller
plan if what's left is valid. The only sign may be the number of microphones in the verdict.

Any word will do for a group, so a misspelled one is accepted as a label. Its microphone then
escapes the lock of the group that was meant, as well as its tuning and its `never-together` lines.

## Retuning
`retune` prints the moves that it suggests, and `--save` writes the new plan to a file. It never
replaces a file, so this example first removes any that an earlier run left:

    $ rm -f tmp/hull.plan
    $ tmp/micclash retune plans/hull.plan --save tmp/hull.plan
    move bass from 608.000 to 607.900 MHz, which clears 2
    move keys from 613.900 to 613.700 MHz, which clears 1
    Clean: no clashes among 4 microphones.

A microphone may move if it has a tuning, and neither it nor its group is locked. A frequency is
free for it if it can tune there and would be part of no clash, as source or victim, with the others
where they now are.

Of the microphones that may move, are part of a clash and have a free frequency, the one that's part
of the most clashes is picked, the first by name on a tie. It goes to its nearest free frequency,
the lower on a tie, and its spares follow. This repeats until none can move. `retune` prints the
moves, any split pairs, then `No room for` any that may move and are still part of a clash, and then
all that `check` would print for the new plan.

Retuning can miss a clean plan, or one with fewer moves, so `No room for` doesn't mean that there's
none. It moves one microphone at a time, never undoes a move, and never moves one that's in no clash
to make room for another.

`--save FILE` writes the new plan, clean or not. It's the old file byte for byte, except for each
moved microphone's number and unit. If FILE already exists or can't be written, `retune` reports its
name, changes no file and prints nothing on standard output. Without `--save` it writes no file.

### Spares
Two microphones are each other's spares while they're on exactly the same frequency, if one
`never-together` line lists both by their own names. Being kept apart through a group doesn't count,
so acts that only share a channel are retuned separately.

When a microphone is picked, the spares that it had just before go to its new frequency, in order of
name, before the next is picked. Their own spares don't follow in turn.

    move lead from 606.000 to 606.500 MHz, which clears 1
    move spare from 606.000 to 606.500 MHz with lead, which clears 1

A spare's count is the clashes that it was part of just before it went, and it goes even if that's
0. So a microphone that has moved onto another's frequency can move again, as its spare.

**A spare stays behind unless it may move and the new frequency is free for it too,** since no move
may break a lock, leave a tuning or create a clash. The picked microphone goes all the same, and the
spare can still be picked later, like any other microphone.

Each two microphones that were each other's spares in the plan as given, and end on different
frequencies, get one line, whatever parted them:

    Split pair: lead is on 606.425 MHz, and spare is on 606.500 MHz.

The names are in order, and the lines are in order of the first name and then the second. A pair
that parts and meets again gets no line, and nor do two that only became spares during retuning. A
split pair isn't a clash, so it doesn't change the verdict or the exit code.

To keep a pair together, give both the same group and tuning, lock both or neither, and name both on
every `never-together` line that names either. Otherwise a third microphone can take just one along.

## Comparing with the old checker
`compare` takes one or more plans, and sets the old checker's verdict on each beside the exact one:

    $ tmp/micclash compare plans/glasgow.plan plans/leeds.plan
    plans/glasgow.plan: clean, though the old check rejected it
    plans/leeds.plan: WRONGLY CALLED CLEAN by the old check
      4 clashes (4 triple). Best removal: any one of bass, guitar, keys, lead, which clears 4 of 4.
      It never looks at triples, such as:
        triple: 607.000 (guitar) + 609.000 (bass) - 610.025 (keys) = 605.975 MHz, 25 kHz from lead at 606.000 MHz (needs 50 kHz)
    The old check wrongly called 1 of 2 plans clean: plans/leeds.plan

## Exit codes
Each command exits with 0 if every plan is clean, 1 if any has a clash, and 2 for a wrong command
line, a plan that can't be read or saved, or a missing micclash.foreign. `retune` goes by the new
plan. If any of a report can't be written, the command says so on standard error and exits with 101
instead, or quietly with 141 for a closed pipe. A plan that was already saved stays saved.

## How long it takes
Checking 200 scattered microphones that are all on together takes about a second, and 600 about 40.
A plan with more clashes takes longer. 600 that take turns in acts of ten take under a second.
Retuning 40 scattered microphones with 5,000 frequencies each takes under two seconds, and 200 that
have no room about 50. A move only costs a new search of those that can be on with its microphone,
so retuning 600 in acts of ten takes about a second, or two beside a cast of 80 that has no room.

## What's proved
These are proved for every plan that the program accepts:
1. **Clean means clean.** In a plan that's called clean, no signal in the table above is too near
   another microphone that can be on with its sources, and no microphone is in a band or too near
   one.
2. **Every clash is real.** It's with one of the plan's bands, or with one of those signals, made by
   different microphones of the plan, and it's nearer than its clearance. A stray's arithmetic adds
   up exactly. Transmitters that are never on together are never in one clash.
3. **The best removal is the best.** Removing a microphone creates no clash. Removing any one that's
   named as best clears just as many as it says, and removing any other clears fewer.
4. **Retuning creates no clash.** Each move clears just as many as it says, and takes a microphone
   that may move to a frequency that it can tune to. Two that began as each other's spares and end
   on different frequencies are always listed as a split pair.
5. **Order doesn't matter.** If a plan is accepted with its lines in two orders, both agree on
   whether it's clean, on every count, on the best removal and on the moves.
6. **The comparison is right.** A plan is "wrongly called clean" exactly when the old check answered
   clean and the plan has a clash.

The proofs start from the words on each line of a plan, and stop at the values that get printed.
They say nothing of how long a run takes, or of one that panics or runs out of memory.

In a plan that isn't clean, every clash is found, as src/clash.stet defines a clash. The counts,
removals and moves rely on that definition. That it leaves out no stray in such a plan is only
tested.

### The rest, in detail
**Reading.** An accepted plan has just the microphones, groups, clearances, bands, tunings and locks
that its lines give. No line was skipped, and no two microphones have the same name. Any frequency
that's spelled like 606125 kHz or 606.125 MHz is read exactly. Who is kept apart, who is a spare,
who may move and on which tuning are just as the sections above say, and each microphone is on its
tuning. The ends of each tuning and band are in order, and they and the microphones are from 25 to
7000 MHz. Changing kHz to MHz, or MHz to kHz, on any one microphone gets the plan refused, however
the number is spelled. A plan is refused for a microphone outside that limit only if one of its
`mic` lines is outside it.

**Clashes.** A plan is clean exactly when no clash is found, and none is found twice. A + B and
B + A aren't both counted, and two microphones that are too close are one clash. A clash blames just
its sources and its victim, and its gap is the distance from the signal to the victim. A band that's
too near a microphone is one clash, which blames that microphone alone, and its gap is 0 inside the
band.

**Counts and removals.** The total number of clashes is right, and so is the number of each kind.
The example that `compare` gives of a kind is a clash of that kind with the smallest gap. A best
removal is named exactly when the plan isn't clean. Removing a microphone clears the clashes that
it's part of, and keeps the rest.

**Moves.** Each move follows the rules under Retuning, ties included, and retuning stops only when
they allow no more. Those said to have no room are just the ones that may move and still clash. A
move changes one microphone's frequency and nothing else. It clears the clashes that the microphone
was part of, which is at least one unless it went as a spare, and keeps the rest. No microphone is
dropped, and one that may not move ends where it began.

**Spares.** Only a picked microphone's spares go with it, so none does if no `never-together` line
lists two microphones by their own names. They go straight after it, and land on exactly its new
frequency. One stays behind only if it may not move, or that frequency isn't free for it. Two
microphones are listed as a split pair only if they began as each other's spares and end on
different frequencies. Each pair is listed once, in order, with the frequencies that they end on.

**Commands.**
- When `check` gives a verdict, its exit code is 0 if the plan is clean without the microphones that
  were left out, and otherwise 1.
- `compare` reads each file in turn, and asks the old check once about each plan, with its
  frequencies and its spacing and pair clearances. What it reports under a file's name is the
  comparison of that file's plan, and its closing list has just the names that it reported as
  wrongly called clean. It gives 2 exactly when a plan couldn't be read. Otherwise it gives 0
  exactly when all of them are clean.
- `retune` ends with the report of the retuned plan, and gives 0 if that's clean, and otherwise 1.
  If it stops with an error instead, it has printed nothing on standard output. It writes no file
  without `--save`.
- The program exits with a command's own code just when the runtime reports that all of its output
  was written. Otherwise it gives 141 if that reports a closed pipe, and else 101.

## What's only tested
These jobs have tests, but no proof:
- Reading the command line and the file, and splitting the file into lines, words and comments.
- Which plans are accepted, and that order doesn't change that. A reader that refused every plan
  would pass the proofs. Generated plans, with any `never-together` lines, have to be accepted, and
  every line of up to four names is tried on one small plan. Samples of Unicode's spaces and
  invisible characters are put at every place in another, which has to be refused or mean what it
  looks like.
- That a NUL gets a plan refused. Every stretch of one small plan with comments is zeroed in turn.
- Other spellings of an amount, such as 606.1 MHz, and that a part of a kilohertz is refused.
- That an unknown name, a second tuning for a name or a label used twice is refused, which line a
  refusal names, and which of several mistakes is reported.
- That microphones within the limit are accepted, and that a clearance needn't be within it.
- The printed text, and that `run` passes on a command's exit code to `main`. All that `check`
  prints for a generated plan is compared with a slow model's report, and so are the lines that
  `retune` adds. That covers the order of a microphone's bands and of those with no room.
  `compare`'s closing line is tried on generated mixes of sample plans.
- That the runtime notices lost output, and the message for it. The built program is run on a full
  disk, on one that fills up partway, and with its output or its pipe closed.
- That two spares stay together if they have the same tuning, and no group, lock or other
  `never-together` line.
- That `--save` writes the file, or else stops with an error. That it keeps every other byte, never
  replaces a file, and leaves the whole plan or none after a kill, a power cut or a failing disk.
  That `check` prints the same report for the saved plan is tried on generated plans.
- The old checker, its C glue, and the reason given for each of its misses. It runs in a sandbox,
  and has no say in the exact verdict.
- Speed. These run with a limit on processor time: checking tours of 600 microphones whose acts
  share channels, retuning 40 scattered microphones with and without spares, and retuning a tour of
  600 in which each has 59 spares and only one act has clashes. So do tours of 600 in which every
  microphone has to move, with and without a cast that has no room.

## What's checked at run time
Overflow and indexes are guarded where the compiler hasn't ruled them out, so such a slip would stop
the program and not give a wrong verdict.

Before every save, the new text is read back. If it isn't the plan that `retune` is about to report,
the program stops and writes nothing.

## Finding your way in the code
Run `stet prove --thorough` and `stet test --thorough --scripts` to check all of the above. NOTES.md
lists the rules that a change has to keep.

| For | See |
|-|-|
| The commands | src/main.stet |
| Reading a plan, and what each line means | src/plan_file.stet and src/plan_format.stet |
| Clashes, and summing them up | src/clash.stet, src/search.stet and src/verdict.stet |
| Retuning, and the rules for a move | src/retuning.stet, src/stage.stet and src/move_rules.stet |
| The proofs | src/guarantees.stet, which says where each kind is |
| The tests | The .tests file beside each module, and src/commands/ for whole commands |
| The slow models that tests compare with | src/model.tests and src/tour_model.tests |
| The scripts that run the built program | test/ |
