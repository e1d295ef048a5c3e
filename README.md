# micclash

Checks a wireless microphone plan for stray signals from pairs and triples of transmitters, in exact
whole kilohertz. It names the transmitters behind each clash, says which single removal clears the
most, and shows which saved plans the old C checker in legacy/ wrongly called clean.

## Running it
Build it with `stet build -o tmp/micclash`, which needs a C compiler. Keep the folder
micclash.foreign beside the program.

    $ tmp/micclash check plans/bristol.plan
    pair: 2 x 607.040 (guitar) - 608.080 (bass) = 606.000 MHz, 0 kHz from lead at 606.000 MHz (needs 100 kHz)
    pair: 2 x 607.040 (guitar) - 606.000 (lead) = 608.080 MHz, 0 kHz from bass at 608.080 MHz (needs 100 kHz)
    Not clean: 2 clashes (2 pair) among 4 microphones.
    Best removal: any one of bass, guitar, lead, which clears 2 of 2.

    $ tmp/micclash check plans/bristol.plan --without bass
    Clean: no clashes among 3 microphones.

    $ tmp/micclash compare plans/glasgow.plan plans/leeds.plan
    plans/glasgow.plan: clean, though the old check rejected it
    plans/leeds.plan: WRONGLY CALLED CLEAN by the old check
      4 clashes (4 triple). Best removal: any one of bass, guitar, keys, lead, which clears 4 of 4.
      It never looks at triples, such as:
        triple: 607.000 (guitar) + 609.000 (bass) - 610.025 (keys) = 605.975 MHz, 25 kHz from lead at 606.000 MHz (needs 50 kHz)
    The old check wrongly called 1 of 2 plans clean: plans/leeds.plan

Both commands exit with 0 if every plan is clean, 1 if any has a clash, and 2 for a wrong command
line or a plan that can't be read. Checking 200 microphones takes about a second, and 600 about 40.

## A plan

    # The lines may come in any order.
    clearance spacing 300 kHz
    clearance pair 100 kHz
    clearance triple 50 kHz

    mic host   612.500 MHz
    mic singer 606.000 MHz support
    mic lead   606.000 MHz headliner
    mic spare  606.000 MHz headliner

    never-together support headliner
    never-together lead spare

A `mic` has a one-word name, a frequency in MHz or kHz, and perhaps a group. `never-together` lists
groups or microphones of which no two are ever on at once. All others are taken to be on together.

All three clearances are required. It's a clash when one of these signals is nearer than its
clearance to another microphone, and all the microphones involved can be on at once:

| Clearance | Signals |
|-|-|
| spacing | A |
| pair | A + B, A - B, 2A + B, 2A - B, A - 2B |
| triple | A + B + C, A + B - C, C - A - B |

## What's proved
These hold for every plan, once it has been read. Most are stated in src/guarantees.stet.
- In a plan that's called clean, none of those signals is too near another microphone that can be
  on with its sources.
- The search finds every clash and makes none up, and a plan is clean exactly when it finds none.
- The terms of a clash add up exactly to its stray frequency.
- Transmitters that are never on together are never in one clash, and no others are let off.
- Removing a microphone clears the clashes that it's part of, keeps the rest and creates none.
- The order of the microphones never changes whether a plan is clean.
- A comparison's outcome is "wrongly called clean" exactly when the old check answered clean and
  the plan has a clash.

## What's only tested
- Reading a plan, which includes its groups, and that the order of its other lines doesn't matter.
- The printed text and the exit codes. The tests work out the printed sums again.
- That each clash is listed once, the counts, and the choice of the best removal. These are compared
  with a slow model, and with trying every removal.
- The old checker, what's passed to it, and the reason given for each of its misses. It runs in a
  sandbox, and has no say in the exact verdict.
