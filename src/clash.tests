import ./frequency { MicKhz }
import ./samples { usual_clearances }

fn mic(name: Str, khz: MicKhz) -> Mic { Mic { name, khz } }

fn hits(signal: Signal, khz: MicKhz) -> Bool {
  Clash { signal, victim: mic("victim", khz) }.breaks(Rules { clearances: usual_clearances })
}

test "each mix has the frequency that its name says" {
  (a, b, c) = (mic("a", 500_000), mic("b", 30_000), mic("c", 25_002))
  expect PairMix.all.map(mix => Signal.pair(mix, a, b).khz())
    == [530_000, 470_000, 1_030_000, 970_000, 440_000]
  expect TripleMix.all.map(mix => Signal.triple(mix, a, b, c).khz()) == [555_002, 504_998, -504_998]
}

test "a gap of exactly the clearance is enough, and a kilohertz less isn't" {
  (a, b, c) = (mic("a", 601_000), mic("b", 603_000), mic("c", 600_000))
  expect hits(:carrier(a), 601_299) and not hits(:carrier(a), 601_300)

  side = each(-1, 1)
  pair = Signal.pair(:double_less_one, a, c)
  expect hits(pair, 602_000 + side * 99) and not hits(pair, 602_000 + side * 100)

  triple = Signal.triple(:two_less_one, a, b, c)
  expect hits(triple, 604_000 + side * 49) and not hits(triple, 604_000 + side * 50)
}

test "two microphones on one frequency clash once" {
  expect hits(:carrier(mic("a", 600_000)), 600_000) != hits(:carrier(mic("z", 600_000)), 600_000)
}

test "keeping any two of a triple's four microphones apart clears it" {
  signal = Signal.triple(:two_less_one, mic("a", 601_000), mic("b", 603_000), mic("c", 600_000))
  clash = Clash { signal, victim: mic("d", 604_000) }
  one: Text = each("a", "b", "c", "d")
  other: Text = each("a", "b", "c", "d")
  rules = Rules { clearances: usual_clearances, never_with: Map.of_pairs([(one, Set.of([other]))]) }
  expect clash.breaks(rules) == (one == other)
}
