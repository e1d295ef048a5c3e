// What a clash is. Finding them is search.stet's job.
import ./frequency { Khz, MicKhz }
import ./plan { Band, Clearances, Mic, Rules }

type Factor = Int where -2 <= it <= 2

// The second- and third-order mixes of two transmitters, A and B.
pub table PairMix | a: Factor | b: Factor {
  sum             | 1         | 1
  difference      | 1         | -1
  double_plus_one | 2         | 1
  double_less_one | 2         | -1
  one_less_double | 1         | -2
}

// The third-order mixes of three transmitters. A and B always have the same sign.
pub table TripleMix | a_and_b: Factor | c: Factor {
  sum               | 1               | 1
  two_less_one      | 1               | -1
  one_less_two      | -1              | 1
}

pub type Signal =
  | carrier(Mic)
  | pair(PairMix, Mic, Mic)
  | triple(TripleMix, Mic, Mic, Mic)
  | blocked(Band, MicKhz)  // A band has a signal at each of its frequencies.

pub type Kind = spacing | pair | triple | blocked

// A signal that lands on a microphone's channel, or too near it.
pub data Clash { signal: Signal, victim: Mic }

pub data Term { factor: Factor, mic: Mic }

pub fn PairMix.khz(self, a: Khz, b: Khz) -> Int { @a * a + @b * b }

pub fn Signal.khz(self) -> Int {
  match self {
    :carrier(a) => a.khz
    :pair(mix, a, b) => mix.khz(a.khz, b.khz)
    :triple(mix, a, b, c) => mix.a_and_b * (a.khz + b.khz) + mix.c * c.khz
    :blocked(_, khz) => khz
  }
}

// The arithmetic that a report shows for the signal. A band has none.
pub fn Signal.terms(self) -> List<Term> {
  claim self is :blocked(_, _) or result.sum(term => term.factor * term.mic.khz) == @khz()

  match self {
    :carrier(a) => [Term { factor: 1, mic: a }]
    :pair(mix, a, b) => [Term { factor: mix.a, mic: a }, Term { factor: mix.b, mic: b }]
    :triple(mix, a, b, c) => [
      Term { factor: mix.a_and_b, mic: a },
      Term { factor: mix.a_and_b, mic: b },
      Term { factor: mix.c, mic: c },
    ]
    :blocked(_, _) => []
  }
}

pub fn Signal.kind(self) -> Kind {
  match self {
    :carrier(_) => :spacing
    :pair(_, _, _) => :pair
    :triple(_, _, _, _) => :triple
    :blocked(_, _) => :blocked
  }
}

pub fn Kind.clearance(self, clearances: Clearances) -> Khz {
  match self {
    :spacing | :blocked => clearances.spacing
    :pair => clearances.pair
    :triple => clearances.triple
  }
}

// A mix that comes out negative isn't lost: another row of its table gives the same stray.
pub fn is_too_near(signal: Int, victim: Khz, clearance: Khz) -> Bool {
  signal > 0 and victim - clearance < signal < victim + clearance
}

fn comes_before(a: Mic, b: Mic) -> Bool { a.khz < b.khz or (a.khz == b.khz and a.name < b.name) }

// A + B and B + A are one stray, and two close carriers are one clash. Only one spelling counts,
// and only the nearest frequency of a band.
fn Clash.is_in_order(self) -> Bool {
  match @signal {
    :carrier(a) => comes_before(a, @victim)
    :pair(mix, a, b) => mix != :sum or comes_before(a, b)
    :triple(mix, a, b, c) => comes_before(a, b) and (mix != :sum or comes_before(b, c))
    :blocked(band, khz) => khz == band.range.nearest_to(@victim.khz)
  }
}

fn Clash.can_all_meet(self, rules: Rules) -> Bool {
  match @signal {
    :carrier(a) => rules.can_meet(a, @victim)
    :pair(_, a, b) => rules.can_three_meet(a, b, @victim)
    :triple(_, a, b, c) => rules.can_four_meet(a, b, c, @victim)
    :blocked(band, _) => rules.blocked.has(band)
  }
}

pub fn Clash.breaks(self, rules: Rules) -> Bool {
  is_too_near(@signal.khz(), @victim.khz, @signal.kind().clearance(rules.clearances))
    and @is_in_order()
    and @can_all_meet(rules)
}

// How far the signal is from its victim, in kHz.
pub fn Clash.gap(self) -> Int { (@signal.khz() - @victim.khz).abs() }

// The microphones that a clash blames. Removing any one of them clears it.
pub fn Clash.mics(self) -> List<Mic> {
  match @signal {
    :carrier(a) => [a, @victim]
    :pair(_, a, b) => [a, b, @victim]
    :triple(_, a, b, c) => [a, b, c, @victim]
    :blocked(_, _) => [@victim]
  }
}

// This spares a search the copies that `mics` makes.
pub fn Clash.has_mic(self, mic: Mic) -> Bool {
  claim result == @mics().has(mic)

  @victim == mic or match @signal {
    :carrier(a) => a == mic
    :pair(_, a, b) => a == mic or b == mic
    :triple(_, a, b, c) => a == mic or b == mic or c == mic
    :blocked(_, _) => false
  }
}

pub spec fn Signal.comes_from(self, mics: [Mic]) -> Bool {
  match self {
    :carrier(a) => mics.has(a)
    :pair(_, a, b) => mics.has(a) and mics.has(b)
    :triple(_, a, b, c) => mics.has(a) and mics.has(b) and mics.has(c)
    :blocked(_, _) => true
  }
}
