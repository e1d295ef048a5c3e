// Generated shows, and a slow model of their clashes that calls none of the program's code.

// A narrow band makes near misses common, and lets every kind of mix land on a microphone.
pub type Channel = Int where 1 <= it <= 60
pub type Width = Int where 1 <= it <= 4
pub type Act = everyone | support | headliner | encore
pub data Pack { khz: Channel, act: Act }
pub type Packs = List<Pack> where it.size <= 7

// The support is never on with the headliner. With `has_spare`, nor is pack 0 with pack 1.
pub data Show { packs: Packs, has_spare: Bool, spacing: Width, pair: Width, triple: Width }

// Returns the show as the lines of a plan, in which pack N is named mN.
pub fn Show.lines(self) -> List<Text> {
  var lines: List<Text> = [
    "clearance spacing {@spacing} kHz",
    "clearance pair {@pair} kHz",
    "clearance triple {@triple} kHz",
  ]

  for index, pack in @packs {
    group = if pack.act == :everyone { "" } else { pack.act.name }
    lines.push("mic m{index} {pack.khz} kHz {group}")
  }

  if @packs.any(pack => pack.act == :support) and @packs.any(pack => pack.act == :headliner) {
    lines.push("never-together support headliner")
  }

  if @has_spare and @packs.size >= 2 { lines.push("never-together m0 m1") }
  lines
}

pub fn Show.text(self) -> Text { @lines().join("\n") }

fn Show.are_on_together(self, packs: [Int]) -> Bool {
  acts = packs.map(index => @packs[index].act)
  not (acts.has(:support) and acts.has(:headliner))
    and not (@has_spare and packs.has(0) and packs.has(1))
}

// A clash, with a factor for each pack in the show. Those that take no part have 0.
pub data Hit { factors: List<Int>, victim: Int }

Hit is Ordered

// Every way to add and subtract this many packs, using at most `order` signals in all.
fn all_factors(packs: Int, order: Int) -> List<List<Int>> {
  if packs == 0 { return [[]] }

  var all = List<List<Int>>()
  for factor in -order..=order {
    for rest in all_factors(packs - 1, order - factor.abs()) { all.push(rest + [factor]) }
  }

  all
}

pub fn Show.hits(self) -> List<Hit> {
  var hits = List<Hit>()
  for factors in all_factors(@packs.size, 3) {
    var sources = List<Int>(), signal = 0
    for index, factor in factors {
      if factor != 0 { sources.push(index) }
      signal += factor * @packs[index].khz
    }

    for victim, pack in @packs {
      if signal <= 0 or sources.has(victim) or not @are_on_together(sources + [victim]) { continue }
      gap = (signal - pack.khz).abs()
      is_hit = match sources {
        // Two close carriers are one clash, which lands on the higher.
        [only] => factors[only] == 1 and gap < @spacing and (signal, only) < (pack.khz, victim)
        [_, _] => gap < @pair
        else => gap < @triple
      }

      if is_hit { hits.push(Hit { factors, victim }) }
    }
  }

  hits.sorted()
}
