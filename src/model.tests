// Generated shows, and a slow model of their clashes that calls none of the program's code.
import random

// Channel N is at N steps, so any mix of channels is a whole number of steps too. Having few makes
// near misses common, and lets every kind of mix land on a microphone.
pub type Channel = Int where 1 <= it <= 60
pub type Step = Int where 25_000 <= it <= 7_000_000 / 60  // In kHz, for channels of 25 to 7000 MHz.

// A clearance of this width covers gaps of fewer steps. The tightest that does so ends a kilohertz
// past the last such gap, and the widest ends exactly on the next, so each tries one side of an
// edge.
pub type Width = Int where 1 <= it <= 4
pub type Fit = tightest | widest

pub type Act = everyone | support | headliner | encore
pub data Pack { channel: Channel, act: Act }
pub type Packs = List<Pack> where it.size <= 7

// A name on a never-together line.
pub type Name = pack(PackNumber) | act(Act)
pub type PackNumber = Int where 0 <= it < 7
pub type Apart = List<List<Name>> where it.size <= 4

// The channels between two ends, which may be in either order.
pub data Block { one_end: Channel, other_end: Channel }
pub type Blocks = List<Block> where it.size <= 3

// `apart` may hold any names. The show's plan has just those that a plan may have.
pub data Show {
  packs: Packs,
  apart: Apart,
  spacing: Width,
  pair: Width,
  triple: Width,
  step: Step,
  fit: Fit,
  blocks: Blocks = [],
}

pub fn Show.khz(self, pack: Int) -> Int { @packs[pack].channel * @step }

pub fn Show.with_pack_on(self, pack: Int, channel: Channel) -> Show {
  var moved = self
  moved.packs[pack].channel = channel
  moved
}

// The ends of a blocked band, in kHz.
fn Show.ends(self, block: Int) -> (Int, Int) {
  (one, other) = (@blocks[block].one_end * @step, @blocks[block].other_end * @step)
  (min(one, other), max(one, other))
}

fn Show.gap_to_block(self, pack: Int, block: Int) -> Int {
  (low, high) = @ends(block)
  max(0, max(low - @khz(pack), @khz(pack) - high))
}

// The clearance in kHz, for a signal with this many sources.
fn Show.clearance(self, sources: Int) -> Int {
  width = [@spacing, @pair, @triple][sources - 1]
  match @fit {
    :tightest => (width - 1) * @step + 1
    :widest => width * @step
  }
}

// Generated shows lean toward few packs on the lowest channels, so this one fills the band.
pub fn full_show(seed: u32) -> Show {
  var rng = random.new(seed)
  packs = List.filled_by(7, _ => Pack { channel: 1 + rng.below(60), act: Act.all[rng.below(4)] })
  apart = List.filled_by(rng.below(4), _ => List.filled_by(2 + rng.below(3), _ => {
    if rng.below(2) == 0 { Name.pack(rng.below(7)) } else { Name.act(Act.all[1 + rng.below(3)]) }
  }))

  widths = List.filled_by(3, _ => 1 + rng.below(4))
  (step, fit) = (25_000 + rng.below(90_000), Fit.all[rng.below(2)])
  blocks = List.filled_by(rng.below(4), _ => {
    one_end = 1 + rng.below(50)
    Block { one_end, other_end: one_end + rng.below(11) }
  })

  Show { packs, apart, spacing: widths[0], pair: widths[1], triple: widths[2], step, fit, blocks }
}

// The first 300 full shows, each with both fits.
pub fn full_shows() -> List<Show> {
  shows = List.filled_by(300, seed => full_show(u32(seed)))
  shows.flat_map(show => Fit.all.map(fit => Show { ..show, fit }))
}

// In a show's plan, pack N is named mN.
pub fn pack_name(pack: Int) -> Text { "m{pack}" }

pub fn pack_number(name: Str) -> Int {
  name.strip_prefix("m")?.to_int() else panic("{name} isn't a pack's name")
}

pub fn Name.word(self) -> Text {
  match self {
    :pack(number) => pack_name(number)
    :act(act) => act.name
  }
}

pub fn never_together_line(names: [Name]) -> Text {
  "never-together {names.map(name => name.word()).join(" ")}"
}

pub fn Show.packs_named(self, name: Name) -> List<Int> {
  List.filled_by(@packs.size, number => number).filter(number => match name {
    :pack(named) => number == named
    :act(act) => act != :everyone and @packs[number].act == act
  })
}

// Each name has to stand for some packs, and no pack can be named twice, even through its act.
pub fn Show.allows(self, names: [Name]) -> Bool {
  named = names.flat_map(name => @packs_named(name))
  names.all(name => not @packs_named(name).is_empty()) and Set.of(named).size == named.size
}

fn Show.never_together(self) -> List<List<Name>> {
  var lines = List<List<Name>>()
  for names in @apart {
    var line = List<Name>()
    for name in names {
      if @allows(line + [name]) { line.push(name) }
    }

    if line.size >= 2 { lines.push(line) }
  }

  lines
}

// Returns the show as the lines of a plan, in which block N is labeled tvN.
pub fn Show.lines(self) -> List<Text> {
  var lines: List<Text> = [
    "clearance spacing {@clearance(1)} kHz",
    "clearance pair {@clearance(2)} kHz",
    "clearance triple {@clearance(3)} kHz",
  ]

  for index, pack in @packs {
    group = if pack.act == :everyone { "" } else { pack.act.name }
    lines.push("mic {pack_name(index)} {@khz(index)} kHz {group}")
  }

  for block in reverse 0..@blocks.size {
    (low, high) = @ends(block)
    lines.push("blocked tv{block} {low} kHz to {mhz(high)} MHz")
  }

  lines + @never_together().map(names => never_together_line(names))
}

pub fn Show.text(self) -> Text { @lines().join("\n") }

// Of the names on one line, at most one is ever on.
pub fn Show.are_on_together(self, packs: [Int]) -> Bool {
  @never_together().all(names => {
    names.count(name => @packs_named(name).any(number => packs.has(number))) <= 1
  })
}

// Does one line name both packs, and not just their acts?
pub fn Show.lists_both(self, one: Int, other: Int) -> Bool {
  @never_together().any(names => names.has(Name.pack(one)) and names.has(Name.pack(other)))
}

// A clash, with a factor for each pack in the show. Those that take no part have 0, as all do
// in a clash with a block.
pub data Hit { factors: List<Int>, victim: Int, block: Int = no_block }

const no_block = -1

Hit is Ordered

// Every way to add and subtract this many packs, using at most `order` signals in all.
fn all_factors(packs: Int, order: Int) -> List<List<Int>> {
  if packs == 0 { return [[]] }

  var all = List<List<Int>>()
  for factor in -order..=order {
    for rest in all_factors(packs - 1, order - factor.abs()) { all.push(rest + [factor]) }
  }

  all
}

pub fn Show.hits(self) -> List<Hit> {
  var hits = List<Hit>()
  for factors in all_factors(@packs.size, 3) {
    var sources = List<Int>(), signal = 0
    for index, factor in factors {
      if factor != 0 { sources.push(index) }
      signal += factor * @khz(index)
    }

    for victim in 0..@packs.size {
      if signal <= 0 or sources.has(victim) { continue }
      is_near = (signal - @khz(victim)).abs() < @clearance(sources.size)
      is_hit = match sources {
        // Two close carriers are one clash, which lands on the higher.
        [only] => is_near and factors[only] == 1 and (signal, only) < (@khz(victim), victim)
        else => is_near
      }

      if is_hit and @are_on_together(sources + [victim]) { hits.push(Hit { factors, victim }) }
    }
  }

  for victim in 0..@packs.size {
    for block in 0..@blocks.size {
      if @gap_to_block(victim, block) < @clearance(1) {
        hits.push(Hit { factors: List.filled(@packs.size, 0), victim, block })
      }
    }
  }

  hits.sorted()
}

pub fn Hit.blames(self, pack: Int) -> Bool { @victim == pack or @factors[pack] != 0 }

pub fn Hit.kind(self) -> Text {
  if @block != no_block { "blocked" } else { kinds[@factors.count(factor => factor != 0) - 1] }
}

const kinds: List<Text> = ["spacing", "pair", "triple", "blocked"]

pub fn mhz(khz: Int) -> Text { "{khz / 1000}.{(khz % 1000).zero_pad(3)}" }

// The line that a report should have for this hit.
pub fn Show.hit_line(self, hit: Hit) -> Text {
  victim_khz = @khz(hit.victim)
  victim = "{pack_name(hit.victim)} at {mhz(victim_khz)} MHz"
  if hit.block != no_block {
    (low, high) = @ends(hit.block)
    band = "tv{hit.block} at {mhz(low)} to {mhz(high)} MHz"
    gap = @gap_to_block(hit.victim, hit.block)
    return "blocked: {band}, {gap} kHz from {victim} (needs {@clearance(1)} kHz)"
  }

  sources = List
    .filled_by(@packs.size, pack => pack)
    .filter(pack => hit.factors[pack] != 0)
    .sorted_by(pack => (-hit.factors[pack], @khz(pack)))
  stray = sources.sum(pack => hit.factors[pack] * @khz(pack))
  terms = sources.map(pack => {
    factor = hit.factors[pack]
    sign = if factor > 0 { "+" } else { "-" }
    "{sign} {if factor.abs() == 2 { "2 x " } else { "" }}{mhz(@khz(pack))} ({pack_name(pack)})"
  })

  signal = if sources is [only] {
    "{pack_name(only)} at"
  } else {
    "{terms.join(" ").trim_prefix("+ ")} ="
  }

  landing = "{(stray - victim_khz).abs()} kHz from {victim}"
  clearance = @clearance(sources.size)
  "{hit.kind()}: {signal} {mhz(stray)} MHz, {landing} (needs {clearance} kHz)"
}

// The lines that a report should end with, if it has these hits among these packs.
pub fn summary_lines(hits: [Hit], packs: [Int]) -> List<Text> {
  among = "among {packs.size.with_noun("microphone")}."
  if hits.is_empty() { return ["Clean: no clashes {among}"] }

  counts = kinds
    .filter(kind => hits.any(hit => hit.kind() == kind))
    .map(kind => "{hits.count(hit => hit.kind() == kind).with_commas()} {kind}")
  most = packs.map(pack => hits.count(hit => hit.blames(pack))).max() else panic("hits have packs")
  best = packs.filter(pack => hits.count(hit => hit.blames(pack)) == most).map(pack_name)
  choice = if best is [only] { only } else { "any one of {best.join(", ")}" }
  [
    "Not clean: {hits.size.with_noun("clash", "clashes")} ({counts.join(", ")}) {among}",
    "Best removal: {choice}, which clears {most.with_commas()} of {hits.size.with_commas()}.",
  ]
}

// Where a signal is, in the cases in which a slip in the search would show.
type Boundary = just_too_near | just_clear | at_zero

// Returns each mix, as its factors in order, that this show has at a boundary of some victim.
fn Show.boundaries(self) -> List<(List<Int>, Boundary)> {
  var found = List<(List<Int>, Boundary)>()
  packs = List.filled_by(@packs.size, pack => pack)
  for factors in all_factors(packs.size, 3) {
    sources = packs.filter(pack => factors[pack] != 0)
    if sources.is_empty() { continue }
    signal = sources.sum(pack => factors[pack] * @khz(pack))
    clearance = @clearance(sources.size)
    for victim in packs {
      gap = (signal - @khz(victim)).abs()
      boundary: Boundary = if signal == 0 and gap < clearance {
        :at_zero
      } else if signal > 0 and gap == clearance - 1 {
        :just_too_near
      } else if signal > 0 and gap == clearance {
        :just_clear
      } else {
        continue
      }

      if not sources.has(victim) and @are_on_together(sources + [victim]) {
        found.push((sources.map(pack => factors[pack]).sorted(), boundary))
      }
    }
  }

  found
}

test "full shows reach both sides of every mix's clearance, and the mixes that come to zero" {
  reached = Set.of(full_shows().flat_map(show => show.boundaries()))
  pairs: List<List<Int>> = [[1, 1], [-1, 1], [1, 2], [-1, 2], [-2, 1]]
  triples: List<List<Int>> = [[1, 1, 1], [-1, 1, 1], [-1, -1, 1]]
  for mix in pairs + triples + [[1]] {
    expect reached.has((mix, :just_too_near)) and reached.has((mix, :just_clear))
    expect reached.has((mix, :at_zero)) == (mix[0] < 0)
  }
}
