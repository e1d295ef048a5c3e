// Generated shows with tunings and locks, and a slow model of retuning them that calls none of the
// program's code.
import random
import ./model { Act, Channel, Name, Show, full_show, mhz, pack_name }

// A tuning, in channels.
data Reach { low: Channel, high: Channel, stride: Int }

fn Reach.channels(self) -> List<Int> {
  List
    .filled_by(@high + 1, channel => channel)
    .filter(channel => { channel >= @low and (channel - @low) % @stride == 0 })
}

pub type Tour { pub show: Show, reaches: Map<Name, Reach>, locked: List<Name> }

// Any tuning that has all of these channels.
fn reach_around(channels: [Channel], edit rng: random.Rng) -> Reach {
  (lowest, highest) = (channels.min() else panic("no packs"), channels.max() else panic("no packs"))
  wanted = 1 + rng.below(3)
  stride = if channels.all(channel => (channel - lowest) % wanted == 0) { wanted } else { 1 }
  low = lowest - stride * rng.below((lowest - 1) / stride + 1)
  Reach { low, high: highest + rng.below(61 - highest), stride }
}

// Gives most of the show's packs and acts a tuning, and locks a few.
pub fn Tour.of(show: Show, seed: u32) -> Tour {
  var rng = random.new(seed), reaches = Map<Name, Reach>(), locked = List<Name>()
  names =
    List.filled_by(show.packs.size, pack => Name.pack(pack)) + Act.all.map(act => Name.act(act))
  for name in names {
    channels = show.packs_named(name).map(pack => show.packs[pack].channel)
    if channels.is_empty() { continue }
    if rng.below(3) > 0 { reaches[name] = reach_around(channels, edit rng) }
    if rng.below(8) == 0 { locked.push(name) }
  }

  Tour { show, reaches, locked }
}

// Seven packs seldom leave any room, so this has five.
pub fn roomy_tour(seed: u32) -> Tour {
  show = full_show(seed)
  apart = show.apart.map(names => names.filter(name => name is not :pack(5 | 6)))
  Tour.of(Show { ..show, packs: show.packs[..5], apart }, seed)
}

// Packs seldom share a channel by chance, so this puts three on one, and lists some of them by
// name.
pub fn tour_with_spares(seed: u32) -> Tour {
  var show = roomy_tour(seed).show, rng = random.new(seed), names = List<Name>()
  var packs: List<Int> = [0, 1, 2, 3, 4]
  rng.shuffle(edit packs)
  for pack in packs[..3] {
    show = show.with_pack_on(pack, show.packs[packs[0]].channel)
    names.push(Name.pack(pack))
  }

  lines: List<List<Name>> = if rng.below(2) == 0 { [names] } else { [names[..2], names[1..]] }
  Tour.of(Show { ..show, apart: lines + show.apart.first_items(2) }, seed)
}

pub fn Tour.lines(self) -> List<Text> {
  step = @show.step
  tunings = @reaches.map((name, reach) => {
    range = "{mhz(reach.low * step)} MHz to {reach.high * step} kHz"
    "tuning {name.word()} {range} step {reach.stride * step} kHz"
  })

  @show.lines() + tunings + @locked.map(name => "locked {name.word()}")
}

// Returns none if the pack may not move.
pub fn Tour.channels_for(self, pack: Int) -> List<Int>? {
  (own, act) = (Name.pack(pack), Name.act(@show.packs[pack].act))
  if @locked.has(own) or @locked.has(act) { return none }
  if @reaches.get(own) is some(reach) { return reach.channels() }
  (try @reaches.get(act)).channels()
}

fn clashes_of(show: Show, pack: Int) -> Int { show.hits().count(hit => hit.blames(pack)) }

// The packs that may move and are part of a clash.
fn Tour.waiting(self) -> List<Int> {
  List.filled_by(@show.packs.size, pack => pack).filter(pack => {
    @channels_for(pack) is not none and clashes_of(@show, pack) > 0
  })
}

fn Tour.nearest_free(self, pack: Int) -> Int? {
  now = @show.packs[pack].channel
  for channel in (try @channels_for(pack)).sorted_by(channel => ((channel - now).abs(), channel)) {
    if clashes_of(@show.with_pack_on(pack, channel), pack) == 0 { return channel }
  }

  none
}

fn Tour.spares_of(self, pack: Int) -> List<Int> {
  List.filled_by(@show.packs.size, other => other).filter(other => {
    other != pack and @show.khz(other) == @show.khz(pack) and @show.lists_both(pack, other)
  })
}

fn Tour.can_go_to(self, pack: Int, channel: Channel) -> Bool {
  @channels_for(pack) is some(channels)
    and channels.has(channel)
    and clashes_of(@show.with_pack_on(pack, channel), pack) == 0
}

// A line for each two packs that began as each other's spares, and are now on different
// frequencies.
fn Tour.split_since(self, start: Tour) -> List<Text> {
  var lines = List<Text>()
  for one in 0..@show.packs.size {
    for other in start.spares_of(one) {
      if other < one or @show.khz(one) == @show.khz(other) { continue }
      here = "{pack_name(one)} is on {mhz(@show.khz(one))} MHz"
      there = "{pack_name(other)} is on {mhz(@show.khz(other))} MHz"
      lines.push("Split pair: {here}, and {there}.")
    }
  }

  lines
}

// Retunes the show, and returns the lines that should come before its report.
pub fn Tour.retune(edit self) -> List<Text> {
  start = self
  var lines = List<Text>()
  loop {
    choices =
      @waiting().filter_map(pack => (-clashes_of(@show, pack), pack, try @nearest_free(pack)))
    (fewer, pack, channel) = choices.min() else break
    journey = "from {mhz(@show.khz(pack))} to {mhz(channel * @show.step)} MHz"
    lines.push("move {pack_name(pack)} {journey}, which clears {-fewer}")
    spares = @spares_of(pack)
    @show = @show.with_pack_on(pack, channel)
    for spare in spares {
      if not @can_go_to(spare, channel) { continue }
      move = "move {pack_name(spare)} {journey} with {pack_name(pack)}"
      lines.push("{move}, which clears {clashes_of(@show, spare)}")
      @show = @show.with_pack_on(spare, channel)
    }
  }

  lines.append(@split_since(start))
  stuck = @waiting().map(pack_name)
  if not stuck.is_empty() { lines.push("No room for {stuck.join(", ")}.") }
  lines
}
