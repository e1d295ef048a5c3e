import random
import ./model { Show, pack_number }
import ./plan_file
import ./report
import ./tour_model { Tour, roomy_tour, tour_with_spares }

fn plan_of(lines: [Text]) -> Plan { plan_file.parse(lines.join("\n")) }

fn agrees_with_model(tour: Tour) -> Bool {
  retuning = Retuning.of(plan_of(tour.lines()))
  var model = tour
  lines = model.retune()
  report.retuning_lines(retuning) == lines and retuning.plan == plan_of(model.lines())
}

test "the moves, the split pairs, those with no room and the new plan are the model's" (
  drawn: Show,
  seed: u32,
) {
  set_time_limit(120s)
  expect agrees_with_model(each(Tour.of(drawn, seed), roomy_tour(seed), tour_with_spares(seed)))
}

test "retuning matches the model on 300 roomy tours, some with several moves or no room" {
  set_time_limit(120s)
  tours = List.filled_by(300, seed => roomy_tour(u32(seed)))
  for tour in tours { expect agrees_with_model(tour) }

  retunings = tours.map(tour => Retuning.of(plan_of(tour.lines())))
  expect retunings.any(retuning => retuning.moves.size >= 3)
  expect retunings.any(retuning => retuning.moves.size >= 1 and retuning.no_room.size >= 1)
}

test "retuning matches the model on 300 tours whose spares go, clear nothing or stay behind" {
  set_time_limit(120s)
  tours = List.filled_by(300, seed => tour_with_spares(u32(seed)))
  for tour in tours { expect agrees_with_model(tour) }

  plans = tours.map(tour => plan_of(tour.lines()))
  taken = plans.map(plan => Retuning.of(plan).moves.filter(move => move.spare_of is not none))
  expect taken.any(moves => moves.size >= 2)
  expect taken.any(moves => moves.any(move => move.clears == 0))
  expect plans.any(plan => leaves_a_spare_behind(plan))
  expect plans.any(plan => not Retuning.of(plan).split.is_empty())
}

// Does one of two spares end where it began, while the other doesn't?
fn leaves_a_spare_behind(plan: Plan) -> Bool {
  end = Retuning.of(plan).plan
  plan.mics.any(a => plan.mics.any(b => {
    plan.rules.are_spares(a, b) and end.mics.has(a) != end.mics.has(b)
  }))
}

test "a pair is never split if the plan treats its two packs alike" (seed: u32) {
  show = roomy_tour(seed).show
  twin = "mic twin {show.khz(0)} kHz\nmic main {show.khz(0)} kHz\nnever-together main twin"
  range = "{show.step} kHz to {60 * show.step} kHz step {show.step} kHz"
  others = Tour.of(Show { ..show, packs: show.packs[..3] }, seed).lines()
  end = Retuning.of(plan_of(others + [twin, "tuning main {range}", "tuning twin {range}"])).plan
  expect end.mics.filter(mic => mic.name is "main" | "twin") is [one, other]
    and one.khz == other.khz
}

test "each move clears what it says, creates nothing, and is one that the lines allow" (seed: u32) {
  tour = each(roomy_tour(seed), tour_with_spares(seed))
  var show = tour.show
  for move in Retuning.of(plan_of(tour.lines())).moves {
    pack = pack_number(move.mic.name)
    expect move.mic.khz == show.khz(pack) and move.to % show.step == 0
    expect tour.channels_for(pack) is some(channels) and channels.has(move.to / show.step)

    before = show.hits()
    show = show.with_pack_on(pack, move.to / show.step)
    expect show.hits() == before.filter(hit => not hit.blames(pack))
    expect show.hits().size == before.size - move.clears
    expect move.clears > 0 or move.spare_of is not none
  }
}

test "shuffling a plan's lines never changes the moves" (drawn: Show, seed: u32) {
  tour = each(Tour.of(drawn, seed), roomy_tour(seed), tour_with_spares(seed))
  var lines = tour.lines(), rng = random.new(seed)
  rng.shuffle(edit lines)
  (shuffled, retuning) = (Retuning.of(plan_of(lines)), Retuning.of(plan_of(tour.lines())))
  expect shuffled.moves == retuning.moves and shuffled.no_room == retuning.no_room
}
