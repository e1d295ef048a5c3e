import ./model { Fit, Hit, Show, full_shows }
import ./plan_file

fn number_of(mic: Mic) -> Int { mic.name[1..].to_int() else panic("packs are named mN") }

fn found_hits(show: Show) -> List<Hit> {
  plan = plan_file.parse(show.text())
  var hits = List<Hit>()
  for clash in plan.mics.flat_map(victim => clashes_on(plan, victim)) {
    var factors = List.filled(show.packs.size, 0)
    for term in clash.signal.terms() { factors[number_of(term.mic)] = term.factor }
    hits.push(Hit { factors, victim: number_of(clash.victim) })
  }

  hits.sorted()
}

test "the search finds the model's clashes, each once" (drawn: Show) {
  show = Show { ..drawn, fit: each(Fit.all) }
  expect found_hits(show) == show.hits()
}

test "the same goes for full shows" {
  for show in full_shows() { expect found_hits(show) == show.hits() }
}

test "the largest frequencies and clearances don't overflow" {
  var text = ""
  for kind in ["spacing", "pair", "triple"] { text.add("clearance {kind} 3000000 MHz\n") }
  for name in ["a", "b", "c", "d"] { text.add("mic {name} 3000000 MHz\n") }
  plan = plan_file.parse(text)

  // Three carriers, six of 2A - B and three of A + B - C.
  expect clashes_on(plan, plan.mics[3]).size == 12
}
