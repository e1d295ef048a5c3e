import ./model { Fit, Hit, Show, full_shows, pack_number }
import ./plan_file

fn found_hits(show: Show) -> List<Hit> {
  plan = plan_file.parse(show.text())
  var hits = List<Hit>()
  for clash in plan.mics.flat_map(victim => clashes_on(plan, victim)) {
    var factors = List.filled(show.packs.size, 0)
    for term in clash.signal.terms() { factors[pack_number(term.mic.name)] = term.factor }
    var hit = Hit { factors, victim: pack_number(clash.victim.name) }
    if clash.signal is :blocked(band, _) {
      hit.block = band.label[2..].to_int() else panic("blocks are labeled tvN")
    }

    hits.push(hit)
  }

  hits.sorted()
}

test "the search finds the model's clashes, each once" (drawn: Show) {
  show = Show { ..drawn, fit: each(Fit.all) }
  expect found_hits(show) == show.hits()
}

test "the search finds the model's clashes in shows that fill the band" {
  for show in full_shows() { expect found_hits(show) == show.hits() }
}

test "the largest frequencies and clearances don't overflow the search" {
  // Three carriers, six of 2A - B and three of A + B - C. The widest clearances also take in three
  // of A + B, six of 2A + B and A + B + C.
  (clearance, count) = each((7000, 12), (3_000_000, 22))
  var text = ""
  for kind in ["spacing", "pair", "triple"] { text.add("clearance {kind} {clearance} MHz\n") }
  for name in ["a", "b", "c", "d"] { text.add("mic {name} 7000 MHz\n") }
  plan = plan_file.parse(text)
  expect clashes_on(plan, plan.mics[3]).size == count
}

// The strays of a generated show are never this low.
test "a stray of one kilohertz counts, and a mix that comes to zero doesn't" {
  (b, count) = each(("600.001", 1), ("600.000", 0))
  clearances = "clearance spacing 1 kHz\nclearance pair 30 MHz\nclearance triple 1 kHz"
  plan = plan_file.parse("{clearances}\nmic low 25 MHz\nmic a 600 MHz\nmic b {b} MHz")
  expect clashes_on(plan, plan.mics[0]).size == count
}
