// Sums up a plan's clashes, and works out which single removal clears the most.
import ./blame { Blame, times_blamed }
import ./clash { Clash, Kind }
import ./plan { Plan }
import ./search { is_clash_of }

// The clashes of one kind, with the one that lands nearest its victim as an example.
pub data Finding { count: Int, closest: Clash }

pub type Verdict {
  pub readonly clash_count: Int = 0,
  pub readonly findings: Map<Kind, Finding> = Map(),
  pub readonly blame: Blame = Blame.empty(),
}
  claim @clash_count == @blame.clashes.size
  claim every kind: Kind {
    (@findings.get(kind)?.count else 0)
      == @blame.clashes.count(clash => clash.signal.kind() == kind)
  }
  claim every kind, finding in @findings {
    @blame.clashes.has(finding.closest) and finding.closest.signal.kind() == kind
  }
  claim every clash in @blame.clashes {
    @findings.get(clash.signal.kind()) is some(finding) and finding.closest.gap() <= clash.gap()
  }

// Removing any one of these microphones clears this many clashes.
pub data Removal { names: List<Text>, clears: Int }

pub fn Verdict.of(plan: Plan) -> Verdict {
  // It sums up each of the plan's clashes once, and nothing else.
  claim result.blame.is_for(plan)

  var verdict = Verdict {}
  for i, victim in plan.mics {
    invariant every clash: Clash {
      spec is_done = is_clash_of(plan, clash) and plan.mics[..i].has(clash.victim)
      verdict.blame.clashes.count_of(clash) == Int(is_done)
    }

    for clash in search.clashes_on(plan, victim) { verdict.tally(clash) }
  }

  verdict
}

fn Verdict.tally(edit self, clash: Clash) {
  proved require clash.mics().all_distinct(mic => mic.name)
  claim @blame.clashes == old @blame.clashes + [clash]

  @clash_count += 1
  @blame.add(clash)

  kind = clash.signal.kind()
  edit finding = @findings.get_or_insert_by(kind, () => Finding { count: 0, closest: clash })
  finding.count += 1
  if clash.gap() < finding.closest.gap() { finding.closest = clash }
}

pub fn Verdict.is_clean(self) -> Bool { @clash_count == 0 }

// Returns none for a clean plan. Every microphone that ties is named, so no order picks a winner.
pub fn Verdict.best_removal(self) -> Removal? {
  claim (result is none) == @is_clean()
  claim if result is some(best) { best.clears > 0 and not best.names.is_empty() }
  claim if result is some(best) {
    every name: Text {
      times_blamed(@blame.clashes, name) <= best.clears
        and best.names.has(name) == (times_blamed(@blame.clashes, name) == best.clears)
    }
  }

  claim if result is some(best) { best.names.strictly_sorted((a, b) => a < b) }

  prove if @blame.clashes.first() is some(first) {
    times_blamed(@blame.clashes, first.victim.name) > 0
  }

  clears = try @blame.counts.values().max()
  Removal { names: @blame.counts.filter((_, count) => count == clears).keys().sorted(), clears }
}
