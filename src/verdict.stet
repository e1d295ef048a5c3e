// Sums up a plan's clashes, and works out which single removal clears the most.
import ./clash { Clash, Kind }
import ./plan { Plan }
import ./search

// The clashes of one kind, with the one that lands nearest its victim as an example.
pub data Finding { count: Int, closest: Clash }

pub type Verdict {
  pub readonly clash_count: Int = 0,
  pub readonly findings: Map<Kind, Finding> = Map(),
  // How many clashes each microphone takes part in, as a source or as the victim.
  blame: Map<Text, Int> = Map(),
  // The clashes that have been summed up. There can be millions, so only proofs keep them.
  pub readonly clashes: ProofOnly<List<Clash>> = proof_only([]),
}
  claim @clash_count == @clashes.size
  claim every kind: Kind {
    (@findings.get(kind)?.count else 0) == @clashes.count(clash => clash.signal.kind() == kind)
  }
  claim every kind, finding in @findings {
    @clashes.has(finding.closest) and finding.closest.signal.kind() == kind
  }
  claim every clash in @clashes {
    @findings.get(clash.signal.kind()) is some(finding) and finding.closest.gap() <= clash.gap()
  }

// Removing any one of these microphones clears this many clashes.
pub data Removal { names: List<Text>, clears: Int }

pub spec fn is_clash_of(plan: Plan, clash: Clash) -> Bool {
  plan.mics.has(clash.victim) and search.lands_on(plan, clash.victim, clash)
}

pub fn Verdict.of(plan: Plan) -> Verdict {
  claim result.is_clean() == every clash: Clash { not is_clash_of(plan, clash) }

  // It sums up each of the plan's clashes once, and nothing else.
  claim every clash: Clash {
    result.clashes.count_of(clash) == Int(is_clash_of(plan, clash))
  }

  var verdict = Verdict {}
  for i, victim in plan.mics {
    invariant every clash: Clash {
      spec is_done = is_clash_of(plan, clash) and plan.mics[..i].has(clash.victim)
      verdict.clashes.count_of(clash) == Int(is_done)
    }

    prove not plan.mics[..i].has(victim)
    spec earlier = verdict.clashes
    clashes = search.clashes_on(plan, victim)
    for j, clash in clashes {
      invariant verdict.clashes == earlier + clashes[..j]

      verdict.tally(clash)
    }
  }

  prove if verdict.clashes.first() is some(first) { is_clash_of(plan, first) }
  verdict
}

fn Verdict.tally(edit self, clash: Clash) {
  claim @clashes == old @clashes + [clash]

  @clashes = proof_only(@clashes + [clash])
  @clash_count += 1
  for mic in clash.mics() { @blame.increment(mic.name) }

  kind = clash.signal.kind()
  edit finding = @findings.get_or_insert_by(kind, () => Finding { count: 0, closest: clash })
  finding.count += 1
  if clash.gap() < finding.closest.gap() { finding.closest = clash }
}

pub fn Verdict.is_clean(self) -> Bool { @clash_count == 0 }

// Returns none for a clean plan. Every microphone that ties is named, so no order picks a winner.
pub fn Verdict.best_removal(self) -> Removal? {
  clears = try @blame.values().max()
  Removal { names: @blame.filter((_, count) => count == clears).keys().sorted(), clears }
}
