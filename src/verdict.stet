// Sums up a plan's clashes, and works out which single removal clears the most.
import ./clash { Clash, Kind }
import ./plan { Mic, Plan }
import ./search

// The clashes of one kind, with the one that lands nearest its victim as an example.
pub data Finding { count: Int, closest: Clash }

pub type Verdict {
  pub readonly clash_count: Int = 0,
  pub readonly findings: Map<Kind, Finding> = Map(),
  // How many clashes each microphone takes part in, as a source or as the victim.
  blame: Map<Text, Int> = Map(),
  // The clashes that have been summed up. There can be millions, so only proofs keep them.
  pub readonly clashes: ProofOnly<List<Clash>> = proof_only([]),
}
  claim @clash_count == @clashes.size
  claim every kind: Kind {
    (@findings.get(kind)?.count else 0) == @clashes.count(clash => clash.signal.kind() == kind)
  }
  claim every kind, finding in @findings {
    @clashes.has(finding.closest) and finding.closest.signal.kind() == kind
  }
  claim every clash in @clashes {
    @findings.get(clash.signal.kind()) is some(finding) and finding.closest.gap() <= clash.gap()
  }
  claim every name: Text { (@blame.get(name) else 0) == times_blamed(@clashes, name) }
  claim every _, count in @blame { count > 0 }

// Removing any one of these microphones clears this many clashes.
pub data Removal { names: List<Text>, clears: Int }

pub spec fn is_clash_of(plan: Plan, clash: Clash) -> Bool {
  plan.mics.has(clash.victim) and search.lands_on(plan, clash.victim, clash)
}

pub spec fn blames(clash: Clash, name: Text) -> Bool { clash.mics().any(mic => mic.name == name) }

pub spec fn times_blamed(clashes: [Clash], name: Text) -> Int {
  clashes.count(clash => blames(clash, name))
}

pub fn Verdict.of(plan: Plan) -> Verdict {
  claim result.is_clean() == every clash: Clash { not is_clash_of(plan, clash) }

  // It sums up each of the plan's clashes once, and nothing else.
  claim every clash: Clash {
    result.clashes.count_of(clash) == Int(is_clash_of(plan, clash))
  }

  var verdict = Verdict {}
  for i, victim in plan.mics {
    invariant every clash: Clash {
      spec is_done = is_clash_of(plan, clash) and plan.mics[..i].has(clash.victim)
      verdict.clashes.count_of(clash) == Int(is_done)
    }

    spec earlier = verdict.clashes
    clashes = search.clashes_on(plan, victim)
    for j, clash in clashes {
      invariant verdict.clashes == earlier + clashes[..j]

      verdict.tally(clash)
    }
  }

  prove if verdict.clashes.first() is some(first) { is_clash_of(plan, first) }
  verdict
}

fn Verdict.tally(edit self, clash: Clash) {
  proved require clash.mics().all_distinct(mic => mic.name)
  claim @clashes == old @clashes + [clash]

  @clashes = proof_only(@clashes + [clash])
  @clash_count += 1
  add_blame(edit @blame, clash.mics())

  kind = clash.signal.kind()
  edit finding = @findings.get_or_insert_by(kind, () => Finding { count: 0, closest: clash })
  finding.count += 1
  if clash.gap() < finding.closest.gap() { finding.closest = clash }
}

fn add_blame(edit blame: Map<Text, Int>, mics: [Mic]) {
  proved require mics.all_distinct(mic => mic.name)
  proved require every _, count in blame { 0 < count < Int.max_value() }
  claim every name: Text {
    (blame.get(name) else 0)
      == ((old blame).get(name) else 0) + Int(mics.any(mic => mic.name == name))
  }

  claim every _, count in blame { count > 0 }

  for mic in mics { blame.increment(mic.name) }
}

pub fn Verdict.is_clean(self) -> Bool { @clash_count == 0 }

// Returns none for a clean plan. Every microphone that ties is named, so no order picks a winner.
pub fn Verdict.best_removal(self) -> Removal? {
  claim (result is none) == @is_clean()
  claim if result is some(best) { best.clears > 0 and not best.names.is_empty() }
  claim if result is some(best) {
    every name: Text {
      times_blamed(@clashes, name) <= best.clears
        and best.names.has(name) == (times_blamed(@clashes, name) == best.clears)
    }
  }

  claim if result is some(best) { best.names.strictly_sorted((a, b) => a < b) }

  prove if @clashes.first() is some(first) { times_blamed(@clashes, first.victim.name) > 0 }
  clears = try @blame.values().max()
  Removal { names: @blame.filter((_, count) => count == clears).keys().sorted(), clears }
}

// How many clashes each microphone is part of. Unlike a verdict, this can be kept up as they clear.
pub type Blame { counts: Map<Text, Int>, pub readonly clashes: ProofOnly<List<Clash>> }
  claim every name: Text { (@counts.get(name) else 0) == times_blamed(@clashes, name) }

pub spec fn Blame.is_for(self, plan: Plan) -> Bool {
  every clash: Clash { @clashes.count_of(clash) == Int(is_clash_of(plan, clash)) }
}

pub fn Blame.new(plan: Plan) -> Blame {
  claim result.is_for(plan)

  verdict = Verdict.of(plan)
  Blame { counts: verdict.blame, clashes: verdict.clashes }
}

pub fn Blame.count(self, name: Str) -> Int {
  claim result == times_blamed(@clashes, name)

  @counts.get(name) else 0
}

// Takes off the clashes that this microphone is part of.
pub fn Blame.clear(edit self, plan: Plan, mic: Mic) {
  proved require @is_for(plan), plan.mics.has(mic)
  claim @clashes == (old @clashes).filter(clash => not blames(clash, mic.name))

  // Only those that can be on with it share its clashes, so the rest aren't searched.
  near = plan.around(mic)
  spec var cleared: List<Clash> = []
  for i, victim in near.mics {
    invariant every clash: Clash {
      spec is_done = is_clash_of(near, clash) and near.mics[..i].has(clash.victim)
      cleared.count_of(clash) == Int(is_done and blames(clash, mic.name))
    }

    invariant every name: Text {
      (@counts.get(name) else 0) == times_blamed(@clashes, name) - times_blamed(cleared, name)
    }

    var found = search.clashes_on(near, victim)
    found.retain(clash => clash.has_mic(mic))
    remove_clashes(edit @counts, found)
    spec cleared = cleared + found
  }

  prove every clash: Clash {
    cleared.count_of(clash) == Int(is_clash_of(plan, clash) and blames(clash, mic.name))
  }

  prove every name: Text {
    times_blamed(@clashes.filter(clash => not blames(clash, mic.name)), name)
      == times_blamed(@clashes, name) - times_blamed(cleared, name)
  } by {
    prove is_permutation(@clashes, @clashes.filter(clash => not blames(clash, mic.name)) + cleared)
  }

  @clashes = proof_only(@clashes.filter(clash => not blames(clash, mic.name)))
}

fn remove_clashes(edit blame: Map<Text, Int>, clashes: [Clash]) {
  proved require every clash in clashes { clash.mics().all_distinct(mic => mic.name) }
  claim every name: Text {
    (blame.get(name) else 0) == ((old blame).get(name) else 0) - times_blamed(clashes, name)
  }

  for clash in clashes { remove_blame(edit blame, clash.mics()) }
}

fn remove_blame(edit blame: Map<Text, Int>, mics: [Mic]) {
  proved require mics.all_distinct(mic => mic.name)
  claim every name: Text {
    (blame.get(name) else 0)
      == ((old blame).get(name) else 0) - Int(mics.any(mic => mic.name == name))
  }

  for mic in mics { blame.get_or_insert(mic.name, 0) -= 1 }
}
