// Counts the clashes that each microphone is part of, as a source or as the victim. That's how many
// it would clear by being removed, or by moving to a free frequency.
import ./clash { Clash }
import ./plan { Mic, Plan }
import ./search { is_clash_of }

pub type Blame {
  pub readonly counts: Map<Text, Int> = Map(),
  // The clashes that have been counted. There can be millions, so only proofs keep them.
  pub readonly clashes: ProofOnly<List<Clash>> = proof_only([]),
}
  claim every name: Text { (@counts.get(name) else 0) == times_blamed(@clashes, name) }
  claim every _, count in @counts { count > 0 }

pub spec fn blames(clash: Clash, name: Text) -> Bool { clash.mics().any(mic => mic.name == name) }

pub spec fn times_blamed(clashes: [Clash], name: Text) -> Int {
  clashes.count(clash => blames(clash, name))
}

// Has it counted each of the plan's clashes once, and nothing else?
pub spec fn Blame.is_for(self, plan: Plan) -> Bool {
  every clash: Clash { @clashes.count_of(clash) == Int(is_clash_of(plan, clash)) }
}

pub fn Blame.empty() -> Blame {
  claim result.clashes.is_empty()

  Blame {}
}

pub fn Blame.of(plan: Plan) -> Blame {
  claim result.is_for(plan)

  var blame = Blame.empty()
  for i, victim in plan.mics {
    invariant every clash: Clash {
      spec is_done = is_clash_of(plan, clash) and plan.mics[..i].has(clash.victim)
      blame.clashes.count_of(clash) == Int(is_done)
    }

    spec earlier = blame.clashes
    clashes = search.clashes_on(plan, victim)
    for j, clash in clashes {
      invariant blame.clashes == earlier + clashes[..j]

      blame.add(clash)
    }
  }

  blame
}

pub fn Blame.count(self, name: Str) -> Int {
  claim result == times_blamed(@clashes, name)

  @counts.get(name) else 0
}

pub fn Blame.add(edit self, clash: Clash) {
  proved require clash.mics().all_distinct(mic => mic.name)
  claim @clashes == old @clashes + [clash]

  @clashes = proof_only(@clashes + [clash])
  change_counts(edit @counts, clash.mics(), 1)
}

// Takes off the clashes that this microphone is part of.
pub fn Blame.clear(edit self, plan: Plan, mic: Mic) {
  proved require @is_for(plan), plan.mics.has(mic)
  claim @clashes == (old @clashes).filter(clash => not blames(clash, mic.name))

  // Only those that can be on with it share its clashes, so the rest aren't searched.
  near = plan.around(mic)
  spec var cleared: List<Clash> = []
  for i, victim in near.mics {
    invariant every clash: Clash {
      spec is_done = is_clash_of(near, clash) and near.mics[..i].has(clash.victim)
      cleared.count_of(clash) == Int(is_done and blames(clash, mic.name))
    }

    invariant every name: Text {
      (@counts.get(name) else 0) == times_blamed(@clashes, name) - times_blamed(cleared, name)
    }

    var found = search.clashes_on(near, victim)
    found.retain(clash => clash.has_mic(mic))
    take_off(edit @counts, found)
    spec cleared = cleared + found
  }

  prove every clash: Clash {
    cleared.count_of(clash) == Int(is_clash_of(plan, clash) and blames(clash, mic.name))
  }

  prove every name: Text {
    times_blamed(@clashes.filter(clash => not blames(clash, mic.name)), name)
      == times_blamed(@clashes, name) - times_blamed(cleared, name)
  } by {
    prove is_permutation(@clashes, @clashes.filter(clash => not blames(clash, mic.name)) + cleared)
  }

  @clashes = proof_only(@clashes.filter(clash => not blames(clash, mic.name)))
  @counts.retain((_, count) => count > 0)
}

fn take_off(edit counts: Map<Text, Int>, clashes: [Clash]) {
  proved require every clash in clashes { clash.mics().all_distinct(mic => mic.name) }
  claim every name: Text {
    (counts.get(name) else 0) == ((old counts).get(name) else 0) - times_blamed(clashes, name)
  }

  for clash in clashes { change_counts(edit counts, clash.mics(), -1) }
}

fn change_counts(edit counts: Map<Text, Int>, mics: [Mic], change: Int) {
  proved require mics.all_distinct(mic => mic.name)
  claim every name: Text {
    spec is_blamed = mics.any(mic => mic.name == name)
    (counts.get(name) else 0)
      == ((old counts).get(name) else 0) + if is_blamed { change } else { 0 }
  }

  for mic in mics { counts.get_or_insert(mic.name, 0) += change }
}
