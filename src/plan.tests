import ./samples { usual_clearances }

fn mic(name: Str, group: Text? = none) -> Mic { Mic { name, khz: 600_000, group } }

fn keeping_apart(one: Text, other: Text) -> Rules {
  Rules { clearances: usual_clearances, never_with: Map.of_pairs([(one, Set.of([other]))]) }
}

test "two microphones are kept apart by either one's name or group" {
  a = mic("a", "support")
  b = mic("b", "headliner")
  rules = keeping_apart(each("a", "support"), each("b", "headliner"))
  expect not rules.can_meet(a, b) and not rules.can_meet(b, a)
}

test "two microphones that nothing keeps apart can be on at once" {
  rules = keeping_apart("support", "headliner")
  a = mic("a", "support")
  expect rules.can_meet(a, mic("b", "support"))
  expect rules.can_meet(a, mic("b", "band"))
  expect rules.can_meet(a, mic("b"))
  expect not rules.can_meet(a, a)
}

test "spares are on exactly one frequency, and are kept apart by their own names" {
  (a, b) = (mic("a", "support"), mic("b", "headliner"))
  (one, other) = (each("a", "support"), each("b", "headliner"))
  rules = keeping_apart(one, other)
  expect rules.are_spares(a, b) == (one == "a" and other == "b")
  expect rules.are_spares(b, a) == rules.are_spares(a, b)
  expect not rules.are_spares(a, Mic { ..b, khz: b.khz + 1 })
}

test "a plan is in order of frequency and then name, and a microphone can be left out" {
  plan = Plan([mic("b"), mic("a"), Mic { name: "c", khz: 500_000 }], Rules {
    clearances: usual_clearances,
  })

  expect plan.mics.map(mic => mic.name) == ["c", "a", "b"]
  expect plan.without("a").mics.map(mic => mic.name) == ["c", "b"]
}
