// These tests run the real main on a simulated machine.
import server/scenarios {
  CommandResult, check_all_or_nothing, check_concurrent, main_host, read_file, run_command,
  write_file,
}
import ./model { PackNumber, Show, full_show, pack_name, summary_lines }
import ./plan { Clearances }
import ./samples { clearance_lines, usual_clearances }
import ./tour_model { Tour, roomy_tour, tour_with_spares }

fn with_tool(scene: fn()) { scenarios.run(main, autostart: false, scene) }

// The clearances are lines 1 to 3, so the first of these lines is line 4.
fn write_plan(name: Str, lines: [Str], clearances: Clearances = usual_clearances) {
  write_file(name, "{clearance_lines(clearances)}{lines.join("\n")}\n")
}

fn printed(exit_code: u8, lines: [Str]) -> CommandResult {
  CommandResult { exit_code, stdout: lines.join("\n") + "\n" }
}

fn refused(message: Str) -> CommandResult {
  CommandResult { exit_code: 2, stderr: "micclash: {message}\n" }
}

test "check names the transmitters behind each clash, and every removal that ties" with scenarios {
  with_tool(() => {
    write_plan("p", ["mic a 600 MHz", "mic b 601 MHz", "mic c 603 MHz", "mic d 604.025 MHz"])
    expect run_command("check p") == printed(1, [
      "triple: 601.000 (b) + 603.000 (c) - 604.025 (d) = 599.975 MHz, "
        + "25 kHz from a at 600.000 MHz (needs 50 kHz)",
      "triple: 600.000 (a) + 604.025 (d) - 603.000 (c) = 601.025 MHz, "
        + "25 kHz from b at 601.000 MHz (needs 50 kHz)",
      "triple: 600.000 (a) + 604.025 (d) - 601.000 (b) = 603.025 MHz, "
        + "25 kHz from c at 603.000 MHz (needs 50 kHz)",
      "triple: 601.000 (b) + 603.000 (c) - 600.000 (a) = 604.000 MHz, "
        + "25 kHz from d at 604.025 MHz (needs 50 kHz)",
      "Not clean: 4 clashes (4 triple) among 4 microphones.",
      "Best removal: any one of a, b, c, d, which clears 4 of 4.",
    ])
  })
}

test "the best removal can be tried with --without" with scenarios {
  with_tool(() => {
    write_plan("p", ["mic a 600 MHz", "mic b 601 MHz", "mic c 602 MHz", "mic d 602.200 MHz"])
    expect run_command("check p") == printed(1, [
      "pair: 2 x 601.000 (b) - 602.000 (c) = 600.000 MHz, "
        + "0 kHz from a at 600.000 MHz (needs 100 kHz)",
      "pair: 2 x 601.000 (b) - 600.000 (a) = 602.000 MHz, "
        + "0 kHz from c at 602.000 MHz (needs 100 kHz)",
      "spacing: c at 602.000 MHz, 200 kHz from d at 602.200 MHz (needs 300 kHz)",
      "Not clean: 3 clashes (1 spacing, 2 pair) among 4 microphones.",
      "Best removal: c, which clears 3 of 3.",
    ])

    expect run_command("check p --without c")
      == printed(0, ["Clean: no clashes among 3 microphones."])
    expect run_command("check p --without a --without d")
      == printed(0, ["Clean: no clashes among 2 microphones."])
    expect run_command("check p --without e") == refused("p: there's no microphone named e")
  })
}

fn victim_of(line: Str) -> Text {
  (_, some(landing)) = line.cut_text(" from ") else panic("no victim in {line}")
  landing.cut(' ').0
}

test "check prints the model's report, with any microphones left out" (
  drawn: Show,
  seed: u32,
  removed: List<PackNumber>,
) with scenarios {
  show = each(drawn, full_show(seed))
  without = removed.first_items(3).filter(pack => pack < show.packs.size)
  kept = List.filled_by(show.packs.size, pack => pack).filter(pack => not without.has(pack))
  hits = show.hits().filter(hit => not without.any(pack => hit.blames(pack)))
  summary = summary_lines(hits, kept)
  with_tool(() => {
    write_file("p", show.text())
    run = run_command("check p" + without.map(pack => " --without {pack_name(pack)}").join(""))
    expect run.exit_code == if hits.is_empty() { 0 } else { 1 }
    expect run.stderr == ""

    lines = run.stdout.lines().map(line => "{line}")
    expect lines.size == hits.size + summary.size and lines[hits.size..] == summary
    expect lines[..hits.size].sorted() == hits.map(hit => show.hit_line(hit)).sorted()

    by_frequency = hits.sorted_by(hit => (show.khz(hit.victim), hit.victim))
    expect lines[..hits.size].map(line => victim_of(line))
      == by_frequency.map(hit => pack_name(hit.victim))

    // A microphone's clashes with bands follow its others, in order of label.
    for index, hit in hits.sorted_by(hit => (show.khz(hit.victim), hit.victim, hit.block)) {
      if hit.kind() == "blocked" { expect lines[index] == show.hit_line(hit) }
    }
  })
}

test "acts that are never on together can share a channel" with scenarios {
  with_tool(() => {
    write_plan("p", ["mic a 600 MHz one", "mic b 600 MHz two", "never-together one two"])
    expect run_command("check p") == printed(0, ["Clean: no clashes among 2 microphones."])
  })
}

test "a group that no never-together line names is only a label" with scenarios {
  with_tool(() => {
    write_plan("p", ["mic a 600 MHz one", "mic b 600 MHz two"])
    expect run_command("check p") == printed(1, [
      "spacing: a at 600.000 MHz, 0 kHz from b at 600.000 MHz (needs 300 kHz)",
      "Not clean: 1 clash (1 spacing) among 2 microphones.",
      "Best removal: any one of a, b, which clears 1 of 1.",
    ])
  })
}

test "higher orders and harmonics don't count" with scenarios {
  with_tool(() => {
    write_plan("fifth_order", ["mic a 600 MHz", "mic b 601 MHz", "mic c 603 MHz"])
    write_plan("harmonic", ["mic a 200 MHz", "mic b 600 MHz", "mic c 611 MHz"])
    for name in ["fifth_order", "harmonic"] {
      expect run_command("check {name}") == printed(0, ["Clean: no clashes among 3 microphones."])
    }
  })
}

test "a stray isn't counted against one of its own sources" with scenarios {
  with_tool(() => {
    write_plan("octave", ["mic a 471 MHz", "mic b 942 MHz"])
    wide_pair = Clearances { ..usual_clearances, pair: 400 }
    write_plan("near", ["mic a 600 MHz", "mic b 600.350 MHz"], wide_pair)
    for name in ["octave", "near"] {
      expect run_command("check {name}") == printed(0, ["Clean: no clashes among 2 microphones."])
    }
  })
}

test "a plan that can't be read gets no verdict" with scenarios {
  with_tool(() => {
    write_plan("twice", ["mic a 600 MHz", "mic a 601 MHz"])
    write_file("empty", "")
    expect run_command("check twice") == refused("twice:5: a is listed twice")
    expect run_command("check empty")
      == refused("empty: there's no line like: clearance spacing 100 kHz")
    expect run_command("check missing") == refused("missing: no such file or folder")
    expect run_command("check").exit_code == 2
  })
}

test "every command refuses a plan with a NUL in a comment" with scenarios {
  with_tool(() => {
    damaged = "# note{"\u{0}".repeat(10)}mic b 606.1 MHz"
    write_plan("show.plan", ["mic a 606 MHz", damaged])
    refusal = refused("show.plan:5: the line has a control character in it")
    expect run_command("check show.plan") == refusal
    expect run_command("retune show.plan --save new.plan") == refusal
    expect read_file("new.plan") is none
    expect run_command("compare show.plan") == CommandResult {
      ..refusal,
      stdout: "The old check wrongly called 0 of 0 plans clean (1 more couldn't be read)\n",
    }
  })
}

const limit = "but a microphone has to be from 25 to 7000 MHz"

test "a plan with a slipped unit gets no verdict" with scenarios {
  with_tool(() => {
    write_plan("show.plan", ["mic lead 606 MHz", "mic guitar 607 MHz", "mic bass 608 kHz"])
    write_plan("good.plan", ["mic lead 606 MHz", "mic guitar 607 MHz"])
    refusal = refused("show.plan:6: bass is at 608 kHz, {limit}")
    expect run_command("check show.plan") == refusal
    expect run_command("compare show.plan good.plan") == CommandResult {
      ..refusal,
      stdout: "good.plan: clean, as the old check said\n"
        + "The old check wrongly called 0 of 1 plan clean (1 more couldn't be read)\n",
    }
  })
}

test "leaving out the microphone whose unit has slipped doesn't help" with scenarios {
  with_tool(() => {
    write_plan("show.plan", [
      "mic bass 608080 MHz band",
      "mic lead 606000 kHz",
      "mic guitar 607040 kHz",
    ])
    expect run_command("check show.plan --without bass")
      == refused("show.plan:4: bass is at 608080 MHz, {limit}")
  })
}

test "a microphone can be at 25 or 7000 MHz, and not a kilohertz beyond" with scenarios {
  with_tool(() => {
    write_plan("edges.plan", ["mic low 25000 kHz", "mic high 7000 MHz"])
    write_plan("low.plan", ["mic low 24.999 MHz"])
    write_plan("high.plan", ["mic high 7000001 kHz"])
    expect run_command("check edges.plan") == printed(0, ["Clean: no clashes among 2 microphones."])
    expect run_command("check low.plan") == refused("low.plan:4: low is at 24.999 MHz, {limit}")
    expect run_command("check high.plan") == refused("high.plan:4: high is at 7000001 kHz, {limit}")
  })
}

test "a stray counts even where no microphone can be" with scenarios {
  with_tool(() => {
    clearances = Clearances { spacing: 1, pair: 100, triple: 1 }
    write_plan("stray.plan", ["mic a 25 MHz", "mic b 600 MHz", "mic c 624.950 MHz"], clearances)
    expect run_command("check stray.plan") == printed(1, [
      "pair: 624.950 (c) - 600.000 (b) = 24.950 MHz, 50 kHz from a at 25.000 MHz (needs 100 kHz)",
      "pair: 624.950 (c) - 25.000 (a) = 599.950 MHz, 50 kHz from b at 600.000 MHz (needs 100 kHz)",
      "pair: 25.000 (a) + 600.000 (b) = 625.000 MHz, 50 kHz from c at 624.950 MHz (needs 100 kHz)",
      "Not clean: 3 clashes (3 pair) among 3 microphones.",
      "Best removal: any one of a, b, c, which clears 3 of 3.",
    ])
  })
}

test "a microphone has one clash with each band that it's in or too near" with scenarios {
  with_tool(() => {
    write_plan("show.plan", [
      "blocked tv39 614 MHz to 622 MHz",
      "blocked house 615500 kHz to 615.5 MHz",
      "mic lead 613.700 MHz",
      "mic spare 613.701 MHz",
      "mic guest 615.200 MHz",
      "mic host 615.400 MHz",
      "mic bass 622.300 MHz",
      "never-together lead spare",
    ])

    tv39 = "blocked: tv39 at 614.000 to 622.000 MHz"
    expect run_command("check show.plan") == printed(1, [
      "{tv39}, 299 kHz from spare at 613.701 MHz (needs 300 kHz)",
      "{tv39}, 0 kHz from guest at 615.200 MHz (needs 300 kHz)",
      "spacing: guest at 615.200 MHz, 200 kHz from host at 615.400 MHz (needs 300 kHz)",
      "blocked: house at 615.500 to 615.500 MHz, 100 kHz from host at 615.400 MHz (needs 300 kHz)",
      "{tv39}, 0 kHz from host at 615.400 MHz (needs 300 kHz)",
      "Not clean: 5 clashes (1 spacing, 4 blocked) among 5 microphones.",
      "Best removal: host, which clears 3 of 5.",
    ])
  })
}

test "every command refuses a microphone that's off its tuning" with scenarios {
  with_tool(() => {
    write_plan("show.plan", [
      "mic lead 606 MHz band",
      "mic guitar 607 MHz band",
      "mic bass 608.010 MHz band",
      "tuning band 606 MHz to 614 MHz step 25 kHz",
    ])
    refusal = refused("show.plan:6: bass can't tune to 608.010 MHz")
    expect run_command("check show.plan") == refusal
    expect run_command("check show.plan --without bass") == refusal
    expect run_command("retune show.plan") == refusal
    expect run_command("compare show.plan") == CommandResult {
      ..refusal,
      stdout: "The old check wrongly called 0 of 0 plans clean (1 more couldn't be read)\n",
    }
  })
}

const unknown_line =
  "a line has to begin with clearance, mic, never-together, tuning, locked or blocked"

test "the message for an unknown line names every word that may begin one" with scenarios {
  with_tool(() => {
    write_plan("p", ["lock a"])
    expect run_command("check p") == refused("p:4: {unknown_line}")
  })
}

test "a band makes no strays, and strays may land in it" with scenarios {
  with_tool(() => {
    write_plan("p", ["mic a 600 MHz", "mic b 601 MHz", "blocked tv 602 MHz to 602 MHz"])
    expect run_command("check p") == printed(0, ["Clean: no clashes among 2 microphones."])
  })
}

test "compare explains that the old check never looks at bands" with scenarios {
  with_tool(() => {
    write_plan("show.plan", [
      "mic guitar 607 MHz",
      "mic lead 613.900 MHz",
      "blocked tv39 614 MHz to 622 MHz",
    ])
    expect run_command("compare show.plan") == printed(1, [
      "show.plan: WRONGLY CALLED CLEAN by the old check",
      "  1 clash (1 blocked). Best removal: lead, which clears 1 of 1.",
      "  It never looks at blocked bands, such as:",
      "    blocked: tv39 at 614.000 to 622.000 MHz, 100 kHz from lead at 613.900 MHz (needs 300 kHz)",
      "The old check wrongly called 1 of 1 plan clean: show.plan",
    ])
  })
}

test "compare shows which plans the real C code wrongly passes, and why" with scenarios {
  with_tool(() => {
    write_plan("fine", ["mic a 600 MHz", "mic b 601 MHz"])
    write_plan("close", ["mic a 600 MHz", "mic b 600.100 MHz"])
    write_plan("acts", ["mic a 600 MHz one", "mic b 600 MHz two", "never-together one two"])
    write_plan("rounded", ["mic a 600.049 MHz", "mic b 600.250 MHz"])
    write_plan("triple", ["mic a 600 MHz", "mic b 601 MHz", "mic c 603 MHz", "mic d 604 MHz"])
    expect run_command("compare fine close acts rounded triple") == printed(1, [
      "fine: clean, as the old check said",
      "close: not clean, as the old check said",
      "  1 clash (1 spacing). Best removal: any one of a, b, which clears 1 of 1.",
      "acts: clean, though the old check rejected it",
      "rounded: WRONGLY CALLED CLEAN by the old check",
      "  1 clash (1 spacing). Best removal: any one of a, b, which clears 1 of 1.",
      "  Hidden by its rounding, such as:",
      "    spacing: a at 600.049 MHz, 201 kHz from b at 600.250 MHz (needs 300 kHz)",
      "triple: WRONGLY CALLED CLEAN by the old check",
      "  4 clashes (4 triple). Best removal: any one of a, b, c, d, which clears 4 of 4.",
      "  It never looks at triples, such as:",
      "    triple: 601.000 (b) + 603.000 (c) - 604.000 (d) = 600.000 MHz, "
        + "0 kHz from a at 600.000 MHz (needs 50 kHz)",
      "The old check wrongly called 2 of 5 plans clean: rounded, triple",
    ])

    expect run_command("compare fine acts").exit_code == 0
    expect run_command("compare close fine").exit_code == 1
    expect run_command("compare").exit_code == 2
  })
}

test "compare gives a reason and an example for every kind that was missed" with scenarios {
  with_tool(() => {
    too_close = "mic a 600.049 MHz\nmic b 600.250 MHz"
    evenly_spaced = "mic c 606 MHz\nmic d 607.040 MHz\nmic e 608.080 MHz"
    write_plan("p", [too_close, evenly_spaced, "mic f 612.961 MHz"])
    expect run_command("compare p") == printed(1, [
      "p: WRONGLY CALLED CLEAN by the old check",
      "  7 clashes (1 spacing, 2 pair, 4 triple). "
        + "Best removal: any one of c, d, which clears 6 of 7.",
      "  Hidden by its rounding, such as:",
      "    spacing: a at 600.049 MHz, 201 kHz from b at 600.250 MHz (needs 300 kHz)",
      "  Hidden by its rounding, such as:",
      "    pair: 2 x 607.040 (d) - 608.080 (e) = 606.000 MHz, "
        + "0 kHz from c at 606.000 MHz (needs 100 kHz)",
      "  It never looks at triples, such as:",
      "    triple: 606.000 (c) + 607.040 (d) - 612.961 (f) = 600.079 MHz, "
        + "30 kHz from a at 600.049 MHz (needs 50 kHz)",
      "The old check wrongly called 1 of 1 plan clean: p",
    ])
  })
}

table Sample | mics: Str                              | has_clash: Bool | is_wrongly_clean: Bool {
  fine       | "mic a 600 MHz\nmic b 601 MHz"         | false           | false
  acts       | "mic a 31 MHz\nmic b 31 MHz\nnever-together a b" | false | false
  close      | "mic a 600 MHz\nmic b 600.100 MHz"     | true            | false
  rounded    | "mic a 600.049 MHz\nmic b 600.250 MHz" | true            | true
  broken     | "mic a"                                | false           | false
}

type Samples = List<Sample> where 1 <= it.size <= 8

test "compare lists just the wrongly clean plans, in any mix" (samples: Samples) with scenarios {
  var files = List<Text>(), listed = List<Text>()
  for index, sample in samples {
    files.push("{sample.name}{index}")
    if sample.is_wrongly_clean { listed.push(files[index]) }
  }

  unread = samples.count(sample => sample == :broken)
  compared = (samples.size - unread).with_noun("plan")
  var last_line = "The old check wrongly called {listed.size} of {compared} clean"
  if not listed.is_empty() { last_line.add(": {listed.join(", ")}") }
  if unread > 0 { last_line.add(" ({unread} more couldn't be read)") }
  has_clash = samples.any(sample => sample.has_clash)
  with_tool(() => {
    for index, sample in samples { write_plan(files[index], [sample.mics]) }
    run = run_command("compare {files.join(" ")}")
    lines = run.stdout.lines()
    expect lines.last() == last_line
    expect lines.filter(line => line.contains("WRONGLY")).map(line => "{line.cut(':').0}") == listed
    expect run.stderr.lines().size == unread
    expect run.exit_code == if unread > 0 { 2 } else if has_clash { 1 } else { 0 }
  })
}

test "compare goes on past a plan that can't be read, and says so" with scenarios {
  with_tool(() => {
    write_plan("fine", ["mic a 600 MHz"])
    expect run_command("compare missing fine") == CommandResult {
      exit_code: 2,
      stdout: "fine: clean, as the old check said\n"
        + "The old check wrongly called 0 of 1 plan clean (1 more couldn't be read)\n",
      stderr: "micclash: missing: no such file or folder\n",
    }
  })
}

const three_in_a_row = """
  mic lead 606 MHz band
  mic guitar 607 MHz band
  mic bass 608 MHz band
  tuning band 606 MHz to 614 MHz step 25 kHz
  """

test "retune moves the first by name on a tie, and to the lower frequency on a tie" with scenarios {
  with_tool(() => {
    write_plan("show.plan", [three_in_a_row])
    expect run_command("retune show.plan") == printed(0, [
      "move bass from 608.000 to 607.900 MHz, which clears 2",
      "Clean: no clashes among 3 microphones.",
    ])
  })
}

const crowded = """
  # bass has nowhere to go until guitar has moved.
  tuning band 606 MHz to 614 MHz step 25 kHz
  tuning bass 606.100 MHz to 606.400 MHz step 100 kHz
  tuning keys 614 MHz to 620 MHz step 25 kHz
  locked lead
  blocked house 606.650 MHz to 606.650 MHz
  blocked tv39 614 MHz to 622 MHz
  mic lead   606.000 MHz band
  mic bass   606100 kHz band  # the old pack
  mic guitar 606.500 MHz band
  mic singer 606.300 MHz support
  mic keys   616.000 MHz band
  mic host   621.000 MHz
  never-together support band
  """

const crowded_report: List<Text> = [
  "blocked: tv39 at 614.000 to 622.000 MHz, 0 kHz from keys at 616.000 MHz (needs 300 kHz)",
  "blocked: tv39 at 614.000 to 622.000 MHz, 0 kHz from host at 621.000 MHz (needs 300 kHz)",
  "Not clean: 2 clashes (2 blocked) among 6 microphones.",
  "Best removal: any one of host, keys, which clears 1 of 2.",
]

const crowded_moves: List<Text> = [
  "move guitar from 606.500 to 606.950 MHz, which clears 1",
  "move bass from 606.100 to 606.300 MHz, which clears 1",
  "No room for keys.",
]

test "retune comes back to a microphone once another has made room" with scenarios {
  with_tool(() => {
    write_plan("show.plan", [crowded])
    expect run_command("retune show.plan") == printed(1, crowded_moves + crowded_report)
  })
}

test "--save writes a plan that isn't clean yet, and never replaces a file" with scenarios {
  with_tool(() => {
    write_plan("show.plan", [crowded])
    text = read_file("show.plan") else panic("the plan was just written")
    expect run_command("retune show.plan --save new.plan")
      == printed(1, crowded_moves + crowded_report)
    for name in ["show.plan", "new.plan"] {
      expect run_command("retune show.plan --save {name}") == refused("{name}: it already exists")
    }

    expect run_command("check new.plan") == printed(1, crowded_report)
    expect read_file("show.plan") == text
    expect read_file("new.plan")
      == text.replace("606100 kHz", "606.300 MHz").replace("606.500 MHz", "606.950 MHz")
  })
}

test "retune prints nothing if it can't save, and saves nothing if it can't read" with scenarios {
  with_tool(() => {
    write_plan("p", [three_in_a_row])
    expect run_command("retune p --save no/new") == refused("no/new: no such file or folder")
    expect run_command("retune missing --save new") == refused("missing: no such file or folder")
    main_host().edit_disk((edit disk) => disk.free_bytes = 0)
    expect run_command("retune p --save new") == refused("new: the disk is full")
    expect read_file("new") is none
  })
}

test "a save whose sync fails leaves no new file, and keeps an old one" with scenarios {
  (good_syncs, was_saved) = (each(0, 1), each(false, true))
  with_tool(() => {
    write_plan("p", [three_in_a_row])
    if was_saved { expect run_command("retune p --save new").exit_code == 0 }
    before = read_file("new")

    main_host().edit_disk((edit disk) => disk.syncs_before_failure = good_syncs)
    reason = if was_saved { "it already exists" } else { "the system reported an error" }
    expect run_command("retune p --save new") == refused("new: {reason}")
    expect read_file("new") == before
  })
}

test "a save that's interrupted leaves the whole plan or none" with scenarios {
  with_tool(() => {
    write_plan("p", [three_in_a_row])
    check_all_or_nothing("retune p --save new")
  })
}

test "of two saves to one name at once, only one goes through" with scenarios {
  with_tool(() => {
    write_plan("p", [three_in_a_row])
    write_plan("q", [crowded])
    check_concurrent("retune p --save new", "retune q --save new")
  })
}

test "retune prints the model's moves, and then what check prints for the saved plan" (
  drawn: Show,
  seed: u32,
) with scenarios {
  var tour = each(Tour.of(drawn, seed), roomy_tour(seed), tour_with_spares(seed))
  before = tour.lines().join("\n")
  moves = tour.retune().map(line => "{line}\n").join("")
  with_tool(() => {
    write_file("before", before)
    write_file("modeled", tour.lines().join("\n"))
    checked = run_command("check modeled")
    expected = CommandResult { ..checked, stdout: moves + checked.stdout }
    expect run_command("retune before") == expected
    expect run_command("retune before --save after") == expected
    expect run_command("check after") == checked
  })
}

test "retune only reports a plan in which nothing may move, or nothing needs to" with scenarios {
  with_tool(() => {
    write_plan("locked", [three_in_a_row, "locked band"])
    write_plan("untuned", ["mic a 600 MHz", "mic b 600 MHz"])
    write_plan("clean", [three_in_a_row.replace("608", "609")])
    write_plan("empty", [])
    for name in ["locked", "untuned", "clean", "empty"] {
      expect run_command("retune {name}") == run_command("check {name}")
    }
  })
}

const musical = """
  tuning cast 470 MHz to 542 MHz step 25 kHz
  tuning band 470 MHz to 542 MHz step 25 kHz
  tuning radio 470 MHz to 542 MHz step 25 kHz
  locked radio cast2
  blocked tv23 486 MHz to 494 MHz
  mic cast1 493.200 MHz cast
  mic cast2 507.925 MHz cast
  mic cast3 508.425 MHz cast
  mic cast4 482.925 MHz cast
  mic cast5 489.775 MHz cast
  mic cast6 474.475 MHz cast
  mic cast7 478.700 MHz cast
  mic cast8 484.000 MHz cast
  mic cast9 495.325 MHz cast
  mic cast10 521.850 MHz cast
  mic cast11 491.425 MHz cast
  mic cast12 511.025 MHz cast
  mic cast13 535.725 MHz cast
  mic cast14 473.100 MHz cast
  mic cast15 517.000 MHz cast
  mic cast16 519.900 MHz cast
  mic band1 516.400 MHz band
  mic band2 509.975 MHz band
  mic band3 520.675 MHz band
  mic band4 528.675 MHz band
  mic band5 489.675 MHz band
  mic band6 511.225 MHz band
  mic radio1 479.150 MHz radio
  mic radio2 519.650 MHz radio
  """

test "retune clears a musical of 24 microphones" with scenarios {
  with_tool(() => {
    write_plan("show.plan", [musical])
    expect run_command("retune show.plan") == printed(0, [
      "move cast6 from 474.475 to 475.950 MHz, which clears 26",
      "move cast11 from 491.425 to 476.825 MHz, which clears 19",
      "move cast10 from 521.850 to 512.350 MHz, which clears 16",
      "move band2 from 509.975 to 534.100 MHz, which clears 12",
      "move band5 from 489.675 to 477.225 MHz, which clears 12",
      "move band6 from 511.225 to 538.875 MHz, which clears 5",
      "move band1 from 516.400 to 511.750 MHz, which clears 4",
      "move cast1 from 493.200 to 474.825 MHz, which clears 1",
      "move cast16 from 519.900 to 531.175 MHz, which clears 1",
      "move cast5 from 489.775 to 498.025 MHz, which clears 1",
      "Clean: no clashes among 24 microphones.",
    ])
  })
}

const lead_and_spare = """
  mic lead 606.000 MHz band
  mic spare 606.000 MHz band
  tuning band 606.000 MHz to 614.000 MHz step 25 kHz
  never-together lead spare
  """

test "a spare goes straight after its microphone, before the next is picked" with scenarios {
  with_tool(() => {
    write_plan("show.plan", [
      lead_and_spare,
      "mic sax 607.300 MHz band",
      "mic piano 607.400 MHz band",
      "mic guitar 608.400 MHz band",
      "blocked tv37 598.000 MHz to 606.000 MHz",
    ])

    expect run_command("retune show.plan") == printed(0, [
      "move lead from 606.000 to 606.500 MHz, which clears 1",
      "move spare from 606.000 to 606.500 MHz with lead, which clears 1",
      "move piano from 607.400 to 607.650 MHz, which clears 1",
      "Clean: no clashes among 5 microphones.",
    ])
  })
}

test "a spare that's in no clash goes too, unless it's on another frequency" with scenarios {
  with_tool(() => {
    host = "mic host 606.100 MHz\nnever-together spare host"
    write_plan("same", [lead_and_spare, host])
    write_plan("near", [lead_and_spare.replace("spare 606.000", "spare 606.025"), host])
    lead = "move lead from 606.000 to 606.400 MHz, which clears 1"
    spare = "move spare from 606.000 to 606.400 MHz with lead, which clears 0"
    clean = "Clean: no clashes among 3 microphones."
    expect run_command("retune same") == printed(0, [lead, spare, clean])
    expect run_command("retune near") == printed(0, [lead, clean])
  })
}

test "spares go in order of name, and --save rewrites their lines" with scenarios {
  with_tool(() => {
    write_plan("show.plan", [
      "mic vocal 613.900 MHz band",
      "mic lead 613.900 MHz band",
      "mic backup 613.900 MHz band",
      "mic guitar 607.000 MHz band",
      "tuning band 606.000 MHz to 614.000 MHz step 25 kHz",
      "blocked tv39 614.000 MHz to 622.000 MHz",
      "never-together vocal lead backup",
    ])

    clean = "Clean: no clashes among 4 microphones."
    expect run_command("retune show.plan --save new.plan") == printed(0, [
      "move backup from 613.900 to 613.700 MHz, which clears 1",
      "move lead from 613.900 to 613.700 MHz with backup, which clears 1",
      "move vocal from 613.900 to 613.700 MHz with backup, which clears 1",
      clean,
    ])

    expect run_command("check new.plan") == printed(0, [clean])
    expect read_file("new.plan")
      == read_file("show.plan").map(text => text.replace("613.900", "613.700"))
  })
}

test "acts that only share a channel are retuned separately" with scenarios {
  with_tool(() => {
    write_plan("show.plan", [
      "mic lead 606.000 MHz headliner",
      "mic guitar 606.100 MHz headliner",
      "mic singer 606.000 MHz support",
      "tuning lead 606.000 MHz to 614.000 MHz step 25 kHz",
      "tuning support 606.000 MHz to 614.000 MHz step 25 kHz",
      "never-together support headliner",
    ])

    expect run_command("retune show.plan") == printed(0, [
      "move lead from 606.000 to 606.400 MHz, which clears 1",
      "Clean: no clashes among 3 microphones.",
    ])
  })
}

test "a microphone that has no room takes no spare anywhere" with scenarios {
  with_tool(() => {
    write_plan("show.plan", [
      "mic lead 616.000 MHz band",
      "mic spare 616.000 MHz band",
      "tuning band 614.000 MHz to 620.000 MHz step 25 kHz",
      "blocked tv39 614.000 MHz to 622.000 MHz",
      "never-together lead spare",
    ])

    tv39 = "blocked: tv39 at 614.000 to 622.000 MHz"
    expect run_command("retune show.plan") == printed(1, [
      "No room for lead, spare.",
      "{tv39}, 0 kHz from lead at 616.000 MHz (needs 300 kHz)",
      "{tv39}, 0 kHz from spare at 616.000 MHz (needs 300 kHz)",
      "Not clean: 2 clashes (2 blocked) among 2 microphones.",
      "Best removal: any one of lead, spare, which clears 1 of 2.",
    ])
  })
}

test "a spare stays if it may not move, can't tune there or would clash there" with scenarios {
  spare = each(
    "mic spare 606 MHz band\nlocked spare",
    "mic spare 606 MHz cases\ntuning spare 606 MHz to 614 MHz step 25 kHz\nlocked cases",
    "mic spare 606 MHz",
    "mic spare 606 MHz band\ntuning spare 606 MHz to 606.375 MHz step 25 kHz",
    "mic spare 606 MHz band\ntuning spare 606 MHz to 614 MHz step 250 kHz",
    "mic spare 606 MHz band\nmic guest 606.600 MHz\nnever-together guest lead",
  )

  with_tool(() => {
    host = "mic host 606.100 MHz\nnever-together spare host"
    write_plan("p", [lead_and_spare.replace("mic spare 606.000 MHz band", spare), host])
    expect run_command("retune p --save new") == printed(0, [
      "move lead from 606.000 to 606.400 MHz, which clears 1",
      "Split pair: lead is on 606.400 MHz, and spare is on 606.000 MHz.",
      "Clean: no clashes among {3 + spare.count("mic guest")} microphones.",
    ])

    expect read_file("new")
      == read_file("p").map(text => text.replace("lead 606.000", "lead 606.400"))
  })
}

test "a spare that stays holds up no other, and can be picked in its own right" with scenarios {
  with_tool(() => {
    write_plan("p", [
      lead_and_spare,
      "mic old 606 MHz band",
      "tuning old 606 MHz to 614 MHz step 250 kHz",
      "never-together lead old spare",
      "blocked tv37 598 MHz to 606 MHz",
    ])

    expect run_command("retune p") == printed(0, [
      "move lead from 606.000 to 606.300 MHz, which clears 1",
      "move spare from 606.000 to 606.300 MHz with lead, which clears 1",
      "move old from 606.000 to 606.500 MHz, which clears 1",
      "Split pair: lead is on 606.300 MHz, and old is on 606.500 MHz.",
      "Split pair: old is on 606.500 MHz, and spare is on 606.300 MHz.",
      "Clean: no clashes among 3 microphones.",
    ])
  })
}

test "of two spares that can be on together, only the first goes" with scenarios {
  with_tool(() => {
    write_plan("p", [
      lead_and_spare,
      "mic third 606 MHz band",
      "mic host 606.100 MHz",
      "mic guest 606.100 MHz",
      "never-together lead third",
      "never-together spare host guest",
      "never-together third host guest",
    ])

    expect run_command("retune p") == printed(0, [
      "move lead from 606.000 to 606.400 MHz, which clears 2",
      "move spare from 606.000 to 606.400 MHz with lead, which clears 1",
      "Split pair: lead is on 606.400 MHz, and third is on 606.000 MHz.",
      "Clean: no clashes among 5 microphones.",
    ])
  })
}

test "a spare's own spares don't go with it" with scenarios {
  with_tool(() => {
    write_plan("p", [
      lead_and_spare,
      "mic third 606 MHz support",
      "mic host 606.100 MHz",
      "tuning support 606 MHz to 614 MHz step 25 kHz",
      "never-together support lead",
      "never-together spare third host",
    ])

    expect run_command("retune p") == printed(0, [
      "move lead from 606.000 to 606.400 MHz, which clears 1",
      "move spare from 606.000 to 606.400 MHz with lead, which clears 0",
      "Split pair: spare is on 606.400 MHz, and third is on 606.000 MHz.",
      "Clean: no clashes among 4 microphones.",
    ])
  })
}

test "a microphone that has become a spare moves again, and is saved where it ends" with scenarios {
  with_tool(() => {
    write_plan("p", [
      "mic lead 606000  kHz band",
      "mic spare 606300  kHz band",
      "mic host 606.400 MHz",
      "tuning band 606 MHz to 614 MHz step 25 kHz",
      "blocked tv37 598 MHz to 606 MHz",
      "never-together lead spare",
      "never-together lead host",
    ])

    expect run_command("retune p --save new") == printed(0, [
      "move lead from 606.000 to 606.300 MHz, which clears 1",
      "move spare from 606.300 to 606.700 MHz, which clears 1",
      "move lead from 606.300 to 606.700 MHz with spare, which clears 0",
      "Clean: no clashes among 3 microphones.",
    ])

    expect read_file("new") == read_file("p").map(text => {
      text.replace("606000  kHz", "606.700  MHz").replace("606300  kHz", "606.700  MHz")
    })
  })
}

test "a pair that ends on two frequencies is reported" with scenarios {
  with_tool(() => {
    write_plan("show.plan", [
      "mic host 606.125 MHz",
      "mic lead 606.000 MHz",
      "mic spare 606.000 MHz",
      "tuning lead 606.000 MHz to 614.000 MHz step 25 kHz",
      "tuning spare 606.000 MHz to 614.000 MHz step 125 kHz",
      "never-together lead spare",
    ])

    expect run_command("retune show.plan") == printed(0, [
      "move lead from 606.000 to 606.425 MHz, which clears 1",
      "move spare from 606.000 to 606.500 MHz, which clears 1",
      "Split pair: lead is on 606.425 MHz, and spare is on 606.500 MHz.",
      "Clean: no clashes among 3 microphones.",
    ])
  })
}

test "split pairs are in order of name, between the moves and those with no room" with scenarios {
  with_tool(() => {
    write_plan("show.plan", [
      "mic vocal 606.000 MHz",
      "mic lead 606.000 MHz band",
      "mic backup 606.000 MHz band",
      "mic host 606.100 MHz",
      "mic keys 616.000 MHz",
      "tuning band 606.000 MHz to 614.000 MHz step 25 kHz",
      "tuning keys 614.000 MHz to 620.000 MHz step 25 kHz",
      "locked backup",
      "blocked tv39 614.000 MHz to 622.000 MHz",
      "never-together vocal lead backup",
      "never-together host vocal",
      "never-together host backup",
    ])

    retuned: List<Text> = [
      "move lead from 606.000 to 606.400 MHz, which clears 1",
      "Split pair: backup is on 606.000 MHz, and lead is on 606.400 MHz.",
      "Split pair: lead is on 606.400 MHz, and vocal is on 606.000 MHz.",
      "No room for keys.",
    ]

    checked: List<Text> = [
      "blocked: tv39 at 614.000 to 622.000 MHz, 0 kHz from keys at 616.000 MHz (needs 300 kHz)",
      "Not clean: 1 clash (1 blocked) among 5 microphones.",
      "Best removal: keys, which clears 1 of 1.",
    ]

    expect run_command("retune show.plan --save new.plan") == printed(1, retuned + checked)
    expect run_command("check new.plan") == printed(1, checked)
  })
}

test "a pair is split if a third microphone takes just one of them along" with scenarios {
  with_tool(() => {
    write_plan("show.plan", [
      "mic singer 606.000 MHz support",
      "mic drums 606.100 MHz support",
      "mic lead 606.000 MHz headliner",
      "mic spare 606.000 MHz headliner",
      "tuning singer 606.000 MHz to 614.000 MHz step 25 kHz",
      "tuning headliner 606.000 MHz to 614.000 MHz step 25 kHz",
      "never-together support headliner",
      "never-together lead spare",
      "never-together singer lead",
    ])

    expect run_command("retune show.plan") == printed(0, [
      "move singer from 606.000 to 606.400 MHz, which clears 1",
      "move lead from 606.000 to 606.400 MHz with singer, which clears 0",
      "Split pair: lead is on 606.400 MHz, and spare is on 606.000 MHz.",
      "Clean: no clashes among 4 microphones.",
    ])
  })
}

test "a pair that parts and meets again isn't split" with scenarios {
  with_tool(() => {
    write_plan("show.plan", [
      "mic lead 606.000 MHz band",
      "mic spare 606.000 MHz band",
      "mic sax 606.500 MHz band",
      "mic host 606.400 MHz",
      "tuning band 606.000 MHz to 614.000 MHz step 25 kHz",
      "blocked tv37 598.000 MHz to 606.000 MHz",
      "never-together lead spare host",
      "never-together lead sax",
    ])

    expect run_command("retune show.plan") == printed(0, [
      "move lead from 606.000 to 606.300 MHz, which clears 1",
      "move sax from 606.500 to 606.700 MHz, which clears 1",
      "move spare from 606.000 to 606.300 MHz, which clears 1",
      "Clean: no clashes among 4 microphones.",
    ])
  })
}

test "two that only became spares during retuning aren't a pair to split" with scenarios {
  with_tool(() => {
    write_plan("show.plan", [
      "mic lead 606.000 MHz",
      "mic spare 606.300 MHz",
      "mic host 606.400 MHz",
      "tuning lead 606.000 MHz to 606.300 MHz step 25 kHz",
      "tuning spare 606.000 MHz to 614.000 MHz step 25 kHz",
      "blocked tv37 598.000 MHz to 606.000 MHz",
      "never-together lead spare",
      "never-together lead host",
    ])

    expect run_command("retune show.plan") == printed(0, [
      "move lead from 606.000 to 606.300 MHz, which clears 1",
      "move spare from 606.300 to 606.700 MHz, which clears 1",
      "Clean: no clashes among 3 microphones.",
    ])
  })
}

test "--without may name a microphone twice, and the rest are still checked" with scenarios {
  with_tool(() => {
    write_plan("show.plan", [
      "mic lead 606.000 MHz",
      "mic guitar 607.000 MHz",
      "mic bass 609.000 MHz",
      "mic keys 610.025 MHz",
      "mic host 606.100 MHz",
      "mic sax 608.000 MHz",
    ])

    expect run_command("check show.plan --without host --without sax --without host")
      == printed(1, [
        "triple: 607.000 (guitar) + 609.000 (bass) - 610.025 (keys) = 605.975 MHz, "
          + "25 kHz from lead at 606.000 MHz (needs 50 kHz)",
        "triple: 606.000 (lead) + 610.025 (keys) - 609.000 (bass) = 607.025 MHz, "
          + "25 kHz from guitar at 607.000 MHz (needs 50 kHz)",
        "triple: 606.000 (lead) + 610.025 (keys) - 607.000 (guitar) = 609.025 MHz, "
          + "25 kHz from bass at 609.000 MHz (needs 50 kHz)",
        "triple: 607.000 (guitar) + 609.000 (bass) - 606.000 (lead) = 610.000 MHz, "
          + "25 kHz from keys at 610.025 MHz (needs 50 kHz)",
        "Not clean: 4 clashes (4 triple) among 4 microphones.",
        "Best removal: any one of bass, guitar, keys, lead, which clears 4 of 4.",
      ])
  })
}

test "compare gives examples only for a plan that the old check wrongly passed" with scenarios {
  with_tool(() => {
    write_plan("acts.plan", [
      "mic lead 606.000 MHz headliner",
      "mic singer 606.000 MHz support",
      "never-together support headliner",
    ])

    write_plan("close.plan", ["mic lead 606.000 MHz", "mic host 606.100 MHz"])
    write_plan("rounded.plan", ["mic lead 606.049 MHz", "mic host 606.250 MHz"])
    expect run_command("compare acts.plan close.plan rounded.plan") == printed(1, [
      "acts.plan: clean, though the old check rejected it",
      "close.plan: not clean, as the old check said",
      "  1 clash (1 spacing). Best removal: any one of host, lead, which clears 1 of 1.",
      "rounded.plan: WRONGLY CALLED CLEAN by the old check",
      "  1 clash (1 spacing). Best removal: any one of host, lead, which clears 1 of 1.",
      "  Hidden by its rounding, such as:",
      "    spacing: lead at 606.049 MHz, 201 kHz from host at 606.250 MHz (needs 300 kHz)",
      "The old check wrongly called 1 of 3 plans clean: rounded.plan",
    ])
  })
}

test "a rare line break in a comment is reported before an earlier mistake" with scenarios {
  with_tool(() => {
    write_plan("show.plan", ["mike lead 606 MHz", "# note\u{2028}mic host 606.1 MHz"])
    expect run_command("check show.plan")
      == refused("show.plan:5: the line has a control character in it")
  })
}

test "a NUL in a comment is reported after an earlier mistake" with scenarios {
  with_tool(() => {
    write_plan("show.plan", ["mike lead 606 MHz", "# note\u{0}mic host 606.1 MHz"])
    expect run_command("check show.plan") == refused("show.plan:4: {unknown_line}")
  })
}

test "a never-together line's names are checked before locks and tunings" with scenarios {
  with_tool(() => {
    write_plan("show.plan", [
      "mic lead 606.010 MHz",
      "tuning lead 606 MHz to 614 MHz step 25 kHz",
      "locked hots",
      "never-together lead spaer",
    ])
    expect run_command("check show.plan")
      == refused("show.plan:7: there's no microphone or group named spaer")
  })
}

test "a group with a microphone's name is reported before an unknown name" with scenarios {
  with_tool(() => {
    write_plan("show.plan", [
      "never-together lead spaer",
      "mic lead 606 MHz",
      "mic host 608 MHz lead",
    ])
    expect run_command("check show.plan")
      == refused("show.plan:6: lead is the name of both a group and a microphone")
  })
}

test "a misspelled group escapes its lock, and --save rewrites just the amount" with scenarios {
  with_tool(() => {
    lines = """
      mic lead\t6.06e2 mhz headlner # was 606 MHz
      mic bass 610 MHz headliner
      mic host +606100 KHZ
      tuning lead 606 MHz to 614 MHz step 25 kHz
      locked headliner
      """
    text = "{clearance_lines()}{lines}\n".replace("\n", "\r\n")
    write_file("show.plan", text)
    expect run_command("retune show.plan --save new.plan") == printed(0, [
      "move lead from 606.000 to 606.400 MHz, which clears 1",
      "Clean: no clashes among 3 microphones.",
    ])

    expect read_file("new.plan") == text.replace("6.06e2 mhz", "606.400 MHz")

    // --without takes a microphone's name, and not a group's.
    expect run_command("check new.plan --without headliner")
      == refused("new.plan: there's no microphone named headliner")
  })
}
