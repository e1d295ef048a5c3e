// How `compare` sets the old check's verdicts beside the exact ones.
import server/scenarios { CommandResult, run_command }
import /src/main { printed, with_tool, write_plan }

test "compare shows which plans the real C code wrongly passes, and why" with scenarios {
  with_tool(() => {
    write_plan("fine", ["mic a 600 MHz", "mic b 601 MHz"])
    write_plan("close", ["mic a 600 MHz", "mic b 600.100 MHz"])
    write_plan("acts", ["mic a 600 MHz one", "mic b 600 MHz two", "never-together one two"])
    write_plan("rounded", ["mic a 600.049 MHz", "mic b 600.250 MHz"])
    write_plan("triple", ["mic a 600 MHz", "mic b 601 MHz", "mic c 603 MHz", "mic d 604 MHz"])
    expect run_command("compare fine close acts rounded triple") == printed(1, [
      "fine: clean, as the old check said",
      "close: not clean, as the old check said",
      "  1 clash (1 spacing). Best removal: any one of a, b, which clears 1 of 1.",
      "acts: clean, though the old check rejected it",
      "rounded: WRONGLY CALLED CLEAN by the old check",
      "  1 clash (1 spacing). Best removal: any one of a, b, which clears 1 of 1.",
      "  Hidden by its rounding, such as:",
      "    spacing: a at 600.049 MHz, 201 kHz from b at 600.250 MHz (needs 300 kHz)",
      "triple: WRONGLY CALLED CLEAN by the old check",
      "  4 clashes (4 triple). Best removal: any one of a, b, c, d, which clears 4 of 4.",
      "  It never looks at triples, such as:",
      "    triple: 601.000 (b) + 603.000 (c) - 604.000 (d) = 600.000 MHz, "
        + "0 kHz from a at 600.000 MHz (needs 50 kHz)",
      "The old check wrongly called 2 of 5 plans clean: rounded, triple",
    ])

    expect run_command("compare fine acts").exit_code == 0
    expect run_command("compare close fine").exit_code == 1
    expect run_command("compare").exit_code == 2
  })
}

test "compare gives examples only for a plan that the old check wrongly passed" with scenarios {
  with_tool(() => {
    write_plan("acts.plan", [
      "mic lead 606.000 MHz headliner",
      "mic singer 606.000 MHz support",
      "never-together support headliner",
    ])

    write_plan("close.plan", ["mic lead 606.000 MHz", "mic host 606.100 MHz"])
    write_plan("rounded.plan", ["mic lead 606.049 MHz", "mic host 606.250 MHz"])
    expect run_command("compare acts.plan close.plan rounded.plan") == printed(1, [
      "acts.plan: clean, though the old check rejected it",
      "close.plan: not clean, as the old check said",
      "  1 clash (1 spacing). Best removal: any one of host, lead, which clears 1 of 1.",
      "rounded.plan: WRONGLY CALLED CLEAN by the old check",
      "  1 clash (1 spacing). Best removal: any one of host, lead, which clears 1 of 1.",
      "  Hidden by its rounding, such as:",
      "    spacing: lead at 606.049 MHz, 201 kHz from host at 606.250 MHz (needs 300 kHz)",
      "The old check wrongly called 1 of 3 plans clean: rounded.plan",
    ])
  })
}

test "compare gives a reason and an example for every kind that was missed" with scenarios {
  with_tool(() => {
    too_close = "mic a 600.049 MHz\nmic b 600.250 MHz"
    evenly_spaced = "mic c 606 MHz\nmic d 607.040 MHz\nmic e 608.080 MHz"
    write_plan("p", [too_close, evenly_spaced, "mic f 612.961 MHz"])
    expect run_command("compare p") == printed(1, [
      "p: WRONGLY CALLED CLEAN by the old check",
      "  7 clashes (1 spacing, 2 pair, 4 triple). "
        + "Best removal: any one of c, d, which clears 6 of 7.",
      "  Hidden by its rounding, such as:",
      "    spacing: a at 600.049 MHz, 201 kHz from b at 600.250 MHz (needs 300 kHz)",
      "  Hidden by its rounding, such as:",
      "    pair: 2 x 607.040 (d) - 608.080 (e) = 606.000 MHz, "
        + "0 kHz from c at 606.000 MHz (needs 100 kHz)",
      "  It never looks at triples, such as:",
      "    triple: 606.000 (c) + 607.040 (d) - 612.961 (f) = 600.079 MHz, "
        + "30 kHz from a at 600.049 MHz (needs 50 kHz)",
      "The old check wrongly called 1 of 1 plan clean: p",
    ])
  })
}

test "compare explains that the old check never looks at bands" with scenarios {
  with_tool(() => {
    write_plan("show.plan", [
      "mic guitar 607 MHz",
      "mic lead 613.900 MHz",
      "blocked tv39 614 MHz to 622 MHz",
    ])
    expect run_command("compare show.plan") == printed(1, [
      "show.plan: WRONGLY CALLED CLEAN by the old check",
      "  1 clash (1 blocked). Best removal: lead, which clears 1 of 1.",
      "  It never looks at blocked bands, such as:",
      "    blocked: tv39 at 614.000 to 622.000 MHz, 100 kHz from lead at 613.900 MHz (needs 300 kHz)",
      "The old check wrongly called 1 of 1 plan clean: show.plan",
    ])
  })
}

test "compare goes on past a plan that can't be read, and says so" with scenarios {
  with_tool(() => {
    write_plan("fine", ["mic a 600 MHz"])
    expect run_command("compare missing fine") == CommandResult {
      exit_code: 2,
      stdout: "fine: clean, as the old check said\n"
        + "The old check wrongly called 0 of 1 plan clean (1 more couldn't be read)\n",
      stderr: "micclash: missing: no such file or folder\n",
    }
  })
}

table Sample | mics: Str                              | has_clash: Bool | is_wrongly_clean: Bool {
  fine       | "mic a 600 MHz\nmic b 601 MHz"         | false           | false
  acts       | "mic a 31 MHz\nmic b 31 MHz\nnever-together a b" | false | false
  close      | "mic a 600 MHz\nmic b 600.100 MHz"     | true            | false
  rounded    | "mic a 600.049 MHz\nmic b 600.250 MHz" | true            | true
  broken     | "mic a"                                | false           | false
}

type Samples = List<Sample> where 1 <= it.size <= 8

test "compare lists just the wrongly clean plans, in any mix" (samples: Samples) with scenarios {
  var files = List<Text>(), listed = List<Text>()
  for index, sample in samples {
    files.push("{sample.name}{index}")
    if sample.is_wrongly_clean { listed.push(files[index]) }
  }

  unread = samples.count(sample => sample == :broken)
  compared = (samples.size - unread).with_noun("plan")
  var last_line = "The old check wrongly called {listed.size} of {compared} clean"
  if not listed.is_empty() { last_line.add(": {listed.join(", ")}") }
  if unread > 0 { last_line.add(" ({unread} more couldn't be read)") }
  has_clash = samples.any(sample => sample.has_clash)
  with_tool(() => {
    for index, sample in samples { write_plan(files[index], [sample.mics]) }
    run = run_command("compare {files.join(" ")}")
    lines = run.stdout.lines()
    expect lines.last() == last_line
    expect lines.filter(line => line.contains("WRONGLY")).map(line => "{line.cut(':').0}") == listed
    expect run.stderr.lines().size == unread
    expect run.exit_code == if unread > 0 { 2 } else if has_clash { 1 } else { 0 }
  })
}
