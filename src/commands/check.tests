// What `check` counts as a clash, and how it reports that.
import server/scenarios { run_command, write_file }
import /src/main { printed, refused, with_tool, write_plan }
import /src/model { PackNumber, Show, full_show, pack_name, summary_lines }
import /src/plan { Clearances }
import /src/samples { usual_clearances }

test "check names the transmitters behind each clash, and every removal that ties" with scenarios {
  with_tool(() => {
    write_plan("p", ["mic a 600 MHz", "mic b 601 MHz", "mic c 603 MHz", "mic d 604.025 MHz"])
    expect run_command("check p") == printed(1, [
      "triple: 601.000 (b) + 603.000 (c) - 604.025 (d) = 599.975 MHz, "
        + "25 kHz from a at 600.000 MHz (needs 50 kHz)",
      "triple: 600.000 (a) + 604.025 (d) - 603.000 (c) = 601.025 MHz, "
        + "25 kHz from b at 601.000 MHz (needs 50 kHz)",
      "triple: 600.000 (a) + 604.025 (d) - 601.000 (b) = 603.025 MHz, "
        + "25 kHz from c at 603.000 MHz (needs 50 kHz)",
      "triple: 601.000 (b) + 603.000 (c) - 600.000 (a) = 604.000 MHz, "
        + "25 kHz from d at 604.025 MHz (needs 50 kHz)",
      "Not clean: 4 clashes (4 triple) among 4 microphones.",
      "Best removal: any one of a, b, c, d, which clears 4 of 4.",
    ])
  })
}

test "acts that are never on together can share a channel" with scenarios {
  with_tool(() => {
    write_plan("p", ["mic a 600 MHz one", "mic b 600 MHz two", "never-together one two"])
    expect run_command("check p") == printed(0, ["Clean: no clashes among 2 microphones."])
  })
}

test "a group that no never-together line names is only a label" with scenarios {
  with_tool(() => {
    write_plan("p", ["mic a 600 MHz one", "mic b 600 MHz two"])
    expect run_command("check p") == printed(1, [
      "spacing: a at 600.000 MHz, 0 kHz from b at 600.000 MHz (needs 300 kHz)",
      "Not clean: 1 clash (1 spacing) among 2 microphones.",
      "Best removal: any one of a, b, which clears 1 of 1.",
    ])
  })
}

test "higher orders and harmonics don't count" with scenarios {
  with_tool(() => {
    write_plan("fifth_order", ["mic a 600 MHz", "mic b 601 MHz", "mic c 603 MHz"])
    write_plan("harmonic", ["mic a 200 MHz", "mic b 600 MHz", "mic c 611 MHz"])
    for name in ["fifth_order", "harmonic"] {
      expect run_command("check {name}") == printed(0, ["Clean: no clashes among 3 microphones."])
    }
  })
}

test "a stray isn't counted against one of its own sources" with scenarios {
  with_tool(() => {
    write_plan("octave", ["mic a 471 MHz", "mic b 942 MHz"])
    wide_pair = Clearances { ..usual_clearances, pair: 400 }
    write_plan("near", ["mic a 600 MHz", "mic b 600.350 MHz"], wide_pair)
    for name in ["octave", "near"] {
      expect run_command("check {name}") == printed(0, ["Clean: no clashes among 2 microphones."])
    }
  })
}

test "a stray counts even where no microphone can be" with scenarios {
  with_tool(() => {
    clearances = Clearances { spacing: 1, pair: 100, triple: 1 }
    write_plan("stray.plan", ["mic a 25 MHz", "mic b 600 MHz", "mic c 624.950 MHz"], clearances)
    expect run_command("check stray.plan") == printed(1, [
      "pair: 624.950 (c) - 600.000 (b) = 24.950 MHz, 50 kHz from a at 25.000 MHz (needs 100 kHz)",
      "pair: 624.950 (c) - 25.000 (a) = 599.950 MHz, 50 kHz from b at 600.000 MHz (needs 100 kHz)",
      "pair: 25.000 (a) + 600.000 (b) = 625.000 MHz, 50 kHz from c at 624.950 MHz (needs 100 kHz)",
      "Not clean: 3 clashes (3 pair) among 3 microphones.",
      "Best removal: any one of a, b, c, which clears 3 of 3.",
    ])
  })
}

test "a microphone has one clash with each band that it's in or too near" with scenarios {
  with_tool(() => {
    write_plan("show.plan", [
      "blocked tv39 614 MHz to 622 MHz",
      "blocked house 615500 kHz to 615.5 MHz",
      "mic lead 613.700 MHz",
      "mic spare 613.701 MHz",
      "mic guest 615.200 MHz",
      "mic host 615.400 MHz",
      "mic bass 622.300 MHz",
      "never-together lead spare",
    ])

    tv39 = "blocked: tv39 at 614.000 to 622.000 MHz"
    expect run_command("check show.plan") == printed(1, [
      "{tv39}, 299 kHz from spare at 613.701 MHz (needs 300 kHz)",
      "{tv39}, 0 kHz from guest at 615.200 MHz (needs 300 kHz)",
      "spacing: guest at 615.200 MHz, 200 kHz from host at 615.400 MHz (needs 300 kHz)",
      "blocked: house at 615.500 to 615.500 MHz, 100 kHz from host at 615.400 MHz (needs 300 kHz)",
      "{tv39}, 0 kHz from host at 615.400 MHz (needs 300 kHz)",
      "Not clean: 5 clashes (1 spacing, 4 blocked) among 5 microphones.",
      "Best removal: host, which clears 3 of 5.",
    ])
  })
}

test "a band makes no strays, and strays may land in it" with scenarios {
  with_tool(() => {
    write_plan("p", ["mic a 600 MHz", "mic b 601 MHz", "blocked tv 602 MHz to 602 MHz"])
    expect run_command("check p") == printed(0, ["Clean: no clashes among 2 microphones."])
  })
}

test "the best removal can be tried with --without" with scenarios {
  with_tool(() => {
    write_plan("p", ["mic a 600 MHz", "mic b 601 MHz", "mic c 602 MHz", "mic d 602.200 MHz"])
    expect run_command("check p") == printed(1, [
      "pair: 2 x 601.000 (b) - 602.000 (c) = 600.000 MHz, "
        + "0 kHz from a at 600.000 MHz (needs 100 kHz)",
      "pair: 2 x 601.000 (b) - 600.000 (a) = 602.000 MHz, "
        + "0 kHz from c at 602.000 MHz (needs 100 kHz)",
      "spacing: c at 602.000 MHz, 200 kHz from d at 602.200 MHz (needs 300 kHz)",
      "Not clean: 3 clashes (1 spacing, 2 pair) among 4 microphones.",
      "Best removal: c, which clears 3 of 3.",
    ])

    expect run_command("check p --without c")
      == printed(0, ["Clean: no clashes among 3 microphones."])
    expect run_command("check p --without a --without d")
      == printed(0, ["Clean: no clashes among 2 microphones."])
    expect run_command("check p --without e") == refused("p: there's no microphone named e")
  })
}

test "--without may name a microphone twice, and the rest are still checked" with scenarios {
  with_tool(() => {
    write_plan("show.plan", [
      "mic lead 606.000 MHz",
      "mic guitar 607.000 MHz",
      "mic bass 609.000 MHz",
      "mic keys 610.025 MHz",
      "mic host 606.100 MHz",
      "mic sax 608.000 MHz",
    ])

    expect run_command("check show.plan --without host --without sax --without host")
      == printed(1, [
        "triple: 607.000 (guitar) + 609.000 (bass) - 610.025 (keys) = 605.975 MHz, "
          + "25 kHz from lead at 606.000 MHz (needs 50 kHz)",
        "triple: 606.000 (lead) + 610.025 (keys) - 609.000 (bass) = 607.025 MHz, "
          + "25 kHz from guitar at 607.000 MHz (needs 50 kHz)",
        "triple: 606.000 (lead) + 610.025 (keys) - 607.000 (guitar) = 609.025 MHz, "
          + "25 kHz from bass at 609.000 MHz (needs 50 kHz)",
        "triple: 607.000 (guitar) + 609.000 (bass) - 606.000 (lead) = 610.000 MHz, "
          + "25 kHz from keys at 610.025 MHz (needs 50 kHz)",
        "Not clean: 4 clashes (4 triple) among 4 microphones.",
        "Best removal: any one of bass, guitar, keys, lead, which clears 4 of 4.",
      ])
  })
}

fn victim_of(line: Str) -> Text {
  (_, some(landing)) = line.cut_text(" from ") else panic("no victim in {line}")
  landing.cut(' ').0
}

test "check prints the model's report, with any microphones left out" (
  drawn: Show,
  seed: u32,
  removed: List<PackNumber>,
) with scenarios {
  show = each(drawn, full_show(seed))
  without = removed.first_items(3).filter(pack => pack < show.packs.size)
  kept = List.filled_by(show.packs.size, pack => pack).filter(pack => not without.has(pack))
  hits = show.hits().filter(hit => not without.any(pack => hit.blames(pack)))
  summary = summary_lines(hits, kept)
  with_tool(() => {
    write_file("p", show.text())
    run = run_command("check p" + without.map(pack => " --without {pack_name(pack)}").join(""))
    expect run.exit_code == if hits.is_empty() { 0 } else { 1 }
    expect run.stderr == ""

    lines = run.stdout.lines().map(line => "{line}")
    expect lines.size == hits.size + summary.size and lines[hits.size..] == summary
    expect lines[..hits.size].sorted() == hits.map(hit => show.hit_line(hit)).sorted()

    by_frequency = hits.sorted_by(hit => (show.khz(hit.victim), hit.victim))
    expect lines[..hits.size].map(line => victim_of(line))
      == by_frequency.map(hit => pack_name(hit.victim))

    // A microphone's clashes with bands follow its others, in order of label.
    for index, hit in hits.sorted_by(hit => (show.khz(hit.victim), hit.victim, hit.block)) {
      if hit.kind() == "blocked" { expect lines[index] == show.hit_line(hit) }
    }
  })
}
