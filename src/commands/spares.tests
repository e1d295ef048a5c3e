// Which spares `retune` takes along with a microphone, and which stay behind.
import server/scenarios { read_file, run_command }
import /src/main { printed, with_tool, write_plan }

const lead_and_spare = """
  mic lead 606.000 MHz band
  mic spare 606.000 MHz band
  tuning band 606.000 MHz to 614.000 MHz step 25 kHz
  never-together lead spare
  """

test "a spare goes straight after its microphone, before the next is picked" with scenarios {
  with_tool(() => {
    write_plan("show.plan", [
      lead_and_spare,
      "mic sax 607.300 MHz band",
      "mic piano 607.400 MHz band",
      "mic guitar 608.400 MHz band",
      "blocked tv37 598.000 MHz to 606.000 MHz",
    ])

    expect run_command("retune show.plan") == printed(0, [
      "move lead from 606.000 to 606.500 MHz, which clears 1",
      "move spare from 606.000 to 606.500 MHz with lead, which clears 1",
      "move piano from 607.400 to 607.650 MHz, which clears 1",
      "Clean: no clashes among 5 microphones.",
    ])
  })
}

test "a spare that's in no clash goes too, unless it's on another frequency" with scenarios {
  with_tool(() => {
    host = "mic host 606.100 MHz\nnever-together spare host"
    write_plan("same", [lead_and_spare, host])
    write_plan("near", [lead_and_spare.replace("spare 606.000", "spare 606.025"), host])
    lead = "move lead from 606.000 to 606.400 MHz, which clears 1"
    spare = "move spare from 606.000 to 606.400 MHz with lead, which clears 0"
    clean = "Clean: no clashes among 3 microphones."
    expect run_command("retune same") == printed(0, [lead, spare, clean])
    expect run_command("retune near") == printed(0, [lead, clean])
  })
}

test "spares go in order of name, and --save rewrites their lines" with scenarios {
  with_tool(() => {
    write_plan("show.plan", [
      "mic vocal 613.900 MHz band",
      "mic lead 613.900 MHz band",
      "mic backup 613.900 MHz band",
      "mic guitar 607.000 MHz band",
      "tuning band 606.000 MHz to 614.000 MHz step 25 kHz",
      "blocked tv39 614.000 MHz to 622.000 MHz",
      "never-together vocal lead backup",
    ])

    clean = "Clean: no clashes among 4 microphones."
    expect run_command("retune show.plan --save new.plan") == printed(0, [
      "move backup from 613.900 to 613.700 MHz, which clears 1",
      "move lead from 613.900 to 613.700 MHz with backup, which clears 1",
      "move vocal from 613.900 to 613.700 MHz with backup, which clears 1",
      clean,
    ])

    expect run_command("check new.plan") == printed(0, [clean])
    expect read_file("new.plan")
      == read_file("show.plan").map(text => text.replace("613.900", "613.700"))
  })
}

test "acts that only share a channel are retuned separately" with scenarios {
  with_tool(() => {
    write_plan("show.plan", [
      "mic lead 606.000 MHz headliner",
      "mic guitar 606.100 MHz headliner",
      "mic singer 606.000 MHz support",
      "tuning lead 606.000 MHz to 614.000 MHz step 25 kHz",
      "tuning support 606.000 MHz to 614.000 MHz step 25 kHz",
      "never-together support headliner",
    ])

    expect run_command("retune show.plan") == printed(0, [
      "move lead from 606.000 to 606.400 MHz, which clears 1",
      "Clean: no clashes among 3 microphones.",
    ])
  })
}

test "a microphone that has no room takes no spare anywhere" with scenarios {
  with_tool(() => {
    write_plan("show.plan", [
      "mic lead 616.000 MHz band",
      "mic spare 616.000 MHz band",
      "tuning band 614.000 MHz to 620.000 MHz step 25 kHz",
      "blocked tv39 614.000 MHz to 622.000 MHz",
      "never-together lead spare",
    ])

    tv39 = "blocked: tv39 at 614.000 to 622.000 MHz"
    expect run_command("retune show.plan") == printed(1, [
      "No room for lead, spare.",
      "{tv39}, 0 kHz from lead at 616.000 MHz (needs 300 kHz)",
      "{tv39}, 0 kHz from spare at 616.000 MHz (needs 300 kHz)",
      "Not clean: 2 clashes (2 blocked) among 2 microphones.",
      "Best removal: any one of lead, spare, which clears 1 of 2.",
    ])
  })
}

test "a spare stays if it may not move, can't tune there or would clash there" with scenarios {
  spare = each(
    "mic spare 606 MHz band\nlocked spare",
    "mic spare 606 MHz cases\ntuning spare 606 MHz to 614 MHz step 25 kHz\nlocked cases",
    "mic spare 606 MHz",
    "mic spare 606 MHz band\ntuning spare 606 MHz to 606.375 MHz step 25 kHz",
    "mic spare 606 MHz band\ntuning spare 606 MHz to 614 MHz step 250 kHz",
    "mic spare 606 MHz band\nmic guest 606.600 MHz\nnever-together guest lead",
  )

  with_tool(() => {
    host = "mic host 606.100 MHz\nnever-together spare host"
    write_plan("p", [lead_and_spare.replace("mic spare 606.000 MHz band", spare), host])
    expect run_command("retune p --save new") == printed(0, [
      "move lead from 606.000 to 606.400 MHz, which clears 1",
      "Split pair: lead is on 606.400 MHz, and spare is on 606.000 MHz.",
      "Clean: no clashes among {3 + spare.count("mic guest")} microphones.",
    ])

    expect read_file("new")
      == read_file("p").map(text => text.replace("lead 606.000", "lead 606.400"))
  })
}

test "a spare that stays holds up no other, and can be picked in its own right" with scenarios {
  with_tool(() => {
    write_plan("p", [
      lead_and_spare,
      "mic old 606 MHz band",
      "tuning old 606 MHz to 614 MHz step 250 kHz",
      "never-together lead old spare",
      "blocked tv37 598 MHz to 606 MHz",
    ])

    expect run_command("retune p") == printed(0, [
      "move lead from 606.000 to 606.300 MHz, which clears 1",
      "move spare from 606.000 to 606.300 MHz with lead, which clears 1",
      "move old from 606.000 to 606.500 MHz, which clears 1",
      "Split pair: lead is on 606.300 MHz, and old is on 606.500 MHz.",
      "Split pair: old is on 606.500 MHz, and spare is on 606.300 MHz.",
      "Clean: no clashes among 3 microphones.",
    ])
  })
}

test "of two spares that can be on together, only the first goes" with scenarios {
  with_tool(() => {
    write_plan("p", [
      lead_and_spare,
      "mic third 606 MHz band",
      "mic host 606.100 MHz",
      "mic guest 606.100 MHz",
      "never-together lead third",
      "never-together spare host guest",
      "never-together third host guest",
    ])

    expect run_command("retune p") == printed(0, [
      "move lead from 606.000 to 606.400 MHz, which clears 2",
      "move spare from 606.000 to 606.400 MHz with lead, which clears 1",
      "Split pair: lead is on 606.400 MHz, and third is on 606.000 MHz.",
      "Clean: no clashes among 5 microphones.",
    ])
  })
}

test "a spare's own spares don't go with it" with scenarios {
  with_tool(() => {
    write_plan("p", [
      lead_and_spare,
      "mic third 606 MHz support",
      "mic host 606.100 MHz",
      "tuning support 606 MHz to 614 MHz step 25 kHz",
      "never-together support lead",
      "never-together spare third host",
    ])

    expect run_command("retune p") == printed(0, [
      "move lead from 606.000 to 606.400 MHz, which clears 1",
      "move spare from 606.000 to 606.400 MHz with lead, which clears 0",
      "Split pair: spare is on 606.400 MHz, and third is on 606.000 MHz.",
      "Clean: no clashes among 4 microphones.",
    ])
  })
}

test "a microphone that has become a spare moves again, and is saved where it ends" with scenarios {
  with_tool(() => {
    write_plan("p", [
      "mic lead 606000  kHz band",
      "mic spare 606300  kHz band",
      "mic host 606.400 MHz",
      "tuning band 606 MHz to 614 MHz step 25 kHz",
      "blocked tv37 598 MHz to 606 MHz",
      "never-together lead spare",
      "never-together lead host",
    ])

    expect run_command("retune p --save new") == printed(0, [
      "move lead from 606.000 to 606.300 MHz, which clears 1",
      "move spare from 606.300 to 606.700 MHz, which clears 1",
      "move lead from 606.300 to 606.700 MHz with spare, which clears 0",
      "Clean: no clashes among 3 microphones.",
    ])

    expect read_file("new") == read_file("p").map(text => {
      text.replace("606000  kHz", "606.700  MHz").replace("606300  kHz", "606.700  MHz")
    })
  })
}
