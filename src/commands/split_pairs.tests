// Which pairs of spares `retune` reports as split.
import server/scenarios { run_command }
import /src/main { printed, with_tool, write_plan }

test "a pair that ends on two frequencies is reported" with scenarios {
  with_tool(() => {
    write_plan("show.plan", [
      "mic host 606.125 MHz",
      "mic lead 606.000 MHz",
      "mic spare 606.000 MHz",
      "tuning lead 606.000 MHz to 614.000 MHz step 25 kHz",
      "tuning spare 606.000 MHz to 614.000 MHz step 125 kHz",
      "never-together lead spare",
    ])

    expect run_command("retune show.plan") == printed(0, [
      "move lead from 606.000 to 606.425 MHz, which clears 1",
      "move spare from 606.000 to 606.500 MHz, which clears 1",
      "Split pair: lead is on 606.425 MHz, and spare is on 606.500 MHz.",
      "Clean: no clashes among 3 microphones.",
    ])
  })
}

test "split pairs are in order of name, between the moves and those with no room" with scenarios {
  with_tool(() => {
    write_plan("show.plan", [
      "mic vocal 606.000 MHz",
      "mic lead 606.000 MHz band",
      "mic backup 606.000 MHz band",
      "mic host 606.100 MHz",
      "mic keys 616.000 MHz",
      "tuning band 606.000 MHz to 614.000 MHz step 25 kHz",
      "tuning keys 614.000 MHz to 620.000 MHz step 25 kHz",
      "locked backup",
      "blocked tv39 614.000 MHz to 622.000 MHz",
      "never-together vocal lead backup",
      "never-together host vocal",
      "never-together host backup",
    ])

    retuned: List<Text> = [
      "move lead from 606.000 to 606.400 MHz, which clears 1",
      "Split pair: backup is on 606.000 MHz, and lead is on 606.400 MHz.",
      "Split pair: lead is on 606.400 MHz, and vocal is on 606.000 MHz.",
      "No room for keys.",
    ]

    checked: List<Text> = [
      "blocked: tv39 at 614.000 to 622.000 MHz, 0 kHz from keys at 616.000 MHz (needs 300 kHz)",
      "Not clean: 1 clash (1 blocked) among 5 microphones.",
      "Best removal: keys, which clears 1 of 1.",
    ]

    expect run_command("retune show.plan --save new.plan") == printed(1, retuned + checked)
    expect run_command("check new.plan") == printed(1, checked)
  })
}

test "a pair is split if a third microphone takes just one of them along" with scenarios {
  with_tool(() => {
    write_plan("show.plan", [
      "mic singer 606.000 MHz support",
      "mic drums 606.100 MHz support",
      "mic lead 606.000 MHz headliner",
      "mic spare 606.000 MHz headliner",
      "tuning singer 606.000 MHz to 614.000 MHz step 25 kHz",
      "tuning headliner 606.000 MHz to 614.000 MHz step 25 kHz",
      "never-together support headliner",
      "never-together lead spare",
      "never-together singer lead",
    ])

    expect run_command("retune show.plan") == printed(0, [
      "move singer from 606.000 to 606.400 MHz, which clears 1",
      "move lead from 606.000 to 606.400 MHz with singer, which clears 0",
      "Split pair: lead is on 606.400 MHz, and spare is on 606.000 MHz.",
      "Clean: no clashes among 4 microphones.",
    ])
  })
}

test "a pair that parts and meets again isn't split" with scenarios {
  with_tool(() => {
    write_plan("show.plan", [
      "mic lead 606.000 MHz band",
      "mic spare 606.000 MHz band",
      "mic sax 606.500 MHz band",
      "mic host 606.400 MHz",
      "tuning band 606.000 MHz to 614.000 MHz step 25 kHz",
      "blocked tv37 598.000 MHz to 606.000 MHz",
      "never-together lead spare host",
      "never-together lead sax",
    ])

    expect run_command("retune show.plan") == printed(0, [
      "move lead from 606.000 to 606.300 MHz, which clears 1",
      "move sax from 606.500 to 606.700 MHz, which clears 1",
      "move spare from 606.000 to 606.300 MHz, which clears 1",
      "Clean: no clashes among 4 microphones.",
    ])
  })
}

test "two that only became spares during retuning aren't a pair to split" with scenarios {
  with_tool(() => {
    write_plan("show.plan", [
      "mic lead 606.000 MHz",
      "mic spare 606.300 MHz",
      "mic host 606.400 MHz",
      "tuning lead 606.000 MHz to 606.300 MHz step 25 kHz",
      "tuning spare 606.000 MHz to 614.000 MHz step 25 kHz",
      "blocked tv37 598.000 MHz to 606.000 MHz",
      "never-together lead spare",
      "never-together lead host",
    ])

    expect run_command("retune show.plan") == printed(0, [
      "move lead from 606.000 to 606.300 MHz, which clears 1",
      "move spare from 606.300 to 606.700 MHz, which clears 1",
      "Clean: no clashes among 3 microphones.",
    ])
  })
}
