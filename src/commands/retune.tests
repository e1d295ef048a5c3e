// Which microphones `retune` moves, and where to.
import server/scenarios { CommandResult, run_command, write_file }
import /src/main { printed, with_tool, write_plan }
import /src/model { Show }
import /src/tour_model { Tour, roomy_tour, tour_with_spares }

pub const three_in_a_row = """
  mic lead 606 MHz band
  mic guitar 607 MHz band
  mic bass 608 MHz band
  tuning band 606 MHz to 614 MHz step 25 kHz
  """

test "retune moves the first by name on a tie, and to the lower frequency on a tie" with scenarios {
  with_tool(() => {
    write_plan("show.plan", [three_in_a_row])
    expect run_command("retune show.plan") == printed(0, [
      "move bass from 608.000 to 607.900 MHz, which clears 2",
      "Clean: no clashes among 3 microphones.",
    ])
  })
}

test "retune only reports a plan in which nothing may move, or nothing needs to" with scenarios {
  with_tool(() => {
    write_plan("locked", [three_in_a_row, "locked band"])
    write_plan("untuned", ["mic a 600 MHz", "mic b 600 MHz"])
    write_plan("clean", [three_in_a_row.replace("608", "609")])
    write_plan("empty", [])
    for name in ["locked", "untuned", "clean", "empty"] {
      expect run_command("retune {name}") == run_command("check {name}")
    }
  })
}

pub const crowded = """
  # bass has nowhere to go until guitar has moved.
  tuning band 606 MHz to 614 MHz step 25 kHz
  tuning bass 606.100 MHz to 606.400 MHz step 100 kHz
  tuning keys 614 MHz to 620 MHz step 25 kHz
  locked lead
  blocked house 606.650 MHz to 606.650 MHz
  blocked tv39 614 MHz to 622 MHz
  mic lead   606.000 MHz band
  mic bass   606100 kHz band  # the old pack
  mic guitar 606.500 MHz band
  mic singer 606.300 MHz support
  mic keys   616.000 MHz band
  mic host   621.000 MHz
  never-together support band
  """

pub const crowded_moves: List<Text> = [
  "move guitar from 606.500 to 606.950 MHz, which clears 1",
  "move bass from 606.100 to 606.300 MHz, which clears 1",
  "No room for keys.",
]

pub const crowded_report: List<Text> = [
  "blocked: tv39 at 614.000 to 622.000 MHz, 0 kHz from keys at 616.000 MHz (needs 300 kHz)",
  "blocked: tv39 at 614.000 to 622.000 MHz, 0 kHz from host at 621.000 MHz (needs 300 kHz)",
  "Not clean: 2 clashes (2 blocked) among 6 microphones.",
  "Best removal: any one of host, keys, which clears 1 of 2.",
]

test "retune comes back to a microphone once another has made room" with scenarios {
  with_tool(() => {
    write_plan("show.plan", [crowded])
    expect run_command("retune show.plan") == printed(1, crowded_moves + crowded_report)
  })
}

const musical = """
  tuning cast 470 MHz to 542 MHz step 25 kHz
  tuning band 470 MHz to 542 MHz step 25 kHz
  tuning radio 470 MHz to 542 MHz step 25 kHz
  locked radio cast2
  blocked tv23 486 MHz to 494 MHz
  mic cast1 493.200 MHz cast
  mic cast2 507.925 MHz cast
  mic cast3 508.425 MHz cast
  mic cast4 482.925 MHz cast
  mic cast5 489.775 MHz cast
  mic cast6 474.475 MHz cast
  mic cast7 478.700 MHz cast
  mic cast8 484.000 MHz cast
  mic cast9 495.325 MHz cast
  mic cast10 521.850 MHz cast
  mic cast11 491.425 MHz cast
  mic cast12 511.025 MHz cast
  mic cast13 535.725 MHz cast
  mic cast14 473.100 MHz cast
  mic cast15 517.000 MHz cast
  mic cast16 519.900 MHz cast
  mic band1 516.400 MHz band
  mic band2 509.975 MHz band
  mic band3 520.675 MHz band
  mic band4 528.675 MHz band
  mic band5 489.675 MHz band
  mic band6 511.225 MHz band
  mic radio1 479.150 MHz radio
  mic radio2 519.650 MHz radio
  """

test "retune clears a musical of 24 microphones" with scenarios {
  with_tool(() => {
    write_plan("show.plan", [musical])
    expect run_command("retune show.plan") == printed(0, [
      "move cast6 from 474.475 to 475.950 MHz, which clears 26",
      "move cast11 from 491.425 to 476.825 MHz, which clears 19",
      "move cast10 from 521.850 to 512.350 MHz, which clears 16",
      "move band2 from 509.975 to 534.100 MHz, which clears 12",
      "move band5 from 489.675 to 477.225 MHz, which clears 12",
      "move band6 from 511.225 to 538.875 MHz, which clears 5",
      "move band1 from 516.400 to 511.750 MHz, which clears 4",
      "move cast1 from 493.200 to 474.825 MHz, which clears 1",
      "move cast16 from 519.900 to 531.175 MHz, which clears 1",
      "move cast5 from 489.775 to 498.025 MHz, which clears 1",
      "Clean: no clashes among 24 microphones.",
    ])
  })
}

test "retune prints the model's moves, and then what check prints for the saved plan" (
  drawn: Show,
  seed: u32,
) with scenarios {
  var tour = each(Tour.of(drawn, seed), roomy_tour(seed), tour_with_spares(seed))
  before = tour.lines().join("\n")
  moves = tour.retune().map(line => "{line}\n").join("")
  with_tool(() => {
    write_file("before", before)
    write_file("modeled", tour.lines().join("\n"))
    checked = run_command("check modeled")
    expected = CommandResult { ..checked, stdout: moves + checked.stdout }
    expect run_command("retune before") == expected
    expect run_command("retune before --save after") == expected
    expect run_command("check after") == checked
  })
}
