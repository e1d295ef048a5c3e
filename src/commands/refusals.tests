// The plans that get no verdict, and which mistake is reported if there are several.
import server/scenarios { CommandResult, read_file, run_command, write_file }
import /src/main { printed, refused, with_tool, write_plan }

const limit = "but a microphone has to be from 25 to 7000 MHz"

const unknown_line =
  "a line has to begin with clearance, mic, never-together, tuning, locked or blocked"

test "a plan that can't be read gets no verdict" with scenarios {
  with_tool(() => {
    write_plan("twice", ["mic a 600 MHz", "mic a 601 MHz"])
    write_file("empty", "")
    expect run_command("check twice") == refused("twice:5: a is listed twice")
    expect run_command("check empty")
      == refused("empty: there's no line like: clearance spacing 100 kHz")
    expect run_command("check missing") == refused("missing: no such file or folder")
    expect run_command("check").exit_code == 2
  })
}

test "the message for an unknown line names every word that may begin one" with scenarios {
  with_tool(() => {
    write_plan("p", ["lock a"])
    expect run_command("check p") == refused("p:4: {unknown_line}")
  })
}

test "every command refuses a plan with a NUL in a comment" with scenarios {
  with_tool(() => {
    damaged = "# note{"\u{0}".repeat(10)}mic b 606.1 MHz"
    write_plan("show.plan", ["mic a 606 MHz", damaged])
    refusal = refused("show.plan:5: the line has a control character in it")
    expect run_command("check show.plan") == refusal
    expect run_command("retune show.plan --save new.plan") == refusal
    expect read_file("new.plan") is none
    expect run_command("compare show.plan") == CommandResult {
      ..refusal,
      stdout: "The old check wrongly called 0 of 0 plans clean (1 more couldn't be read)\n",
    }
  })
}

test "a plan with a slipped unit gets no verdict" with scenarios {
  with_tool(() => {
    write_plan("show.plan", ["mic lead 606 MHz", "mic guitar 607 MHz", "mic bass 608 kHz"])
    write_plan("good.plan", ["mic lead 606 MHz", "mic guitar 607 MHz"])
    refusal = refused("show.plan:6: bass is at 608 kHz, {limit}")
    expect run_command("check show.plan") == refusal
    expect run_command("compare show.plan good.plan") == CommandResult {
      ..refusal,
      stdout: "good.plan: clean, as the old check said\n"
        + "The old check wrongly called 0 of 1 plan clean (1 more couldn't be read)\n",
    }
  })
}

test "leaving out the microphone whose unit has slipped doesn't help" with scenarios {
  with_tool(() => {
    write_plan("show.plan", [
      "mic bass 608080 MHz band",
      "mic lead 606000 kHz",
      "mic guitar 607040 kHz",
    ])
    expect run_command("check show.plan --without bass")
      == refused("show.plan:4: bass is at 608080 MHz, {limit}")
  })
}

test "a microphone can be at 25 or 7000 MHz, and not a kilohertz beyond" with scenarios {
  with_tool(() => {
    write_plan("edges.plan", ["mic low 25000 kHz", "mic high 7000 MHz"])
    write_plan("low.plan", ["mic low 24.999 MHz"])
    write_plan("high.plan", ["mic high 7000001 kHz"])
    expect run_command("check edges.plan") == printed(0, ["Clean: no clashes among 2 microphones."])
    expect run_command("check low.plan") == refused("low.plan:4: low is at 24.999 MHz, {limit}")
    expect run_command("check high.plan") == refused("high.plan:4: high is at 7000001 kHz, {limit}")
  })
}

test "every command refuses a microphone that's off its tuning" with scenarios {
  with_tool(() => {
    write_plan("show.plan", [
      "mic lead 606 MHz band",
      "mic guitar 607 MHz band",
      "mic bass 608.010 MHz band",
      "tuning band 606 MHz to 614 MHz step 25 kHz",
    ])
    refusal = refused("show.plan:6: bass can't tune to 608.010 MHz")
    expect run_command("check show.plan") == refusal
    expect run_command("check show.plan --without bass") == refusal
    expect run_command("retune show.plan") == refusal
    expect run_command("compare show.plan") == CommandResult {
      ..refusal,
      stdout: "The old check wrongly called 0 of 0 plans clean (1 more couldn't be read)\n",
    }
  })
}

test "a rare line break in a comment is reported before an earlier mistake" with scenarios {
  with_tool(() => {
    write_plan("show.plan", ["mike lead 606 MHz", "# note\u{2028}mic host 606.1 MHz"])
    expect run_command("check show.plan")
      == refused("show.plan:5: the line has a control character in it")
  })
}

test "a NUL in a comment is reported after an earlier mistake" with scenarios {
  with_tool(() => {
    write_plan("show.plan", ["mike lead 606 MHz", "# note\u{0}mic host 606.1 MHz"])
    expect run_command("check show.plan") == refused("show.plan:4: {unknown_line}")
  })
}

test "a group with a microphone's name is reported before an unknown name" with scenarios {
  with_tool(() => {
    write_plan("show.plan", [
      "never-together lead spaer",
      "mic lead 606 MHz",
      "mic host 608 MHz lead",
    ])
    expect run_command("check show.plan")
      == refused("show.plan:6: lead is the name of both a group and a microphone")
  })
}

test "a never-together line's names are checked before locks and tunings" with scenarios {
  with_tool(() => {
    write_plan("show.plan", [
      "mic lead 606.010 MHz",
      "tuning lead 606 MHz to 614 MHz step 25 kHz",
      "locked hots",
      "never-together lead spaer",
    ])
    expect run_command("check show.plan")
      == refused("show.plan:7: there's no microphone or group named spaer")
  })
}
