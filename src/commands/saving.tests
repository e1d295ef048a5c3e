// What `retune --save` writes, and what it leaves if it fails.
import server/scenarios {
  check_all_or_nothing, check_concurrent, main_host, read_file, run_command, write_file,
}
import /src/main { printed, refused, with_tool, write_plan }
import /src/samples { clearance_lines }
import ./retune { crowded, crowded_moves, crowded_report, three_in_a_row }

test "--save writes a plan that isn't clean yet, and never replaces a file" with scenarios {
  with_tool(() => {
    write_plan("show.plan", [crowded])
    text = read_file("show.plan") else panic("the plan was just written")
    expect run_command("retune show.plan --save new.plan")
      == printed(1, crowded_moves + crowded_report)
    for name in ["show.plan", "new.plan"] {
      expect run_command("retune show.plan --save {name}") == refused("{name}: it already exists")
    }

    expect run_command("check new.plan") == printed(1, crowded_report)
    expect read_file("show.plan") == text
    expect read_file("new.plan")
      == text.replace("606100 kHz", "606.300 MHz").replace("606.500 MHz", "606.950 MHz")
  })
}

test "a misspelled group escapes its lock, and --save rewrites just the amount" with scenarios {
  with_tool(() => {
    lines = """
      mic lead\t6.06e2 mhz headlner # was 606 MHz
      mic bass 610 MHz headliner
      mic host +606100 KHZ
      tuning lead 606 MHz to 614 MHz step 25 kHz
      locked headliner
      """
    text = "{clearance_lines()}{lines}\n".replace("\n", "\r\n")
    write_file("show.plan", text)
    expect run_command("retune show.plan --save new.plan") == printed(0, [
      "move lead from 606.000 to 606.400 MHz, which clears 1",
      "Clean: no clashes among 3 microphones.",
    ])

    expect read_file("new.plan") == text.replace("6.06e2 mhz", "606.400 MHz")

    // --without takes a microphone's name, and not a group's.
    expect run_command("check new.plan --without headliner")
      == refused("new.plan: there's no microphone named headliner")
  })
}

test "retune prints nothing if it can't save, and saves nothing if it can't read" with scenarios {
  with_tool(() => {
    write_plan("p", [three_in_a_row])
    expect run_command("retune p --save no/new") == refused("no/new: no such file or folder")
    expect run_command("retune missing --save new") == refused("missing: no such file or folder")
    main_host().edit_disk((edit disk) => disk.free_bytes = 0)
    expect run_command("retune p --save new") == refused("new: the disk is full")
    expect read_file("new") is none
  })
}

test "a save whose sync fails leaves no new file, and keeps an old one" with scenarios {
  (good_syncs, was_saved) = (each(0, 1), each(false, true))
  with_tool(() => {
    write_plan("p", [three_in_a_row])
    if was_saved { expect run_command("retune p --save new").exit_code == 0 }
    before = read_file("new")

    main_host().edit_disk((edit disk) => disk.syncs_before_failure = good_syncs)
    reason = if was_saved { "it already exists" } else { "the system reported an error" }
    expect run_command("retune p --save new") == refused("new: {reason}")
    expect read_file("new") == before
  })
}

test "a save that's interrupted leaves the whole plan or none" with scenarios {
  with_tool(() => {
    write_plan("p", [three_in_a_row])
    check_all_or_nothing("retune p --save new")
  })
}

test "of two saves to one name at once, only one goes through" with scenarios {
  with_tool(() => {
    write_plan("p", [three_in_a_row])
    write_plan("q", [crowded])
    check_concurrent("retune p --save new", "retune q --save new")
  })
}
